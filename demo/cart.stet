// Turns a cart into an order. This is README.md's first example.
import treestream { Action, Branch, Decision, Event, Node, Rewriter }

fn tidy(node: Node<Text, Int>) -> Decision<Text, Int> {
  match node.name {
    "cart" => :now(:rename("order"))
    "item" => :after_branch(drop_if_unwanted)
    else => :now(:keep)
  }
}

fn drop_if_unwanted(_node: Node<Text, Int>, item: Branch<Text, Int>) -> Action<Text> {
  if item.child("count")?.value == 0 { :drop } else { :unwrap }
}

fn write(edit out: List<Event<Text, Int>>) {
  for event in out {
    match event {
      :open(name) => Console.print("open {name}")
      :leaf(name, value) => Console.print("{name} = {value}")
      :close => Console.print("close")
    }
  }

  out.clear()
}

fn tidy_cart(chunks: [List<Event<Text, Int>>]) {
  var rewriter = Rewriter<Text, Int>.new(tidy, buffer_limit: 1000)
  var out = List<Event<Text, Int>>()
  for chunk in chunks {
    rewriter.push_all(chunk, edit out) catch error {
      write(edit out)  // What came before the failure is still good.
      fail error
    }

    write(edit out)
  }

  rewriter.finish()  // This fails if the input was cut short.
}

fn main() {
  tidy_cart([
    // This prints "open order". The item is still undecided.
    [:open("cart"), :open("item"), :leaf("count", 0)],
    // This prints "count = 2" and "close".
    [:close, :open("item"), :leaf("count", 2), :close, :close],
  ])
}
