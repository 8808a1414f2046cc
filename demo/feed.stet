// Copies a feed's items, and logs those that are too large to decide.
import treestream { Action, Branch, Decision, Event, Node, Rewriter, Skip }

fn items(node: Node<Text, Int>) -> Decision<Text, Int> {
  if node.name == "item" { :after_branch(drop_if_free) } else { :now(:keep) }
}

fn drop_if_free(_node: Node<Text, Int>, item: Branch<Text, Int>) -> Action<Text> {
  if item.child("price")?.value == 0 { :drop } else { :keep }
}

const sample: List<List<Event<Text, Int>>> = [
  [:open("feed"), :open("item"), :leaf("price", 5), :close],
  [:open("item"), :leaf("price", 6), :leaf("tag", 1), :leaf("tag", 2), :close],
  [:open("item"), :leaf("price", 7), :close, :close],
]

fn copy_feed(chunks: [List<Event<Text, Int>>]) {
  var rewriter = Rewriter<Text, Int>.new(items, buffer_limit: 2, skip_too_large: true)
  for chunk in chunks {
    var out = List<Event<Text, Int>>(), skipped = List<Skip<Text>>()
    rewriter.push_all_reporting(chunk, edit out, edit skipped) catch error {
      write(out, skipped)  // What came before the failure is still good.
      fail error
    }

    write(out, skipped)
  }

  rewriter.finish()
}

fn write(out: [Event<Text, Int>], skipped: [Skip<Text>]) {
  for skip in skipped { Log.line("{skip}") }
  for event in out { Console.print(shown(event)) }
}

fn main() { copy_feed(sample) }

fn shown(event: Event<Text, Int>) -> Text {
  match event {
    :open(name) => "{name}("
    :leaf(name, value) => "{name}={value}"
    :close => ")"
  }
}
