// Turns a shop's stock list into a public catalog, one chunk at a time.
import treestream { Action, Branch, Decision, Event, FirstChildDecision, Node, Rewriter }

// These stand for what a parser would return from each read. A chunk can end anywhere.
const sample: List<List<Event<Text, Text>>> = [
  [:open("stock"), :open("shelf"), :leaf("genre", "poetry"), :open("book")],
  [:leaf("title", "Odes"), :open("details"), :leaf("cost", "4"), :leaf("price", "9"), :close],
  [:leaf("copies", "3"), :close, :open("book"), :leaf("title", "Elegies")],
  [:leaf("copies", "0"), :close, :close, :open("shelf"), :open("book")],
  [:leaf("title", "Atlas"), :leaf("copies", "0"), :close, :close, :close],
]

fn publish(node: Node<Text, Text>) -> Decision<Text, Text> {
  match node.name {
    "stock" => :now(:rename("catalog"))
    "shelf" => :after_first_child(name_by_genre)
    "book" => :after_branch(drop_if_sold_out)
    "details" => :now(:unwrap)
    "price" => :now(:wrap("offer"))
    "genre" | "cost" | "copies" => :now(:drop)
    else => :now(:keep)
  }
}

// A shelf may be huge, so it's decided without waiting for its books.
fn name_by_genre(
  _shelf: Node<Text, Text>,
  first: Node<Text, Text>?,
) -> FirstChildDecision<Text, Text> {
  if first is some(child) and child.name == "genre" and child.value is some(genre) {
    return :now(:rename(genre))
  }

  :now(:keep)
}

fn drop_if_sold_out(_node: Node<Text, Text>, book: Branch<Text, Text>) -> Action<Text> {
  if book.child("copies")?.value == "0" { :drop } else { :keep }
}

fn print_event(event: Event<Text, Text>, edit depth: Size) {
  match event {
    :open(name) => {
      Console.print("{"  ".repeat(depth)}{name}:")
      depth += 1
    }
    :leaf(name, value) => Console.print("{"  ".repeat(depth)}{name}: {value}")
    :close => depth -= 1
  }
}

fn write(edit out: List<Event<Text, Text>>, edit depth: Size) {
  for event in out { print_event(event, edit depth) }
  out.clear()
}

fn print_catalog(chunks: [List<Event<Text, Text>>]) {
  var rewriter = Rewriter<Text, Text>.new(publish, buffer_limit: 1000, omit_empty: true)
  var out = List<Event<Text, Text>>(), depth: Size = 0
  for chunk in chunks {
    rewriter.push_all(chunk, edit out) catch error {
      write(edit out, edit depth)  // What came before the failure is still good.
      fail error
    }

    write(edit out, edit depth)
  }

  rewriter.finish()
}

fn main() { print_catalog(sample) }
