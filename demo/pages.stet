// Keeps a wiki's articles, and drops its other pages, without buffering any revisions.
import treestream { Action, Branch, Decision, Event, HeaderDecision, Node, Rewriter }

fn articles(node: Node<Text, Text>) -> Decision<Text, Text> {
  if node.name == "page" { :after_header(is_revision, by_header) } else { :now(:keep) }
}

fn is_revision(child: Node<Text, Text>) -> Bool { child.name == "rev" }

fn by_header(
  _page: Node<Text, Text>,
  header: Branch<Text, Text>,
  _first_revision: Node<Text, Text>?,
) -> HeaderDecision<Text, Text> {
  namespace = header.child("ns")?.value else return :after_branch(by_late_namespace)
  if namespace != "0" { return :now(:drop) }
  hidden = header.child("hide")?.value else return :now(:keep)
  :now_with_rule(:keep, without(_, hidden))
}

// A page that has no namespace in its header has to be seen whole.
fn by_late_namespace(_node: Node<Text, Text>, page: Branch<Text, Text>) -> Action<Text> {
  if page.child("ns")?.value == "0" { :keep } else { :drop }
}

// This decides everything inside a page that names a field to hide.
fn without(node: Node<Text, Text>, hidden: Str) -> Decision<Text, Text> {
  :now(if node.name == hidden { :drop } else { :keep })
}

const sample: List<List<Event<Text, Text>>> = [
  [:open("page"), :leaf("ns", "0"), :leaf("hide", "by")],
  [:open("rev"), :leaf("by", "Ann"), :close, :close],
  [:open("page"), :leaf("ns", "1"), :open("rev"), :leaf("by", "Bo"), :close, :close],
  [:open("page"), :open("rev"), :leaf("by", "Cy"), :close, :leaf("ns", "0"), :close],
]

fn print_articles(chunks: [List<Event<Text, Text>>], buffer_limit: Size) {
  var rewriter = Rewriter<Text, Text>.new(articles, buffer_limit)
  for chunk in chunks {
    var out = List<Event<Text, Text>>()
    rewriter.push_all(chunk, edit out) catch error {
      write(out)  // What came before the failure is still good.
      fail error
    }

    write(out)
  }

  rewriter.finish()
}

fn write(out: [Event<Text, Text>]) {
  for event in out { Console.print(shown(event)) }
}

fn main() { print_articles(sample, buffer_limit: 4) }

fn shown(event: Event<Text, Text>) -> Text {
  match event {
    :open(name) => "{name}("
    :leaf(name, value) => "{name}={value}"
    :close => ")"
  }
}
