// Keeps a wiki's articles, without the fields that their headers hide, and drops its other pages.
import treestream { Action, Branch, Decision, Event, HeaderDecision, Node, Rewriter }

// Inside a page, a node named "page" is just part of the contents.
fn articles(node: Node<Text, Text>) -> Decision<Text, Text> {
  if node.name == "page" and not node.ancestors.any(step => step.name == "page") {
    :after_header(is_revision, by_namespace)
  } else {
    :now(:keep)
  }
}

fn is_revision(child: Node<Text, Text>) -> Bool { child.name == "rev" }

fn by_namespace(
  _page: Node<Text, Text>,
  header: Branch<Text, Text>,
  _first_revision: Node<Text, Text>?,
) -> HeaderDecision<Text, Text> {
  namespace = header.child("ns")?.value else return :after_branch(by_late_namespace)
  :now(if namespace == "0" { :keep } else { :drop })
}

// A page that has no namespace in its header has to be seen whole.
fn by_late_namespace(_node: Node<Text, Text>, page: Branch<Text, Text>) -> Action<Text> {
  if page.child("ns")?.value == "0" { :keep } else { :drop }
}

// `hidden` has the fields that the pages around this node hide.
fn without(node: Node<Text, Text>, hidden: Frozen<Set<Text>>) -> Decision<Text, Text> {
  if hidden.has(node.name) { return :now(:drop) }
  is_page = node.name == "page" and node.value is none
  if is_page { :after_header(is_revision, hide_fields(_, _, _, hidden)) } else { :now(:keep) }
}

fn hide_fields(
  _page: Node<Text, Text>,
  header: Branch<Text, Text>,
  _first_revision: Node<Text, Text>?,
  hidden_outside: Frozen<Set<Text>>,
) -> HeaderDecision<Text, Text> {
  var hidden = hidden_outside
  for child in header.children() {
    if child.name == "hide" and child.value is some(name) {
      _ = hidden.edit_value(names => names.add(name))
    }
  }

  :now_with_rule(:keep, without(_, hidden))
}

// A wait for a branch can't give an inside rule, so hiding has a rewriter of its own. It comes
// second, since a page may hide its "ns".
pub type Publisher { filter: Rewriter<Text, Text>, hider: Rewriter<Text, Text> }

pub fn Publisher.new(buffer_limit: Size) -> Publisher {
  Publisher {
    filter: Rewriter.new(articles, buffer_limit),
    hider: Rewriter.new(without(_, Frozen.of(Set<Text>())), buffer_limit),
  }
}

// Each event goes through both before the next, so a failure leaves no output between them.
pub fn Publisher.push_all(
  edit self,
  chunk: [Event<Text, Text>],
  edit out: List<Event<Text, Text>>,
) {
  for event in chunk {
    var kept = List<Event<Text, Text>>()
    @filter.push(event, edit kept)
    @hider.push_all(kept, edit out)
  }
}

pub fn Publisher.finish(self) {
  @filter.finish()
  @hider.finish()
}

const sample: List<List<Event<Text, Text>>> = [
  [:open("page"), :leaf("ns", "0"), :leaf("hide", "by")],
  [:open("rev"), :leaf("by", "Ann"), :close, :close],
  [:open("page"), :leaf("ns", "1"), :open("rev"), :leaf("by", "Bo"), :close, :close],
  [:open("page"), :open("rev"), :leaf("by", "Cy"), :close, :leaf("ns", "0"), :close],
]

fn print_articles(chunks: [List<Event<Text, Text>>], buffer_limit: Size) {
  var publisher = Publisher.new(buffer_limit)
  for chunk in chunks {
    var out = List<Event<Text, Text>>()
    publisher.push_all(chunk, edit out) catch error {
      write(out)  // What came before the failure is still good.
      fail error
    }

    write(out)
  }

  publisher.finish()
}

fn write(out: [Event<Text, Text>]) {
  for event in out { Console.print(shown(event)) }
}

fn main() { print_articles(sample, buffer_limit: 4) }

fn shown(event: Event<Text, Text>) -> Text {
  match event {
    :open(name) => "{name}("
    :leaf(name, value) => "{name}={value}"
    :close => ")"
  }
}
