// Picks 100,000 wanted items out of a million.
import treestream { Action, Branch, Decision, Event, Node, Rewriter }

fn wanted_items(node: Node<Text, Int>, wanted: Frozen<Set<Int>>) -> Decision<Text, Int> {
  if node.name == "item" { :after_branch(keep_if_wanted(_, _, wanted)) } else { :now(:keep) }
}

fn keep_if_wanted(
  _node: Node<Text, Int>,
  item: Branch<Text, Int>,
  wanted: Frozen<Set<Int>>,
) -> Action<Text> {
  if item.child("id")?.value is some(id) and wanted.has(id) { :keep } else { :drop }
}

fn main() {
  // The set is frozen once, and each wait then shares it.
  wanted = Frozen.of(Set.of(List.filled_by(100_000, at => 2 * at)))
  var rewriter = Rewriter<Text, Int>.new(wanted_items(_, wanted), buffer_limit: 1000)
  var out = List<Event<Text, Int>>(), kept = 0
  for id in 0..1_000_000 {
    rewriter.push_all([:open("item"), :leaf("id", id), :close], edit out)
    kept += out.count(event => event is :open("item"))
    out.clear()
  }

  rewriter.finish()
  Console.print("kept {kept} items")
}
