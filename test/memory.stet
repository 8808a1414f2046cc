// Measures that memory doesn't grow with the length of a document, whatever happens to its nodes.
// It's apart from large.stet, whose deep and wide branches would hide a leak under their peak.
import treestream {
  Action, Branch, Decision, Error, Event, FirstChildDecision, HeaderDecision, Node, Rewriter,
}
import unix { Process }
import /demo/pages { Publisher }

// Holding on to one number or name in each round would use several times the allowance.
const rounds = 1_000_000
const warm_up_rounds = 1000
const allowed_growth = 1 << 20

type TextEvent = Event<Text, Text>

// A node's name says what happens to it.
fn rule(node: Node<Text, Text>) -> Decision<Text, Text> {
  match node.name {
    "peek" => :after_first_child(as_first_child)
    "whole" => :after_branch(as_contents)
    "head" => :after_header(is_body, with_own_rule)
    else => :now(action_named(node.name))
  }
}

fn is_body(child: Node<Text, Text>) -> Bool { child.name == "body" }

fn with_own_rule(
  node: Node<Text, Text>,
  _header: Branch<Text, Text>,
  _body: Node<Text, Text>?,
) -> HeaderDecision<Text, Text> {
  :now_with_rule(:keep, rename_body(_, "body of {node.position}"))
}

fn rename_body(node: Node<Text, Text>, name: Str) -> Decision<Text, Text> {
  if is_body(node) { :now(:rename(name)) } else { rule(node) }
}

fn as_first_child(
  _node: Node<Text, Text>,
  child: Node<Text, Text>?,
) -> FirstChildDecision<Text, Text> {
  if child?.name == "whole" { :after_branch(as_contents) } else { :now(:keep) }
}

fn as_contents(_node: Node<Text, Text>, branch: Branch<Text, Text>) -> Action<Text> {
  if branch.child("drop") is none { :wrap("wrapper") } else { :drop }
}

fn action_named(name: Str) -> Action<Text> {
  match name {
    "rename" => :rename("renamed")
    "drop" => :drop
    "unwrap" => :unwrap
    "wrap" => :wrap("wrapper")
    else => :keep
  }
}

// Has each action and each wait, on a leaf, on an empty container and on a full one.
fn one_round() -> List<TextEvent> {
  var events = List<TextEvent>()
  for name in ["keep", "rename", "drop", "unwrap", "wrap", "peek", "whole", "head"] {
    events.append([:open(name), :close, :open(name), :leaf(name, "value"), :close])
  }

  events.append([:open("head"), :leaf("keep", "value"), :open("body"), :close, :close])
  events + [:open("peek"), :open("whole"), :leaf("drop", "value"), :close, :close]
}

// A branch and a header that outgrow the limit.
fn oversize_round() -> List<TextEvent> {
  var events = List<TextEvent>()
  for name in ["whole", "head"] {
    events.append([:open(name), :open("keep")])
    events.grow_by(3, :leaf("keep", "value"))
    events.append([:close, :close])
  }

  events
}

fn peak_memory() -> Int {
  :ok(_, _, peak) = Process.resource_usage() else panic("the peak memory can't be read")
  peak
}

// Runs every round, and panics if the peak grows once the first few have warmed things up.
fn expect_flat_memory(title: Str, run_round: fn(Int) fails Error<Text>) {
  for round in 0..warm_up_rounds { run_round(round) }
  warm_peak = peak_memory()
  for round in warm_up_rounds..rounds { run_round(round) }
  growth = peak_memory() - warm_peak
  if growth > allowed_growth { panic("{title}, memory grew by {growth} bytes") }
}

// Repeats a round inside a container that stays open.
fn measure(root: Str, omit_empty: Bool, skips: Bool = false) {
  var rewriter = Rewriter<Text, Text>.new(rule, buffer_limit: 3, omit_empty, skip_too_large: skips)
  var out = List<TextEvent>()
  events = if skips { one_round() + oversize_round() } else { one_round() }
  rewriter.push_all([:open(root), :leaf("body", "value")], edit out)
  expect_flat_memory("inside {root}, with omit_empty {omit_empty} and skips {skips}", _ => {
    rewriter.push_all(events, edit out)
    out.clear()
  })

  rewriter.push(:close, edit out)
  rewriter.finish()
}

// Runs the page example on one article that has a revision for each round.
fn measure_page_example() {
  var publisher = Publisher.new(buffer_limit: 2), out = List<TextEvent>()
  header: List<TextEvent> = [:open("page"), :leaf("ns", "0"), :leaf("hide", "by")]
  shown: List<TextEvent> = [:open("rev"), :leaf("t", "x"), :close]
  publisher.push_all(header, edit out)
  expect_flat_memory("in the page example", round => {
    publisher.push_all([:open("rev"), :leaf("by", "Ann"), :leaf("t", "x"), :close], edit out)
    start = if round == 0 { header.size } else { 0 }
    if out[..start] != header[..start] or out[start..] != shown {
      panic("revision {round} came out as {out}")
    }

    out.clear()
  })

  publisher.push_all([:close], edit out)
  publisher.finish()
}

// A process can inherit a peak from the one that started it, and a leak could hide below that.
fn check_that_growth_shows() {
  before = peak_memory()
  ballast = List.filled(8 * allowed_growth, u8(1))
  growth = peak_memory() - before

  // The ballast is read, so that the optimizer can't leave it out.
  Console.print("{ballast.count(byte => byte == 1)} bytes of ballast raised the peak by {growth}")
  if growth <= allowed_growth { panic("the peak memory doesn't show growth") }
}

fn main() {
  measure("keep", omit_empty: false)
  measure("keep", omit_empty: true)
  measure("head", omit_empty: false)
  measure("drop", omit_empty: false)
  measure("keep", omit_empty: false, skips: true)
  measure_page_example()
  check_that_growth_shows()
}
