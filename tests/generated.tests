// Runs arbitrary rules on arbitrary documents.
import random
import sim
import treestream { Action, FirstChildDecision, HeaderDecision, Rewriter, Rule }
import ./model {
  Expected, Setup, choose, choose_action, choose_boundary, choose_inside, choose_weight,
}
import ./notation {
  TextBranch, TextDecision, TextError, TextEvent, TextNode, TextSkip, error_of, show,
}

type Tag = a | b | c
type Token = open(Tag) | leaf(Tag, u8) | close

fn Token.event(self) -> TextEvent {
  match self {
    :open(tag) => :open(tag.name)
    :leaf(tag, value) => :leaf(tag.name, "{value}")
    :close => :close
  }
}

// Leaves out stray closes, and adds the missing ones.
fn balanced(tokens: [Token]) -> List<TextEvent> {
  var events = List<TextEvent>(), depth = 0
  for token in tokens {
    if token is :close and depth == 0 { continue }
    depth += Int(token is :open(_)) - Int(token is :close)
    events.push(token.event())
  }

  events.grow_by(depth, :close)
  events
}

fn facts_of(node: TextNode) -> Text {
  steps = node.ancestors.map(step => "/{step.name}[{step.position}]")
  "{steps.join("")}/{node.name}[{node.position}]={node.value else "none"}"
}

fn arbitrary_rule(node: TextNode, seed: Int) -> TextDecision {
  facts = facts_of(node)
  match choose(seed, facts, 5) {
    0 => :after_first_child(arbitrary_first_child_rule(_, _, seed))
    1 => :after_branch(arbitrary_branch_rule(_, _, seed))
    2 => :after_header(arbitrary_test(_, seed), arbitrary_header_rule(_, _, _, seed))
    else => match choose_inside(seed, facts) {
      some(inside) => :now_with_rule(choose_action(seed, facts), arbitrary_rule(_, inside))
      none => :now(choose_action(seed, facts))
    }
  }
}

fn arbitrary_first_child_rule(
  node: TextNode,
  child: TextNode?,
  seed: Int,
) -> FirstChildDecision<Text, Text> {
  seen = if child is some(first) { "first {facts_of(first)}" } else { "childless" }
  arbitrary_answer("{facts_of(node)} {seen}", seed)
}

fn arbitrary_test(child: TextNode, seed: Int) -> Bool { choose_boundary(seed, facts_of(child)) }

fn arbitrary_header_rule(
  node: TextNode,
  header: TextBranch,
  boundary: TextNode?,
  seed: Int,
) -> HeaderDecision<Text, Text> {
  end = if boundary is some(child) { facts_of(child) } else { "the end" }
  arbitrary_answer("{facts_of(node)} header {contents_of(header)} until {end}", seed)
}

fn arbitrary_answer(facts: Str, seed: Int) -> FirstChildDecision<Text, Text> {
  if choose(seed, facts, 5) == 1 { return :after_branch(arbitrary_branch_rule(_, _, seed)) }
  inside = choose_inside(seed, facts) else return :now(choose_action(seed, facts))
  :now_with_rule(choose_action(seed, facts), arbitrary_rule(_, inside))
}

fn arbitrary_branch_rule(node: TextNode, branch: TextBranch, seed: Int) -> Action<Text> {
  choose_action(seed, "{facts_of(node)} whole {contents_of(branch)}")
}

fn contents_of(branch: TextBranch) -> Text {
  found = if branch.child("b") is some(child) { describe(child) } else { "none" }
  "{describe(branch)} {show(branch.inner_events())} {found}"
}

fn describe(branch: TextBranch) -> Text {
  "{branch.name}={branch.value else "none"}({branch.children().map(describe).join(" ")})"
}

fn rewriter_for(setup: Setup) -> Rewriter<Text, Text> {
  Setup { seed, buffer_limit, omit_empty, is_weighed, skip_too_large } = setup
  rule: Rule<Text, Text> = arbitrary_rule(_, seed)
  if not is_weighed {
    return Rewriter.new(rule, buffer_limit, omit_empty, skip_too_large: skip_too_large)
  }

  Rewriter.new(rule, buffer_limit, omit_empty, choose_weight(_, seed), skip_too_large)
}

// Checks what comes out, and also which call it comes out of. It goes on pushing after a failure.
fn expect_as_modeled(input: [TextEvent], setup: Setup) {
  Expected { output, skipped, failure } = model.expected(input, setup)
  var rewriter = rewriter_for(setup), reporter = rewriter_for(setup)
  for time, event in input {
    var out = List<TextEvent>(), reporter_out = List<TextEvent>(), reports = List<TextSkip>()
    error = error_of(() => rewriter.push(event, edit out))
    expect error == if failure is some(first) and first.time <= time { first.error } else { none }
    expect out == output.filter(timed => timed.time == time).map(timed => timed.event)

    // Asking for reports changes nothing else.
    expect error_of(() => reporter.push_reporting(event, edit reporter_out, edit reports)) == error
    expect reporter_out == out
    expect reports == skipped.filter(skip => skip.time == time).map(skip => skip.report)
    expect rewriter.skip_count == reporter.skip_count == skipped.count(skip => skip.time <= time)
  }

  expect error_of(() => rewriter.finish()) == failure?.error
  expect error_of(() => reporter.finish()) == failure?.error
}

test "a document is rewritten as in the model" (tokens: List<Token>, setup: Setup) {
  expect_as_modeled(balanced(tokens), setup)
}

test "any events are rewritten as in the model, up to the error" (
  tokens: List<Token>,
  setup: Setup,
) {
  expect_as_modeled(tokens.map(token => token.event()), setup)
}

fn long_document(seed: u32) -> List<TextEvent> {
  var rng = random.new(seed)
  balanced(List.filled_by(150, at => match rng.below(3) {
    0 => Token.open(Tag.all[rng.below(3)])
    1 => Token.leaf(Tag.all[rng.below(3)], u8(at))
    else => Token.close
  }))
}

test "a long document is rewritten as in the model" (seed: u32, setup: Setup) {
  expect_as_modeled(long_document(seed), setup)
}

// Under a small limit, one document has many skips, at any depth.
test "a long document with many skips is rewritten as in the model" (seed: u32, setup: Setup) {
  skipping = Setup { ..setup, buffer_limit: Sim.below(8), skip_too_large: true }
  expect_as_modeled(long_document(seed), skipping)
}

// Arbitrary events seldom get far before a stray close, so these two damage a long document.
test "a long document that's cut short is rewritten as in the model" (seed: u32, setup: Setup) {
  document = long_document(seed)
  expect_as_modeled(document[..Sim.below(document.size)], setup)
}

test "a long document with an extra close is rewritten as in the model" (seed: u32, setup: Setup) {
  var document = long_document(seed)
  document.insert(Sim.below(document.size + 1), :close)
  expect_as_modeled(document, setup)
}

data Outcome { output: List<TextEvent>, error: TextError? }

// Goes on pushing after a failure, as a careless caller would.
fn outcome_of(chunks: [List<TextEvent>], setup: Setup) -> Outcome {
  var rewriter = rewriter_for(setup), output = List<TextEvent>()
  for chunk in chunks {
    rewriter.push_all(chunk, edit output) catch _ {}
  }

  Outcome { output, error: error_of(() => rewriter.finish()) }
}

test "chunks don't change the output or the error" (pieces: List<List<Token>>, setup: Setup) {
  chunks = pieces.map(piece => piece.map(token => token.event()))
  whole = chunks.flat_map(chunk => chunk)
  expect outcome_of(chunks, setup) == outcome_of([whole], setup)

  Expected { output, failure, .. } = model.expected(whole, setup)
  expect outcome_of(chunks, setup)
    == Outcome { output: output.map(timed => timed.event), error: failure?.error }
}

test "chunks don't change the reports" (seed: u32, setup: Setup) {
  skipping = Setup { ..setup, buffer_limit: Sim.below(8), skip_too_large: true }
  var document = long_document(seed)
  if Sim.below(2) == 0 { document.insert(Sim.below(document.size + 1), :close) }

  var rewriter = rewriter_for(skipping), out = List<TextEvent>(), reports = List<TextSkip>()
  for chunk in document.chunks(1 + Sim.below(document.size)) {
    rewriter.push_all_reporting(chunk, edit out, edit reports) catch _ {}
  }

  Expected { output, skipped, failure } = model.expected(document, skipping)
  expect reports == skipped.map(skip => skip.report)
  expect rewriter.skip_count == skipped.size
  expect out == output.map(timed => timed.event)
  expect error_of(() => rewriter.finish()) == failure?.error
}

test "a document is refused just if it's unbalanced or a branch doesn't fit" (
  tokens: List<Token>,
  setup: Setup,
) {
  input = tokens.map(token => token.event())
  overflows = model.expected(input, setup).failure?.error is some(:too_large(_))
  is_acceptable = input == balanced(tokens) and not overflows
  expect (outcome_of([input], setup).error is none) == is_acceptable
}
