// Runs arbitrary rules on arbitrary documents.
import random
import treestream { Action, FirstChildDecision, Rewriter }
import ./model { Setup, choose, choose_action }
import ./notation { TextBranch, TextDecision, TextError, TextEvent, TextNode }

type Tag = a | b | c
type Token = open(Tag) | leaf(Tag, u8) | close

fn Token.event(self) -> TextEvent {
  match self {
    :open(tag) => :open(tag.name)
    :leaf(tag, value) => :leaf(tag.name, "{value}")
    :close => :close
  }
}

// Leaves out stray closes, and adds the missing ones.
fn balanced(tokens: [Token]) -> List<TextEvent> {
  var events = List<TextEvent>(), depth = 0
  for token in tokens {
    if token is :close and depth == 0 { continue }
    depth += Int(token is :open(_)) - Int(token is :close)
    events.push(token.event())
  }

  events.grow_by(depth, :close)
  events
}

fn facts_of(node: TextNode) -> Text {
  steps = node.ancestors.map(step => "/{step.name}[{step.position}]")
  "{steps.join("")}/{node.name}[{node.position}]={node.value else "none"}"
}

fn arbitrary_rule(node: TextNode, seed: Int) -> TextDecision {
  facts = facts_of(node)
  match choose(seed, facts, 4) {
    0 => :after_first_child(arbitrary_first_child_rule(_, _, seed))
    1 => :after_branch(arbitrary_branch_rule(_, _, seed))
    else => :now(choose_action(seed, facts))
  }
}

fn arbitrary_first_child_rule(
  node: TextNode,
  child: TextNode?,
  seed: Int,
) -> FirstChildDecision<Text, Text> {
  seen = if child is some(first) { "first {facts_of(first)}" } else { "childless" }
  facts = "{facts_of(node)} {seen}"
  if choose(seed, facts, 4) == 1 { return :after_branch(arbitrary_branch_rule(_, _, seed)) }
  :now(choose_action(seed, facts))
}

fn arbitrary_branch_rule(node: TextNode, branch: TextBranch, seed: Int) -> Action<Text> {
  choose_action(seed, "{facts_of(node)} whole {describe(branch)}")
}

fn describe(branch: TextBranch) -> Text {
  "{branch.name}={branch.value else "none"}({branch.children().map(describe).join(" ")})"
}

fn rewriter_for(setup: Setup) -> Rewriter<Text, Text> {
  Rewriter.new(arbitrary_rule(_, setup.seed), setup.buffer_limit, setup.omit_empty)
}

// Checks what comes out, and also which push it comes out of.
fn expect_as_modeled(input: [TextEvent], setup: Setup) {
  expected = model.expected(input, setup)
  overflow = model.overflow(input, setup)
  var rewriter = rewriter_for(setup), out = List<TextEvent>()
  for time, event in input {
    out.clear()
    if overflow is some(branch) and branch.time == time {
      message = "the branch at {branch.path} outgrew the buffer_limit of {setup.buffer_limit}"
      expect error_of_push(edit rewriter, event, edit out) == message
      expect out.is_empty()
      return
    }

    rewriter.push(event, edit out)
    expect out == expected.filter(timed => timed.time == time).map(timed => timed.event)
  }

  expect rewriter.finish() succeeds
}

fn error_of_push(
  edit rewriter: Rewriter<Text, Text>,
  take event: TextEvent,
  edit out: List<TextEvent>,
) -> Text? {
  rewriter.push(event, edit out) catch error { return "{error}" }
  none
}

test "a document is rewritten as in the model" (tokens: List<Token>, setup: Setup) {
  expect_as_modeled(balanced(tokens), setup)
}

test "a long document is rewritten as in the model" (seed: u32, setup: Setup) {
  var rng = random.new(seed)
  tokens = List.filled_by(150, at => match rng.below(3) {
    0 => Token.open(Tag.all[rng.below(3)])
    1 => Token.leaf(Tag.all[rng.below(3)], u8(at))
    else => Token.close
  })

  expect_as_modeled(balanced(tokens), setup)
}

data Outcome { output: List<TextEvent>, error: TextError? }

// Goes on pushing after a failure, as a careless caller would.
fn outcome_of(chunks: [List<TextEvent>], setup: Setup) -> Outcome {
  var rewriter = rewriter_for(setup), output = List<TextEvent>()
  for chunk in chunks {
    rewriter.push_all(chunk, edit output) catch _ {}
  }

  rewriter.finish() catch error { return Outcome { output, error } }
  Outcome { output, error: none }
}

test "chunks don't change the output or the error" (pieces: List<List<Token>>, setup: Setup) {
  chunks = pieces.map(piece => piece.map(token => token.event()))
  whole = chunks.flat_map(chunk => chunk)
  expect outcome_of(chunks, setup) == outcome_of([whole], setup)
}

test "a document is refused just if it's unbalanced or a branch doesn't fit" (
  tokens: List<Token>,
  setup: Setup,
) {
  input = tokens.map(token => token.event())
  is_acceptable = input == balanced(tokens) and model.overflow(input, setup) is none
  expect (outcome_of([input], setup).error is none) == is_acceptable
}
