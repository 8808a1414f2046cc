// A slow model, written from SPEC.md and NOTES.md. It holds the whole tree, and uses none of the
// package's code.
import treestream { Action, Skip, Step, TooLarge }
import ./notation { TextError, TextEvent, TextSkip, show }

// `start` and `end` are the indexes of the node's first and last events. A container that never
// closes ends past the end of the input, so what has to wait for its close never comes out.
data Tree { name: Text, value: Text?, children: List<Tree>, start: Int, end: Int }

// An output event, and the index of the input event that makes it certain.
pub data Timed { event: TextEvent, time: Int }

// An error, and the index of the first event that's refused. If the input is cut short, that's its
// size, which stands for the call of `finish`.
pub data Failure { error: TextError, time: Int }

// A container that's too large, and the index of the event that takes it past the limit.
pub data Overflow { report: TextSkip, time: Int }

pub data Expected { output: List<Timed>, skipped: List<Overflow>, failure: Failure? }

// The seed picks a rule, and the weights if there are any.
pub data Setup {
  seed: Int,
  buffer_limit: Limit,
  omit_empty: Bool,
  is_weighed: Bool,
  skip_too_large: Bool,
}

pub type Limit = Int where 0 <= it <= 200

// Stands for an arbitrary rule. The choice depends on all of `facts`, so a rewriter that shows a
// rule anything wrong soon gets a different answer from the model.
pub fn choose(seed: Int, facts: Str, choices: Int) -> Int {
  var hash = u64.wrap(seed)
  for byte in facts.bytes { hash = (hash ^ u64(byte)) *% 0x9e37_79b9_7f4a_7c15 }
  Int(hash >> 33) % choices
}

pub fn choose_action(seed: Int, facts: Str) -> Action<Text> {
  match choose(seed, "{facts} action", 8) {
    0 => :drop
    1 | 2 => :unwrap
    3 | 4 => :rename("r{choose(seed, facts, 1000)}")
    5 | 6 => :wrap("w{choose(seed, facts, 1000)}")
    else => :keep
  }
}

pub fn choose_boundary(seed: Int, facts: Str) -> Bool { choose(seed, "{facts} boundary", 3) == 0 }

// Returns the seed of the rule for a node's inside, if it gives one.
pub fn choose_inside(seed: Int, facts: Str) -> Int? {
  if choose(seed, "{facts} inside", 3) == 0 { choose(seed, facts, 1 << 30) } else { none }
}

// Stands for an arbitrary `weigh`. For an event of any kind, it may return 0, or more than 1.
pub fn choose_weight(event: TextEvent, seed: Int) -> Size { choose(seed, "{event} weight", 7) }

// Returns what should come of any input, whether or not it's balanced.
pub fn expected(input: [TextEvent], setup: Setup) -> Expected {
  trees = trees_from(input, 0)
  overflows = overflows_among(trees, [], setup.seed, input, setup)
  failure = if not setup.skip_too_large and overflows.first() is some(first) {
    refusal = TooLarge { path: first.report.path, limit: first.report.limit }
    Failure { error: :too_large(Frozen.of(refusal)), time: first.time }
  } else {
    imbalance(trees, input)
  }

  end = failure?.time else input.size
  Expected {
    output: rewrite_all(trees, "", setup.seed, input, setup).filter(timed => timed.time < end),
    skipped: if setup.skip_too_large { overflows } else { [] },
    failure,
  }
}

// The trees stop short of a stray close, and run one event past the input for each missing close.
fn imbalance(trees: [Tree], input: [TextEvent]) -> Failure? {
  end = (trees.last()?.end else -1) + 1
  if end < input.size { return Failure { error: :stray_close, time: end } }
  if end > input.size {
    return Failure { error: :unclosed(end - input.size), time: input.size }
  }

  none
}

// Finds each branch or header that a rule has to see whole, and that doesn't fit. It doesn't look
// inside those.
fn overflows_among(
  siblings: [Tree],
  ancestors: List<Step<Text>>,
  rule: Int,
  input: [TextEvent],
  setup: Setup,
) -> List<Overflow> {
  var found = List<Overflow>()
  for position, tree in siblings {
    path = ancestors + [Step { name: tree.name, position }]
    verdict = decide(tree, path.map(step => "/{step.name}[{step.position}]").join(""), rule)
    if first_misfit(tree, verdict, input, setup) is some(time) {
      found.push(Overflow { report: Skip { path, limit: setup.buffer_limit }, time })
    } else if verdict.action is not :drop {
      found.append(overflows_among(tree.children, path, verdict.inside, input, setup))
    }
  }

  found
}

// Returns the index of the event that takes what's buffered for this verdict past the limit.
fn first_misfit(tree: Tree, verdict: Verdict, input: [TextEvent], setup: Setup) -> Int? {
  if not verdict.is_buffered { return none }
  var total = 0
  for time in tree.start + 1..min(verdict.time, input.size) {
    total += if setup.is_weighed { max(choose_weight(input[time], setup.seed), 1) } else { 1 }
    if total > setup.buffer_limit { return time }
  }

  none
}

// Reads siblings from `start` up to their parent's close.
fn trees_from(input: [TextEvent], start: Int) -> List<Tree> {
  var trees = List<Tree>(), at = start
  while at < input.size {
    tree = match input[at] {
      :close => break
      :leaf(name, value) => Tree { name, value, children: [], start: at, end: at }
      :open(name) => {
        children = trees_from(input, at + 1)
        Tree { name, value: none, children, start: at, end: (children.last()?.end else at) + 1 }
      }
    }

    at = tree.end + 1
    trees.push(tree)
  }

  trees
}

fn rewrite_all(
  siblings: [Tree],
  parent_path: Str,
  rule: Int,
  input: [TextEvent],
  setup: Setup,
) -> List<Timed> {
  var output = List<Timed>()
  for position, tree in siblings {
    output.append(rewrite(tree, "{parent_path}/{tree.name}[{position}]", rule, input, setup))
  }

  output
}

fn rewrite(tree: Tree, path: Str, rule: Int, input: [TextEvent], setup: Setup) -> List<Timed> {
  verdict = decide(tree, path, rule)
  Verdict { action, inside, time: decided, .. } = verdict
  is_skipped = setup.skip_too_large and first_misfit(tree, verdict, input, setup) is not none
  if action is :drop or is_skipped { return [] }
  name = if action is :rename(new_name) { new_name } else { tree.name }
  children = rewrite_all(tree.children, path, inside, input, setup)
  output: List<Timed> = match tree.value {
    some(value) => [Timed { event: :leaf(name, value), time: tree.start }]
    none => if action is :unwrap { children } else { container(name, children, tree, setup) }
  }

  wrapped = if action is :wrap(wrapper) { container(wrapper, output, tree, setup) } else { output }
  wrapped.map(timed => Timed { ..timed, time: max(timed.time, decided) })
}

// `inside` is the seed of the rule that decides the node's children. `time` is the index of the
// last event that the rule waited for. If `is_buffered`, the contents before that are weighed.
data Verdict { action: Action<Text>, inside: Int, time: Int, is_buffered: Bool }

fn decide(tree: Tree, path: Str, rule: Int) -> Verdict {
  var facts = "{path}={tree.value else "none"}", time = tree.start
  wait = choose(rule, facts, 5)
  if wait == 0 {
    if tree.children.first() is some(child) {
      facts.add(" first {child_facts(path, 0, child)}")
      time = child.start
    } else {
      facts.add(" childless")
      time = tree.end
    }
  }

  saw_header = wait == 2
  if saw_header {
    var header = Tree { ..tree, children: [] }, end = "the end"
    time = tree.end
    for position, child in tree.children {
      if choose_boundary(rule, child_facts(path, position, child)) {
        end = child_facts(path, position, child)
        time = child.start
        break
      }

      header.children.push(child)
    }

    facts.add(" header {contents_of(header)} until {end}")
  }

  if choose(rule, facts, 5) == 1 {
    action = choose_action(rule, "{path}={tree.value else "none"} whole {contents_of(tree)}")
    return Verdict { action, inside: rule, time: tree.end, is_buffered: true }
  }

  inside = choose_inside(rule, facts) else rule
  Verdict { action: choose_action(rule, facts), inside, time, is_buffered: saw_header }
}

fn child_facts(parent_path: Str, position: Int, child: Tree) -> Text {
  "{parent_path}/{child.name}[{position}]={child.value else "none"}"
}

fn contents_of(tree: Tree) -> Text {
  first_b = tree.children.first_where(child => child.name == "b")
  found = if first_b is some(child) { describe(child) } else { "none" }
  "{describe(tree)} {show(tree.children.flat_map(events_of))} {found}"
}

fn describe(tree: Tree) -> Text {
  "{tree.name}={tree.value else "none"}({tree.children.map(describe).join(" ")})"
}

fn events_of(tree: Tree) -> List<TextEvent> {
  if tree.value is some(value) { return [:leaf(tree.name, value)] }
  [TextEvent.open(tree.name)] + tree.children.flat_map(events_of) + [TextEvent.close]
}

fn container(name: Str, inside: [Timed], source: Tree, setup: Setup) -> List<Timed> {
  if setup.omit_empty and inside.is_empty() { return [] }
  opened = if setup.omit_empty { inside[0].time } else { source.start }
  var output: List<Timed> = [Timed { event: :open(name), time: opened }]
  output.extend(inside)
  output.push(Timed { event: :close, time: source.end })
  output
}
