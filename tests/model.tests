// A slow model, written from SPEC.md. It holds the whole tree, and uses none of the package's code.
import treestream { Action }
import ./notation { TextEvent }

// `start` and `end` are the indexes of the node's first and last events.
data Tree { name: Text, value: Text?, children: List<Tree>, start: Int, end: Int }

// An output event, and the index of the input event that makes it certain.
pub data Timed { event: TextEvent, time: Int }

// The seed picks a rule.
pub data Setup { seed: Int, omit_empty: Bool }

// Stands for an arbitrary rule. The choice depends on all of `facts`, so a rewriter that shows a
// rule anything wrong soon gets a different answer from the model.
pub fn choose(seed: Int, facts: Str, choices: Int) -> Int {
  var hash = u64.wrap(seed)
  for byte in facts.bytes { hash = (hash ^ u64(byte)) *% 0x9e37_79b9_7f4a_7c15 }
  Int(hash >> 33) % choices
}

pub fn choose_action(seed: Int, facts: Str) -> Action<Text> {
  match choose(seed, "{facts} action", 8) {
    0 => :drop
    1 | 2 => :unwrap
    3 | 4 => :rename("r{choose(seed, facts, 1000)}")
    5 | 6 => :wrap("w{choose(seed, facts, 1000)}")
    else => :keep
  }
}

// Returns the output for a balanced input.
pub fn expected(input: [TextEvent], setup: Setup) -> List<Timed> {
  rewrite_all(trees_from(input, 0), "", setup)
}

// Reads siblings from `start` up to their parent's close.
fn trees_from(input: [TextEvent], start: Int) -> List<Tree> {
  var trees = List<Tree>(), at = start
  while at < input.size {
    tree = match input[at] {
      :close => break
      :leaf(name, value) => Tree { name, value, children: [], start: at, end: at }
      :open(name) => {
        children = trees_from(input, at + 1)
        Tree { name, value: none, children, start: at, end: (children.last()?.end else at) + 1 }
      }
    }

    at = tree.end + 1
    trees.push(tree)
  }

  trees
}

fn rewrite_all(siblings: [Tree], parent_path: Str, setup: Setup) -> List<Timed> {
  var output = List<Timed>()
  for position, tree in siblings {
    output.append(rewrite(tree, "{parent_path}/{tree.name}[{position}]", setup))
  }

  output
}

fn rewrite(tree: Tree, path: Str, setup: Setup) -> List<Timed> {
  (action, decided) = decide(tree, path, setup)
  if action is :drop { return [] }
  name = if action is :rename(new_name) { new_name } else { tree.name }
  children = rewrite_all(tree.children, path, setup)
  output: List<Timed> = match tree.value {
    some(value) => [Timed { event: :leaf(name, value), time: tree.start }]
    none => if action is :unwrap { children } else { container(name, children, tree, setup) }
  }

  wrapped = if action is :wrap(wrapper) { container(wrapper, output, tree, setup) } else { output }
  wrapped.map(timed => Timed { ..timed, time: max(timed.time, decided) })
}

// Returns a node's action, and the index of the last event that its rule waits for.
fn decide(tree: Tree, path: Str, setup: Setup) -> (Action<Text>, Int) {
  var facts = "{path}={tree.value else "none"}", time = tree.start
  if choose(setup.seed, facts, 4) == 0 {
    if tree.children.first() is some(child) {
      facts.add(" first {path}/{child.name}[0]={child.value else "none"}")
      time = child.start
    } else {
      facts.add(" childless")
      time = tree.end
    }
  }

  (choose_action(setup.seed, facts), time)
}

fn container(name: Str, inside: [Timed], source: Tree, setup: Setup) -> List<Timed> {
  if setup.omit_empty and inside.is_empty() { return [] }
  opened = if setup.omit_empty { inside[0].time } else { source.start }
  var output: List<Timed> = [Timed { event: :open(name), time: opened }]
  output.extend(inside)
  output.push(Timed { event: :close, time: source.end })
  output
}
