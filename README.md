# treestream
Renames, drops, unwraps and wraps the nodes of a tree that's too large to hold. You push `:open(name)`, `:leaf(name, value)` and `:close` events from your own parser, a rule of yours decides each node, and the rewritten events come out as soon as they're certain. Names and values can be of any type that owns its data.

Add it to a project with `stet add PATH/TO/THIS/FOLDER local/treestream`.

```stet
import local/treestream { Action, Branch, Decision, Event, Node, Rewriter }

fn tidy(node: Node<Text, Int>) -> Decision<Text, Int> {
  match node.name {
    "cart" => :now(:rename("order"))
    "item" => :after_branch(drop_if_unwanted)
    else => :now(:keep)
  }
}

fn drop_if_unwanted(_node: Node<Text, Int>, item: Branch<Text, Int>) -> Action<Text> {
  if item.child("count")?.value == 0 { :drop } else { :unwrap }
}

fn write(edit out: List<Event<Text, Int>>) {
  for event in out {
    match event {
      :open(name) => Console.print("open {name}")
      :leaf(name, value) => Console.print("{name} = {value}")
      :close => Console.print("close")
    }
  }

  out.clear()
}

fn main() {
  var rewriter = Rewriter<Text, Int>.new(tidy, buffer_limit: 1000)
  var out = List<Event<Text, Int>>()

  rewriter.push_all([:open("cart"), :open("item"), :leaf("count", 0)], edit out)
  write(edit out)  // This prints "open order". The item is still undecided.

  rewriter.push_all([:close, :open("item"), :leaf("count", 2), :close, :close], edit out)
  write(edit out)  // This prints "count = 2" and "close".

  rewriter.finish()  // This fails if the input was cut short.
}
```
demo/main.stet uses every action and both kinds of wait. Build it with `stet build demo/main.stet -o tmp/demo`.

## Rules
A rule is a named function that's given a `Node`, with its `name`, its `value` (none for a container), its `position` among its siblings (from 0), its `ancestors` and its `parent()`. These describe the input, whatever has been renamed or dropped. To give a rule settings, pass it as `tidy(_, settings)`.

| It answers | And then |
|-|-|
| `:now(action)` | The action is carried out at once. |
| `:after_first_child(f)` | `f(node, child)` is called as soon as the first child begins, or with none if there isn't one. It answers `:now(action)` or `:after_branch(g)`. Nothing is buffered for this. |
| `:after_branch(g)` | The branch is buffered, and `g(node, branch)` returns an action when it closes. A `Branch` has `name`, `value`, `children()`, `child(name)` and `inner_events()`, as they are in the input. |

| Action | What it does |
|-|-|
| `:keep` | Leaves the node as it is. |
| `:rename(name)` | Changes its name. |
| `:drop` | Leaves it out, with everything in it. |
| `:unwrap` | Puts a container's children in its place. A leaf is kept. |
| `:wrap(name)` | Puts it inside a new container. |

Unless a container is dropped, the rule is then asked about each of its children. It isn't asked about a wrapper. To do two things to one node, push one rewriter's output into another.

## The rewriter
| Call | What it does |
|-|-|
| `Rewriter.new(rule, buffer_limit)` | Starts a stream. A branch that a rule waits for may have `buffer_limit` events between its open and its close. |
| …with `omit_empty: true` | Leaves out each container that has no leaf left anywhere inside it. |
| …with `weigh: f` | Counts each buffered event as `f(event)` and not as 1. Use it to limit bytes, if a single value can be large. |
| `push(event, edit out)`, `push_all(chunk, edit out)` | Add the output that's now certain to `out`. Write that out and clear it, or it will grow. |
| `finish()` | Checks that the input has closed all that it opened. |

The errors are `:stray_close`, `:unclosed(count)` and `:too_large(TooLarge { path, limit })`, which prints as `the branch at /cart[0]/item[7] outgrew the buffer_limit of 1000`. When a push fails, `out` has the output up to that point, which may leave containers open, and every later call fails in the same way.

Apart from your rule's own work, the time is linear in the input, even for waits inside waits. Depth has no limit, and costs no stack.

## What's proved
These hold for every rule, limit and chunking. They're checked with Text for names and values (proved.stet, and the claims in treestream.stet), and cover the calls that return.
- If the pushes and `finish` succeed, the output is balanced.
- Unbalanced input always fails, and balanced input can fail only with `:too_large`.
- `:too_large` comes only while a rule is waiting for a branch, and the next event would take the buffer's weight past the limit.
- Events are buffered only while a rule is waiting for a branch, and the buffer's running weight never passes the limit. Apart from the buffer and an error's path, at most three names are held for each open container.

## What's only tested
- That each node gets the right action, that a rule is shown the right things, that empty containers are left out, and that each event comes out at the first push that makes it certain. Generated rules and documents are compared with a model that holds the whole tree.
- That the weights are added up correctly, and that an error has the right path.
- That chunking changes neither the output nor the error.
- That nothing panics. Indexes into the buffer are checked at run time. test/large.stet runs 40 million events, and branches that are a million deep or wide.
