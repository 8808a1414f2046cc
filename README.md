# treestream
treestream is a Stet package for restructuring a nested document that's too large to hold in memory. It renames, drops, unwraps and wraps the document's nodes as they stream past.

Your own parser turns the document into events: `:open(name)` begins a container, `:close` ends it, and `:leaf(name, value)` is a node with a value. You push those into a `Rewriter`, a rule of yours decides what happens to each node, and the rewritten events come out as soon as they're certain. Names and values can be of [your own types](#names-and-values).

## A first example
This program turns a cart into an order. It drops each item whose count is 0, and puts the contents of every other item in that item's place.

```stet
import local/treestream { Action, Branch, Decision, Event, Node, Rewriter }

fn tidy(node: Node<Text, Int>) -> Decision<Text, Int> {
  match node.name {
    "cart" => :now(:rename("order"))
    "item" => :after_branch(drop_if_unwanted)
    else => :now(:keep)
  }
}

fn drop_if_unwanted(_node: Node<Text, Int>, item: Branch<Text, Int>) -> Action<Text> {
  if item.child("count")?.value == 0 { :drop } else { :unwrap }
}

fn write(edit out: List<Event<Text, Int>>) {
  for event in out {
    match event {
      :open(name) => Console.print("open {name}")
      :leaf(name, value) => Console.print("{name} = {value}")
      :close => Console.print("close")
    }
  }

  out.clear()
}

fn tidy_cart(chunks: [List<Event<Text, Int>>]) {
  var rewriter = Rewriter<Text, Int>.new(tidy, buffer_limit: 1000)
  var out = List<Event<Text, Int>>()
  for chunk in chunks {
    rewriter.push_all(chunk, edit out) catch error {
      write(edit out)  // What came before the failure is still good.
      fail error
    }

    write(edit out)
  }

  rewriter.finish()  // This fails if the input was cut short.
}

fn main() {
  tidy_cart([
    // This prints "open order". The item is still undecided.
    [:open("cart"), :open("item"), :leaf("count", 0)],
    // This prints "count = 2" and "close".
    [:close, :open("item"), :leaf("count", 2), :close, :close],
  ])
}
```

Run it from this folder with `stet run demo/cart.stet`. To run it as a project of your own, enter these commands, put the code above in src/main.stet, and then enter `stet run`.

```sh
stet new shop tool empty
cd shop
stet add PATH/TO/THIS/FOLDER local/treestream
```

Either way, it prints this:

```text
open order
count = 2
close
```

For a longer example, `stet run demo/main.stet` uses every action, and waits for a first child and for a branch.

## The rewriter
You make a rewriter, push the input an event or a chunk at a time, and call `finish` at the end.

| Call | What it does |
|-|-|
| `Rewriter.new(rule, buffer_limit)` | Starts a stream. A branch that a rule waits for may have `buffer_limit` events between its open and its close, and a [header](#headers) may have as many. |
| …with `omit_empty: true` | Leaves out each container that has no leaf left anywhere inside it, even one that was empty in the input. |
| …with `weigh: f` | Counts each buffered event as `f(event)`, but never as less than 1. Use it to limit bytes, if a single value can be large. |
| …with `skip_too_large: true` | [Skips](#skipping-a-record-thats-too-large) a container that outgrows the limit, and goes on. |
| `push(event, edit out)`, `push_all(chunk, edit out)` | Add the output that's now certain to `out`. Write that out and clear it, or it will grow. |
| `push_reporting(event, edit out, edit skipped)`, `push_all_reporting(chunk, edit out, edit skipped)` | Do the same, and add a `Skip` to `skipped` for each container that's skipped. Clear that too. |
| `finish()` | Checks that the input has closed all that it opened. It changes nothing. |
| `skip_count` | Counts the containers skipped so far. You can read it at any time, even after a failure. |

A close that has no open fails with `:stray_close`, and `finish` fails with `:unclosed(count)` if the input was cut short. A branch or a header that outgrows the limit fails with `:too_large(TooLarge { path, limit })`, which prints as `the branch at /cart[0]/item[7] outgrew the buffer_limit of 1000`, for a header too, if names [can be printed](#names-and-values).

When a push fails, `out` has the output up to that point, which may leave containers open, and `skipped` has the reports up to it. So catch the error and write those before you pass it on, as the examples do. Every later call fails in the same way.

**A path counts all siblings from 0,** whatever their names, and even if they're leaves or were dropped. So `item[7]` is the cart's eighth child, which may not be its eighth item. The names and positions are those of that rewriter's own input, so if it reads another rewriter's output, they may differ from the original document's. If you use a rewriter for a second document, it goes on counting, and a second cart is `/cart[1]`.

Apart from your rule's own work, and a copy of the path for each report that you ask for, the time is linear in the input, even for waits inside waits. Depth has no limit, and costs no stack.

## Rules
A rule is a named function that's given a `Node`, with its `name`, its `value` (none for a container), its `position` among its siblings (from 0), its `ancestors` and its `parent()`. These describe the input, whatever has been renamed or dropped. To give a rule settings, pass it as `tidy(_, settings)`. That copies them, so [freeze large ones](#large-settings).

| It answers | And then |
|-|-|
| `:now(action)` | The action is carried out at once. |
| `:now_with_rule(action, inside)` | The action is carried out at once, and the [rule `inside`](#inside-rules) decides everything in the container. |
| `:after_first_child(f)` | `f(node, child)` is called as soon as the first child begins, or with none if there isn't one. It answers `:now`, `:now_with_rule` or `:after_branch`. Nothing is buffered for this. |
| `:after_header(test, f)` | The children are buffered until one passes `test(child)`, and `f(node, header, boundary)` is called as soon as that one begins. It answers `:now`, `:now_with_rule` or `:after_branch`. |
| `:after_branch(g)` | The branch is buffered, and `g(node, branch)` returns an action when it closes. A `Branch` has `name`, `value`, `children()`, `child(name)` and `inner_events()`, as they are in the input. |

| Action | What it does |
|-|-|
| `:keep` | Leaves the node as it is. |
| `:rename(name)` | Changes its name. |
| `:drop` | Leaves it out, with everything in it. |
| `:unwrap` | Puts a container's children in its place. A leaf is kept. |
| `:wrap(name)` | Puts it inside a new container. |

Unless a container is dropped, the rule is then asked about each of its children. It isn't asked about a wrapper. To do two things to one node, push one rewriter's output into another.

### Headers
With `:after_header(test, f)`, you can decide a large record from its first few children, and buffer only those.
- The test is shown the container's direct children in order, each as it begins, so it sees a name, and a value if the child is a leaf. The first to pass is the *boundary*, and the children before it are the *header*, which reads like a `Branch` with just those.
- If the container closes first, the header has all of its children, and the boundary is none. A leaf is decided at once, with no children and no boundary.
- The action applies to the whole node. Unless it's a drop, the header's nodes, the boundary and the rest are then decided as usual, and the rest streams.
- The header has to fit in the buffer limit, and the boundary doesn't count. If you go on to `:after_branch`, all of the contents count together.

### Inside rules
With `:now_with_rule(action, inside)`, what you learned about a container can decide the nodes in it.
- The inside rule replaces the current rule for every node in the container, at any depth, the header included. It may use any wait, and give an inside rule of its own.
- It sees nodes as they are in the input, with all of their ancestors.
- When the container closes, the earlier rule applies again, and the inside rule is released. With a drop, or for a leaf, it goes unused.
- `:after_branch` can't give one. Use a header whose test never passes, or a second rewriter as the page example does. The second one's positions and paths are those of its own input.

## Deciding a record from its header
The page example keeps a wiki's articles, which are the pages whose `ns` is 0. It leaves out of each one every field that a `hide` leaf in its header names.
- A page's header is all that comes before its first `rev`, and **a `hide` after the header doesn't count**.
- A page with `ns` in its header streams, so it may have any number of revisions. Any other page has to fit in the limit.
- A `page` inside an article is part of that article, whatever its `ns`. Its own header can hide more, so that has to fit in the limit too.

This is an excerpt of demo/pages.stet, without its import, its sample input and the loop that prints. Run all of it with `stet run demo/pages.stet`.

```stet
// Inside a page, a node named "page" is just part of the contents.
fn articles(node: Node<Text, Text>) -> Decision<Text, Text> {
  if node.name == "page" and not node.ancestors.any(step => step.name == "page") {
    :after_header(is_revision, by_namespace)
  } else {
    :now(:keep)
  }
}

fn is_revision(child: Node<Text, Text>) -> Bool { child.name == "rev" }

fn by_namespace(
  _page: Node<Text, Text>,
  header: Branch<Text, Text>,
  _first_revision: Node<Text, Text>?,
) -> HeaderDecision<Text, Text> {
  namespace = header.child("ns")?.value else return :after_branch(by_late_namespace)
  :now(if namespace == "0" { :keep } else { :drop })
}

// A page that has no namespace in its header has to be seen whole.
fn by_late_namespace(_node: Node<Text, Text>, page: Branch<Text, Text>) -> Action<Text> {
  if page.child("ns")?.value == "0" { :keep } else { :drop }
}

// `hidden` has the fields that the pages around this node hide.
fn without(node: Node<Text, Text>, hidden: Frozen<Set<Text>>) -> Decision<Text, Text> {
  if hidden.has(node.name) { return :now(:drop) }
  is_page = node.name == "page" and node.value is none
  if is_page { :after_header(is_revision, hide_fields(_, _, _, hidden)) } else { :now(:keep) }
}

fn hide_fields(
  _page: Node<Text, Text>,
  header: Branch<Text, Text>,
  _first_revision: Node<Text, Text>?,
  hidden_outside: Frozen<Set<Text>>,
) -> HeaderDecision<Text, Text> {
  var hidden = hidden_outside
  for child in header.children() {
    if child.name == "hide" and child.value is some(name) {
      _ = hidden.edit_value(names => names.add(name))
    }
  }

  :now_with_rule(:keep, without(_, hidden))
}

// A wait for a branch can't give an inside rule, so hiding has a rewriter of its own. It comes
// second, since a page may hide its "ns".
pub type Publisher { filter: Rewriter<Text, Text>, hider: Rewriter<Text, Text> }

pub fn Publisher.new(buffer_limit: Size) -> Publisher {
  Publisher {
    filter: Rewriter.new(articles, buffer_limit),
    hider: Rewriter.new(without(_, Frozen.of(Set<Text>())), buffer_limit),
  }
}

// Each event goes through both before the next, so a failure leaves no output between them.
pub fn Publisher.push_all(
  edit self,
  chunk: [Event<Text, Text>],
  edit out: List<Event<Text, Text>>,
) {
  for event in chunk {
    var kept = List<Event<Text, Text>>()
    @filter.push(event, edit kept)
    @hider.push_all(kept, edit out)
  }
}

pub fn Publisher.finish(self) {
  @filter.finish()
  @hider.finish()
}
```

## Skipping a record that's too large
By default, a branch or a header that outgrows the buffer limit ends the stream with an error. With `skip_too_large`, you lose just that container. This whole program copies a feed, and logs each item that it skips. Run it with `stet run demo/feed.stet`.

```stet
import local/treestream { Action, Branch, Decision, Event, Node, Rewriter, Skip }

fn items(node: Node<Text, Int>) -> Decision<Text, Int> {
  if node.name == "item" { :after_branch(drop_if_free) } else { :now(:keep) }
}

fn drop_if_free(_node: Node<Text, Int>, item: Branch<Text, Int>) -> Action<Text> {
  if item.child("price")?.value == 0 { :drop } else { :keep }
}

const sample: List<List<Event<Text, Int>>> = [
  [:open("feed"), :open("item"), :leaf("price", 5), :close],
  [:open("item"), :leaf("price", 6), :leaf("tag", 1), :leaf("tag", 2), :close],
  [:open("item"), :leaf("price", 7), :close, :close],
]

fn copy_feed(chunks: [List<Event<Text, Int>>]) {
  var rewriter = Rewriter<Text, Int>.new(items, buffer_limit: 2, skip_too_large: true)
  for chunk in chunks {
    var out = List<Event<Text, Int>>(), skipped = List<Skip<Text>>()
    rewriter.push_all_reporting(chunk, edit out, edit skipped) catch error {
      write(out, skipped)  // What came before the failure is still good.
      fail error
    }

    write(out, skipped)
  }

  rewriter.finish()
}

fn write(out: [Event<Text, Int>], skipped: [Skip<Text>]) {
  for skip in skipped { Log.line("{skip}") }
  for event in out { Console.print(shown(event)) }
}

fn main() { copy_feed(sample) }

fn shown(event: Event<Text, Int>) -> Text {
  match event {
    :open(name) => "{name}("
    :leaf(name, value) => "{name}={value}"
    :close => ")"
  }
}
```

It prints the feed with its first and third items, and logs that it skipped `/feed[0]/item[1]`.

- The container that the error would have named is left out with everything in it, just as if its rule had dropped it. The function that waited for it isn't called. Later siblings keep their positions, and `omit_empty` applies as after any drop.
- A `Skip` has the `path` and the `limit` that the error would have had, and prints as `skipped the branch at /feed[0]/item[1], which outgrew the buffer_limit of 2` if names [can be printed](#names-and-values). It comes with the event that took the container past the limit.
- If you keep no log, just call `push` or `push_all`. They skip the same containers, and make no reports.
- `rewriter.skip_count` counts the skipped containers, reported or not. **With no log, check it at the end.** If the root is skipped, there's no output and `finish` succeeds, so only the count shows the loss.
- A stray close, and input that's cut short, are still errors.

## Large settings
**Settings are copied each time that a rule hands them to a wait or an inside rule.** If `wanted` is a plain `Set`, then `:after_branch(keep_if_wanted(_, _, wanted))` copies all of it for every item, and with 100,000 ids a million items take many minutes. A `Frozen` is shared, at a cost that doesn't depend on its size.

This whole program prints `kept 100000 items`, and takes under a second once it's built. Run it with `stet build demo/wanted.stet -o tmp/wanted && tmp/wanted`.

```stet
import local/treestream { Action, Branch, Decision, Event, Node, Rewriter }

fn wanted_items(node: Node<Text, Int>, wanted: Frozen<Set<Int>>) -> Decision<Text, Int> {
  if node.name == "item" { :after_branch(keep_if_wanted(_, _, wanted)) } else { :now(:keep) }
}

fn keep_if_wanted(
  _node: Node<Text, Int>,
  item: Branch<Text, Int>,
  wanted: Frozen<Set<Int>>,
) -> Action<Text> {
  if item.child("id")?.value is some(id) and wanted.has(id) { :keep } else { :drop }
}

fn main() {
  // The set is frozen once, and each wait then shares it.
  wanted = Frozen.of(Set.of(List.filled_by(100_000, at => 2 * at)))
  var rewriter = Rewriter<Text, Int>.new(wanted_items(_, wanted), buffer_limit: 1000)
  var out = List<Event<Text, Int>>(), kept = 0
  for id in 0..1_000_000 {
    rewriter.push_all([:open("item"), :leaf("id", id), :close], edit out)
    kept += out.count(event => event is :open("item"))
    out.clear()
  }

  rewriter.finish()
  Console.print("kept {kept} items")
}
```

- Declare the parameter as `Frozen<…>` in every function that gets the settings. If `keep_if_wanted` asked for a plain `Set<Int>`, this would still compile, and would copy the set for each item again.
- Call `Frozen.of` once, outside the rule.
- The other waits, a boundary test and an inside rule work the same way, as in the page example's `:now_with_rule(:keep, without(_, hidden))`.

## Names and values
A `Rewriter<Name, Value>` works with your own types, within these limits.

| | Has to | So it can be | But not |
|-|-|-|-|
| A name | Own its data and be copyable (`Owned + Copy`). `child(name)` also needs `==` (`Equal`). | `Text`, `Int`, `List<u8>`, or a record or variant of those | A borrow such as `Str`, or a `unique type` |
| A value | Own its data (`Owned`). | Any of those, or a `unique type` | A borrow, or a `must finish` type |

**Errors and skips have messages only if the name can be printed** (`Shown`). `Text` and `Int` can, but `List<u8>` can't, and nor can a `type` record unless it says `is Shown`. With such names `"{error}"` and `"{skip}"` don't compile, and any of the three errors that you don't catch ends the program with just `error: Error`.

The path is still there, in `TooLarge` and as `skip.path`. It has a `Step` for each container, outermost first, with its `name` and `position`. This excerpt of demo/bytes.stet words its own messages for names that are bytes. Run all of it with `stet run demo/bytes.stet`, which logs that `/item[1]` is too large, and exits with 1.

```stet
fn message(error: Error<List<u8>>) -> Text {
  match error {
    :stray_close => "a stray close"
    :unclosed(count) => "{count} left open"
    :too_large(TooLarge { path, limit }) => "{path_text(path)} outgrew the limit of {limit}"
  }
}

fn path_text(path: [Step<List<u8>>]) -> Text {
  path.map(step => "/{step.name.utf8_lossy()}[{step.position}]").join("")
}
```

## What's proved
The compiler proves the statements below. They hold for every rule, `weigh`, limit and chunking, with or without `omit_empty` and `skip_too_large`. The laws about whole streams are in proved.stet.

For any input:
- **Balance.** If the pushes and `finish` succeed, the output is balanced. Unbalanced input always fails, and `:unclosed` has the right count. Balanced input can fail only with `:too_large`, and only without `skip_too_large`.
- **Chunks.** How the input is cut doesn't change the output, the reports, the count of skips or the error, even if you go on pushing after a failure.
- **What has come out so far.** After each push, the output covers all of the input up to the first undecided container or refused event. Only the opens that `omit_empty` may yet leave out are held back. src/meaning.stet defines that.
- **Headers.** The boundary is the first direct child that passes the test. Your function's answer is settled as the boundary begins. Unless that answer is to wait for the branch, nothing more is buffered for that container.
- **The limit.** A container is refused with `:too_large`, or skipped, at just the event that takes its undecided branch or header past the limit, and never otherwise. Each event counts as `weigh` says, but as at least 1. The error or the report comes with that event, and has that container's path.
- **The count of skips.** It starts at 0, and rises by 1 with each event that gets a container skipped, whichever call pushes it. So it's the number of reports that you'd have had if every push had asked, even after a failure.
- **Turning skips on.** If an input gets no `:too_large` without `skip_too_large`, the option changes neither its output nor its error, and nothing is reported.
- **After a failed push.** Each later call fails with the same error, and writes nothing. An `:unclosed` from `finish` doesn't end the stream, so you can still push the rest.
- **What's held.** Events are buffered only while a rule waits for their branch or header, and neither their weight nor their number ever passes the limit. Apart from an error's path, a rewriter holds at most five list entries for each open container, and two for each event of an undecided branch or header.
- **Reading a branch.** A loop over `children()` gives each child whole, in order, and leaves none out.

For a balanced document that gets no error:
- **Actions.** Each node gets the action that its rule chose, or a drop if it's skipped. Nothing else is lost, added or moved, apart from the empty containers that `omit_empty` leaves out. The rule is shown the node's real name, value, position and ancestors, and the real first child, header, boundary or branch that it waited for. src/trees.stet defines that.
- **Inside rules.** Each node is decided by the inside rule of its nearest ancestor that gave one, or else by the stream's own rule. A container's contents and inside rule never change what its later siblings become.
- **Values.** No value is made up, changed, repeated or reordered. If the rule keeps every node at once and `omit_empty` is off, the output is the input.
- **Skips.** A container whose contents fit is never skipped, though it's lost if an ancestor is. If every push asks for reports, each skipped container is reported once, in order, with its path and the limit, and no other is. A skip that a plain `push` or `push_all` made is never reported.

Where the proofs stop:
- The laws are proved with Text for names and values. The code is the same for other types, but isn't proved for yours.
- They cover the calls that return, so they say nothing if your rule or the package panics.
- src/meaning.stet and src/trees.stet share the part that says how a rule is asked, where a header ends and when a wait is past the limit (`Place` and `Header`). The tests' model doesn't use it.
- What's held isn't a bound in bytes. A rule is one entry whatever its settings, and the buffer limit doesn't cover open ancestors, so memory grows with depth. A list may keep the room that it needed at the document's deepest point.

## What's only tested
The statements below aren't proved. `stet test --thorough --scripts` tests them.
- The definitions say what SPEC.md and NOTES.md do, and no event could have come out sooner. Generated rules, weights and documents are compared, push by push, with a model that holds the whole tree. That includes input that's cut short or has a stray close.
- Memory doesn't grow with a document's length. test/memory.stet measures the process's peak over a million rounds of every action and wait, with inside rules that carry settings, and with skips that nobody logs.
- `child(name)`, `inner_events()` and `parent()` give the right answers, errors and skips have the right messages, and each event weighs 1 by default.
- The rule isn't asked about anything in a dropped container, nor a boundary test about a deeper or later node. The function that waited for a skipped container isn't called.
- Nothing panics, and the time is linear, even if you go on pushing after a failure. Indexes into the buffer are checked at run time. test/large.stet runs 40 million events, and branches that are a million deep or wide. test/large_headers.stet runs pages of a million revisions, and headers and inside rules that are nested a million deep. test/large_skips.stet runs ten million items, and a million skips that are a million deep.
- A program with its own types can import the package and be released, without having to prove any of the above again (test/importer.sh). Names, values and messages compile just as this page says (test/types.sh).
- The examples work as described, and are all copied from demo/. Each that reads chunks is run on generated input, good and bad, and has to print, log and fail the same when that's cut in other ways. The page example is compared with a model on generated pages, and test/memory.stet gives it a million revisions. test/wanted.sh times the example with large settings.
