// Renames, drops, unwraps and wraps the nodes of a tree while it streams past as events.

pub module

import ./src/events
import ./src/rules
import ./src/walker { Walker }

pub type Event<Name: Owned, Value: Owned> = events.Event<Name, Value>
pub type Step<Name: Owned> = events.Step<Name>
pub type Node<Name: Owned, Value: Owned> = rules.Node<Name, Value>
pub type Action<Name: Owned> = rules.Action<Name>
pub type Decision<Name: Owned, Value: Owned> = rules.Decision<Name, Value>
pub type Rule<Name: Owned, Value: Owned> = rules.Rule<Name, Value>
pub type FirstChildRule<Name: Owned, Value: Owned> = rules.FirstChildRule<Name, Value>

pub type Error =
  | stray_close    // A close came when no container was open.
  | unclosed(Int)  // The input ended with this many containers open.

Error is Shown {
  fn text(self) -> Text {
    match self {
      :stray_close => "a close came when no container was open"
      :unclosed(count) => "the input ended with {count.with_noun("container", "containers")} open"
    }
  }
}

// Rewrites one stream. Once a push has failed, every later call fails in the same way.
pub type Rewriter<Name: Owned + Copy, Value: Owned> {
  walker: Walker<Name, Value>,
  failure: Error? = none,
}

// With `omit_empty`, a container is written only once a leaf is written somewhere inside it.
pub fn Rewriter.new(
  take rule: Rule<Name, Value>,
  omit_empty: Bool = false,
) -> Rewriter<Name, Value> {
  Rewriter { walker: Walker.new(rule, omit_empty) }
}

// Takes the input's next event, and adds to `out` all the output that's now certain. The caller
// may empty `out` between calls.
pub fn Rewriter.push(edit self, take event: Event<Name, Value>, edit out: List<Event<Name, Value>>)
    fails Error {
  if @failure is some(failure) { fail failure }
  if event is :close and @walker.depth() == 0 {
    @failure = :stray_close
    fail :stray_close
  }

  @walker.preview(event, edit out)
  @walker.consume(event, edit out)
}

// Pushes each event in turn. If one fails, `out` still has the output of those before it.
pub fn Rewriter.push_all(
  edit self,
  take chunk: List<Event<Name, Value>>,
  edit out: List<Event<Name, Value>>,
) fails Error {
  if @failure is some(failure) { fail failure }
  for event in take chunk { @push(event, edit out) }
}

// Call this at the end of the input, to find out whether it was cut short. There's nothing left
// to flush, since the last close released everything.
pub fn Rewriter.finish(self) fails Error {
  if @failure is some(failure) { fail failure }
  if @walker.depth() > 0 { fail :unclosed(@walker.depth()) }
}
