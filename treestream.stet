// Renames, drops, unwraps and wraps the nodes of a tree while it streams past as events.

pub module

part src/terms/rewriter

import ./src/balance { child_count, depth_change, has_no_stray_close, net_opens }
import ./src/branch { Buffer }
import ./src/events
import ./src/limit { Limit }
import ./src/meaning { Place, Progress, Report }
import ./src/rules
import ./src/walker { Walker }

pub type Event<Name: Owned, Value: Owned> = events.Event<Name, Value>
pub type Step<Name: Owned> = events.Step<Name>
pub type Node<Name: Owned, Value: Owned> = rules.Node<Name, Value>
pub type Branch<Name: Owned, Value: Owned> = branch.Branch<Name, Value>
pub type Children<Name: Owned, Value: Owned> = branch.Children<Name, Value>
pub type Action<Name: Owned> = rules.Action<Name>
pub type Decision<Name: Owned, Value: Owned> = rules.Decision<Name, Value>
pub type FirstChildDecision<Name: Owned, Value: Owned> = rules.FirstChildDecision<Name, Value>
pub type HeaderDecision<Name: Owned, Value: Owned> = rules.HeaderDecision<Name, Value>
pub type Rule<Name: Owned, Value: Owned> = rules.Rule<Name, Value>
pub type FirstChildRule<Name: Owned, Value: Owned> = rules.FirstChildRule<Name, Value>
pub type BoundaryTest<Name: Owned, Value: Owned> = rules.BoundaryTest<Name, Value>
pub type HeaderRule<Name: Owned, Value: Owned> = rules.HeaderRule<Name, Value>
pub type BranchRule<Name: Owned, Value: Owned> = rules.BranchRule<Name, Value>

pub type Error<Name: Owned> =
  | stray_close                        // A close came when no container was open.
  | unclosed(Int)                      // The input ended with this many containers open.
  | too_large(Frozen<TooLarge<Name>>)  // Shared, since every later call fails with it too.

// A branch or a header outgrew the buffer. The path ends at the container whose rule was waiting.
pub data TooLarge<Name: Owned> { path: List<Step<Name>>, limit: Size }

Error<Name: Owned + Shown> is Shown {
  fn text(self) -> Text {
    match self {
      :stray_close => "a close came when no container was open"
      :unclosed(count) => "the input ended with {count.with_noun("container", "containers")} open"
      :too_large(TooLarge { path, limit }) =>
        "the branch at {path_text(path)} outgrew the buffer_limit of {limit}"
    }
  }
}

// A container that was skipped, with the path and the limit that its error would have had.
pub data Skip<Name: Owned> { path: List<Step<Name>>, limit: Size }

Skip<Name: Owned + Shown> is Shown {
  fn text(self) -> Text {
    "skipped the branch at {path_text(@path)}, which outgrew the buffer_limit of {@limit}"
  }
}

fn path_text<Name: Owned + Shown>(path: [Step<Name>]) -> Text {
  path.map(step => "/{step.name}[{step.position}]").join("")
}

// Rewrites one stream. Once a push has failed, every later call fails in the same way.
pub type Rewriter<Name: Owned + Copy, Value: Owned> {
  walker: Walker<Name, Value>,
  internal readonly limit: Limit<Name, Value>,
  buffer: Buffer<Name, Value>,
  internal readonly failure: Error<Name>? = none,
  pub readonly skip_count: Size = 0,  // The containers skipped so far, reported or not.
}
  claim @walker.is_sound()
  claim has_no_stray_close(@buffer.events, 0) and @buffer.depth() == net_opens(@buffer.events)
  claim @buffer.is_indexed() and @buffer.child_count == child_count(@buffer.events)

  // Events are buffered only while a rule waits for them, and never past the limit.
  claim @walker.needs_buffer() or @buffer.events.is_empty()
  claim @buffer.weight == @limit.weight_of(@buffer.events) <= @limit.most

  // Whatever `weigh` says, the buffer can't grow without end.
  claim @buffer.events.size <= @limit.most

  // Every push remembers its failure, and changes nothing once there has been one. The rest of
  // what they share is in `took_event` and `took_chunk`.
  claim every pub method { fails == (@failure is not none) }
  claim every pub method {
    if fails error { identical(@failure, error) }
  }
  claim every pub method {
    if old @failure is not none { identical(self, old self) }
  }
  claim every pub method { identical(@limit, old @limit) }

// If a rule waits for a whole branch, the events between its open and its close may weigh up to
// `buffer_limit`, and so may those of a header. Each weighs 1, or more if `weigh` says so, as it
// might for a large value.
//
// With `omit_empty`, a container is written only once a leaf is written somewhere inside it.
//
// With `skip_too_large`, a container that outgrows the limit is dropped, and the stream goes on.
// `skip_count` says how many. To learn which, push with `push_reporting` or
// `push_all_reporting`.
pub fn Rewriter.new(
  take rule: Rule<Name, Value>,
  buffer_limit: Size,
  omit_empty: Bool = false,
  take weigh: fn(Event<Name, Value>) -> Size = count_as_one,
  skip_too_large: Bool = false,
) -> Rewriter<Name, Value> {
  claim result.failure is none and result.depth() == 0 and result.is_in_step([], 0)
  claim result.skip_count == 0
  claim result.has_reached(meaning.start(Place { rule }, omit_empty), [])
  claim identical(result.limit, Limit { most: buffer_limit, weigh, skips: skip_too_large })

  limit = Limit { most: buffer_limit, weigh, skips: skip_too_large }
  Rewriter { walker: Walker.new(rule, omit_empty), limit, buffer: Buffer.new() }
}

fn count_as_one<Name: Owned, Value: Owned>(_event: Event<Name, Value>) -> Size { 1 }

// Takes the input's next event, and adds to `out` all the output that's now certain. The caller
// may empty `out` between calls.
pub fn Rewriter.push(edit self, take event: Event<Name, Value>, edit out: List<Event<Name, Value>>)
    fails Error<Name> {
  spec goal = (old self).progress(old out).given([old event])

  claim @took_event(out, old self, old out, old event)

  // A skip is counted, and leaves the path at its container.
  claim if (old self).is_running() {
    identical(goal.reports_due(@limit), @reports_since(old @skip_count))
  }

  claim if fails { @skip_count == old @skip_count }
  claim old @skip_count <= @skip_count <= old @skip_count + 1

  // A branch or a header is refused only if it really doesn't fit.
  claim if old @failure is none and @failure is some(:too_large(refusal)) {
    @walker.needs_buffer()
      and identical(refusal.path, @walker.path)
      and @limit.weight_of(old @buffer.events + [old event]) > @limit.most
  }

  if @failure is some(failure) { fail failure }
  if event is :close and @depth() == 0 { fail @stop(:stray_close) }
  spec arrived = @buffer.events + [event]
  @walker.peek_for_first_child(event, edit out)

  // What's left to do is to read the buffered events and this one.
  prove if (old self).is_running() { identical(@walker.progress(out).given(arrived), goal) }

  if @walker.needs_buffer() {
    proof @walker.keeps_waiting(@buffer.events, [event])
    if @buffer.depth() == 0 { @walker.peek_for_end_of_wait(@buffer, event, edit out) }
    if @walker.needs_buffer() {
      proof @walker.still_waits(out, arrived)
      prove if (old self).is_running() {
        identical(goal, @walker.progress(out).queued(arrived))
          and identical(goal.unread[1..], arrived)
      }

      return @hold_skip_or_refuse(event, edit out)
    }

    proof meaning.in_two_parts(@walker.progress(out), @buffer.events, [event])
    @walker.replay_buffer(replace(edit @buffer, Buffer.new()), edit out)
  }

  @walker.step_past(event, edit out)
}

// Pushes each event in turn. If one fails, `out` still has the output of those before it.
pub fn Rewriter.push_all(
  edit self,
  take chunk: List<Event<Name, Value>>,
  edit out: List<Event<Name, Value>>,
) fails Error<Name> {
  spec before = (old self).progress(old out)
  spec was_running = (old self).is_running()

  claim @took_chunk(out, old self, old out, old chunk)
  claim if was_running {
    @skip_count == old @skip_count + before.reports_within(@limit, chunk).size
  }

  if @failure is some(failure) { fail failure }
  for at, event in take chunk {
    invariant if was_running {
      @has_reached(before.given_within(@limit, (old chunk)[..at]), out)
        and @skip_count == old @skip_count + before.reports_within(@limit, (old chunk)[..at]).size
    }

    invariant @depth() == (old self).depth() + net_opens((old chunk)[..at])

    proof meaning.within_two_parts(before, @limit, (old chunk)[..at + 1], (old chunk)[at + 1..])
    @push(event, edit out)
  }
}

// Like `push`, but if this event gets a container skipped, adds a report of that to `skipped`. The
// caller may empty that between calls too.
//
// A plain `push` makes no report, since copying a path takes time in proportion to its depth.
pub fn Rewriter.push_reporting(
  edit self,
  take event: Event<Name, Value>,
  edit out: List<Event<Name, Value>>,
  edit skipped: List<Skip<Name>>,
) fails Error<Name> {
  spec due = (old self).progress(old out).given([old event]).reports_due(old @limit)

  claim @took_event(out, old self, old out, old event)
  claim if (old self).is_running() { are_reported(due, skipped, old skipped) }
  claim if fails { identical(skipped, old skipped) }
  claim @skip_count - old @skip_count == skipped.size - (old skipped).size

  earlier_skips = @skip_count
  @push(event, edit out)

  // The skipped container is still open, so the path ends at it.
  if @skip_count > earlier_skips {
    skipped.push(Skip { path: @walker.path, limit: @limit.most })
  }
}

// Like `push_all`, but reports each skip. If an event fails, `skipped` still has the earlier ones.
pub fn Rewriter.push_all_reporting(
  edit self,
  take chunk: List<Event<Name, Value>>,
  edit out: List<Event<Name, Value>>,
  edit skipped: List<Skip<Name>>,
) fails Error<Name> {
  spec before = (old self).progress(old out)
  spec was_running = (old self).is_running()

  claim @took_chunk(out, old self, old out, old chunk)
  claim if was_running {
    are_reported(before.reports_within(@limit, chunk), skipped, old skipped)
  }

  claim if old @failure is not none { identical(skipped, old skipped) }
  claim @skip_count - old @skip_count == skipped.size - (old skipped).size

  if @failure is some(failure) { fail failure }
  for at, event in take chunk {
    spec done = (old chunk)[..at]

    invariant if was_running {
      @has_reached(before.given_within(@limit, done), out)
        and are_reported(before.reports_within(@limit, done), skipped, old skipped)
    }

    invariant @depth() == (old self).depth() + net_opens(done)
    invariant @skip_count - old @skip_count == skipped.size - (old skipped).size

    proof meaning.within_two_parts(before, @limit, (old chunk)[..at + 1], (old chunk)[at + 1..])
    @push_reporting(event, edit out, edit skipped)
  }
}

// Call this at the end of the input, to find out whether it was cut short. There's nothing left
// to flush, since the last close released everything.
pub fn Rewriter.finish(self) fails Error<Name> {
  claim if @failure is not none { fails error and identical(@failure, error) }

  // Each call after a failure repeats it, so an error mustn't be costly to copy.
  claim never allocates

  if @failure is some(failure) { fail failure }
  if @depth() > 0 { fail :unclosed(@depth()) }
}

// Returns the number of containers that are open in the input.
internal fn Rewriter.depth(self) -> Int { @walker.depth() + @buffer.depth() }

// Buffers an event for the rule that's waiting. If it doesn't fit, skips or refuses the container.
fn Rewriter.hold_skip_or_refuse(
  edit self,
  take event: Event<Name, Value>,
  edit out: List<Event<Name, Value>>,
) fails Error<Name> {
  proved require @walker.needs_buffer() and (event is not :close or @buffer.depth() > 0)

  spec arrived = old @buffer.events + [old event]
  spec waiting = (old @walker).progress(old out).queued(arrived)
  spec was_waiting = old @failure is none
    and (old @walker).waits_as_told(arrived)
    and (old @walker).header_goes_on(arrived)

  claim if was_waiting { @has_reached(waiting.after_skip(@limit), out) }
  claim if was_waiting {
    identical(waiting.reports_due(@limit), @reports_since(old @skip_count))
  }

  proof @walker.still_waits(out, arrived)
  prove identical(waiting.unread[1..], arrived)

  // The definition skips just when the code is about to.
  prove if was_waiting {
    (waiting.skip_due(@limit) is not none)
      == (@limit.skips and @limit.weight_of(arrived) > @limit.most)
  }

  // Every event takes up room, even if it has none of the bytes that `weigh` counts.
  weight: Size = max(@limit.weigh(event), 1)
  if @buffer.weight + weight > @limit.most {
    if @limit.skips { return @skip(event, edit out) }
    fail @stop(:too_large(Frozen.of(TooLarge { path: @walker.path, limit: @limit.most })))
  }

  @buffer.push(event, weight)
}

// Drops the container that's waiting, with what's buffered of it and the event that didn't fit.
fn Rewriter.skip(edit self, take event: Event<Name, Value>, edit out: List<Event<Name, Value>>) {
  proved require @walker.needs_buffer()

  @walker.drop_waiting(@buffer.depth(), edit out)
  @buffer = Buffer.new()
  @walker.step_past(event, edit out)
  @skip_count += 1
}

// Going on after a failure would leave a hole in the output, so it's remembered.
fn Rewriter.stop(edit self, take failure: Error<Name>) -> Error<Name> {
  @buffer = Buffer.new()
  @failure = failure
  failure
}
