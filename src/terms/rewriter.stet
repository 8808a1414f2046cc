// The terms that the rewriter's claims use. None of this is compiled.
part of treestream

// What a push of one event does, with reports or without. `before` is the rewriter as it was, and
// `earlier` is what `out` was.
internal spec fn Rewriter.took_event(
  self,
  out: [Event<Name, Value>],
  before: Rewriter<Name, Value>,
  earlier: [Event<Name, Value>],
  event: Event<Name, Value>,
) -> Bool {
  goal = before.progress(earlier).given([event]).after_skip(@limit)
  is_stray = event is :close and before.depth() == 0
  @keeps_in_step(out, before, earlier)
    and (if before.is_running() { @has_reached(goal, out) })
    and (if @failure is none { @depth() == before.depth() + depth_change(event) })
    and (if before.failure is none and is_stray { @failure is some(:stray_close) })
    and (if before.failure is none and not is_stray { @fails_only_for_size() })
}

// The same for a push of a chunk.
internal spec fn Rewriter.took_chunk(
  self,
  out: [Event<Name, Value>],
  before: Rewriter<Name, Value>,
  earlier: [Event<Name, Value>],
  chunk: [Event<Name, Value>],
) -> Bool {
  goal = before.progress(earlier).given_within(@limit, chunk)
  has_stray = not has_no_stray_close(chunk, before.depth())
  @keeps_in_step(out, before, earlier)
    and (if before.is_running() { @has_reached(goal, out) })
    and (if @failure is none {
      not has_stray and @depth() == before.depth() + net_opens(chunk)
    })
    and (if before.failure is none and not has_stray { @fails_only_for_size() })
}

// The output is still in step if it was, and nothing is written once a push has failed.
spec fn Rewriter.keeps_in_step(
  self,
  out: [Event<Name, Value>],
  before: Rewriter<Name, Value>,
  earlier: [Event<Name, Value>],
) -> Bool {
  (before.failure is none or identical(out, earlier)) and every start: Int {
    if before.is_in_step(earlier, start) { @is_in_step(out, start) }
  }
}

// If it has failed, that's for a branch or a header that's too large, and skipping is off.
spec fn Rewriter.fails_only_for_size(self) -> Bool {
  @failure is none or (@failure is some(:too_large(_)) and not @limit.skips)
}

// The output so far has no stray close, and the containers that it leaves open will all be closed
// along with the input's. `start` counts those opened by output that was taken out of `out`.
internal spec fn Rewriter.is_in_step(self, out: [Event<Name, Value>], start: Int) -> Bool {
  @walker.is_in_step(out, start)
}

// The number of names that are held outside the buffer.
internal spec fn Rewriter.names_held(self) -> Int { @walker.names_held() }

// The number of items in all of the rewriter's lists, apart from an error's path.
internal spec fn Rewriter.entries_held(self) -> Int {
  @walker.entries_held() + @buffer.entries_held()
}

// Lists every field, so that a new one can't grow without being counted. Count it in `entries_held`
// before you add it here.
internal spec fn Rewriter.holds_nothing_else(self) -> Bool {
  @walker.holds_nothing_else() and @buffer.holds_nothing_else() and identical(self, Rewriter {
    walker: @walker,
    limit: @limit,
    buffer: @buffer,
    failure: @failure,
    skip_count: @skip_count,
  })
}

// The report for the latest push, if it took the count of skips past `earlier`.
internal spec fn Rewriter.reports_since(self, earlier: Int) -> [Report<Name>] {
  if @skip_count > earlier { [Report { path: @walker.path, limit: @limit.most }] } else { [] }
}

// Just these reports were added to `earlier`, to give `skipped`.
internal spec fn are_reported<Name: Owned>(
  reports: [Report<Name>],
  skipped: [Skip<Name>],
  earlier: [Skip<Name>],
) -> Bool {
  identical(as_reports(skipped), as_reports(earlier) + reports)
}

internal spec fn as_reports<Name: Owned>(skipped: [Skip<Name>]) -> [Report<Name>] {
  skipped.map(skip => Report { path: skip.path, limit: skip.limit })
}

// How far the stream has got, if the output so far is `out`.
internal spec fn Rewriter.progress(self, out: [Event<Name, Value>]) -> Progress<Name, Value> {
  @walker.progress(out).queued(@buffer.events)
}

// No push has failed, and any wait is the one that the rule asked for.
internal spec fn Rewriter.is_running(self) -> Bool {
  @failure is none
    and @walker.waits_as_told(@buffer.events)
    and @walker.header_goes_on(@buffer.events)
}

// The rewriter has written just what it should have by this point, and failed just if it should.
internal spec fn Rewriter.has_reached(
  self,
  progress: Progress<Name, Value>,
  out: [Event<Name, Value>],
) -> Bool {
  identical(out, progress.output.written) and match progress.refusal(@limit) {
    none => @is_running() and identical(@progress(out), progress)
    some(:stray_close) => @failure is some(:stray_close)
    some(:too_large(path)) => @failure is some(:too_large(error))
      and identical(error.path, path)
      and error.limit == @limit.most
  }
}
