// The terms that the rewriter's claims use. None of this is compiled.
part of treestream

// The output so far has no stray close, and the containers that it leaves open will all be closed
// along with the input's. `start` counts those opened by output that was taken out of `out`.
internal spec fn Rewriter.is_in_step(self, out: [Event<Name, Value>], start: Int) -> Bool {
  @walker.is_in_step(out, start)
}

// The number of names that are held outside the buffer.
internal spec fn Rewriter.names_held(self) -> Int { @walker.names_held() }

// The number of items in all of the rewriter's lists, apart from an error's path.
internal spec fn Rewriter.entries_held(self) -> Int {
  @walker.entries_held() + @buffer.entries_held()
}

// Lists every field, so that a new one can't grow without being counted. Count it in `entries_held`
// before you add it here.
internal spec fn Rewriter.holds_nothing_else(self) -> Bool {
  @walker.holds_nothing_else() and @buffer.holds_nothing_else() and identical(self, Rewriter {
    walker: @walker,
    limit: @limit,
    buffer: @buffer,
    failure: @failure,
    skip_count: @skip_count,
  })
}

// The report for the latest push, if it took the count of skips past `earlier`.
internal spec fn Rewriter.reports_since(self, earlier: Int) -> [Report<Name>] {
  if @skip_count > earlier { [Report { path: @walker.path, limit: @limit.most }] } else { [] }
}

internal spec fn as_reports<Name: Owned>(skipped: [Skip<Name>]) -> [Report<Name>] {
  skipped.map(skip => Report { path: skip.path, limit: skip.limit })
}

// How far the stream has got, if the output so far is `out`.
internal spec fn Rewriter.progress(self, out: [Event<Name, Value>]) -> Progress<Name, Value> {
  @walker.progress(out).queued(@buffer.events)
}

// No push has failed, and any wait is the one that the rule asked for.
internal spec fn Rewriter.is_running(self) -> Bool {
  @failure is none
    and @walker.waits_as_told(@buffer.events)
    and @walker.header_goes_on(@buffer.events)
}

// The rewriter has written just what it should have by this point, and failed just if it should.
internal spec fn Rewriter.has_reached(
  self,
  progress: Progress<Name, Value>,
  out: [Event<Name, Value>],
) -> Bool {
  identical(out, progress.output.written) and match progress.refusal(@limit) {
    none => @is_running() and identical(@progress(out), progress)
    some(:stray_close) => @failure is some(:stray_close)
    some(:too_large(path)) => @failure is some(:too_large(error))
      and identical(error.path, path)
      and error.limit == @limit.most
  }
}
