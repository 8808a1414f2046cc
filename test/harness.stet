// Sends huge documents through a rewriter for the large scripts, and checks what it counted.
import treestream { Error, Event, Rewriter, Skip }

pub data Counts { written: Int, reported: Int = 0, skipped: Int = 0 }

// Counts the output and the reports, and keeps neither.
pub type Run<Name: Owned + Copy> {
  rewriter: Rewriter<Name, Int>,
  out: List<Event<Name, Int>> = [],
  written: Int = 0,
  reported: Int = 0,
}

pub fn Run.new(take rewriter: Rewriter<Name, Int>) -> Run<Name> { Run { rewriter } }

// Each of these three makes the rewriter's call of the same name, as many times as it's told.
pub fn Run.push(edit self, event: Event<Name, Int>, times: Size = 1) {
  for _ in 0..times {
    @rewriter.push(event, edit @out)
    @count_output()
  }
}

pub fn Run.push_all(edit self, events: [Event<Name, Int>], times: Size = 1) {
  for _ in 0..times {
    @rewriter.push_all(events, edit @out)
    @count_output()
  }
}

pub fn Run.push_all_reporting(edit self, events: [Event<Name, Int>], times: Size = 1) {
  for _ in 0..times {
    var skipped = List<Skip<Name>>()
    @rewriter.push_all_reporting(events, edit @out, edit skipped)
    @reported += skipped.size
    @count_output()
  }
}

fn Run.count_output(edit self) {
  @written += @out.size
  @out.clear()
}

// Runs one whole document, and prints how long that took. It panics on a wrong count.
pub fn measure<Name: Owned + Copy>(
  title: Str,
  take rewriter: Rewriter<Name, Int>,
  expected: Counts,
  send_document: fn(edit Run<Name>) fails Error<Name>,
) {
  start = Clock.monotonic()
  var run = Run.new(rewriter)
  send_document(edit run)
  run.rewriter.finish()
  counts = Counts { written: run.written, reported: run.reported, skipped: run.rewriter.skip_count }
  if counts != expected { panic("{title}: got {counts}, and not {expected}") }
  Console.print("{title}: {Clock.monotonic() - start}")
}
