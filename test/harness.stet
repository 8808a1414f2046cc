// Sends huge documents through a rewriter for the large scripts, and checks what it counted.
import treestream { Error, Event, Rewriter, Skip }

// The names in all of the scripts' documents. `Run` isn't generic in these, since a method that a
// script doesn't call would then be proved for Int names with no rule, and those proofs get stuck.
pub type Tag =
  | feed
  | section
  | entry
  | id
  | junk
  | link
  | wrapper
  | item
  | field
  | wiki
  | page
  | ns
  | rev
  | text

pub data Counts { written: Int, reported: Int = 0, skipped: Int = 0 }

// Counts the output and the reports, and keeps neither.
pub type Run {
  rewriter: Rewriter<Tag, Int>,
  out: List<Event<Tag, Int>> = [],
  written: Int = 0,
  reported: Int = 0,
}

pub fn Run.new(take rewriter: Rewriter<Tag, Int>) -> Run { Run { rewriter } }

// Each of these three makes the rewriter's call of the same name, as many times as it's told.
pub fn Run.push(edit self, event: Event<Tag, Int>, times: Size = 1) {
  for _ in 0..times {
    @rewriter.push(event, edit @out)
    @count_output()
  }
}

pub fn Run.push_all(edit self, events: [Event<Tag, Int>], times: Size = 1) {
  for _ in 0..times {
    @rewriter.push_all(events, edit @out)
    @count_output()
  }
}

pub fn Run.push_all_reporting(edit self, events: [Event<Tag, Int>], times: Size = 1) {
  for _ in 0..times {
    var skipped = List<Skip<Tag>>()
    @rewriter.push_all_reporting(events, edit @out, edit skipped)
    @reported += skipped.size
    @count_output()
  }
}

fn Run.count_output(edit self) {
  @written += @out.size
  @out.clear()
}

// Runs one whole document, and prints how long that took. It panics on a wrong count.
pub fn measure(
  title: Str,
  take rewriter: Rewriter<Tag, Int>,
  expected: Counts,
  send_document: fn(edit Run) fails Error<Tag>,
) {
  start = Clock.monotonic()
  var run = Run.new(rewriter)
  send_document(edit run)
  run.rewriter.finish()
  counts = Counts { written: run.written, reported: run.reported, skipped: run.rewriter.skip_count }
  if counts != expected { panic("{title}: got {counts}, and not {expected}") }
  Console.print("{title}: {Clock.monotonic() - start}")
}
