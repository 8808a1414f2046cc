// Runs huge documents through a rewriter that skips what's too large. It panics on a wrong count,
// and work that's quadratic in any of them would never finish.
import treestream { Action, Branch, Decision, Event, Node, Rewriter, Skip }

const n = 1_000_000

type Tag = feed | item | field

fn rule(node: Node<Tag, Int>) -> Decision<Tag, Int> {
  if node.name == :item { :after_branch(keep) } else { :now(:keep) }
}

fn keep(_node: Node<Tag, Int>, _item: Branch<Tag, Int>) -> Action<Tag> { :keep }

// Counts the output and the reports, and keeps neither.
type Run {
  rewriter: Rewriter<Tag, Int>,
  out: List<Event<Tag, Int>> = [],
  written: Int = 0,
  reported: Int = 0,
}

fn Run.send(edit self, events: [Event<Tag, Int>], times: Size = 1, keeps_log: Bool = true) {
  for _ in 0..times {
    var skipped = List<Skip<Tag>>()
    if keeps_log {
      @rewriter.push_all_reporting(events, edit @out, edit skipped)
    } else {
      @rewriter.push_all(events, edit @out)
    }

    @written += @out.size
    @reported += skipped.size
    @out.clear()
  }
}

fn measure(
  title: Str,
  buffer_limit: Size,
  written: Int,
  reported: Int,
  skipped: Int,
  send_all: fn(edit Run) fails treestream.Error<Tag>,
) {
  start = Clock.monotonic()
  var run = Run { rewriter: Rewriter.new(rule, buffer_limit, skip_too_large: true) }
  send_all(edit run)
  run.rewriter.finish()
  if run.written != written or run.reported != reported {
    panic("{title}: {run.written} events and {run.reported} reports, not {written} and {reported}")
  }

  if run.rewriter.skip_count != skipped {
    panic("{title}: counted {run.rewriter.skip_count} skips, and not {skipped}")
  }

  Console.print("{title}: {Clock.monotonic() - start}")
}

fn main() {
  measure("ten million items, half of them skipped", 1, 2 + 15 * n, 5 * n, 5 * n, (edit run) => {
    run.send([:open(:feed)])
    run.send([:open(:item), :leaf(:field, 0), :close], 5 * n)
    run.send([:open(:item), :leaf(:field, 0), :leaf(:field, 0), :close], 5 * n)
    run.send([:close])
  })

  measure("a runaway item, two million deep", n, 1, 1, 1, (edit run) => {
    run.send([:open(:item)], 2 * n)
    run.send([:close], 2 * n)
    run.send([:leaf(:field, 0)])
  })

  // Nobody asked for these paths, so they mustn't be copied.
  measure("a million skips a million deep, with no log", 0, 2 * n, 0, n, (edit run) => {
    run.send([:open(:feed)], n)
    run.send([:open(:item), :leaf(:field, 0), :close], n, keeps_log: false)
    run.send([:close], n)
  })
}
