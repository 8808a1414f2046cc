// Runs documents that are far longer, deeper or wider than the tests' through the built package.
// It panics on a wrong count, and work that's quadratic in any of them would never finish.
import treestream { Action, Branch, Decision, Event, FirstChildDecision, Node, Rewriter }

const n = 1_000_000

type Tag = feed | section | entry | id | junk | link | wrapper

fn rule(node: Node<Tag, Int>) -> Decision<Tag, Int> {
  match node.name {
    :section => :after_first_child(drop_if_childless)
    :entry => :after_branch(wrap_unless_odd)
    :junk => :now(:drop)
    :feed | :id | :link | :wrapper => :now(:keep)
  }
}

fn drop_if_childless(
  _node: Node<Tag, Int>,
  child: Node<Tag, Int>?,
) -> FirstChildDecision<Tag, Int> {
  :now(if child is none { :drop } else { :keep })
}

fn wrap_unless_odd(_node: Node<Tag, Int>, entry: Branch<Tag, Int>) -> Action<Tag> {
  if entry.child(:id)?.value is some(id) and id % 2 == 1 { :drop } else { :wrap(:wrapper) }
}

// Counts the output, and doesn't keep it.
type Run { rewriter: Rewriter<Tag, Int>, out: List<Event<Tag, Int>> = [], written: Int = 0 }

fn Run.send(edit self, take event: Event<Tag, Int>, times: Size = 1) {
  for _ in 0..times {
    @rewriter.push(event, edit @out)
    @written += @out.size
    @out.clear()
  }
}

fn measure(
  title: Str,
  buffer_limit: Size,
  expected: Int,
  send_all: fn(edit Run) fails treestream.Error<Tag>,
) {
  start = Clock.monotonic()
  var run = Run { rewriter: Rewriter.new(rule, buffer_limit, omit_empty: true) }
  send_all(edit run)
  run.rewriter.finish()
  if run.written != expected {
    panic("{title}: wrote {run.written} events, and not {expected}")
  }

  Console.print("{title}: {Clock.monotonic() - start}")
}

// A caller may go on pushing after a failure, and only look at what `finish` says.
fn measure_pushes_after_a_failure() {
  start = Clock.monotonic()
  var run = Run { rewriter: Rewriter.new(rule, buffer_limit: 0) }, refused = 0
  run.send(:open(:feed), n)
  run.send(:open(:entry))
  for _ in 0..n / 2 {
    run.send(:leaf(:link, 0)) catch :too_large(_) { refused += 1 }
    run.rewriter.push_all([:close], edit run.out) catch :too_large(_) { refused += 1 }
    if Clock.monotonic() - start > 30s { panic("only {refused} pushes were refused in 30 s") }
  }

  if refused != n { panic("{refused} pushes were refused, and not {n}") }
  Console.print("a million pushes after a failure a million deep: {Clock.monotonic() - start}")
}

fn main() {
  measure("ten million small branches", 2, 2 + 5 * n * 6, (edit run) => {
    run.send(:open(:feed))
    for id in 0..10 * n {
      run.send(:open(:entry))
      run.send(:leaf(:id, id))
      run.send(:leaf(:link, 0))
      run.send(:close)
    }

    run.send(:close)
  })

  measure("a million waits, one inside another", 2 * n - 1, 4 * n + 1, (edit run) => {
    run.send(:open(:entry), n)
    run.send(:leaf(:link, 0))
    run.send(:close, n)
  })

  measure("a million waits for a first child, in one chunk", 0, 2 * n + 1, (edit run) => {
    var chunk = List.filled(n, Event<Tag, Int>.open(:section))
    chunk.push(:leaf(:link, 0))
    chunk.grow_by(n, :close)
    run.rewriter.push_all(chunk, edit run.out)
    run.written = run.out.size
  })

  measure("a million leaves in one branch", n, n + 4, (edit run) => {
    run.send(:open(:entry))
    run.send(:leaf(:link, 0), n)
    run.send(:close)
  })

  measure("a million levels that end up empty", 0, 0, (edit run) => {
    run.send(:open(:feed), n)
    run.send(:open(:junk), n)
    run.send(:leaf(:link, 0))
    run.send(:close, 2 * n)
  })

  measure_pushes_after_a_failure()
}
