// Runs documents that are far longer, deeper or wider than the tests' through the built package.
// It panics on a wrong count, and work that's quadratic in any of them would never finish.
import treestream { Action, Branch, Decision, Event, FirstChildDecision, Node, Rewriter }
import ./harness { Counts, Run, Tag, measure }

const n = 1_000_000

fn rule(node: Node<Tag, Int>) -> Decision<Tag, Int> {
  match node.name {
    :section => :after_first_child(drop_if_childless)
    :entry => :after_branch(wrap_unless_odd)
    :junk => :now(:drop)
    else => :now(:keep)
  }
}

fn drop_if_childless(
  _node: Node<Tag, Int>,
  child: Node<Tag, Int>?,
) -> FirstChildDecision<Tag, Int> {
  :now(if child is none { :drop } else { :keep })
}

fn wrap_unless_odd(_node: Node<Tag, Int>, entry: Branch<Tag, Int>) -> Action<Tag> {
  if entry.child(:id)?.value is some(id) and id % 2 == 1 { :drop } else { :wrap(:wrapper) }
}

fn rewriter(buffer_limit: Size) -> Rewriter<Tag, Int> {
  Rewriter.new(rule, buffer_limit, omit_empty: true)
}

// A caller may go on pushing after a failure, and only look at what `finish` says.
fn measure_pushes_after_a_failure() {
  start = Clock.monotonic()
  var run = Run.new(Rewriter<Tag, Int>.new(rule, buffer_limit: 0)), refused = 0
  run.push(:open(:feed), n)
  run.push(:open(:entry))
  for _ in 0..n / 2 {
    run.push(:leaf(:link, 0)) catch :too_large(_) { refused += 1 }
    run.push_all([:close]) catch :too_large(_) { refused += 1 }
    if Clock.monotonic() - start > 30s { panic("only {refused} pushes were refused in 30 s") }
  }

  if refused != n { panic("{refused} pushes were refused, and not {n}") }
  Console.print("a million pushes after a failure a million deep: {Clock.monotonic() - start}")
}

fn main() {
  measure(
    "ten million small branches",
    rewriter(buffer_limit: 2),
    Counts { written: 2 + 5 * n * 6 },
    (edit run) => {
      run.push(:open(:feed))
      for id in 0..10 * n {
        run.push(:open(:entry))
        run.push(:leaf(:id, id))
        run.push(:leaf(:link, 0))
        run.push(:close)
      }

      run.push(:close)
    },
  )

  measure(
    "a million waits, one inside another",
    rewriter(buffer_limit: 2 * n - 1),
    Counts { written: 4 * n + 1 },
    (edit run) => {
      run.push(:open(:entry), n)
      run.push(:leaf(:link, 0))
      run.push(:close, n)
    },
  )

  measure(
    "a million waits for a first child, in one chunk",
    rewriter(buffer_limit: 0),
    Counts { written: 2 * n + 1 },
    (edit run) => {
      var chunk = List.filled(n, Event<Tag, Int>.open(:section))
      chunk.push(:leaf(:link, 0))
      chunk.grow_by(n, :close)
      run.push_all(chunk)
    },
  )

  measure(
    "a million leaves in one branch",
    rewriter(buffer_limit: n),
    Counts { written: n + 4 },
    (edit run) => {
      run.push(:open(:entry))
      run.push(:leaf(:link, 0), n)
      run.push(:close)
    },
  )

  measure(
    "a million levels that end up empty",
    rewriter(buffer_limit: 0),
    Counts { written: 0 },
    (edit run) => {
      run.push(:open(:feed), n)
      run.push(:open(:junk), n)
      run.push(:leaf(:link, 0))
      run.push(:close, 2 * n)
    },
  )

  measure_pushes_after_a_failure()
}
