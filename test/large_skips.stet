// Runs huge documents through a rewriter that skips what's too large. It panics on a wrong count,
// and work that's quadratic in any of them would never finish.
import treestream { Action, Branch, Decision, Node, Rewriter }
import ./harness { Counts, Tag, measure }

const n = 1_000_000

fn rule(node: Node<Tag, Int>) -> Decision<Tag, Int> {
  if node.name == :item { :after_branch(keep) } else { :now(:keep) }
}

fn keep(_node: Node<Tag, Int>, _item: Branch<Tag, Int>) -> Action<Tag> { :keep }

fn rewriter(buffer_limit: Size) -> Rewriter<Tag, Int> {
  Rewriter.new(rule, buffer_limit, skip_too_large: true)
}

fn main() {
  measure(
    "ten million items, half of them skipped",
    rewriter(buffer_limit: 1),
    Counts { written: 2 + 15 * n, reported: 5 * n, skipped: 5 * n },
    (edit run) => {
      run.push_all_reporting([:open(:feed)])
      run.push_all_reporting([:open(:item), :leaf(:field, 0), :close], 5 * n)
      run.push_all_reporting([:open(:item), :leaf(:field, 0), :leaf(:field, 0), :close], 5 * n)
      run.push_all_reporting([:close])
    },
  )

  measure(
    "a runaway item, two million deep",
    rewriter(buffer_limit: n),
    Counts { written: 1, reported: 1, skipped: 1 },
    (edit run) => {
      run.push_all_reporting([:open(:item)], 2 * n)
      run.push_all_reporting([:close], 2 * n)
      run.push_all_reporting([:leaf(:field, 0)])
    },
  )

  // Nobody asked for these paths, so they mustn't be copied.
  measure(
    "a million skips a million deep, with no log",
    rewriter(buffer_limit: 0),
    Counts { written: 2 * n, reported: 0, skipped: n },
    (edit run) => {
      run.push_all_reporting([:open(:feed)], n)
      run.push_all([:open(:item), :leaf(:field, 0), :close], n)
      run.push_all_reporting([:close], n)
    },
  )
}
