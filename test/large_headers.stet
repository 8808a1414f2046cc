// Runs huge documents through waits for a header, and rules for the inside. It panics on a wrong
// count, and work that's quadratic in any of them would never finish.
import treestream {
  Action, Branch, Decision, Event, FirstChildDecision, HeaderDecision, Node, Rewriter,
}
import ./harness { Counts, Tag, measure }

const n = 1_000_000

fn pages(node: Node<Tag, Int>) -> Decision<Tag, Int> {
  if node.name == :page { :after_header(is_revision, by_header) } else { :now(:keep) }
}

fn is_revision(child: Node<Tag, Int>) -> Bool { child.name == :rev }

fn by_header(
  page: Node<Tag, Int>,
  header: Branch<Tag, Int>,
  _revision: Node<Tag, Int>?,
) -> HeaderDecision<Tag, Int> {
  if header.child(:ns) is none {
    :after_branch(by_namespace)
  } else {
    :now(by_namespace(page, header))
  }
}

fn by_namespace(_page: Node<Tag, Int>, seen: Branch<Tag, Int>) -> Action<Tag> {
  if seen.child(:ns)?.value == 0 { :keep } else { :drop }
}

// Gives each container a rule of its own, which drops a node that's at any other depth.
fn at_depth(node: Node<Tag, Int>, depth: Int) -> Decision<Tag, Int> {
  if node.ancestors.size != depth { return :now(:drop) }
  :now_with_rule(:keep, at_depth(_, depth + 1))
}

// These two carry large settings, which mustn't be copied for each node.
fn with_ballast(node: Node<Tag, Int>, ballast: [Int]) -> Decision<Tag, Int> {
  match node.name {
    :wiki => :after_header(is_in_ballast(_, ballast), by_header)
    :page => :now_with_rule(:keep, pages)
    else => :now(:keep)
  }
}

fn is_in_ballast(child: Node<Tag, Int>, ballast: [Int]) -> Bool { ballast.get(child.position) == 1 }

// These hand large frozen settings to each kind of wait, and to an inside rule.
fn sharing(node: Node<Tag, Int>, ballast: Frozen<List<Int>>) -> Decision<Tag, Int> {
  match node.name {
    :page => :after_header(is_in_frozen(_, ballast), share_inside(_, _, _, ballast))
    :rev => :after_first_child(share_with_branch(_, _, ballast))
    else => :now(:keep)
  }
}

fn is_in_frozen(child: Node<Tag, Int>, ballast: Frozen<List<Int>>) -> Bool {
  is_in_ballast(child, ballast.value)
}

fn share_inside(
  _page: Node<Tag, Int>,
  _header: Branch<Tag, Int>,
  _boundary: Node<Tag, Int>?,
  ballast: Frozen<List<Int>>,
) -> HeaderDecision<Tag, Int> {
  :now_with_rule(:keep, sharing(_, ballast))
}

fn share_with_branch(
  _revision: Node<Tag, Int>,
  _child: Node<Tag, Int>?,
  ballast: Frozen<List<Int>>,
) -> FirstChildDecision<Tag, Int> {
  :after_branch(by_ballast(_, _, ballast))
}

fn by_ballast(
  node: Node<Tag, Int>,
  _seen: Branch<Tag, Int>,
  ballast: Frozen<List<Int>>,
) -> Action<Tag> {
  if is_in_frozen(node, ballast) { :drop } else { :keep }
}

fn main() {
  measure(
    "two pages of a million revisions",
    Rewriter<Tag, Int>.new(pages, buffer_limit: 2),
    Counts { written: 3 * n + 6 },
    (edit run) => {
      run.push_all([:open(:wiki)])
      for namespace in 0..2 {
        run.push_all([:open(:page), :leaf(:text, 0), :leaf(:ns, namespace)])
        run.push_all([:open(:rev), :leaf(:text, 0), :close], n)
        run.push_all([:close])
      }

      run.push_all([:close])
    },
  )

  measure(
    "a million headers, one inside another",
    Rewriter<Tag, Int>.new(pages, buffer_limit: 3 * n),
    Counts { written: 3 * n },
    (edit run) => {
      run.push_all([:open(:page), :leaf(:ns, 0)], n)
      run.push_all([:close], n)
    },
  )

  measure(
    "the same, each with a boundary at its end",
    Rewriter<Tag, Int>.new(pages, buffer_limit: 4 * n),
    Counts { written: 4 * n },
    (edit run) => {
      run.push_all([:open(:page), :leaf(:ns, 0)], n)
      run.push_all([:leaf(:rev, 0), :close], n)
    },
  )

  measure(
    "a million headers that go on to their branches",
    Rewriter<Tag, Int>.new(pages, buffer_limit: 4 * n),
    Counts { written: 4 * n },
    (edit run) => {
      run.push_all([:open(:page), :leaf(:rev, 0), :leaf(:ns, 0)], n)
      run.push_all([:close], n)
    },
  )

  measure(
    "a million inside rules, one inside another",
    Rewriter<Tag, Int>.new(at_depth(_, 0), buffer_limit: 0),
    Counts { written: 3 * n },
    (edit run) => {
      run.push_all([:open(:page)], n)
      run.push_all([:leaf(:text, 0), :close], n)
    },
  )

  ballast = List.filled(n, 0)
  measure(
    "large settings",
    Rewriter<Tag, Int>.new(with_ballast(_, ballast), buffer_limit: 5 * n),
    Counts { written: 4 * n + 6 },
    (edit run) => {
      run.push_all([:open(:wiki), :leaf(:ns, 0)], 2)
      run.push_all([:open(:page), :close], n)
      run.push_all([:close])
      run.push_all([:open(:page), :close], n)
      run.push_all([:close])
    },
  )

  measure(
    "frozen settings for each node",
    Rewriter<Tag, Int>.new(sharing(_, Frozen.of(ballast)), buffer_limit: 2),
    Counts { written: 4 * n },
    (edit run) => { run.push_all([:open(:page), :open(:rev), :close, :close], n) },
  )
}
