// Why reading a document an event at a time gives what rewriting its tree does.
part of trees

// The stream is between two nodes, and outside any dropped one.
spec fn is_between<Name: Owned + Copy, Value: Owned>(progress: Progress<Name, Value>) -> Bool {
  progress.unread.is_empty()
    and progress.dropped == 0
    and (progress.output.omit_empty or progress.output.withheld.is_empty())
}

// The output, once these complete nodes have been written.
spec fn with_nodes<Name: Owned + Copy, Value: Owned>(
  output: Output<Name, Value>,
  nodes: [Event<Name, Value>],
) -> Output<Name, Value> {
  if nodes.is_empty() { return output }
  Output {
    ..output,
    written: output.written + opens<Name, Value>(output.withheld) + nodes,
    withheld: [],
  }
}

// The progress, once `count` siblings have been read and have become `nodes`.
spec fn past<Name: Owned + Copy, Value: Owned>(
  progress: Progress<Name, Value>,
  count: Int,
  nodes: [Event<Name, Value>],
) -> Progress<Name, Value> {
  place = Place { ..progress.place, position: progress.place.position + count }
  Progress { ..progress, place, output: with_nodes(progress.output, nodes) }
}

spec fn sibling_count<Name: Owned + Copy, Value: Owned>(siblings: [Event<Name, Value>]) -> Int {
  decreases siblings.size

  first = siblings.first() else return 0
  span = if first is :open(_) { (matching_close(siblings[1..]) else -1) + 2 } else { 1 }
  1 + sibling_count(siblings[span..])
}

proof fn reads_siblings<Name: Owned + Copy, Value: Owned>(
  progress: Progress<Name, Value>,
  siblings: [Event<Name, Value>],
  rest: [Event<Name, Value>],
) {
  require is_between(progress) and is_balanced(siblings)
  decreases (siblings.size, 1)

  spec end = progress.given(siblings + rest)
  spec nodes = rewritten(siblings, progress.place, progress.output.omit_empty)

  claim if end.unread.is_empty() {
    identical(end, past(progress, sibling_count(siblings), nodes).given(rest))
  }

  if end.unread.is_empty() and siblings.first() is some(first) {
    following = siblings[1..]
    omit_empty = progress.output.omit_empty
    balance.first_node(siblings)
    if first is :leaf(name, value) {
      reads_leaf(progress, name, value, following + rest)
      node = leaf_becomes(name, value, progress.place.leaf_action(name, value) else :keep)
      reads_siblings(past(progress, 1, node), following, rest)
      past_twice(
        progress,
        node,
        sibling_count(following),
        rewritten(following, progress.place.next(), omit_empty),
      )
    }

    if first is :open(name) and matching_close(following) is some(close) {
      inner = following[..close]
      others = following[close + 1..]
      reads_container(progress, name, inner, others + rest)
      verdict = progress.place.verdict(name, inner + [:close]) else Verdict {}
      node = container_becomes(
        name,
        rewritten(inner, progress.place.within(name, verdict), omit_empty),
        verdict.action,
        omit_empty,
      )
      reads_siblings(past(progress, 1, node), others, rest)
    }
  }
}

proof fn past_twice<Name: Owned + Copy, Value: Owned>(
  progress: Progress<Name, Value>,
  node: [Event<Name, Value>],
  count: Int,
  others: [Event<Name, Value>],
) {
  claim identical(
    past(past(progress, 1, node), count, others),
    past(progress, 1 + count, node + others),
  )
}

// A stream that reads all of its input took a step for the first event.
proof fn takes_a_step<Name: Owned + Copy, Value: Owned>(
  progress: Progress<Name, Value>,
  event: Event<Name, Value>,
  rest: [Event<Name, Value>],
) {
  require progress.unread.is_empty() and progress.given([event] + rest).unread.is_empty()

  claim progress.queued([event] + rest).step() is some(next)
    and identical(progress.given([event] + rest), next.settled())
  claim identical(([event] + rest)[1..], rest)
}

proof fn reads_leaf<Name: Owned + Copy, Value: Owned>(
  progress: Progress<Name, Value>,
  name: Name,
  value: Value,
  rest: [Event<Name, Value>],
) {
  spec end = progress.given([:leaf(name, value)] + rest)
  spec action = progress.place.leaf_action(name, value) else :keep

  require is_between(progress) and end.unread.is_empty()

  claim identical(end, past(progress, 1, leaf_becomes(name, value, action)).given(rest))

  takes_a_step(progress, :leaf(name, value), rest)
  prove identical(end, progress.after_leaf(name, value, action).queued(rest).settled())
  prove identical(
    progress.after_leaf(name, value, action),
    past(progress, 1, leaf_becomes(name, value, action)),
  )
}

proof fn reads_container<Name: Owned + Copy, Value: Owned>(
  progress: Progress<Name, Value>,
  name: Name,
  inner: [Event<Name, Value>],
  rest: [Event<Name, Value>],
) {
  spec end = progress.given([:open(name)] + (inner + ([:close] + rest)))
  spec omit_empty = progress.output.omit_empty
  spec verdict = progress.place.verdict(name, inner + [:close]) else Verdict {}
  spec children = rewritten(inner, progress.place.within(name, verdict), omit_empty)

  require is_between(progress) and is_balanced(inner) and end.unread.is_empty()
  decreases (inner.size + 1, 0)

  claim identical(
    end,
    past(progress, 1, container_becomes(name, children, verdict.action, omit_empty)).given(rest),
  )

  reads_open(progress, name, inner, rest)
  entered = progress.after_open(name, verdict)
  if verdict.action is :drop {
    skips(entered, inner, [:close] + rest)
    reads_close(entered, rest)
  } else {
    reads_siblings(entered, inner, [:close] + rest)
    reads_close(past(entered, sibling_count(inner), children), rest)
    closes_around(progress, name, verdict, sibling_count(inner), children)
  }
}

proof fn reads_open<Name: Owned + Copy, Value: Owned>(
  progress: Progress<Name, Value>,
  name: Name,
  inner: [Event<Name, Value>],
  rest: [Event<Name, Value>],
) {
  spec following = inner + ([:close] + rest)
  spec end = progress.given([:open(name)] + following)
  spec verdict = progress.place.verdict(name, inner + [:close]) else Verdict {}

  require is_between(progress) and is_balanced(inner) and end.unread.is_empty()

  claim identical(end, progress.after_open(name, verdict).given(following))
  claim Size.of(progress.place.position) is not none

  takes_a_step(progress, :open(name), following)
  meaning.verdict_is_final(progress.place, name, inner + [:close], rest)
}

proof fn reads_close<Name: Owned + Copy, Value: Owned>(
  progress: Progress<Name, Value>,
  rest: [Event<Name, Value>],
) {
  require progress.unread.is_empty() and progress.dropped <= 1

  claim if progress.owed.last() is some(owed) {
    identical(progress.given([:close] + rest), progress.after_close(owed).given(rest))
  }

  prove identical(progress.queued([:close] + rest).unread[1..], rest)
}

proof fn closes_around<Name: Owned + Copy, Value: Owned>(
  progress: Progress<Name, Value>,
  name: Name,
  verdict: Verdict<Name, Value>,
  count: Int,
  children: [Event<Name, Value>],
) {
  require is_between(progress)
    and verdict.action is not :drop
    and Size.of(progress.place.position) is not none

  spec inside = past(progress.after_open(name, verdict), count, children)
  spec nodes = container_becomes(name, children, verdict.action, progress.output.omit_empty)

  claim inside.owed.last() is some(owed)
    and identical(inside.after_close(owed), past(progress, 1, nodes))

  output = progress.output
  encloses(output, name, children)
  if verdict.action is :rename(new_name) { encloses(output, new_name, children) }
  if verdict.action is :wrap(wrapper) {
    encloses(output.open(wrapper), name, children)
    encloses(output, wrapper, enclosed(name, children, output.omit_empty))
  }
}

proof fn encloses<Name: Owned + Copy, Value: Owned>(
  output: Output<Name, Value>,
  name: Name,
  children: [Event<Name, Value>],
) {
  require output.omit_empty or output.withheld.is_empty()

  claim identical(
    with_nodes(output.open(name), children).close(),
    with_nodes(output, enclosed(name, children, output.omit_empty)),
  )
}

// Nothing comes of the events inside a dropped container.
proof fn skips<Name: Owned + Copy, Value: Owned>(
  progress: Progress<Name, Value>,
  inner: [Event<Name, Value>],
  rest: [Event<Name, Value>],
) {
  require progress.unread.is_empty() and progress.dropped == 1 and has_no_stray_close(inner, 0)
  decreases inner.size

  spec skipped = Progress { ..progress, dropped: 1 + net_opens(inner) }

  claim identical(progress.given(inner + rest), skipped.given(rest))

  if inner.last() is some(last) {
    earlier = inner[..inner.size - 1]
    skips(progress, earlier, [last] + rest)
    prove identical(
      Progress { ..progress, dropped: 1 + net_opens(earlier) }.queued([last] + rest).step(),
      skipped.queued(rest),
    )
  }
}
