// Why reading a document an event at a time gives what rewriting its tree does.
part of trees

// The stream is between two nodes, and outside any dropped one.
spec fn is_between<Name: Owned + Copy, Value: Owned>(progress: Progress<Name, Value>) -> Bool {
  progress.unread.is_empty()
    and progress.dropped == 0
    and (progress.output.omit_empty or progress.output.withheld.is_empty())
}

// The output, once these complete nodes have been written.
spec fn with_nodes<Name: Owned + Copy, Value: Owned>(
  output: Output<Name, Value>,
  nodes: [Event<Name, Value>],
) -> Output<Name, Value> {
  if nodes.is_empty() { return output }
  Output {
    ..output,
    written: output.written + opens<Name, Value>(output.withheld) + nodes,
    withheld: [],
  }
}

// The progress, once `count` siblings have been read and have become `nodes`.
spec fn past<Name: Owned + Copy, Value: Owned>(
  progress: Progress<Name, Value>,
  count: Int,
  nodes: [Event<Name, Value>],
) -> Progress<Name, Value> {
  place = Place { ..progress.place, position: progress.place.position + count }
  Progress { ..progress, place, output: with_nodes(progress.output, nodes) }
}

spec fn sibling_count<Name: Owned + Copy, Value: Owned>(siblings: [Event<Name, Value>]) -> Int {
  decreases siblings.size

  first = siblings.first() else return 0
  span = if first is :open(_) { (matching_close(siblings[1..]) else -1) + 2 } else { 1 }
  1 + sibling_count(siblings[span..])
}

// Reading `events` and then `rest` comes to the same as reading just `rest` from `reached`, but for
// these reports.
spec fn leads_to<Name: Owned + Copy, Value: Owned>(
  progress: Progress<Name, Value>,
  limit: Limit<Name, Value>,
  events: [Event<Name, Value>],
  reached: Progress<Name, Value>,
  reports: [Report<Name>],
  rest: [Event<Name, Value>],
) -> Bool {
  identical(progress.given_within(limit, events + rest), reached.given_within(limit, rest))
    and identical(
      progress.reports_within(limit, events + rest),
      reports + reached.reports_within(limit, rest),
    )
}

proof fn reads_siblings<Name: Owned + Copy, Value: Owned>(
  progress: Progress<Name, Value>,
  limit: Limit<Name, Value>,
  siblings: [Event<Name, Value>],
  rest: [Event<Name, Value>],
) {
  require is_between(progress) and is_balanced(siblings)
  decreases (siblings.size, 1)

  spec end = progress.given_within(limit, siblings + rest)
  spec nodes = rewritten(siblings, progress.place, limit, progress.output.omit_empty)
  spec reports = skipped_among(siblings, progress.place, limit)

  claim if end.unread.is_empty() {
    leads_to(
      progress,
      limit,
      siblings,
      past(progress, sibling_count(siblings), nodes),
      reports,
      rest,
    )
  }

  if end.unread.is_empty() and siblings.first() is some(first) {
    following = siblings[1..]
    omit_empty = progress.output.omit_empty
    balance.first_node(siblings)
    if first is :leaf(name, value) {
      reads_leaf(progress, limit, name, value, following + rest)
      node = leaf_becomes(name, value, progress.place.leaf_action(name, value) else :keep)
      reads_siblings(past(progress, 1, node), limit, following, rest)
    }

    if first is :open(name) and matching_close(following) is some(close) {
      inner = following[..close]
      others = following[close + 1..]
      reads_container(progress, limit, name, inner, others + rest)
      verdict = verdict_within(progress.place, name, inner + [:close], limit) else Verdict {}
      node = container_becomes(
        name,
        rewritten(inner, progress.place.within(name, verdict), limit, omit_empty),
        verdict.action,
        omit_empty,
      )
      reads_siblings(past(progress, 1, node), limit, others, rest)
      past_twice(
        progress,
        node,
        sibling_count(others),
        rewritten(others, progress.place.next(), limit, omit_empty),
      )
    }
  }
}

proof fn past_twice<Name: Owned + Copy, Value: Owned>(
  progress: Progress<Name, Value>,
  node: [Event<Name, Value>],
  count: Int,
  others: [Event<Name, Value>],
) {
  claim identical(
    past(past(progress, 1, node), count, others),
    past(progress, 1 + count, node + others),
  )
}

// An event that's read as soon as it comes has nothing to do with the limit.
proof fn takes_a_step<Name: Owned + Copy, Value: Owned>(
  progress: Progress<Name, Value>,
  limit: Limit<Name, Value>,
  event: Event<Name, Value>,
  rest: [Event<Name, Value>],
) {
  require progress.unread.is_empty()

  claim if progress.queued([event]).step() is some(next) {
    leads_to(progress, limit, [event], next, [], rest)
  } else {
    event is :open(_) or not progress.given_within(limit, [event] + rest).unread.is_empty()
  }

  prove if progress.queued([event]).step() is some(next) {
    next.unread.is_empty() and identical(progress.given([event]), next)
  }

  meaning.within_two_parts(progress, limit, [event], rest)
  meaning.stays_stuck(progress.queued([event]), limit, rest)
}

proof fn reads_leaf<Name: Owned + Copy, Value: Owned>(
  progress: Progress<Name, Value>,
  limit: Limit<Name, Value>,
  name: Name,
  value: Value,
  rest: [Event<Name, Value>],
) {
  spec end = progress.given_within(limit, [:leaf(name, value)] + rest)
  spec action = progress.place.leaf_action(name, value) else :keep
  spec reached = past(progress, 1, leaf_becomes(name, value, action))

  require is_between(progress) and end.unread.is_empty()

  claim leads_to(progress, limit, [:leaf(name, value)], reached, [], rest)

  takes_a_step(progress, limit, :leaf(name, value), rest)
  prove identical(progress.after_leaf(name, value, action), reached)
}

proof fn reads_container<Name: Owned + Copy, Value: Owned>(
  progress: Progress<Name, Value>,
  limit: Limit<Name, Value>,
  name: Name,
  inner: [Event<Name, Value>],
  rest: [Event<Name, Value>],
) {
  spec whole = [:open(name)] + inner + [:close]
  spec omit_empty = progress.output.omit_empty
  spec verdict = verdict_within(progress.place, name, inner + [:close], limit) else Verdict {}
  spec inside = progress.place.within(name, verdict)
  spec children = rewritten(inner, inside, limit, omit_empty)
  spec reached = past(progress, 1, container_becomes(name, children, verdict.action, omit_empty))
  spec reports = own_report(progress.place, name, inner + [:close], limit)
    + if verdict.action is :drop { [] } else { skipped_among(inner, inside, limit) }

  require is_between(progress) and is_balanced(inner)
  require progress.given_within(limit, whole + rest).unread.is_empty()
  decreases (inner.size + 1, 0)

  claim leads_to(progress, limit, whole, reached, reports, rest)

  prove identical(whole + rest, [:open(name)] + (inner + ([:close] + rest)))
  reads_open(progress, limit, name, inner, rest)
  entered = progress.after_open(name, verdict)
  if verdict.action is :drop {
    passes_dropped(entered, limit, inner, [:close] + rest)
    reads_close(entered, limit, rest)
  } else {
    reads_siblings(entered, limit, inner, [:close] + rest)
    reads_close(past(entered, sibling_count(inner), children), limit, rest)
    closes_around(progress, name, verdict, sibling_count(inner), children)
  }
}

proof fn reads_open<Name: Owned + Copy, Value: Owned>(
  progress: Progress<Name, Value>,
  limit: Limit<Name, Value>,
  name: Name,
  inner: [Event<Name, Value>],
  rest: [Event<Name, Value>],
) {
  spec following = inner + ([:close] + rest)
  spec end = progress.given_within(limit, [:open(name)] + following)
  spec verdict = verdict_within(progress.place, name, inner + [:close], limit) else Verdict {}
  spec reports = own_report(progress.place, name, inner + [:close], limit)

  require is_between(progress) and is_balanced(inner) and end.unread.is_empty()

  claim leads_to(
    progress,
    limit,
    [:open(name)],
    progress.after_open(name, verdict),
    reports,
    following,
  )
  claim Size.of(progress.place.position) is not none

  own = inner + [:close]
  whole = [:open(name)] + own
  prove identical(following, own + rest) and identical([:open(name)] + following, whole + rest)
  prove matching_close(own) == inner.size
  meaning.within_two_parts(progress, limit, whole, rest)
  waits(progress, limit, name, own)
  meaning.stays_stuck(progress.queued(whole), limit, rest)
  prove identical(progress.queued(whole).unread[1..], own)
  prove verdict_within(progress.place, name, own, limit) is not none
  meaning.within_two_parts(progress.after_open(name, verdict), limit, own, rest)
}

// Until a container is decided or skipped, its events are queued. After that, it's as if that had
// been known at its open.
proof fn waits<Name: Owned + Copy, Value: Owned>(
  progress: Progress<Name, Value>,
  limit: Limit<Name, Value>,
  name: Name,
  following: [Event<Name, Value>],
) {
  require is_between(progress)
  decreases following.size

  spec arrived = [:open(name)] + following
  spec end = progress.given_within(limit, arrived)
  spec reports = progress.reports_within(limit, arrived)

  claim if end.refusal(limit) is none {
    match verdict_within(progress.place, name, following, limit) {
      none => identical(end, progress.queued(arrived)) and reports.is_empty()
      some(verdict) => Size.of(progress.place.position) is not none
        and identical(end, progress.after_open(name, verdict).given_within(limit, following))
        and identical(
          reports,
          own_report(progress.place, name, following, limit)
            + progress.after_open(name, verdict).reports_within(limit, following),
        )
    }
  }

  prove identical(progress.queued(arrived).unread[1..], following)
  if following.last() is some(last) {
    earlier = following[..following.size - 1]
    prove identical(arrived[..arrived.size - 1], [:open(name)] + earlier)
    prove identical(earlier + [last], following)
    waits(progress, limit, name, earlier)
    meaning.verdict_is_final(progress.place, name, earlier, [last])
    if end.refusal(limit) is none and verdict_within(progress.place, name, earlier, limit) is none {
      waiting = progress.queued([:open(name)] + earlier)
      prove identical(waiting.unread[1..], earlier)
      prove limit.weight_of(earlier) <= limit.most
      prove identical(waiting.queued([last]), progress.queued(arrived))
      prove identical(end, progress.given(arrived).after_skip(limit))
      prove identical(reports, progress.given(arrived).reports_due(limit))
      if progress.place.verdict(name, following) is some(verdict) {
        entered = progress.after_open(name, verdict)
        prove not is_skipped(progress.place, name, following, limit)
        prove identical(progress.given(arrived), entered.given(following))
        meaning.stays_stray(entered, limit, earlier, last)
        meaning.within_is_given(entered, limit, earlier)
        meaning.in_two_parts(entered, earlier, [last])
      } else {
        prove identical(progress.given(arrived), progress.queued(arrived))
        if is_skipped(progress.place, name, following, limit) {
          passes_dropped(progress.after_open(name, Verdict { action: :drop }), limit, following, [])
        }
      }
    }
  } else {
    takes_a_step(progress, limit, :open(name), [])
  }
}

proof fn reads_close<Name: Owned + Copy, Value: Owned>(
  progress: Progress<Name, Value>,
  limit: Limit<Name, Value>,
  rest: [Event<Name, Value>],
) {
  require progress.unread.is_empty() and progress.dropped <= 1

  claim if progress.owed.last() is some(owed) {
    leads_to(progress, limit, [:close], progress.after_close(owed), [], rest)
  }

  takes_a_step(progress, limit, :close, rest)
}

proof fn closes_around<Name: Owned + Copy, Value: Owned>(
  progress: Progress<Name, Value>,
  name: Name,
  verdict: Verdict<Name, Value>,
  count: Int,
  children: [Event<Name, Value>],
) {
  require is_between(progress)
    and verdict.action is not :drop
    and Size.of(progress.place.position) is not none

  spec inside = past(progress.after_open(name, verdict), count, children)
  spec nodes = container_becomes(name, children, verdict.action, progress.output.omit_empty)

  claim inside.owed.last() is some(owed)
    and identical(inside.after_close(owed), past(progress, 1, nodes))

  output = progress.output

  // Each action but an unwrap encloses the children, under one name or two.
  encloses(output, name, children)
  if verdict.action is :rename(new_name) { encloses(output, new_name, children) }
  if verdict.action is :wrap(wrapper) {
    encloses(output.open(wrapper), name, children)
    encloses(output, wrapper, enclosed(name, children, output.omit_empty))
  }
}

proof fn encloses<Name: Owned + Copy, Value: Owned>(
  output: Output<Name, Value>,
  name: Name,
  children: [Event<Name, Value>],
) {
  require output.omit_empty or output.withheld.is_empty()

  claim identical(
    with_nodes(output.open(name), children).close(),
    with_nodes(output, enclosed(name, children, output.omit_empty)),
  )
}

// Nothing comes of the events inside a dropped container.
proof fn passes_dropped<Name: Owned + Copy, Value: Owned>(
  progress: Progress<Name, Value>,
  limit: Limit<Name, Value>,
  inner: [Event<Name, Value>],
  rest: [Event<Name, Value>],
) {
  require progress.unread.is_empty() and progress.dropped == 1 and has_no_stray_close(inner, 0)
  decreases inner.size

  spec reached = Progress { ..progress, dropped: 1 + net_opens(inner) }

  claim leads_to(progress, limit, inner, reached, [], rest)

  if inner.last() is some(last) {
    earlier = inner[..inner.size - 1]
    before = Progress { ..progress, dropped: 1 + net_opens(earlier) }
    passes_dropped(progress, limit, earlier, [last] + rest)
    takes_a_step(before, limit, last, rest)
  }
}

pub proof fn no_skip_while_it_fits<Name: Owned + Copy, Value: Owned>(
  place: Place<Name, Value>,
  name: Name,
  following: [Event<Name, Value>],
  limit: Limit<Name, Value>,
) {
  require limit.weight_of(following) <= limit.most

  claim not is_skipped(place, name, following, limit)

  if not following.is_empty() {
    no_skip_while_it_fits(place, name, following[..following.size - 1], limit)
  }
}
