// Facts about the meaning of a stream, which the code's proofs use.
part of meaning

// Events can be given all together or a few at a time.
pub proof fn in_two_parts<Name: Owned + Copy, Value: Owned>(
  progress: Progress<Name, Value>,
  first: [Event<Name, Value>],
  second: [Event<Name, Value>],
) {
  claim identical(progress.given(first).given(second), progress.given(first + second))

  settling_first(progress.queued(first), second)
}

pub proof fn one_at_a_time<Name: Owned + Copy, Value: Owned>(
  progress: Progress<Name, Value>,
  events: [Event<Name, Value>],
  at: Int,
) {
  require 0 <= at < events.size

  claim identical(
    progress.given([events[at]]).given(events[at + 1..]),
    progress.given(events[at..]),
  )

  in_two_parts(progress, [events[at]], events[at + 1..])
}

proof fn settling_first<Name: Owned + Copy, Value: Owned>(
  progress: Progress<Name, Value>,
  more: [Event<Name, Value>],
) {
  decreases progress.unread.size

  claim identical(progress.settled().given(more), progress.given(more))

  if progress.step() is some(next) {
    step_is_final(progress, more)
    settling_first(next, more)
  }
}

// Once an event can be read, nothing that comes later changes how.
proof fn step_is_final<Name: Owned + Copy, Value: Owned>(
  progress: Progress<Name, Value>,
  more: [Event<Name, Value>],
) {
  claim if progress.step() is some(next) {
    identical(progress.queued(more).step(), next.queued(more))
  }

  if progress.unread.first() is some(:open(name)) {
    verdict_is_final(progress.place, name, progress.unread[1..], more)
  }

  if progress.unread.first() is some(:close) and progress.owed.last() is some(owed) {
    rest = Progress { ..progress, unread: progress.unread[1..] }
    prove identical(rest.queued(more).outer_rules.last(), rest.outer_rules.last())
    prove identical(
      rest.queued(more).after_close(owed).place.rule,
      rest.after_close(owed).place.rule,
    )
  }
}

pub proof fn verdict_is_final<Name: Owned + Copy, Value: Owned>(
  place: Place<Name, Value>,
  name: Name,
  following: [Event<Name, Value>],
  more: [Event<Name, Value>],
) {
  spec verdict = place.verdict(name, following)

  claim if verdict is not none or matching_close(following) is not none {
    identical(place.verdict(name, following + more), verdict)
  }

  balance.match_is_final(following, more)
  decision_is_final(place, name, following, more)
}

// Only a wait for the first child or the header gives way to another answer as more arrives.
pub proof fn decision_is_final<Name: Owned + Copy, Value: Owned>(
  place: Place<Name, Value>,
  name: Name,
  following: [Event<Name, Value>],
  more: [Event<Name, Value>],
) {
  spec decision = place.latest_decision(name, following)

  claim if decision is some(:now(_) | :now_with_rule(_, _) | :after_branch(_))
      or matching_close(following) is not none {
    identical(place.latest_decision(name, following + more), decision)
  }

  if place.decision(name, following.first()) is some(:after_header(is_boundary, _)) {
    header = Header { start: place.inside(name), is_boundary }
    header.size_is_final(following, more)
    if header.size(following) is some(size) {
      prove identical((following + more)[..size], following[..size])
    }
  }
}

// A header that has ended isn't changed by what comes after it.
pub proof fn Header.size_is_final(
  self,
  following: [Event<Name, Value>],
  more: [Event<Name, Value>],
) {
  claim if @size(following) is some(size) { @size(following + more) == size }

  if not more.is_empty() { @size_is_final(following, more[..more.size - 1]) }
}

// The header hasn't ended among these events, which make up `count` whole children.
pub spec fn Header.includes(self, events: [Event<Name, Value>], count: Int) -> Bool {
  @size(events) is none and net_opens(events) == 0 and child_count(events) == count
}

pub proof fn Header.ends_at(self, following: [Event<Name, Value>], at: Int, count: Int) {
  require 0 <= at < following.size
    and @includes(following[..at], count)
    and @is_ended_by(following[at], count)

  claim @size(following) == at
}

// Nothing inside a child can end the header, or counts as another child.
pub proof fn Header.passes_over(
  self,
  following: [Event<Name, Value>],
  at: Int,
  end: Int,
  count: Int,
) {
  require 0 <= at < end <= following.size
  require @includes(following[..at], count) and not @is_ended_by(following[at], count)
  require every n in at + 1..end { net_opens(following[..n]) > 0 }
  decreases end

  claim @size(following[..end]) is none and child_count(following[..end]) == count + 1

  if end > at + 1 { @passes_over(following, at, end - 1, count) }
}

// Deciding a container that was waiting is just the next step.
pub proof fn open_is_read<Name: Owned + Copy, Value: Owned>(
  waiting: Progress<Name, Value>,
  following: [Event<Name, Value>],
) {
  claim if waiting.dropped == 0
      and waiting.unread is [:open(name)]
      and waiting.place.verdict(name, following) is some(verdict) {
    identical(
      waiting.given(following),
      Progress { ..waiting, unread: [] }.after_open(name, verdict).given(following),
    )
  }
}

// A limit treats events the same whether they come together or a few at a time.
pub proof fn within_two_parts<Name: Owned + Copy, Value: Owned>(
  progress: Progress<Name, Value>,
  limit: Limit<Name, Value>,
  first: [Event<Name, Value>],
  second: [Event<Name, Value>],
) {
  spec halfway = progress.given_within(limit, first)

  claim identical(halfway.given_within(limit, second), progress.given_within(limit, first + second))
  claim identical(
    progress.reports_within(limit, first + second),
    progress.reports_within(limit, first) + halfway.reports_within(limit, second),
  )

  claim if halfway.refusal(limit) is not none {
    identical(halfway.given_within(limit, second), halfway)
      and halfway.reports_within(limit, second).is_empty()
  }

  if not second.is_empty() {
    within_two_parts(progress, limit, first, second[..second.size - 1])
  }
}

// The same progress, if `earlier` had been written first. A caller may have taken that away.
pub spec fn Progress.following(self, earlier: [Event<Name, Value>]) -> Progress<Name, Value> {
  Progress { ..self, output: @output.following(earlier) }
}

spec fn Output.following(self, earlier: [Event<Name, Value>]) -> Output<Name, Value> {
  Output { ..self, written: earlier + @written }
}

// What has been written never affects what's written next.
pub proof fn output_is_not_read<Name: Owned + Copy, Value: Owned>(
  progress: Progress<Name, Value>,
  earlier: [Event<Name, Value>],
  limit: Limit<Name, Value>,
  events: [Event<Name, Value>],
) {
  claim identical(
    progress.following(earlier).given_within(limit, events),
    progress.given_within(limit, events).following(earlier),
  )

  claim identical(
    progress.following(earlier).reports_within(limit, events),
    progress.reports_within(limit, events),
  )

  if events.last() is some(last) {
    output_is_not_read(progress, earlier, limit, events[..events.size - 1])
    settling_reads_no_output(
      progress.given_within(limit, events[..events.size - 1]).queued([last]),
      earlier,
    )
  }
}

proof fn settling_reads_no_output<Name: Owned + Copy, Value: Owned>(
  progress: Progress<Name, Value>,
  earlier: [Event<Name, Value>],
) {
  decreases progress.unread.size

  claim identical(progress.following(earlier).settled(), progress.settled().following(earlier))

  step_reads_no_output(progress, earlier)
  if progress.step() is some(next) { settling_reads_no_output(next, earlier) }
}

proof fn step_reads_no_output<Name: Owned + Copy, Value: Owned>(
  progress: Progress<Name, Value>,
  earlier: [Event<Name, Value>],
) {
  claim if progress.step() is some(next) {
    identical(progress.following(earlier).step(), next.following(earlier))
  } else {
    progress.following(earlier).step() is none
  }

  closes_read_no_output(progress.output, earlier, progress.owed.last()?.closes else 0)
}

proof fn closes_read_no_output<Name: Owned + Copy, Value: Owned>(
  output: Output<Name, Value>,
  earlier: [Event<Name, Value>],
  count: Int,
) {
  claim identical(output.following(earlier).closes(count), output.closes(count).following(earlier))

  if count > 0 { closes_read_no_output(output, earlier, count - 1) }
}

// Nothing that comes later can get the stream past its first unread event.
pub spec fn Progress.is_stuck(self) -> Bool {
  first = @unread.first() else return false
  @step() is none and (first is not :open(_) or matching_close(@unread[1..]) is not none)
}

pub proof fn stays_stuck<Name: Owned + Copy, Value: Owned>(
  progress: Progress<Name, Value>,
  limit: Limit<Name, Value>,
  events: [Event<Name, Value>],
) {
  claim if progress.is_stuck() { progress.given_within(limit, events).is_stuck() }

  if progress.is_stuck() and events.last() is some(last) {
    earlier = events[..events.size - 1]
    stays_stuck(progress, limit, earlier)
    only_queues(progress.given_within(limit, earlier), [last])
  }
}

pub proof fn only_queues<Name: Owned + Copy, Value: Owned>(
  progress: Progress<Name, Value>,
  more: [Event<Name, Value>],
) {
  require progress.is_stuck()

  claim identical(progress.given(more), progress.queued(more)) and progress.queued(more).is_stuck()

  if progress.unread[0] is :open(name) {
    verdict_is_final(progress.place, name, progress.unread[1..], more)
    balance.match_is_final(progress.unread[1..], more)
  }
}

// Reading stops only where it has to, and leaves no more unread than there was.
pub proof fn settles<Name: Owned + Copy, Value: Owned>(
  progress: Progress<Name, Value>,
  limit: Limit<Name, Value>,
) {
  decreases progress.unread.size

  claim progress.settled().step() is none
  claim limit.weight_of(progress.settled().unread) <= limit.weight_of(progress.unread)

  if progress.step() is some(next) { settles(next, limit) }
}

// A stray close stays one.
pub proof fn stays_stray<Name: Owned + Copy, Value: Owned>(
  progress: Progress<Name, Value>,
  limit: Limit<Name, Value>,
  events: [Event<Name, Value>],
  last: Event<Name, Value>,
) {
  claim if progress.given(events).unread.first() is some(:close) {
    progress.given(events + [last]).unread.first() is some(:close)
  }

  in_two_parts(progress, events, [last])
  settles(progress.queued(events), limit)
}

// The limit makes no difference to events that fit in it all together.
pub proof fn within_is_given<Name: Owned + Copy, Value: Owned>(
  progress: Progress<Name, Value>,
  limit: Limit<Name, Value>,
  events: [Event<Name, Value>],
) {
  require progress.unread.is_empty() and limit.weight_of(events) <= limit.most

  spec end = progress.given(events)

  claim if end.unread.first() is not some(:close) {
    identical(progress.given_within(limit, events), end)
      and end.refusal(limit) is none
      and progress.reports_within(limit, events).is_empty()
  }

  settles(progress.queued(events), limit)
  if events.last() is some(last) {
    earlier = events[..events.size - 1]
    prove identical(earlier + [last], events)
    within_is_given(progress, limit, earlier)
    stays_stray(progress, limit, earlier, last)
    in_two_parts(progress, earlier, [last])
    prove end.skip_due(limit) is none
  }
}

// Until something is refused as too large, a stream that skips is the same as one that doesn't.
pub proof fn skips_only_what_is_refused<Name: Owned + Copy, Value: Owned>(
  progress: Progress<Name, Value>,
  limit: Limit<Name, Value>,
  events: [Event<Name, Value>],
) {
  require not limit.skips

  spec end = progress.given_within(limit, events)
  spec skipping = Limit { ..limit, skips: true }

  claim if end.refusal(limit) is not some(:too_large(_)) {
    identical(progress.given_within(skipping, events), end)
      and identical(end.refusal(skipping), end.refusal(limit))
      and progress.reports_within(skipping, events).is_empty()
  }

  if not events.is_empty() {
    skips_only_what_is_refused(progress, limit, events[..events.size - 1])
  }
}
