// Facts about the meaning of a stream, which the code's proofs use.
part of meaning

// Events can be given all together or a few at a time.
pub proof fn in_two_parts<Name: Owned + Copy, Value: Owned>(
  progress: Progress<Name, Value>,
  first: [Event<Name, Value>],
  second: [Event<Name, Value>],
) {
  claim identical(progress.given(first).given(second), progress.given(first + second))

  settling_first(progress.queued(first), second)
  prove identical(progress.queued(first).queued(second), progress.queued(first + second))
}

pub proof fn one_at_a_time<Name: Owned + Copy, Value: Owned>(
  progress: Progress<Name, Value>,
  events: [Event<Name, Value>],
  at: Int,
) {
  require 0 <= at < events.size

  claim identical(
    progress.given([events[at]]).given(events[at + 1..]),
    progress.given(events[at..]),
  )

  in_two_parts(progress, [events[at]], events[at + 1..])
  prove identical(events[at..], [events[at]] + events[at + 1..])
}

proof fn settling_first<Name: Owned + Copy, Value: Owned>(
  progress: Progress<Name, Value>,
  more: [Event<Name, Value>],
) {
  decreases progress.unread.size

  claim identical(progress.settled().given(more), progress.given(more))

  if progress.step() is some(next) {
    step_is_final(progress, more)
    settling_first(next, more)
    prove identical(progress.settled(), next.settled())
    prove identical(progress.queued(more).settled(), next.queued(more).settled())
  }
}

// Once an event can be read, nothing that comes later changes how.
proof fn step_is_final<Name: Owned + Copy, Value: Owned>(
  progress: Progress<Name, Value>,
  more: [Event<Name, Value>],
) {
  claim if progress.step() is some(next) {
    identical(progress.queued(more).step(), next.queued(more))
  }

  cases progress.unread.is_empty()
  if not progress.unread.is_empty() {
    prove identical((progress.unread + more).first(), progress.unread.first())
    cases progress.unread[0]
    prove identical((progress.unread + more)[1..], progress.unread[1..] + more)
    if progress.unread[0] is :open(name) {
      action_is_final(progress.place, name, progress.unread[1..], more)
    }
  }
}

proof fn action_is_final<Name: Owned + Copy, Value: Owned>(
  place: Place<Name, Value>,
  name: Name,
  following: [Event<Name, Value>],
  more: [Event<Name, Value>],
) {
  claim if place.container_action(name, following) is some(action) {
    identical(place.container_action(name, following + more), action)
  }

  balance.match_is_final(following, more)
  if matching_close(following) is some(at) {
    prove identical((following + more)[..at], following[..at])
  }
}

// Deciding a container that was waiting is just the next step.
pub proof fn open_is_read<Name: Owned + Copy, Value: Owned>(
  waiting: Progress<Name, Value>,
  following: [Event<Name, Value>],
) {
  claim if waiting.dropped == 0
      and waiting.unread is [:open(name)]
      and waiting.place.container_action(name, following) is some(action) {
    identical(
      waiting.given(following),
      Progress { ..waiting, unread: [] }.after_open(name, action).given(following),
    )
  }

  if waiting.dropped == 0
      and waiting.unread is [:open(name)]
      and waiting.place.container_action(name, following) is some(action) {
    prove identical((waiting.unread + following)[1..], following)
    prove identical(
      waiting.queued(following).step(),
      Progress { ..waiting, unread: [] }.after_open(name, action).queued(following),
    )
  }
}

pub proof fn queued_first<Name: Owned + Copy, Value: Owned>(
  progress: Progress<Name, Value>,
  first: [Event<Name, Value>],
  second: [Event<Name, Value>],
) {
  claim identical(progress.queued(first).given(second), progress.given(first + second))

  prove identical(progress.queued(first).queued(second), progress.queued(first + second))
}
