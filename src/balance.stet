// The terms that the claims use for balance. None of this is compiled.
import ./events { Event }

pub spec fn depth_change<Name: Owned, Value: Owned>(event: Event<Name, Value>) -> Int {
  match event {
    :open(_) => 1
    :leaf(_, _) => 0
    :close => -1
  }
}

// The number of opens, less the number of closes.
pub spec fn net_opens<Name: Owned, Value: Owned>(events: [Event<Name, Value>]) -> Int {
  events.sum(event => depth_change(event))
}

// Whether each close has an open to match, if `depth` containers were open to begin with.
pub spec fn has_no_stray_close<Name: Owned, Value: Owned>(
  events: [Event<Name, Value>],
  depth: Int,
) -> Bool {
  claim result == every n in 0..=events.size { depth + net_opens(events[..n]) >= 0 }

  depth + net_opens(events) >= 0
    and (events.is_empty() or has_no_stray_close(events[..events.size - 1], depth))
}

pub spec fn is_balanced<Name: Owned, Value: Owned>(events: [Event<Name, Value>]) -> Bool {
  has_no_stray_close(events, 0) and net_opens(events) == 0
}

// A stream can be checked a piece at a time.
pub proof fn joined<Name: Owned, Value: Owned>(
  first: [Event<Name, Value>],
  second: [Event<Name, Value>],
) {
  claim net_opens(first + second) == net_opens(first) + net_opens(second)
  claim has_no_stray_close(first + second, 0)
    == (has_no_stray_close(first, 0) and has_no_stray_close(second, net_opens(first)))

  if not second.is_empty() { joined(first, second[..second.size - 1]) }
}
