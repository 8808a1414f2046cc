// The terms that the claims use for balance. None of this is compiled.
import ./events { Event }

pub spec fn depth_change<Name: Owned, Value: Owned>(event: Event<Name, Value>) -> Int {
  match event {
    :open(_) => 1
    :leaf(_, _) => 0
    :close => -1
  }
}

// The number of opens, less the number of closes.
pub spec fn net_opens<Name: Owned, Value: Owned>(events: [Event<Name, Value>]) -> Int {
  events.sum(event => depth_change(event))
}

// Whether each close has an open to match, if `depth` containers were open to begin with.
pub spec fn has_no_stray_close<Name: Owned, Value: Owned>(
  events: [Event<Name, Value>],
  depth: Int,
) -> Bool {
  claim result == every n in 0..=events.size { depth + net_opens(events[..n]) >= 0 }

  depth + net_opens(events) >= 0
    and (events.is_empty() or has_no_stray_close(events[..events.size - 1], depth))
}

pub spec fn is_balanced<Name: Owned, Value: Owned>(events: [Event<Name, Value>]) -> Bool {
  has_no_stray_close(events, 0) and net_opens(events) == 0
}

// The number of nodes that begin among these events, and aren't inside another.
pub spec fn child_count<Name: Owned, Value: Owned>(events: [Event<Name, Value>]) -> Int {
  claim 0 <= result <= events.size

  last = events.last() else return 0
  earlier = events[..events.size - 1]
  child_count(earlier) + Int(net_opens(earlier) == 0 and last is not :close)
}

// A stream can be checked a piece at a time.
pub proof fn joined<Name: Owned, Value: Owned>(
  first: [Event<Name, Value>],
  second: [Event<Name, Value>],
) {
  claim net_opens(first + second) == net_opens(first) + net_opens(second)
  claim has_no_stray_close(first + second, 0)
    == (has_no_stray_close(first, 0) and has_no_stray_close(second, net_opens(first)))

  if not second.is_empty() { joined(first, second[..second.size - 1]) }
}

// Given the events that follow an open, returns the index of its close, if that has come yet.
pub spec fn matching_close<Name: Owned, Value: Owned>(following: [Event<Name, Value>]) -> Int? {
  claim (result is none) == has_no_stray_close(following, 0)
  claim if result is some(at) {
    0 <= at < following.size and following[at] is :close and is_balanced(following[..at])
  }

  if following.is_empty() { return none }
  last = following.size - 1
  if matching_close(following[..last]) is some(at) { return at }
  if net_opens(following) < 0 { last } else { none }
}

// A close that has come isn't changed by what comes after it.
pub proof fn match_is_final<Name: Owned, Value: Owned>(
  first: [Event<Name, Value>],
  second: [Event<Name, Value>],
) {
  claim if matching_close(first) is some(at) { matching_close(first + second) == at }

  if not second.is_empty() { match_is_final(first, second[..second.size - 1]) }
}

// What's left of balanced events after their first node is balanced too.
pub proof fn first_node<Name: Owned, Value: Owned>(events: [Event<Name, Value>]) {
  require is_balanced(events) and not events.is_empty()

  claim match events[0] {
    :leaf(_, _) => is_balanced(events[1..])
    :open(_) => matching_close(events[1..]) is some(at) and is_balanced(events[at + 2..])
    :close => false
  }

  prove net_opens(events[..1]) >= 0

  if events[0] is :open(_) and matching_close(events[1..]) is some(at) {
    prove net_opens(events[..at + 2]) == 0
  }
}
