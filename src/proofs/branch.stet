// Why the sizes beside a buffer's events are right.
part of branch

// A close settles the size of the innermost unclosed container, and of no other.
proof fn close_sizes_one_open<Name: Owned, Value: Owned>(events: [Event<Name, Value>], open: Int) {
  claim if is_unclosed(events, open, 0) {
    every at in 0..events.size {
      inner_size(events + [:close], at)
        == if at == open { events.size - open - 1 } else { inner_size(events, at) }
    }
  }

  if is_unclosed(events, open, 0) {
    prove every at in 0..events.size {
      inner_size(events + [:close], at)
        == if at == open { events.size - open - 1 } else { inner_size(events, at) }
    } by {
      if events[at] is :open(_) { only_one_is_innermost(events, open, at) }
    }
  }
}

proof fn only_one_is_innermost<Name: Owned, Value: Owned>(
  events: [Event<Name, Value>],
  open: Int,
  other: Int,
) {
  require is_unclosed(events, open, 0) and 0 <= other < events.size and events[other] is :open(_)

  claim if other < open {
    net_opens(events[other + 1..]) > 0 or not has_no_stray_close(events[other + 1..], 0)
  }

  claim if other > open { net_opens(events[other + 1..]) < 0 }

  if other < open { balance.joined(events[other + 1..open], events[open..]) }
}

// A container's sizes are the same whether it's buffered alone or inside another.
pub proof fn inner_branch<Name: Owned, Value: Owned>(
  events: [Event<Name, Value>],
  inner_sizes: [Size],
  open: Int,
) {
  require has_right_sizes(events, inner_sizes) and is_balanced(events)
  require 0 <= open < events.size and events[open] is :open(_)

  spec end = open + 1 + inner_sizes[open]

  claim matching_close(events[open + 1..]) == inner_sizes[open]
  claim has_right_sizes(events[open + 1..end], inner_sizes[open + 1..end])

  every_open_closes(events, open)
  inner = events[open + 1..end]
  prove every at in 0..inner.size {
    inner_size(inner, at) == inner_size(events, open + 1 + at)
  } by {
    if inner[at] is :open(_) {
      every_open_closes(inner, at)
      balance.match_is_final(inner[at + 1..], events[end..])
    }
  }
}

proof fn every_open_closes<Name: Owned, Value: Owned>(events: [Event<Name, Value>], open: Int) {
  require is_balanced(events) and 0 <= open < events.size and events[open] is :open(_)

  claim matching_close(events[open + 1..]) is not none
}

// The siblings that follow the first are whole too.
proof fn after_first_child<Name: Owned, Value: Owned>(
  events: [Event<Name, Value>],
  inner_sizes: [Size],
) {
  require has_right_sizes(events, inner_sizes) and is_balanced(events) and not events.is_empty()

  spec span = if events[0] is :open(_) { inner_sizes[0] + 2 } else { 1 }

  claim events[0] is not :close and span <= events.size
  claim is_balanced(events[span..]) and has_right_sizes(events[span..], inner_sizes[span..])
  claim if events[0] is :open(_) {
    events[span - 1] is :close
      and is_balanced(events[1..span - 1])
      and has_right_sizes(events[1..span - 1], inner_sizes[1..span - 1])
  }

  if events[0] is :open(_) { inner_branch(events, inner_sizes, 0) }
  prove net_opens(events[..span]) == 0
}

// A child ends where its size says, and is open until then.
pub proof fn child_at<Name: Owned, Value: Owned>(
  events: [Event<Name, Value>],
  inner_sizes: [Size],
  start: Int,
) {
  require has_right_sizes(events, inner_sizes) and is_balanced(events)
  require 0 <= start < events.size and net_opens(events[..start]) == 0

  spec end = start + if events[start] is :open(_) { inner_sizes[start] + 2 } else { 1 }

  claim start < end <= events.size and net_opens(events[..end]) == 0
  claim every n in start + 1..end { net_opens(events[..n]) > 0 }

  if events[start] is :open(_) { inner_branch(events, inner_sizes, start) }
}

// The sizes of the first few children are the same without the others.
pub proof fn first_children<Name: Owned, Value: Owned>(
  events: [Event<Name, Value>],
  inner_sizes: [Size],
  end: Int,
) {
  require has_right_sizes(events, inner_sizes)
    and 0 <= end <= events.size
    and is_balanced(events[..end])

  claim has_right_sizes(events[..end], inner_sizes[..end])

  first = events[..end]
  prove every at in 0..end { inner_size(first, at) == inner_size(events, at) } by {
    if first[at] is :open(_) { balance.match_is_final(first[at + 1..], events[end..]) }
  }
}

pub proof fn sizes_are_unique<Name: Owned, Value: Owned>(children: Children<Name, Value>) {
  require has_right_sizes(children.events, children.inner_sizes)

  claim identical(children, children_of(children.events))
}

// This isn't a claim on `leaf`, since with one there, the proof of `Walker.decide_leaf` gets stuck.
pub proof fn leaf_is_its_event<Name: Owned, Value: Owned>(name: Name, value: Value) {
  claim identical(leaf(name, value).events(), [:leaf(name, value)])
}
