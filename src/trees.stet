// What a whole document becomes, one node at a time, as README.md describes it. None of this is
// compiled. It shares only the asking of the rule with meaning.stet, which is proved to agree.
part proofs/trees

import ./balance { has_no_stray_close, is_balanced, matching_close, net_opens }
import ./events { Event }
import ./limit { Limit }
import ./meaning { Output, Place, Progress, Report, Verdict, opens }
import ./rules { Action }

// What a run of complete siblings becomes, if the first is at this place.
pub spec fn rewritten<Name: Owned + Copy, Value: Owned>(
  siblings: [Event<Name, Value>],
  place: Place<Name, Value>,
  limit: Limit<Name, Value>,
  omit_empty: Bool,
) -> [Event<Name, Value>] {
  decreases siblings.size

  first = siblings.first() else return []
  following = siblings[1..]
  match first {
    :leaf(name, value) => {
      action = place.leaf_action(name, value) else :keep
      leaf_becomes(name, value, action) + rewritten(following, place.next(), limit, omit_empty)
    }
    :open(name) => {
      close = matching_close(following) else return []
      verdict = verdict_within(place, name, following[..close + 1], limit) else Verdict {}
      children = rewritten(following[..close], place.within(name, verdict), limit, omit_empty)
      container_becomes(name, children, verdict.action, omit_empty)
        + rewritten(following[close + 1..], place.next(), limit, omit_empty)
    }
    :close => []
  }
}

// The containers that are skipped among these siblings, or inside those that aren't dropped.
pub spec fn skipped_among<Name: Owned + Copy, Value: Owned>(
  siblings: [Event<Name, Value>],
  place: Place<Name, Value>,
  limit: Limit<Name, Value>,
) -> [Report<Name>] {
  decreases siblings.size

  first = siblings.first() else return []
  following = siblings[1..]
  match first {
    :leaf(_, _) => skipped_among(following, place.next(), limit)
    :open(name) => {
      close = matching_close(following) else return []
      verdict = verdict_within(place, name, following[..close + 1], limit) else Verdict {}
      inside = skipped_among(following[..close], place.within(name, verdict), limit)
      own_report(place, name, following[..close + 1], limit)
        + (if verdict.action is :drop { [] } else { inside })
        + skipped_among(following[close + 1..], place.next(), limit)
    }
    :close => []
  }
}

// A container that's skipped is treated just as if its rule had dropped it.
pub spec fn verdict_within<Name: Owned + Copy, Value: Owned>(
  place: Place<Name, Value>,
  name: Name,
  following: [Event<Name, Value>],
  limit: Limit<Name, Value>,
) -> Verdict<Name, Value>? {
  if is_skipped(place, name, following, limit) { return Verdict { action: :drop } }
  place.verdict(name, following)
}

spec fn own_report<Name: Owned + Copy, Value: Owned>(
  place: Place<Name, Value>,
  name: Name,
  following: [Event<Name, Value>],
  limit: Limit<Name, Value>,
) -> [Report<Name>] {
  if is_skipped(place, name, following, limit) { [place.report(name, limit)] } else { [] }
}

// Whether the option is on, and one of these events took the container's wait past the limit.
pub spec fn is_skipped<Name: Owned + Copy, Value: Owned>(
  place: Place<Name, Value>,
  name: Name,
  following: [Event<Name, Value>],
  limit: Limit<Name, Value>,
) -> Bool {
  if not limit.skips or following.is_empty() { return false }
  place.is_overflowing(name, following, limit)
    or is_skipped(place, name, following[..following.size - 1], limit)
}

pub spec fn leaf_becomes<Name: Owned + Copy, Value: Owned>(
  name: Name,
  value: Value,
  action: Action<Name>,
) -> [Event<Name, Value>] {
  match action {
    :keep | :unwrap => [:leaf(name, value)]
    :rename(new_name) => [:leaf(new_name, value)]
    :drop => []
    :wrap(wrapper) => [:open(wrapper), :leaf(name, value), :close]
  }
}

pub spec fn container_becomes<Name: Owned + Copy, Value: Owned>(
  name: Name,
  children: [Event<Name, Value>],
  action: Action<Name>,
  omit_empty: Bool,
) -> [Event<Name, Value>] {
  match action {
    :keep => enclosed(name, children, omit_empty)
    :rename(new_name) => enclosed(new_name, children, omit_empty)
    :drop => []
    :unwrap => children
    :wrap(wrapper) => enclosed(wrapper, enclosed(name, children, omit_empty), omit_empty)
  }
}

spec fn enclosed<Name: Owned + Copy, Value: Owned>(
  name: Name,
  children: [Event<Name, Value>],
  omit_empty: Bool,
) -> [Event<Name, Value>] {
  if omit_empty and children.is_empty() { [] } else { [:open(name)] + children + [:close] }
}

// A stream that reads all of a document has written what the document becomes, and reported what's
// skipped in it.
pub proof fn streaming_agrees<Name: Owned + Copy, Value: Owned>(
  document: [Event<Name, Value>],
  place: Place<Name, Value>,
  limit: Limit<Name, Value>,
  omit_empty: Bool,
) {
  require is_balanced(document)

  spec start = meaning.start(place, omit_empty)
  spec end = start.given_within(limit, document)

  claim if end.unread.is_empty() {
    identical(end.output.written, rewritten(document, place, limit, omit_empty))
      and identical(start.reports_within(limit, document), skipped_among(document, place, limit))
  }

  reads_siblings(start, limit, document, [])
}
