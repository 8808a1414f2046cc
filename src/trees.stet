// What a whole document becomes, one node at a time, as README.md describes it. None of this is
// compiled. It shares only the asking of the rule with meaning.stet, which is proved to agree.
part proofs/trees

import ./balance { has_no_stray_close, is_balanced, matching_close, net_opens }
import ./events { Event }
import ./meaning { Output, Place, Progress, Verdict, opens }
import ./rules { Action }

// What a run of complete siblings becomes, if the first is at this place.
pub spec fn rewritten<Name: Owned + Copy, Value: Owned>(
  siblings: [Event<Name, Value>],
  place: Place<Name, Value>,
  omit_empty: Bool,
) -> [Event<Name, Value>] {
  decreases siblings.size

  first = siblings.first() else return []
  following = siblings[1..]
  match first {
    :leaf(name, value) => {
      action = place.leaf_action(name, value) else :keep
      leaf_becomes(name, value, action) + rewritten(following, place.next(), omit_empty)
    }
    :open(name) => {
      close = matching_close(following) else return []
      verdict = place.verdict(name, following[..close + 1]) else Verdict {}
      children = rewritten(following[..close], place.within(name, verdict), omit_empty)
      container_becomes(name, children, verdict.action, omit_empty)
        + rewritten(following[close + 1..], place.next(), omit_empty)
    }
    :close => []
  }
}

pub spec fn leaf_becomes<Name: Owned + Copy, Value: Owned>(
  name: Name,
  value: Value,
  action: Action<Name>,
) -> [Event<Name, Value>] {
  match action {
    :keep | :unwrap => [:leaf(name, value)]
    :rename(new_name) => [:leaf(new_name, value)]
    :drop => []
    :wrap(wrapper) => [:open(wrapper), :leaf(name, value), :close]
  }
}

pub spec fn container_becomes<Name: Owned + Copy, Value: Owned>(
  name: Name,
  children: [Event<Name, Value>],
  action: Action<Name>,
  omit_empty: Bool,
) -> [Event<Name, Value>] {
  match action {
    :keep => enclosed(name, children, omit_empty)
    :rename(new_name) => enclosed(new_name, children, omit_empty)
    :drop => []
    :unwrap => children
    :wrap(wrapper) => enclosed(wrapper, enclosed(name, children, omit_empty), omit_empty)
  }
}

spec fn enclosed<Name: Owned + Copy, Value: Owned>(
  name: Name,
  children: [Event<Name, Value>],
  omit_empty: Bool,
) -> [Event<Name, Value>] {
  if omit_empty and children.is_empty() { [] } else { [:open(name)] + children + [:close] }
}

// A stream that reads all of a document has written what the document becomes.
pub proof fn streaming_agrees<Name: Owned + Copy, Value: Owned>(
  document: [Event<Name, Value>],
  place: Place<Name, Value>,
  omit_empty: Bool,
) {
  require is_balanced(document)

  spec end = meaning.start(place, omit_empty).given(document)

  claim if end.unread.is_empty() {
    identical(end.output.written, rewritten(document, place, omit_empty))
  }

  reads_siblings(meaning.start(place, omit_empty), document, [])
}
