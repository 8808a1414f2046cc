// The terms that the claims use for the order of values. None of this is compiled.
import ./balance { matching_close }
import ./events { Event }
import ./limit { Limit }
import ./meaning { Place, Verdict }
import ./trees { container_becomes, leaf_becomes, rewritten, verdict_within }

// The leaves' values, in order.
pub spec fn values_of<Name: Owned, Value: Owned>(events: [Event<Name, Value>]) -> [Value] {
  events.flat_map(event => if event is :leaf(_, value) { [value] } else { [] })
}

// Whether leaving out some of the items of `whole` can give `part`.
pub spec fn is_subsequence<Item: Exact>(part: [Item], whole: [Item]) -> Bool {
  last = whole.last() else return part.is_empty()
  earlier = whole[..whole.size - 1]
  is_subsequence(part, earlier)
    or (identical(part.last(), last) and is_subsequence(part[..part.size - 1], earlier))
}

// Rewriting a tree can only leave values out.
pub proof fn only_left_out<Name: Owned + Copy, Value: Owned>(
  siblings: [Event<Name, Value>],
  place: Place<Name, Value>,
  limit: Limit<Name, Value>,
  omit_empty: Bool,
) {
  decreases siblings.size

  claim is_subsequence(
    values_of(rewritten(siblings, place, limit, omit_empty)),
    values_of(siblings),
  )

  all_left_out(values_of(siblings))
  if siblings.first() is some(first) {
    following = siblings[1..]
    if first is :leaf(name, value) {
      action = place.leaf_action(name, value) else :keep
      node = leaf_becomes(name, value, action)
      only_left_out(following, place.next(), limit, omit_empty)
      prove identical(values_of([first]), [value])
      prove is_subsequence(values_of(node), [value]) by { cases action }
      side_by_side(node, [first], rewritten(following, place.next(), limit, omit_empty), following)
      prove identical([first] + following, siblings)
    }

    if first is :open(name) and matching_close(following) is some(close) {
      verdict = verdict_within(place, name, following[..close + 1], limit) else Verdict {}
      action = verdict.action
      inner = following[..close]
      others = following[close + 1..]
      children = rewritten(inner, place.within(name, verdict), limit, omit_empty)
      node = container_becomes(name, children, action, omit_empty)
      only_left_out(inner, place.within(name, verdict), limit, omit_empty)
      only_left_out(others, place.next(), limit, omit_empty)
      all_left_out(values_of(inner))
      prove identical(values_of(node), if action is :drop { [] } else { values_of(children) }) by {
        cases action
      }

      prove identical(values_of([first] + inner + [:close]), values_of(inner))
      side_by_side(
        node,
        [first] + inner + [:close],
        rewritten(others, place.next(), limit, omit_empty),
        others,
      )
      prove identical([first] + inner + [:close] + others, siblings)
    }
  }
}

proof fn all_left_out<Item: Exact>(whole: [Item]) { claim is_subsequence(whole[..0], whole) }

proof fn side_by_side<Name: Owned, Value: Owned>(
  part: [Event<Name, Value>],
  whole: [Event<Name, Value>],
  next_part: [Event<Name, Value>],
  next_whole: [Event<Name, Value>],
) {
  require is_subsequence(values_of(part), values_of(whole))
  require is_subsequence(values_of(next_part), values_of(next_whole))

  claim is_subsequence(values_of(part + next_part), values_of(whole + next_whole))

  joined(values_of(part), values_of(whole), values_of(next_part), values_of(next_whole))
}

proof fn joined<Item: Exact>(part: [Item], whole: [Item], next_part: [Item], next_whole: [Item]) {
  require is_subsequence(part, whole) and is_subsequence(next_part, next_whole)
  decreases next_whole.size

  claim is_subsequence(part + next_part, whole + next_whole)

  if not next_whole.is_empty() {
    earlier = next_whole[..next_whole.size - 1]
    if is_subsequence(next_part, earlier) {
      joined(part, whole, next_part, earlier)
    } else {
      joined(part, whole, next_part[..next_part.size - 1], earlier)
    }
  }
}
