// Lemmas that the laws in proved.stet use.
part of proved

// A rule that keeps every node leaves a run of siblings as it is.
proof fn keeping_changes_nothing(
  siblings: [TextEvent],
  place: Place<Text, Text>,
  limit: Limit<Text, Text>,
) {
  require is_balanced(siblings) and identical(place.rule, keep_all())
  decreases siblings.size

  claim rewritten(siblings, place, limit, false) == siblings

  if siblings.first() is some(first) {
    following = siblings[1..]
    balance.first_node(siblings)
    if first is :leaf(_, _) { keeping_changes_nothing(following, place.next(), limit) }

    if first is :open(name) and matching_close(following) is some(close) {
      keeping_skips_nothing(place, name, following[..close + 1], limit)
      prove identical(
        place.verdict(name, following[..close + 1]) else Verdict {},
        Verdict<Text, Text> {},
      )
      keeping_changes_nothing(following[..close], place.inside(name), limit)
      keeping_changes_nothing(following[close + 1..], place.next(), limit)
    }
  }
}

// That rule never waits, so nothing is too large for it.
proof fn keeping_skips_nothing(
  place: Place<Text, Text>,
  name: Text,
  following: [TextEvent],
  limit: Limit<Text, Text>,
) {
  require identical(place.rule, keep_all())

  claim not is_skipped(place, name, following, limit)

  if not following.is_empty() {
    keeping_skips_nothing(place, name, following[..following.size - 1], limit)
  }
}
