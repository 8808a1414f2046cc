// Why a walker that's waiting goes on waiting as more arrives.
part of walker

// A wait for a header or a branch is still the one that the rule asked for when more has arrived.
pub proof fn Walker.keeps_waiting(self, seen: [Event<Name, Value>], more: [Event<Name, Value>]) {
  claim if @needs_buffer() and @waits_as_told(seen) { @waits_as_told(seen + more) }
}

// Nothing more can be read until the header or the branch that a rule is waiting for has ended.
pub proof fn Walker.still_waits(self, out: [Event<Name, Value>], following: [Event<Name, Value>]) {
  require @is_sound() and @needs_buffer() and has_no_stray_close(following, 0)

  claim if @waits_as_told(following) and @header_goes_on(following) {
    identical(@progress(out).given(following), @progress(out).queued(following))
      and @path.last() is some(step)
      and @place().outside().latest_decision(step.name, following)
        is some(:after_header(_, _) | :after_branch(_))
  }

  // The rule has no verdict yet, so the container's open stays unread.
  if @waits_as_told(following) and @header_goes_on(following) and @path.last() is some(step) {
    place = @place().outside()
    prove identical(place.inside(step.name), @place())
    prove place.latest_decision(step.name, following)
      is some(:after_header(_, _) | :after_branch(_))
    prove place.verdict(step.name, following) is none
    prove identical(@progress(out).queued(following).unread[1..], following)
  }
}
