// The terms that the walker's claims use. None of this is compiled.
part of walker

// Every open container is decided, except for the innermost while its rule waits. A replaced
// rule is held only until the container that replaced it closes.
pub spec fn Walker.is_sound(self) -> Bool {
  @outer_rules.size == @owed.count(owed => owed.has_rule) and match @state {
    :ready => @owed.size == @path.size
    :dropping(_) => @owed.size == @path.size > 0
    :awaiting_first_child(_) | :awaiting_header(_, _) | :awaiting_branch(_) =>
      @owed.size == @path.size - 1
  }
}

pub spec fn Walker.is_decided(self) -> Bool { @state is :ready | :dropping(_) }

// The output has just as many containers open as are owed a close. `start` counts those that were
// opened by output that the caller has since taken out of `out`.
pub spec fn Walker.is_in_step(self, out: [Event<Name, Value>], start: Int) -> Bool {
  has_no_stray_close(out, start)
    and start + @emitter.net_opens(out) == @owed.sum(owed => owed.closes)
}

// Compares the walker with what it was `before`, when its output was `earlier`. It's sound, it's
// `deeper` levels further in, and it's still in step if it was.
pub spec fn Walker.keeps_balance(
  self,
  out: [Event<Name, Value>],
  before: Walker<Name, Value>,
  earlier: [Event<Name, Value>],
  deeper: Int,
) -> Bool {
  @is_sound() and @depth() == before.depth() + deeper and every start: Int {
    if before.is_in_step(earlier, start) { @is_in_step(out, start) }
  }
}

// Since `before`, the walker has done only what the `unread` events call for, so reading them leads
// just where it would have then.
pub spec fn Walker.keeps_meaning(
  self,
  out: [Event<Name, Value>],
  before: Walker<Name, Value>,
  earlier: [Event<Name, Value>],
  unread: [Event<Name, Value>],
) -> Bool {
  identical(@progress(out).given(unread), before.progress(earlier).given(unread))
}

pub spec fn Walker.names_held(self) -> Int { @path.size + @emitter.withheld.size }

pub spec fn Walker.entries_held(self) -> Int { @names_held() + @owed.size + @outer_rules.size }

// Lists every field. Count a new one in `entries_held` before you add it here.
pub spec fn Walker.holds_nothing_else(self) -> Bool {
  @emitter.holds_nothing_else() and @state.holds_no_list() and identical(self, Walker {
    rule: @rule,
    outer_rules: @outer_rules,
    emitter: @emitter,
    path: @path,
    owed: @owed,
    next_position: @next_position,
    state: @state,
  })
}

// Lists all that each case holds. Count anything new in `entries_held` before you add it here.
spec fn State.holds_no_list(self) -> Bool {
  match self {
    :ready => true
    :awaiting_first_child(decide) => identical(self, :awaiting_first_child(decide))
    :awaiting_header(is_boundary, decide) => identical(self, :awaiting_header(is_boundary, decide))
    :awaiting_branch(decide) => identical(self, :awaiting_branch(decide))
    :dropping(inner) => identical(self, :dropping(Size(inner)))
  }
}

// How far the stream has got. The open of a container that's undecided counts as unread.
pub spec fn Walker.progress(self, out: [Event<Name, Value>]) -> Progress<Name, Value> {
  done = Progress {
    place: @place(),
    outer_rules: @outer_rules.map(rule => some(rule)),
    output: @emitter.output(out),
    owed: @owed,
    dropped: if @state is :dropping(inner) { inner + 1 } else { 0 },
  }

  if @is_decided() { return done }
  step = @path.last() else return done
  Progress { ..done, place: @place().outside(), unread: [:open(step.name)] }
}

// If the walker is waiting, it's for what the rule asked, given these events after the open.
pub spec fn Walker.waits_as_told(self, seen: [Event<Name, Value>]) -> Bool {
  step = @path.last() else return true
  place = @place().outside()
  @is_decided()
    or (@next_position == 0 and match @state {
      :ready | :dropping(_) => true
      :awaiting_first_child(decide) =>
        identical(place.decision(step.name, seen.first()), :after_first_child(decide))
      :awaiting_header(is_boundary, decide) =>
        identical(place.decision(step.name, none), :after_header(is_boundary, decide))
      :awaiting_branch(decide) =>
        identical(place.latest_decision(step.name, seen), :after_branch(decide))
    })
}

// If the walker is waiting for a header, none of these events after the open has ended it.
pub spec fn Walker.header_goes_on(self, seen: [Event<Name, Value>]) -> Bool {
  header = @header() else return true
  header.size(seen) is none
}

// The header that the walker is waiting for, if any.
spec fn Walker.header(self) -> Header<Name, Value>? {
  :awaiting_header(is_boundary, _) = @state else return none
  Header { start: Place { ..@place(), position: 0 }, is_boundary }
}

// This is the rule's answer for the innermost container, given these events after its open.
spec fn Walker.was_told(
  self,
  answer: FirstChildDecision<Name, Value>,
  seen: [Event<Name, Value>],
) -> Bool {
  @next_position == 0
    and @path.last() is some(step)
    and identical(@place().outside().latest_decision(step.name, seen), as_decision(answer))
}

// Where the input's next node will be.
spec fn Walker.place(self) -> Place<Name, Value> {
  Place { rule: @rule, ancestors: @path, position: @next_position }
}
