// Keeps track of where the input has got to, asks the rule about each node, and does what it says.
//
// `Rewriter.push` takes each event through these stages. The first two only peek at it.
// 1. `peek_for_first_child` ends a wait for the first child.
// 2. `peek_for_end_of_wait` ends a wait for a header or a branch, if this event completes that.
//    If the wait goes on, the event is buffered, and gets no further for now.
// 3. `replay_buffer` handles the events that were buffered for the wait that has just ended.
// 4. `step_past` handles the event itself.
//
// As a wait for a header or a branch ends, in stage 2 or 3, a `decide_` method asks the function
// that waited. In any stage, an `apply_` method then does what a rule has said.
//
// The claims here have conditions in place of a `proved require`, which each importer's release
// would have to prove again for its own types.
part terms/walker, proofs/walker

import ./balance { child_count, depth_change, has_no_stray_close, is_balanced, net_opens }
import ./branch { Buffer, Children, has_right_sizes }
import ./emitter { Emitter }
import ./events { Event, Step }
import ./meaning { Header, Place, Progress, Verdict, as_decision }
import ./owed { CloseCount, Owed }
import ./rules {
  Action, BoundaryTest, BranchRule, FirstChildDecision, FirstChildRule, HeaderRule, Node, Rule,
}

pub type Walker<Name: Owned + Copy, Value: Owned> {
  rule: Rule<Name, Value>,  // Decides the next node.
  // The rules that open containers have replaced with their own. The outermost comes first.
  outer_rules: List<Rule<Name, Value>> = [],
  emitter: Emitter<Name, Value>,
  // The open containers, apart from those inside a dropped one.
  pub readonly path: List<Step<Name>> = [],
  owed: List<Owed> = [],  // One for each of those that is decided.
  next_position: Size = 0,
  state: State<Name, Value> = :ready,
}

// What the innermost open container needs.
type State<Name: Owned, Value: Owned> =
  | ready
  | awaiting_first_child(FirstChildRule<Name, Value>)
  | awaiting_header(BoundaryTest<Name, Value>, HeaderRule<Name, Value>)
  | awaiting_branch(BranchRule<Name, Value>)
  | dropping(Size)  // The innermost container is dropped, and this many are open inside it.

pub fn Walker.new(take rule: Rule<Name, Value>, omit_empty: Bool) -> Walker<Name, Value> {
  Walker { rule, emitter: Emitter.new(omit_empty) }
}

// Returns the number of containers that are open in the input.
pub fn Walker.depth(self) -> Int {
  @path.size + if @state is :dropping(inner) { inner } else { 0 }
}

// Whether a rule waits for a header or a branch, so that the next events have to be buffered.
pub fn Walker.needs_buffer(self) -> Bool { @needs_header() or @needs_branch() }

fn Walker.needs_header(self) -> Bool { @state is :awaiting_header(_, _) }

fn Walker.needs_branch(self) -> Bool { @state is :awaiting_branch(_) }

// Shows the input's next event to a rule that's waiting for a first child.
pub fn Walker.peek_for_first_child(
  edit self,
  event: Event<Name, Value>,
  edit out: List<Event<Name, Value>>,
) {
  claim @is_decided() or @needs_branch() or (old self).needs_header()
  claim if (old self).needs_buffer() { identical(self, old self) and identical(out, old out) }
  claim if (old self).is_sound() { @keeps_balance(out, old self, old out, deeper: 0) }
  claim if (old self).is_sound() and (old self).waits_as_told([]) {
    @waits_as_told([event]) and @keeps_meaning(out, old self, old out, [event])
  }

  :awaiting_first_child(decide) = @state else return
  answer = decide(@innermost(), @child(event, 0))
  @apply_answer(answer, proof_only([event]), edit out)
}

// Decides the innermost container if its next event ends the wait. That event isn't in the buffer,
// and the children that are have all closed.
//
// It's inline for speed, to save a call for each direct child of a buffered container. That gains a
// few percent in some programs and loses as much in others, so measure before you change it.
pub inline fn Walker.peek_for_end_of_wait(
  edit self,
  buffer: Buffer<Name, Value>,
  next: Event<Name, Value>,
  edit out: List<Event<Name, Value>>,
) {
  spec arrived = buffer.events + [next]
  spec is_between_children = (old self).is_sound()
    and is_balanced(buffer.events)
    and buffer.is_indexed()
    and buffer.child_count == child_count(buffer.events)

  claim if (old self).needs_buffer() { @is_decided() or (@needs_buffer() and next is not :close) }
  claim if is_between_children { @keeps_balance(out, old self, old out, deeper: 0) }
  claim if is_between_children
      and (old self).waits_as_told(buffer.events)
      and (old self).header_goes_on(buffer.events)
      and (old self).needs_buffer() {
    @waits_as_told(arrived)
      and @header_goes_on(arrived)
      and @keeps_meaning(out, old self, old out, arrived)
  }

  proof @keeps_waiting(buffer.events, [next])
  prove identical(arrived[..arrived.size - 1], buffer.events)
  if @needs_header() and @ends_header(next, buffer.child_count) {
    @decide_header(buffer.contents(), next, buffer.child_count, proof_only(arrived), edit out)
  }

  if @needs_branch() and next is :close {
    @decide_branch(buffer.contents(), proof_only(arrived), edit out)
  }
}

// Handles the children that were buffered until their container was decided. A header or a
// branch among them is read where it lies, so no event is buffered twice.
pub fn Walker.replay_buffer(
  edit self,
  take buffer: Buffer<Name, Value>,
  edit out: List<Event<Name, Value>>,
) {
  spec buffered = (old buffer).events
  spec can_replay = (old self).is_sound()
    and (old self).is_decided()
    and is_balanced(buffered)
    and (old buffer).is_indexed()
  spec goal = (old self).progress(old out).given(buffered)

  claim if can_replay { @is_decided() and identical(@progress(out), goal) }
  claim if can_replay { @keeps_balance(out, old self, old out, deeper: 0) }

  for at in 0..buffer.events.size {
    invariant buffer.events.size == buffered.size and identical(buffer.events[at..], buffered[at..])
    invariant if can_replay { @is_decided() or (at > 0 and buffered[at - 1] is :open(_)) }
    invariant if can_replay {
      @keeps_balance(out, old self, old out, deeper: net_opens(buffered[..at]))
    }

    invariant if can_replay {
      @waits_as_told([]) and identical(@progress(out).given(buffered[at..]), goal)
    }

    // The peek and the step make claims about this one event, but the invariant is about all that
    // are left. The lemma links the two for just one state of the walker, so it's used for each:
    // before the peek, after it, and after any decision.
    proof meaning.one_at_a_time(@progress(out), buffered, at)
    @peek_for_first_child(buffer.events[at], edit out)
    proof meaning.one_at_a_time(@progress(out), buffered, at)

    // The event before this one opened the container that's waiting.
    if @needs_buffer() {
      proof if can_replay { branch.inner_branch(buffered, buffer.inner_sizes, at - 1) }
      proof @keeps_waiting([buffered[at]], buffered[at + 1..])
      prove identical([buffered[at]] + buffered[at + 1..], buffered[at..])
      @decide_in_replay(buffer.contents_of(at - 1), proof_only(buffered[at..]), edit out)
      proof meaning.one_at_a_time(@progress(out), buffered, at)
    }

    @step_past(buffer.take_event(at), edit out)
  }
}

// Handles the event that was just peeked at, once no rule is waiting. A close needs an open
// container.
pub fn Walker.step_past(
  edit self,
  take event: Event<Name, Value>,
  edit out: List<Event<Name, Value>>,
) {
  spec can_step = (old self).is_sound() and (old self).is_decided()

  claim if can_step {
    identical(@progress(out), (old self).progress(old out).given([event]))
  }

  claim if can_step {
    @waits_as_told([]) and (@is_decided() or old event is :open(_))
  }

  claim if can_step {
    @keeps_balance(out, old self, old out, deeper: depth_change(old event))
  }

  if @state is :dropping(inner) {
    match event {
      :open(_) => @state = :dropping(inner + 1)
      :leaf(_, _) => {}
      :close if inner > 0 => @state = :dropping(inner - 1)
      :close => @leave(edit out)
    }

    return
  }

  match take event {
    :open(name) => @enter(name, edit out)
    :leaf(name, value) => @pass_leaf(name, value, edit out)
    :close => @leave(edit out)
  }
}

// Drops the innermost container, without asking the function that waits for it. `open_inside`
// counts the containers that were opened in its buffer, and have yet to close.
pub fn Walker.drop_waiting(edit self, open_inside: Size, edit out: List<Event<Name, Value>>) {
  spec was_buffering = (old self).is_sound() and (old self).needs_buffer()
  spec waiting = (old self).progress(old out)

  claim identical(@path, old @path)
  claim if was_buffering {
    @is_decided() and @keeps_balance(out, old self, old out, deeper: open_inside)
  }

  claim if was_buffering and old @next_position == 0 and waiting.unread is [:open(name)] {
    identical(@progress(out), Progress {
      ..waiting.after_open(name, Verdict { action: :drop }),
      dropped: 1 + open_inside,
      unread: [],
    })
  }

  @apply_action(:drop, none, edit out)
  @state = :dropping(open_inside)
}

// Decides a container that `replay_buffer` has just opened, whose contents are all in the buffer.
//
// Here and below, `following` is all the input that has arrived since that container opened.
fn Walker.decide_in_replay(
  edit self,
  contents: Children<Name, Value>,
  following: ProofOnly<List<Event<Name, Value>>>,
  edit out: List<Event<Name, Value>>,
) {
  spec can_decide =
    (old self).is_sound() and (old self).needs_buffer() and contents.is_start_of(following)

  claim if can_decide {
    @is_decided() and @keeps_balance(out, old self, old out, deeper: 0)
  }

  claim if can_decide and (old self).waits_as_told(following) {
    @keeps_meaning(out, old self, old out, following)
  }

  if @needs_header() {
    (size, position) = @find_boundary(contents, following)
    proof if can_decide {
      branch.first_children(contents.events, contents.inner_sizes, size)
    }

    @decide_header(
      contents.before(size),
      contents.events.get(size) else :close,
      position,
      following,
      edit out,
    )
  }

  if @needs_branch() { @decide_branch(contents, following, edit out) }
}

// Returns the numbers of events and of children in the header. Each child is passed over in one
// step, or else nested headers would take quadratic time.
fn Walker.find_boundary(
  self,
  contents: Children<Name, Value>,
  following: ProofOnly<List<Event<Name, Value>>>,
) -> (Size, Size) {
  spec is_whole = contents.is_start_of(following)

  claim if is_whole and @header() is some(header) {
    header.size(following) == result.0
      and result.0 <= contents.events.size
      and header.includes(following[..result.0], result.1)
  }

  var size: Size = 0, position: Size = 0
  while not @ends_header(contents.events.get(size) else :close, position) {
    invariant if is_whole and @header() is some(header) {
      size <= contents.events.size and header.includes(following[..size], position)
    }

    end = contents.end_of(size)
    proof if is_whole and @header() is some(header) {
      branch.child_at(contents.events, contents.inner_sizes, size)
      prove every n in size..=end { identical(contents.events[..n], following[..n]) }
      header.passes_over(following, size, end, position)
    }

    size = end
    position += 1
  }

  proof if is_whole and @header() is some(header) { header.ends_at(following, size, position) }
  (size, position)
}

// Whether this event closes the innermost container, or begins its boundary at this position.
fn Walker.ends_header(self, event: Event<Name, Value>, position: Size) -> Bool {
  claim @header() is some(header) and result == header.is_ended_by(event, position)

  :awaiting_header(is_boundary, _) = @state else panic("a rule is waiting for this header")
  is_boundary(@child(event, position) else return true)
}

// `next` is the event that ended the header, and `position` counts the children before it.
fn Walker.decide_header(
  edit self,
  children: Children<Name, Value>,
  next: Event<Name, Value>,
  position: Size,
  following: ProofOnly<List<Event<Name, Value>>>,
  edit out: List<Event<Name, Value>>,
) {
  spec size = children.events.size
  spec was_as_told = (old self).is_sound()
    and (old self).waits_as_told(following)
    and (old self).header() is some(header)
    and header.size(following) == size
    and identical(children.events, following[..size])
    and has_right_sizes(children.events, children.inner_sizes)
    and identical(next, following[size])
    and position == child_count(children.events)

  claim @is_decided() or @needs_branch()
  claim if (old self).is_sound() { @keeps_balance(out, old self, old out, deeper: 0) }
  claim if was_as_told {
    @waits_as_told(following) and @keeps_meaning(out, old self, old out, following)
  }

  :awaiting_header(_, decide) = @state else panic("a rule is waiting for this header")
  node = @innermost()
  answer = decide(node, branch.container(node.name, children), @child(next, position))
  proof if was_as_told { branch.sizes_are_unique(children) }
  prove if was_as_told { identical(@place().outside().inside(node.name), @place()) }
  prove if was_as_told { @was_told(answer, following) }
  @apply_answer(answer, following, edit out)
}

fn Walker.decide_branch(
  edit self,
  contents: Children<Name, Value>,
  following: ProofOnly<List<Event<Name, Value>>>,
  edit out: List<Event<Name, Value>>,
) {
  spec has_whole_branch = (old self).is_sound() and contents.is_start_of(following)

  claim if has_whole_branch {
    @is_decided() and @keeps_balance(out, old self, old out, deeper: 0)
  }

  claim if has_whole_branch and (old self).waits_as_told(following) {
    @keeps_meaning(out, old self, old out, following)
  }

  :awaiting_branch(decide) = @state else panic("a rule is waiting for this branch")
  node = @innermost()
  action = decide(node, branch.container(node.name, contents))
  proof if has_whole_branch { branch.sizes_are_unique(contents) }

  // The function was shown just what the definition shows it, so it gave the same answer.
  prove if has_whole_branch and @waits_as_told(following) {
    identical(@place().outside().verdict(node.name, following), Verdict<Name, Value> { action })
  }

  proof meaning.open_is_read(@progress(out), following)
  @apply_action(action, none, edit out)
}

fn Walker.enter(edit self, take name: Name, edit out: List<Event<Name, Value>>) {
  @path.push(Step { name, position: @next_position })
  @next_position = 0
  match take @rule(@innermost()) {
    :now(action) => @apply_action(action, none, edit out)
    :now_with_rule(action, inside) => @apply_action(action, inside, edit out)
    :after_first_child(decide) => @state = :awaiting_first_child(decide)
    :after_header(is_boundary, decide) => @state = :awaiting_header(is_boundary, decide)
    :after_branch(decide) => @state = :awaiting_branch(decide)
  }
}

// Returns the innermost open container.
fn Walker.innermost(self) -> Node<Name, Value> {
  step = @path.last() else panic("a container is open")
  Node { name: step.name, value: none, position: step.position, ancestors: @path[..@path.size - 1] }
}

// Returns the child of the innermost container that this event begins, or none for a close.
fn Walker.child(self, event: Event<Name, Value>, position: Size) -> Node<Name, Value>? {
  match event {
    :open(name) => Node { name, value: none, position, ancestors: @path }
    :leaf(name, value) => Node { name, value, position, ancestors: @path }
    :close => none
  }
}

// Does what the innermost container's rule has said, after its first child or its header.
fn Walker.apply_answer(
  edit self,
  take answer: FirstChildDecision<Name, Value>,
  following: ProofOnly<List<Event<Name, Value>>>,
  edit out: List<Event<Name, Value>>,
) {
  spec was_waiting = (old self).is_sound() and not (old self).is_decided()

  claim @is_decided() or @needs_branch()
  claim if was_waiting { @keeps_balance(out, old self, old out, deeper: 0) }
  claim if was_waiting and (old self).was_told(old answer, following) {
    @waits_as_told(following) and @keeps_meaning(out, old self, old out, following)
  }

  proof meaning.open_is_read(@progress(out), following)
  match take answer {
    :now(action) => @apply_action(action, none, edit out)
    :now_with_rule(action, inside) => @apply_action(action, inside, edit out)
    :after_branch(decide) => @state = :awaiting_branch(decide)
  }
}

// Carries out the action for the innermost open container, and puts its inside rule in charge.
fn Walker.apply_action(
  edit self,
  take action: Action<Name>,
  take inside: Rule<Name, Value>?,
  edit out: List<Event<Name, Value>>,
) {
  step = @path.last() else panic("a container is open")
  has_rule = inside is not none and action is not :drop
  if has_rule and take inside is some(rule) { @outer_rules.push(replace(edit @rule, rule)) }
  @state = if action is :drop { :dropping(0) } else { :ready }
  opened: CloseCount = match take action {
    :drop | :unwrap => 0
    :keep => {
      @emitter.open(step.name, edit out)
      1
    }
    :rename(name) => {
      @emitter.open(name, edit out)
      1
    }
    :wrap(wrapper) => {
      @emitter.open(wrapper, edit out)
      @emitter.open(step.name, edit out)
      2
    }
  }

  @owed.push(Owed { closes: opened, has_rule })
}

fn Walker.leave(edit self, edit out: List<Event<Name, Value>>) {
  claim if (old self).is_decided() and (old @owed).last() is some(last) {
    identical(@progress(out), (old self).progress(old out).after_close(last))
  }

  step = @path.pop() else panic("a container is open")
  owed = @owed.pop() else panic("a container is decided before it closes")
  for closed in 0..owed.closes {
    invariant @emitter.net_opens(out) == (old @emitter).net_opens(old out) - closed
    invariant identical(@emitter.output(out), (old @emitter).output(old out).closes(closed))

    @emitter.close(edit out)
  }

  if owed.has_rule {
    @rule = @outer_rules.pop() else panic("an inside rule replaced another")
  }

  @next_position = step.position + 1
  @state = :ready
}

fn Walker.pass_leaf(
  edit self,
  take name: Name,
  take value: Value,
  edit out: List<Event<Name, Value>>,
) {
  action = @decide_leaf(name, value)
  @next_position += 1
  match take action {
    :drop => {}
    :keep | :unwrap => @emitter.leaf(name, value, edit out)
    :rename(new_name) => @emitter.leaf(new_name, value, edit out)
    :wrap(wrapper) => {
      @emitter.open(wrapper, edit out)
      @emitter.leaf(name, value, edit out)
      @emitter.close(edit out)
    }
  }
}

// A leaf is complete as it arrives, so its rule never has to wait.
fn Walker.decide_leaf(self, name: Name, value: Value) -> Action<Name> {
  claim identical(@place().leaf_action(name, value), result)

  node = Node<Name, Value> { name, value, position: @next_position, ancestors: @path }
  answer = match take @rule(node) {
    :now(action) | :now_with_rule(action, _) => return action
    :after_branch(decide) => return decide(node, branch.leaf(name, value))
    :after_first_child(decide) => decide(node, none)
    :after_header(_, decide) => decide(node, branch.leaf(name, value), none)
  }

  match take answer {
    :now(action) | :now_with_rule(action, _) => action
    :after_branch(decide) => decide(node, branch.leaf(name, value))
  }
}
