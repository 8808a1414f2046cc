// Keeps track of where the input has got to, asks the rule about each node, and does what it says.
import ./balance { depth_change, has_no_stray_close, is_balanced, net_opens }
import ./branch { Buffer, Children }
import ./emitter { Emitter }
import ./events { Event, Step }
import ./rules { Action, BranchRule, FirstChildRule, Node, Rule }

pub type Walker<Name: Owned + Copy, Value: Owned> {
  rule: Rule<Name, Value>,
  emitter: Emitter<Name, Value>,
  // The open containers, apart from those inside a dropped one.
  pub readonly path: List<Step<Name>> = [],
  closes_owed: List<CloseCount> = [],  // One for each of those that is decided.
  next_position: Size = 0,
  state: State<Name, Value> = :ready,
}

// An unwrapped or dropped container opens none in the output, and a wrapped one opens two.
type CloseCount = u8 where it <= 2

// What the innermost open container needs.
type State<Name: Owned, Value: Owned> =
  | ready
  | awaiting_first_child(FirstChildRule<Name, Value>)
  | awaiting_branch(BranchRule<Name, Value>)
  | dropping(Size)  // The innermost container is dropped, and this many are open inside it.

pub fn Walker.new(take rule: Rule<Name, Value>, omit_empty: Bool) -> Walker<Name, Value> {
  Walker { rule, emitter: Emitter.new(omit_empty) }
}

// Returns the number of containers that are open in the input.
pub fn Walker.depth(self) -> Int {
  @path.size + if @state is :dropping(inner) { inner } else { 0 }
}

// Shows the input's next event to a rule that's waiting for a first child.
pub fn Walker.preview(edit self, event: Event<Name, Value>, edit out: List<Event<Name, Value>>) {
  proved require @is_sound()

  claim @is_sound() and @depth() == (old self).depth()
  claim @is_decided() or @needs_branch()
  claim if (old self).needs_branch() { @needs_branch() }
  claim every start: Int {
    if (old self).is_in_step(old out, start) { @is_in_step(out, start) }
  }

  :awaiting_first_child(decide) = @state else return
  child: Node<Name, Value>? = match event {
    :open(name) => Node { name, value: none, position: 0, ancestors: @path }
    :leaf(name, value) => Node { name, value, position: 0, ancestors: @path }
    :close => none
  }

  match take decide(@innermost(), child) {
    :now(action) => @apply(action, edit out)
    :after_branch(decide_later) => @state = :awaiting_branch(decide_later)
  }
}

// Whether the next events have to be buffered, and given to `replay` when their container closes.
pub fn Walker.needs_branch(self) -> Bool { @state is :awaiting_branch(_) }

// Decides the innermost container, and then handles its contents. A branch among them that has to
// be seen whole is read where it lies, so no event is buffered twice.
pub fn Walker.replay(
  edit self,
  take buffer: Buffer<Name, Value>,
  edit out: List<Event<Name, Value>>,
) {
  proved require @is_sound() and is_balanced(buffer.events)

  claim @is_sound() and @is_decided() and @depth() == (old self).depth()
  claim every start: Int {
    if (old self).is_in_step(old out, start) { @is_in_step(out, start) }
  }

  @decide_branch(buffer.contents(), edit out)
  for at in 0..buffer.events.size {
    invariant @is_sound() and @depth() == (old self).depth() + net_opens((old buffer).events[..at])
    invariant @is_decided() or (at > 0 and (old buffer).events[at - 1] is :open(_))

    @preview(buffer.events[at], edit out)

    // The event before this one opened the container that's waiting.
    if @needs_branch() { @decide_branch(buffer.contents_of(at - 1), edit out) }
    @consume(buffer.take_event(at), edit out)
  }
}

fn Walker.decide_branch(
  edit self,
  contents: Children<Name, Value>,
  edit out: List<Event<Name, Value>>,
) {
  :awaiting_branch(decide) = @state else panic("a rule is waiting for this branch")
  node = @innermost()
  @apply(decide(node, branch.container(node.name, contents)), edit out)
}

// Handles the event that was just previewed, unless it has to be buffered. A close needs an open
// container.
pub fn Walker.consume(
  edit self,
  take event: Event<Name, Value>,
  edit out: List<Event<Name, Value>>,
) {
  proved require @is_sound() and @is_decided()

  claim @is_sound() and @depth() == (old self).depth() + depth_change(old event)
  claim @is_decided() or old event is :open(_)
  claim every start: Int {
    if (old self).is_in_step(old out, start) { @is_in_step(out, start) }
  }

  if @state is :dropping(inner) {
    match event {
      :open(_) => @state = :dropping(inner + 1)
      :leaf(_, _) => {}
      :close if inner > 0 => @state = :dropping(inner - 1)
      :close => @leave(edit out)
    }

    return
  }

  match take event {
    :open(name) => @enter(name, edit out)
    :leaf(name, value) => @pass_leaf(name, value, edit out)
    :close => @leave(edit out)
  }
}

fn Walker.enter(edit self, take name: Name, edit out: List<Event<Name, Value>>) {
  @path.push(Step { name, position: @next_position })
  @next_position = 0
  match take @rule(@innermost()) {
    :now(action) => @apply(action, edit out)
    :after_first_child(decide) => @state = :awaiting_first_child(decide)
    :after_branch(decide) => @state = :awaiting_branch(decide)
  }
}

// Returns the innermost open container.
fn Walker.innermost(self) -> Node<Name, Value> {
  step = @path.last() else panic("a container is open")
  Node { name: step.name, value: none, position: step.position, ancestors: @path[..@path.size - 1] }
}

// Carries out the action for the innermost open container.
fn Walker.apply(edit self, take action: Action<Name>, edit out: List<Event<Name, Value>>) {
  step = @path.last() else panic("a container is open")
  @state = if action is :drop { :dropping(0) } else { :ready }
  opened: CloseCount = match take action {
    :drop | :unwrap => 0
    :keep => {
      @emitter.open(step.name, edit out)
      1
    }
    :rename(name) => {
      @emitter.open(name, edit out)
      1
    }
    :wrap(wrapper) => {
      @emitter.open(wrapper, edit out)
      @emitter.open(step.name, edit out)
      2
    }
  }

  @closes_owed.push(opened)
}

fn Walker.leave(edit self, edit out: List<Event<Name, Value>>) {
  step = @path.pop() else panic("a container is open")
  owed = @closes_owed.pop() else panic("a container is decided before it closes")
  for closed in 0..owed {
    invariant @emitter.net_opens(out) == (old @emitter).net_opens(old out) - closed
    invariant every start: Int {
      if (old self).is_in_step(old out, start) { has_no_stray_close(out, start) }
    }

    @emitter.close(edit out)
  }

  @next_position = step.position + 1
  @state = :ready
}

fn Walker.pass_leaf(
  edit self,
  take name: Name,
  take value: Value,
  edit out: List<Event<Name, Value>>,
) {
  action = @decide_leaf(name, value)
  @next_position += 1
  match take action {
    :drop => {}
    :keep | :unwrap => @emitter.leaf(name, value, edit out)
    :rename(new_name) => @emitter.leaf(new_name, value, edit out)
    :wrap(wrapper) => {
      @emitter.open(wrapper, edit out)
      @emitter.leaf(name, value, edit out)
      @emitter.close(edit out)
    }
  }
}

// A leaf is complete as it arrives, so its rule never has to wait.
fn Walker.decide_leaf(self, name: Name, value: Value) -> Action<Name> {
  node = Node<Name, Value> { name, value, position: @next_position, ancestors: @path }
  match take @rule(node) {
    :now(action) => action
    :after_branch(decide) => decide(node, branch.leaf(name, value))
    :after_first_child(decide) => match take decide(node, none) {
      :now(action) => action
      :after_branch(decide_later) => decide_later(node, branch.leaf(name, value))
    }
  }
}

// The claims above are written in terms of these definitions, which are never compiled.

// Every open container is decided, except for the innermost while its rule waits.
pub spec fn Walker.is_sound(self) -> Bool {
  match @state {
    :ready => @closes_owed.size == @path.size
    :dropping(_) => @closes_owed.size == @path.size > 0
    :awaiting_first_child(_) | :awaiting_branch(_) => @closes_owed.size == @path.size - 1
  }
}

pub spec fn Walker.is_decided(self) -> Bool { @state is :ready | :dropping(_) }

// The output has just as many containers open as are owed a close. `start` counts those that were
// opened by output that the caller has since taken out of `out`.
pub spec fn Walker.is_in_step(self, out: [Event<Name, Value>], start: Int) -> Bool {
  has_no_stray_close(out, start) and start + @emitter.net_opens(out) == @closes_owed.sum()
}

pub spec fn Walker.names_held(self) -> Int { @path.size + @emitter.withheld.size }
