// What a stream of events means, as a definition for claims to use. None of this is compiled.
//
// It has no buffer and remembers no waits. It takes the events in order, and looks ahead whenever a
// rule wants to see more. It stops at a container whose rule wants more than has arrived.
part proofs/meaning

import ./balance { child_count, depth_change, has_no_stray_close, matching_close, net_opens }
import ./branch { Branch, children_of }
import ./events { Event, Step }
import ./limit { Limit }
import ./owed { Owed }
import ./rules {
  Action, BoundaryTest, BranchRule, Decision, FirstChildDecision, FirstChildRule, HeaderDecision,
  HeaderRule, Node, Rule,
}

// A stream that has had no events yet.
pub spec fn start<Name: Owned + Copy, Value: Owned>(
  place: Place<Name, Value>,
  omit_empty: Bool,
) -> Progress<Name, Value> {
  Progress { place, output: Output { omit_empty } }
}

// How far a stream has got.
pub spec data Progress<Name: Owned + Copy, Value: Owned> {
  place: Place<Name, Value>,
  output: Output<Name, Value>,
  owed: List<Owed> = [],  // One for each ancestor.
  // The rules that ancestors have replaced with their own. Each is there, but is held as an
  // optional, since the prover can't compare the items of a plain list in a program that has just
  // one rule.
  outer_rules: List<Rule<Name, Value>?> = [],
  dropped: Int = 0,  // How many open containers are dropped, or inside one that is.
  unread: List<Event<Name, Value>> = [],  // The first of these is at `place`.
}

// Where the stream gets to once these events have arrived too.
pub spec fn Progress.given(self, events: [Event<Name, Value>]) -> Progress<Name, Value> {
  @queued(events).settled()
}

pub spec fn Progress.queued(self, events: [Event<Name, Value>]) -> Progress<Name, Value> {
  Progress { ..self, unread: @unread + events }
}

pub spec type Refusal<Name: Owned> = stray_close | too_large(List<Step<Name>>)

// Why the stream can't go on: it stopped at a close, or at an open with too much after it.
pub spec fn Progress.refusal(self, limit: Limit<Name, Value>) -> Refusal<Name>? {
  match try @unread.first() {
    :close => :stray_close
    :open(name) if limit.weight_of(@unread[1..]) > limit.most =>
      :too_large(@place.inside(name).ancestors)
    else => none
  }
}

// Like `given`, but makes each skip as it falls due, and leaves out every event after one that's
// refused.
pub spec fn Progress.given_within(
  self,
  limit: Limit<Name, Value>,
  events: [Event<Name, Value>],
) -> Progress<Name, Value> {
  last = events.last() else return self
  before = @given_within(limit, events[..events.size - 1])
  if before.refusal(limit) is none { before.given([last]).after_skip(limit) } else { before }
}

// What the caller is told of a skip.
pub spec data Report<Name: Owned> { path: List<Step<Name>>, limit: Int }

// The skips that `given_within` makes, in order.
pub spec fn Progress.reports_within(
  self,
  limit: Limit<Name, Value>,
  events: [Event<Name, Value>],
) -> [Report<Name>] {
  last = events.last() else return []
  earlier = events[..events.size - 1]
  before = @given_within(limit, earlier)
  @reports_within(limit, earlier)
    + if before.refusal(limit) is none { before.given([last]).reports_due(limit) } else { [] }
}

// The name of the container that the stream has stopped at, if it has to be skipped now.
pub spec fn Progress.skip_due(self, limit: Limit<Name, Value>) -> Name? {
  :open(name) = try @unread.first() else return none
  if limit.skips and @place.is_overflowing(name, @unread[1..], limit) { name } else { none }
}

// A skip is a drop, which takes with it all that has arrived of the container.
pub spec fn Progress.after_skip(self, limit: Limit<Name, Value>) -> Progress<Name, Value> {
  name = @skip_due(limit) else return self
  dropped = 1 + net_opens(@unread[1..])
  Progress { ..@after_open(name, Verdict { action: :drop }), dropped, unread: [] }
}

pub spec fn Progress.reports_due(self, limit: Limit<Name, Value>) -> [Report<Name>] {
  if @skip_due(limit) is some(name) { [@place.report(name, limit)] } else { [] }
}

// Reads as far as it can.
pub spec fn Progress.settled(self) -> Progress<Name, Value> {
  decreases @unread.size

  if @step() is some(next) { next.settled() } else { self }
}

// Reads one event. It's none if there isn't one, or it's a stray close or an undecided open.
pub spec fn Progress.step(self) -> Progress<Name, Value>? {
  claim if result is some(next) { next.unread.size < @unread.size }

  event = try @unread.first()
  rest = Progress { ..self, unread: @unread[1..] }
  if @dropped > 0 and @dropped + depth_change(event) > 0 {
    return Progress { ..rest, dropped: @dropped + depth_change(event) }
  }

  match event {
    :open(name) => rest.after_open(name, try @place.verdict(name, rest.unread))
    :leaf(name, value) => rest.after_leaf(name, value, try @place.leaf_action(name, value))
    :close => rest.after_close(try @owed.last())
  }
}

pub spec fn Progress.after_open(
  self,
  name: Name,
  verdict: Verdict<Name, Value>,
) -> Progress<Name, Value> {
  (output, opened) = match verdict.action {
    :keep => (@output.open(name), u8(1))
    :rename(new_name) => (@output.open(new_name), u8(1))
    :drop | :unwrap => (@output, u8(0))
    :wrap(wrapper) => (@output.open(wrapper).open(name), u8(2))
  }

  has_rule = verdict.inside_rule() is not none
  Progress {
    ..self,
    place: @place.within(name, verdict),
    output,
    owed: @owed + [Owed { closes: opened, has_rule }],
    outer_rules: if has_rule { @outer_rules + [some(@place.rule)] } else { @outer_rules },
    dropped: Int(verdict.action is :drop),
  }
}

pub spec fn Progress.after_leaf(
  self,
  name: Name,
  value: Value,
  action: Action<Name>,
) -> Progress<Name, Value> {
  output = match action {
    :keep | :unwrap => @output.leaf(name, value)
    :rename(new_name) => @output.leaf(new_name, value)
    :drop => @output
    :wrap(wrapper) => @output.open(wrapper).leaf(name, value).close()
  }

  Progress { ..self, place: @place.next(), output }
}

pub spec fn Progress.after_close(self, owed: Owed) -> Progress<Name, Value> {
  restored = if owed.has_rule and @outer_rules.last() is some(rule) { rule } else { none }
  Progress {
    ..self,
    place: Place { ..@place.outside().next(), rule: restored else @place.rule },
    output: @output.closes(owed.closes),
    owed: @owed[..max(@owed.size - 1, 0)],
    outer_rules: @outer_rules[..max(@outer_rules.size - Int(owed.has_rule), 0)],
    dropped: 0,
  }
}

// What has been written, and the opens that are withheld since they may end up empty.
pub spec data Output<Name: Owned + Copy, Value: Owned> {
  omit_empty: Bool,
  written: List<Event<Name, Value>> = [],
  withheld: List<Name> = [],
}

pub spec fn Output.open(self, name: Name) -> Output<Name, Value> {
  if @omit_empty { return Output { ..self, withheld: @withheld + [name] } }
  Output { ..self, written: @written + [:open(name)] }
}

pub spec fn Output.leaf(self, name: Name, value: Value) -> Output<Name, Value> {
  Output {
    ..self,
    written: @written + opens<Name, Value>(@withheld) + [:leaf(name, value)],
    withheld: [],
  }
}

pub spec fn Output.close(self) -> Output<Name, Value> {
  if @withheld.is_empty() { return Output { ..self, written: @written + [:close] } }
  Output { ..self, withheld: @withheld[..@withheld.size - 1] }
}

pub spec fn Output.closes(self, count: Int) -> Output<Name, Value> {
  if count <= 0 { self } else { @closes(count - 1).close() }
}

pub spec fn opens<Name: Owned + Copy, Value: Owned>(names: [Name]) -> [Event<Name, Value>] {
  names.map(name => Event<Name, Value>.open(name))
}

// What a rule has decided for a container.
pub spec data Verdict<Name: Owned + Copy, Value: Owned> {
  action: Action<Name> = :keep,
  inside: Rule<Name, Value>? = none,
}

// A rule that comes with a drop goes unused.
pub spec fn Verdict.inside_rule(self) -> Rule<Name, Value>? {
  if @action is :drop { none } else { @inside }
}

// Where a node is in the input, with the rule that decides it.
pub spec data Place<Name: Owned + Copy, Value: Owned> {
  rule: Rule<Name, Value>,
  ancestors: List<Step<Name>> = [],
  position: Int = 0,
}

// What the rule does with the leaf that's here.
pub spec fn Place.leaf_action(self, name: Name, value: Value) -> Action<Name>? {
  opaque

  node = try @node(name, value)
  decision = try after_first_child(try ask(@rule, node), node, none)
  match try after_header(decision, node, branch.leaf(name, value), none) {
    :now(action) | :now_with_rule(action, _) => action
    :after_branch(decide) => ask_about_branch(decide, node, branch.leaf(name, value))
    :after_first_child(_) | :after_header(_, _) => none
  }
}

// What the rule does with the container that opens here, or none if it needs more than `following`.
pub spec fn Place.verdict(
  self,
  name: Name,
  following: [Event<Name, Value>],
) -> Verdict<Name, Value>? {
  opaque

  match try @latest_decision(name, following) {
    :now(action) => Verdict { action }
    :now_with_rule(action, inside) => Verdict { action, inside }
    :after_first_child(_) | :after_header(_, _) => none
    :after_branch(decide) => {
      inner = following[..try matching_close(following)]
      if inner.size > Size.max_items() { return none }
      whole = branch.container(name, children_of(inner))
      Verdict { action: try ask_about_branch(decide, try @node(name, none), whole) }
    }
  }
}

// Whether the container that opens here still waits for its header or its branch after these
// events, which weigh more than the limit.
pub spec fn Place.is_overflowing(
  self,
  name: Name,
  following: [Event<Name, Value>],
  limit: Limit<Name, Value>,
) -> Bool {
  @latest_decision(name, following) is some(:after_header(_, _) | :after_branch(_))
    and has_no_stray_close(following, 0)
    and limit.weight_of(following) > limit.most
}

// The report for the container that opens here.
pub spec fn Place.report(self, name: Name, limit: Limit<Name, Value>) -> Report<Name> {
  Report { path: @inside(name).ancestors, limit: limit.most }
}

// The rule's answer for the container that opens here, given all that has come after that.
pub spec fn Place.latest_decision(
  self,
  name: Name,
  following: [Event<Name, Value>],
) -> Decision<Name, Value>? {
  opaque

  decision = try @decision(name, following.first())
  :after_header(is_boundary, _) = decision else return decision
  size = Header { start: @inside(name), is_boundary }.size(following) else return decision
  if size > Size.max_items() { return none }
  header = branch.container(name, children_of(following[..size]))
  boundary = @inside(name).later_sibling(child_count(following[..size])).begun_by(following[size])
  after_header(decision, try @node(name, none), header, boundary)
}

// The rule's answer for the container that opens here, given the event after that, if it has come.
pub spec fn Place.decision(self, name: Name, next: Event<Name, Value>?) -> Decision<Name, Value>? {
  node = try @node(name, none)
  decision = try ask(@rule, node)
  if decision is not :after_first_child(_) { return decision }
  event = next else return decision
  match event {
    :open(child) => after_first_child(decision, node, try @inside(name).node(child, none))
    :leaf(child, value) => after_first_child(decision, node, try @inside(name).node(child, value))
    :close => after_first_child(decision, node, none)
  }
}

spec fn after_first_child<Name: Owned, Value: Owned>(
  decision: Decision<Name, Value>,
  node: Node<Name, Value>,
  child: Node<Name, Value>?,
) -> Decision<Name, Value>? {
  :after_first_child(decide) = decision else return decision
  as_decision(try ask_about_child(decide, node, child))
}

spec fn after_header<Name: Owned, Value: Owned>(
  decision: Decision<Name, Value>,
  node: Node<Name, Value>,
  header: Branch<Name, Value>,
  boundary: Node<Name, Value>?,
) -> Decision<Name, Value>? {
  :after_header(_, decide) = decision else return decision
  as_decision(try ask_about_header(decide, node, header, boundary))
}

pub spec fn as_decision<Name: Owned, Value: Owned>(
  answer: FirstChildDecision<Name, Value>,
) -> Decision<Name, Value> {
  match answer {
    :now(action) => :now(action)
    :now_with_rule(action, inside) => :now_with_rule(action, inside)
    :after_branch(decide_later) => :after_branch(decide_later)
  }
}

// What a rule is shown of the node that's here. It's none only past what a machine can count.
pub spec fn Place.node(self, name: Name, value: Value?) -> Node<Name, Value>? {
  if @ancestors.size > Size.max_items() { return none }
  Node { name, value, position: try Size.of(@position), ancestors: @ancestors }
}

// What a rule is shown of the node that this event begins here. A close begins none.
pub spec fn Place.begun_by(self, event: Event<Name, Value>) -> Node<Name, Value>? {
  match event {
    :open(name) => @node(name, none)
    :leaf(name, value) => @node(name, value)
    :close => none
  }
}

// The place of the first child of the container that's here.
pub spec fn Place.inside(self, name: Name) -> Place<Name, Value> {
  step = Step { name, position: Size.of(@position) else 0 }
  Place { ..self, ancestors: @ancestors + [step], position: 0 }
}

// The same, once the container is decided. Its inside rule, if it gave one, is then in charge.
pub spec fn Place.within(self, name: Name, verdict: Verdict<Name, Value>) -> Place<Name, Value> {
  Place { ..@inside(name), rule: verdict.inside_rule() else @rule }
}

// The place of the next sibling.
pub spec fn Place.next(self) -> Place<Name, Value> { Place { ..self, position: @position + 1 } }

// The place of the sibling that's `count` further on.
pub spec fn Place.later_sibling(self, count: Int) -> Place<Name, Value> {
  Place { ..self, position: @position + count }
}

// The place of the parent.
pub spec fn Place.outside(self) -> Place<Name, Value> {
  parent = @ancestors.last() else return self
  Place { ..self, ancestors: @ancestors[..@ancestors.size - 1], position: parent.position }
}

// A header that a rule waits for. `start` is the place of its container's first child.
pub spec data Header<Name: Owned + Copy, Value: Owned> {
  start: Place<Name, Value>,
  is_boundary: BoundaryTest<Name, Value>,
}

// Given the events after the container's open, returns how many are in the header, if it has ended.
pub spec fn Header.size(self, following: [Event<Name, Value>]) -> Int? {
  claim if result is some(at) { 0 <= at < following.size }
  claim if result is none { has_no_stray_close(following, 0) }

  last = try following.last()
  earlier = following[..following.size - 1]
  if @size(earlier) is some(at) { return at }
  if net_opens(earlier) == 0 and @is_ended_by(last, child_count(earlier)) {
    earlier.size
  } else {
    none
  }
}

// Whether this event, after `count` whole children, is the close or begins a child that passes.
pub spec fn Header.is_ended_by(self, event: Event<Name, Value>, count: Int) -> Bool {
  child = @start.later_sibling(count).begun_by(event) else return event is :close
  ask_if_boundary(@is_boundary, child) == true
}

// A proof can't suppose that a caller's function returns. To it, these are none if it doesn't.

fn ask<Name: Owned, Value: Owned>(
  take rule: Rule<Name, Value>,
  node: Node<Name, Value>,
) -> Decision<Name, Value>? {
  rule(node)
}

fn ask_about_child<Name: Owned, Value: Owned>(
  take decide: FirstChildRule<Name, Value>,
  node: Node<Name, Value>,
  child: Node<Name, Value>?,
) -> FirstChildDecision<Name, Value>? {
  decide(node, child)
}

fn ask_if_boundary<Name: Owned, Value: Owned>(
  take is_boundary: BoundaryTest<Name, Value>,
  child: Node<Name, Value>,
) -> Bool? {
  is_boundary(child)
}

fn ask_about_header<Name: Owned, Value: Owned>(
  take decide: HeaderRule<Name, Value>,
  node: Node<Name, Value>,
  header: Branch<Name, Value>,
  boundary: Node<Name, Value>?,
) -> HeaderDecision<Name, Value>? {
  decide(node, header, boundary)
}

fn ask_about_branch<Name: Owned, Value: Owned>(
  take decide: BranchRule<Name, Value>,
  node: Node<Name, Value>,
  whole: Branch<Name, Value>,
) -> Action<Name>? {
  decide(node, whole)
}
