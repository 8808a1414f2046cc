// Buffers the events of a branch, and lets a rule read them as a tree.
//
// The events stay in one flat list, with the size of each container beside them. So a container at
// any depth can be viewed or passed over in constant time, and nothing here is recursive.
part proofs/branch

import ./balance { has_no_stray_close, is_balanced, matching_close, net_opens }
import ./events { Event }

// A complete node, as it is in the input, or a node with just the children of its header.
pub type Branch<Name: Owned, Value: Owned> {
  pub readonly name: read Name,
  pub readonly value: read Value?,  // This is none for a container.
  contents: Children<Name, Value>,
}

// A run of siblings, which can be looped over.
pub type Children<Name: Owned, Value: Owned> {
  internal readonly events: [Event<Name, Value>],
  internal readonly inner_sizes: [Size],
}

// The contents of a container, as far as they've arrived.
pub type Buffer<Name: Owned, Value: Owned> {
  pub readonly events: List<Event<Name, Value>> = [],
  pub readonly weight: Size = 0,
  pub readonly child_count: Size = 0,  // The direct children that have begun.
  // For an open that has closed, the number of events in between.
  pub readonly inner_sizes: List<Size> = [],
  unclosed: List<Size> = [],  // The indexes of the other opens.
}

pub fn leaf<Name: Owned, Value: Owned>(name: Name, value: Value) -> Branch<Name, Value> {
  Branch { name, value, contents: Children { events: [], inner_sizes: [] } }
}

pub fn container<Name: Owned, Value: Owned>(
  name: Name,
  take contents: Children<Name, Value>,
) -> Branch<Name, Value> {
  claim identical(result.events(), [:open(name)] + contents.events + [:close])
  claim identical(result.children(), contents)

  Branch { name, value: none, contents }
}

// Returns the direct children, in order.
pub fn Branch.children(self) -> Children<Name, Value> { @contents }

// Returns the first direct child that has this name.
pub fn Branch.child<Name: Owned + Equal, Value: Owned>(self, name: Name) -> Branch<Name, Value>? {
  from self

  @children().first_where(child => child.name == name)
}

// Returns the events between a container's open and its close, for a search at any depth.
pub fn Branch.inner_events(self) -> [Event<Name, Value>] { @contents.events }

pub Children<Name: Owned, Value: Owned> is Iterator {
  fn next(edit self) -> Branch<Name, Value>? {
    claim if result is not none { @events.size < old @events.size }
    claim if (old self).is_whole() { (old self).splits_into(result, self) }

    proof if @is_whole() and not @events.is_empty() { after_first_child(@events, @inner_sizes) }
    (child, span) = match try @events.first() {
      :leaf(name, value) => (leaf(name, value), 1)
      :open(name) => (container(name, @inside(0)), @inner_sizes[0] + 2)
      :close => panic("a run of siblings is balanced")
    }

    self = Children { events: @events[span..], inner_sizes: @inner_sizes[span..] }
    child
  }
}

fn Children.inside(self, open: Size) -> Children<Name, Value> {
  end = open + 1 + @inner_sizes[open]
  Children { events: @events[open + 1..end], inner_sizes: @inner_sizes[open + 1..end] }
}

// Returns the index just past the child that begins at this one.
internal fn Children.end_of(self, start: Size) -> Size {
  start + if @events[start] is :open(_) { @inner_sizes[start] + 2 } else { 1 }
}

// Returns the children that come before the one that begins at this index.
internal fn Children.before(self, end: Size) -> Children<Name, Value> {
  Children { events: @events[..end], inner_sizes: @inner_sizes[..end] }
}

pub fn Buffer.new() -> Buffer<Name, Value> { Buffer {} }

// Returns the number of containers that are open inside the buffered one.
pub fn Buffer.depth(self) -> Size { @unclosed.size }

pub fn Buffer.push(edit self, take event: Event<Name, Value>, weight: Size) {
  claim identical(@events, old @events + [event])
  claim if (old self).is_indexed() { @is_indexed() }

  if @depth() == 0 { @child_count += 1 }
  match event {
    :open(_) => @unclosed.push(@events.size)
    :leaf(_, _) => {}
    :close => {
      open = @unclosed.pop() else panic("the buffered container's own close isn't buffered")
      proof close_sizes_one_open(@events, open)
      @inner_sizes[open] = @events.size - open - 1
    }
  }

  @events.push(event)
  @inner_sizes.push(0)
  @weight += weight
}

// Returns the buffered container's children, once they've all closed.
pub fn Buffer.contents(self) -> Children<Name, Value> {
  claim if @is_indexed() { identical(result, children_of(@events)) }

  Children { events: @events, inner_sizes: @inner_sizes }
}

// Returns the children of the container that opens at this index.
pub fn Buffer.contents_of(self, open: Size) -> Children<Name, Value> { @contents().inside(open) }

// Moves an event out. The later ones, and the sizes of all containers, can still be read.
pub fn Buffer.take_event(edit self, at: Size) -> Event<Name, Value> {
  replace(edit @events[at], :close)
}

// The claims are written in terms of these definitions, which are never compiled.

// What `inner_sizes` should hold for the event at this index.
spec fn inner_size<Name: Owned, Value: Owned>(events: [Event<Name, Value>], at: Int) -> Int {
  require 0 <= at < events.size

  if events[at] is :open(_) { matching_close(events[at + 1..]) else 0 } else { 0 }
}

// The children that these events make up.
pub spec fn children_of<Name: Owned, Value: Owned>(
  events: [Event<Name, Value>],
) -> Children<Name, Value> {
  Children {
    events,
    inner_sizes: range_list(0, events.size).map(at => Size(inner_size(events, at))),
  }
}

// Whether these are the children of a container whose open is followed by these events.
pub spec fn Children.is_start_of(self, following: [Event<Name, Value>]) -> Bool {
  matching_close(following) == @events.size
    and identical(@events, following[..@events.size])
    and has_right_sizes(@events, @inner_sizes)
}

// Whether these are complete nodes, with the right sizes.
spec fn Children.is_whole(self) -> Bool {
  is_balanced(@events) and has_right_sizes(@events, @inner_sizes)
}

// Whether `first` is the first of these nodes, and `rest` is all the others. A leaf has nothing
// inside it.
spec fn Children.splits_into(
  self,
  first: Branch<Name, Value>?,
  rest: Children<Name, Value>,
) -> Bool {
  child = first else return @events.is_empty()
  if child.value is not none and not child.contents.events.is_empty() { return false }
  child.contents.is_whole() and rest.is_whole() and identical(@events, child.events() + rest.events)
}

spec fn Branch.events(self) -> [Event<Name, Value>] {
  if @value is some(value) { return [:leaf(@name, value)] + @contents.events }
  [:open(@name)] + @contents.events + [:close]
}

pub spec fn has_right_sizes<Name: Owned, Value: Owned>(
  events: [Event<Name, Value>],
  inner_sizes: [Size],
) -> Bool {
  inner_sizes.size == events.size
    and every at in 0..events.size { inner_sizes[at] == inner_size(events, at) }
}

// Whether the event at this index is an open that's still unclosed, with `inside` others after it.
spec fn is_unclosed<Name: Owned, Value: Owned>(
  events: [Event<Name, Value>],
  at: Int,
  inside: Int,
) -> Bool {
  0 <= at < events.size
    and events[at] is :open(_)
    and has_no_stray_close(events[at + 1..], 0)
    and net_opens(events[at + 1..]) == inside
}

// The buffer's indexes agree with its events.
pub spec fn Buffer.is_indexed(self) -> Bool {
  has_right_sizes(@events, @inner_sizes)
    and every level, at in @unclosed { is_unclosed(@events, at, @unclosed.size - 1 - level) }
}

pub spec fn Buffer.entries_held(self) -> Int { @events.size + @inner_sizes.size + @unclosed.size }

// Lists every field. Count a new one in `entries_held` before you add it here.
pub spec fn Buffer.holds_nothing_else(self) -> Bool {
  identical(self, Buffer {
    events: @events,
    weight: @weight,
    child_count: @child_count,
    inner_sizes: @inner_sizes,
    unclosed: @unclosed,
  })
}
