// How much a buffered branch may hold.
import ./events { Event }

pub data Limit<Name: Owned, Value: Owned> { most: Size, weigh: fn(Event<Name, Value>) -> Size }

// What these events weigh together. None weighs less than 1.
pub spec fn Limit.weight_of(self, events: [Event<Name, Value>]) -> Int {
  events.sum(event => max(@known_weight(event) else 0, 1))
}

// A proof can't suppose that a caller's function returns. To it, this is none if `weigh` doesn't.
fn Limit.known_weight(self, event: Event<Name, Value>) -> Size? { @weigh(event) }
