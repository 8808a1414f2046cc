// How much a buffered branch may hold, and what happens to one that outgrows that.
import ./events { Event }

pub data Limit<Name: Owned, Value: Owned> {
  most: Size,
  weigh: fn(Event<Name, Value>) -> Size,
  skips: Bool,  // A container that's too large is dropped, and doesn't stop the stream.
}

// What these events weigh together. None weighs less than 1.
pub spec fn Limit.weight_of(self, events: [Event<Name, Value>]) -> Int {
  events.sum(event => max(@known_weight(event) else 0, 1))
}

// A proof can't suppose that a caller's function returns. To it, this is none if `weigh` doesn't.
fn Limit.known_weight(self, event: Event<Name, Value>) -> Size? { @weigh(event) }
