// The events that a document is made of, and the paths that lead to its nodes.

// A container is an `open`, then its children, and then a `close`.
pub type Event<Name: Owned, Value: Owned> = open(Name) | leaf(Name, Value) | close

// One node on the way down from the top of the input. `position` counts its earlier siblings.
pub data Step<Name: Owned> { name: Name, position: Size }
