// What a rule is shown, and what it can answer.
import ./branch { Branch }
import ./events { Step }

// A node as it is in the input, whatever was done to its ancestors and its siblings.
pub data Node<Name: Owned, Value: Owned> {
  name: read Name,
  value: read Value?,       // This is none for a container.
  position: Size,           // The number of siblings before it.
  ancestors: [Step<Name>],  // The outermost comes first.
}

// Returns the container that the node is directly inside, or none at the top level.
pub fn Node.parent(self) -> read Step<Name>? { @ancestors.last() }

// What happens to a node. Unless it's dropped, the rule is then asked about each of its children.
pub type Action<Name: Owned> =
  | keep
  | rename(Name)
  | drop        // Leaves out the node and everything in it.
  | unwrap      // Puts a container's children in its place. A leaf is kept.
  | wrap(Name)  // Puts the node inside a new container.

// A rule's answer for a node: an action, or a function that will decide once more has arrived.
// An action may come with another rule, which decides every node inside this one.
pub type Decision<Name: Owned, Value: Owned> =
  | now(Action<Name>)
  | now_with_rule(Action<Name>, Rule<Name, Value>)
  | after_first_child(FirstChildRule<Name, Value>)
  | after_header(BoundaryTest<Name, Value>, HeaderRule<Name, Value>)
  | after_branch(BranchRule<Name, Value>)

// The answer once the first child is known. It may turn out that the whole branch is needed.
pub type FirstChildDecision<Name: Owned, Value: Owned> =
  | now(Action<Name>)
  | now_with_rule(Action<Name>, Rule<Name, Value>)
  | after_branch(BranchRule<Name, Value>)

// Once the header is known, the answers are the same.
pub type HeaderDecision<Name: Owned, Value: Owned> = FirstChildDecision<Name, Value>

// A rule uses no ports and keeps no state, so its answer depends on the node alone.
pub type Rule<Name: Owned, Value: Owned> = fn(Node<Name, Value>) -> Decision<Name, Value>

// Is given a node and its first child, as soon as that child begins. The child is none if the node
// is a leaf or is empty.
pub type FirstChildRule<Name: Owned, Value: Owned> =
  fn(Node<Name, Value>, Node<Name, Value>?) -> FirstChildDecision<Name, Value>

// Is shown a container's direct children, each as it begins, until one passes. That child is the
// boundary, and those before it are the header.
pub type BoundaryTest<Name: Owned, Value: Owned> = fn(Node<Name, Value>) -> Bool

// Is given a node, its header and its boundary, as soon as that begins. If the node ends first, the
// header has all of its children, and the boundary is none.
pub type HeaderRule<Name: Owned, Value: Owned> =
  fn(Node<Name, Value>, Branch<Name, Value>, Node<Name, Value>?) -> HeaderDecision<Name, Value>

// Is given a node and all that's in it, once it has closed.
pub type BranchRule<Name: Owned, Value: Owned> =
  fn(Node<Name, Value>, Branch<Name, Value>) -> Action<Name>
