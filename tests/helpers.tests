// Small rules and weights that several tests use.
import treestream { Action }
import ./notation { TextBranch, TextDecision, TextEvent, TextHeaderDecision, TextNode }

// Gives the action to each node that has this name, and keeps the others.
pub fn on(node: TextNode, name: Str, action: Action<Text>) -> TextDecision {
  :now(if node.name == name { action } else { :keep })
}

pub fn keep_branch(_node: TextNode, _branch: TextBranch) -> Action<Text> { :keep }

pub fn keep_header(_node: TextNode, _header: TextBranch, _next: TextNode?) -> TextHeaderDecision {
  :now(:keep)
}

pub fn is_revision(child: TextNode) -> Bool { child.name == "rev" }

pub fn value_bytes(event: TextEvent) -> Size {
  if event is :leaf(_, value) { value.size } else { 0 }
}
