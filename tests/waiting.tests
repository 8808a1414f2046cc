import treestream { Action, Rewriter }
import ./notation { TextDecision, TextNode, feed, rewritten }

fn x_by_first_child(node: TextNode) -> TextDecision {
  if node.name == "x" { :after_first_child(name_after_child) } else { :now(:keep) }
}

fn name_after_child(_node: TextNode, child: TextNode?) -> Action<Text> {
  first = child else return :rename("childless")
  if first.name == "hidden" { :drop } else { :rename(first.value else "has_{first.name}") }
}

fn by_first_child(text: Str) -> Text { rewritten(text, x_by_first_child) }

test by_first_child {
  "x( kind=book a )"     => "book( kind=book a )"
  "x( a( b ) )"          => "has_a( a( b ) )"
  "x( x( x( ) ) )"       => "has_x( has_x( childless( ) ) )"
  "x=1"                  => "childless=1"
  "x( hidden( a ) b ) c" => "c"
}

test "a wait for the first child ends as soon as that child begins" {
  var rewriter = Rewriter<Text, Text>.new(x_by_first_child)
  expect feed(edit rewriter, "x(") == ""
  expect rewriter.finish() fails :unclosed(1)
  expect feed(edit rewriter, "a(") == "has_a( a("
}
