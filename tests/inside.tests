// Rules for the inside of a container.
import treestream { Action, FirstChildDecision }
import ./helpers { on }
import ./notation { TextBranch, TextDecision, TextNode, rewritten }

fn unwrap_a(node: TextNode) -> TextDecision {
  if node.name == "a" { :now_with_rule(:unwrap, inside_a) } else { :now(:keep) }
}

fn inside_a(node: TextNode) -> TextDecision {
  match node.name {
    "x" => :now(:rename("p"))
    "b" => :now_with_rule(:wrap("w"), on(_, "x", :drop))
    else => :now(:keep)
  }
}

test "inside rules nest, and each ends with its container" {
  expect rewritten("a( x=1 b( x=2 y=3 ) x=4 ) x=5 b( x=6 )", unwrap_a, buffer_limit: 0)
    == "p=1 w( b( y=3 ) ) p=4 x=5 b( x=6 )"
  expect rewritten(
    "a( x=1 b( x=2 ) x=4 ) x=5 b( x=6 )",
    unwrap_a,
    omit_empty: true,
    buffer_limit: 0,
  ) == "p=1 p=4 x=5 b( x=6 )"
}

fn tables(node: TextNode) -> TextDecision {
  if node.name == "table" { :after_first_child(name_rows) } else { :now(:keep) }
}

fn name_rows(_table: TextNode, first: TextNode?) -> FirstChildDecision<Text, Text> {
  kind = first?.value else return :now(:keep)
  :now_with_rule(:keep, on(_, "row", :rename(kind)))
}

test "an inside rule can carry a value from the first child" {
  input = "table( of=cat row( n=1 ) ) table( of=dog row( n=2 ) ) row( n=3 )"
  expect rewritten(input, tables, buffer_limit: 0)
    == "table( of=cat cat( n=1 ) ) table( of=dog dog( n=2 ) ) row( n=3 )"
}

fn a_with_paths(node: TextNode, action: Action<Text>) -> TextDecision {
  if node.name == "a" { :now_with_rule(action, name_by_path) } else { :now(:keep) }
}

fn name_by_path(node: TextNode) -> TextDecision {
  if node.value is none { :now(:keep) } else { :after_branch(rename_to_path) }
}

fn rename_to_path(node: TextNode, _branch: TextBranch) -> Action<Text> {
  steps = node.ancestors.map(step => "{step.name}{step.position}/")
  :rename("{steps.join("")}{node.position}")
}

fn with_a(text: Str, action: Action<Text>) -> Text { rewritten(text, a_with_paths(_, action)) }

// The inside rule sees all of the input's ancestors. With a drop, or for a leaf, it goes unused.
test with_a {
  "r( v a( v b( v ) ) v )", :keep        => "r( v a( r0/a1/0 b( r0/a1/b1/0 ) ) v )"
  "r( v a( v b( v ) ) v )", :rename("n") => "r( v n( r0/a1/0 b( r0/a1/b1/0 ) ) v )"
  "r( v a( v b( v ) ) v )", :unwrap      => "r( v r0/a1/0 b( r0/a1/b1/0 ) v )"
  "r( v a( v b( v ) ) v )", :wrap("w")   => "r( v w( a( r0/a1/0 b( r0/a1/b1/0 ) ) ) v )"
  "r( v a( v b( v ) ) v )", :drop        => "r( v v )"
  "r( a=1 v ) v", :rename("n")           => "r( n=1 v ) v"
  "r( a( ) v ) v", :keep                 => "r( a( ) v ) v"
}
