import treestream { Action, Rewriter }
import ./helpers { on }
import ./notation { TextDecision, TextError, TextEvent, TextNode, feed, parse, rewritten, show }

fn with_x(text: Str, action: Action<Text>) -> Text { rewritten(text, on(_, "x", action)) }

test with_x {
  "a( x( b=1 ) c )", :keep        => "a( x( b=1 ) c )"
  "a( x( b=1 ) c )", :rename("y") => "a( y( b=1 ) c )"
  "a( x( b=1 ) c )", :drop        => "a( c )"
  "a( x( b=1 ) c )", :unwrap      => "a( b=1 c )"
  "a( x( b=1 ) c )", :wrap("w")   => "a( w( x( b=1 ) ) c )"
  "a( x=1 c )", :rename("y")      => "a( y=1 c )"
  "a( x=1 c )", :drop             => "a( c )"
  "a( x=1 c )", :unwrap           => "a( x=1 c )"
  "a( x=1 c )", :wrap("w")        => "a( w( x=1 ) c )"
  "x( a( x( ) ) b ) c", :drop     => "c"
  "x( a x( b ) )", :unwrap        => "a b"
  "x( x )", :wrap("x")            => "x( x( x( x ) ) )"
  "", :drop                       => ""
}

fn label_leaves(node: TextNode) -> TextDecision {
  if node.value is not none {
    steps = node.ancestors.map(step => "{step.name}{step.position}/")
    return :now(:rename("{steps.join("")}{node.position}"))
  }

  :now(match node.name {
    "gone" => :drop
    "thin" => :unwrap
    else => :rename("new")
  })
}

test "ancestors and positions are those of the input" {
  expect rewritten("v a( gone( v v ) thin( v v ) v )", label_leaves)
    == "0 new( a1/thin1/0 a1/thin1/1 a1/2 )"
}

fn drop_in_b(node: TextNode) -> TextDecision {
  :now(if node.parent() is some(parent) and parent.name == "b" { :drop } else { :keep })
}

expect rewritten("v a( v b( v ) ) b( a( v ) )", drop_in_b) == "v a( v b( ) ) b( )"

test "an event that needs no wait comes out of the push that took it" {
  var rewriter = Rewriter<Text, Text>.new(on(_, "x", :wrap("w")), buffer_limit: 0)
  expect feed(edit rewriter, "x(") == "w( x("
  expect feed(edit rewriter, "a=1") == "a=1"
  expect feed(edit rewriter, ")") == ") )"
}

fn pruned(text: Str, action: Action<Text>) -> Text {
  rewritten(text, on(_, "x", action), omit_empty: true)
}

test pruned {
  "a( b( x ) c( d ) )", :drop    => "a( c( d ) )"
  "a( b( x( d ) ) )", :drop      => ""
  "a( ) b( c( ) d e( ) )", :keep => "b( d )"
  "a( x( ) ) b", :unwrap         => "b"
  "x( ) x( a ) x", :wrap("w")    => "w( x( a ) ) w( x )"
}

test "a container that might end up empty comes out with its first leaf" {
  var rewriter = Rewriter<Text, Text>.new(on(_, "x", :drop), buffer_limit: 0, omit_empty: true)
  expect feed(edit rewriter, "a( b( x ) c(") == ""
  expect feed(edit rewriter, "d") == "a( c( d"
  expect feed(edit rewriter, ")") == ")"
}

test "a stray close stops the stream, and the output before it is kept" {
  var rewriter = Rewriter<Text, Text>.new(on(_, "x", :keep), buffer_limit: 0)
  var out = List<TextEvent>()
  expect rewriter.push_all(parse("a( ) ) b"), edit out) fails :stray_close
  expect rewriter.push(:leaf("c", ""), edit out) fails :stray_close
  expect rewriter.push_all([], edit out) fails :stray_close
  expect rewriter.finish() fails :stray_close
  expect show(out) == "a( )"
}

test "input that's cut short is reported, even inside a dropped branch" {
  expect with_x("a( x( b( c", each(Action<Text>.keep, :drop, :unwrap)) fails :unclosed(3)
}

expect "{TextError.stray_close}" == "a close came when no container was open"
expect "{TextError.unclosed(1)}" == "the input ended with 1 container open"
