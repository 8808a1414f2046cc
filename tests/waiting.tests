import treestream { Action, FirstChildDecision, Rewriter, Step, TooLarge }
import ./helpers { value_bytes }
import ./notation {
  TextBranch, TextDecision, TextEvent, TextNode, error_of, feed, parse, rewritten, show,
}

fn x_by_first_child(node: TextNode) -> TextDecision {
  if node.name == "x" { :after_first_child(name_after_child) } else { :now(:keep) }
}

fn name_after_child(_node: TextNode, child: TextNode?) -> FirstChildDecision<Text, Text> {
  first = child else return :now(:rename("childless"))
  match first.name {
    "hidden" => :now(:drop)
    "unsure" => :after_branch(name_after_contents)
    else => :now(:rename(first.value else "has_{first.name}"))
  }
}

fn by_first_child(text: Str) -> Text { rewritten(text, x_by_first_child) }

test by_first_child {
  "x( kind=book a )"     => "book( kind=book a )"
  "x( a( b ) )"          => "has_a( a( b ) )"
  "x( x( x( ) ) )"       => "has_x( has_x( childless( ) ) )"
  "x=1"                  => "childless=1"
  "x( hidden( a ) b ) c" => "c"
  "x( unsure a( b ) )"   => "x2( unsure a( b ) )"
}

test "a wait for the first child ends as soon as that child begins" {
  var rewriter = Rewriter<Text, Text>.new(x_by_first_child, buffer_limit: 0)
  expect feed(edit rewriter, "x(") == ""
  expect rewriter.finish() fails :unclosed(1)
  expect feed(edit rewriter, "a(") == "has_a( a("
}

fn x_by_branch(node: TextNode) -> TextDecision {
  match node.name {
    "x" => :after_branch(name_after_contents)
    "gone" => :now(:drop)
    else => :now(:keep)
  }
}

fn name_after_contents(_node: TextNode, branch: TextBranch) -> Action<Text> {
  if branch.child("hidden") is not none { :drop } else { :rename("x{branch.children().count()}") }
}

fn by_branch(text: Str) -> Text { rewritten(text, x_by_branch) }

test by_branch {
  "x( a b( c ) d=1 )"              => "x3( a b( c ) d=1 )"
  "x( ) x=1"                       => "x0( ) x0=1"
  "x( a hidden ) b"                => "b"
  "x( gone a )"                    => "x2( a )"
  "x( x( a hidden ) x( x( ) ) b )" => "x3( x1( x0( ) ) b )"
}

test "a branch comes out when it closes, and its ancestors don't wait for it" {
  var rewriter = Rewriter<Text, Text>.new(x_by_branch, buffer_limit: 3)
  expect feed(edit rewriter, "a( x( b( c") == "a("
  expect rewriter.finish() fails :unclosed(3)
  expect feed(edit rewriter, ")") == ""
  expect feed(edit rewriter, ")") == "x1( b( c ) )"
}

test "a branch that outgrows the limit stops the stream, and is named by its path" {
  var rewriter = Rewriter<Text, Text>.new(x_by_branch, buffer_limit: 2), out = List<TextEvent>()
  path: List<Step<Text>> = [Step { name: "a", position: 0 }, Step { name: "x", position: 1 }]
  expect rewriter.push_all(parse("a( x( b c ) x( x( d e"), edit out) fails :too_large(TooLarge {
    path,
    limit: 2,
  })

  expect rewriter.push_all(parse(") ) )"), edit out) fails :too_large(_)
  expect show(out) == "a( x2( b c )"

  expect error_of(() => rewriter.finish()) is some(error)
    and "{error}" == "the branch at /a[0]/x[1] outgrew the buffer_limit of 2"
}

test "nothing in a dropped branch is buffered" {
  var rewriter = Rewriter<Text, Text>.new(x_by_branch, buffer_limit: 0)
  expect feed(edit rewriter, "gone( x( a b c ) ) x( ) x=1") == "x0( ) x0=1"
}

fn drop_before_secrets(node: TextNode) -> TextDecision {
  match node.name {
    "secret" => panic("the rule was asked about a node inside a dropped one")
    "peek" => :after_first_child(name_after_child)
    else => x_by_branch(node)
  }
}

test "the rule isn't asked about anything in a dropped branch, however it was dropped" {
  dropped = each("gone( secret( secret ) )", "peek( hidden secret )", "x( secret hidden )")
  expect rewritten("{dropped} x( {dropped} )", drop_before_secrets) == "x1( )"
}

test "the limit can be on bytes, and starts again for each branch" {
  var rewriter = Rewriter<Text, Text>.new(x_by_branch, buffer_limit: 7, weigh: value_bytes)
  expect feed(edit rewriter, "x( a=12 b( c=34 ) d ) x( a=1234567 )")
    == "x3( a=12 b( c=34 ) d ) x1( a=1234567 )"
  expect feed(edit rewriter, "a=12345678 x=12345678") == "a=12345678 x0=12345678"
  expect feed(edit rewriter, "x( a=1234 b=5678") fails :too_large(_)
}

test "events that have no bytes can't fill the buffer unnoticed" {
  var rewriter = Rewriter<Text, Text>.new(x_by_branch, buffer_limit: 4, weigh: value_bytes)
  expect feed(edit rewriter, "x( {each("a ", "a( ", "a( ) ").repeat(1000)}") fails :too_large(_)
}

fn markup_bytes(event: TextEvent) -> Size { show([event]).size + 1 }

fn fits_in_bytes(text: Str, buffer_limit: Size) -> Bool {
  var rewriter = Rewriter<Text, Text>.new(x_by_branch, buffer_limit, weigh: markup_bytes)
  _ = feed(edit rewriter, text) catch :too_large(_) { return false }
  true
}

// An open and a close count for all that they weigh, unless they're the branch's own.
test fits_in_bytes {
  "x( long_name( ) )", 13 => true
  "x( long_name( ) )", 12 => false
  "x( long_name(", 11     => true
  "x( long_name(", 10     => false
  "x( )", 0               => true
}

fn heaviest(_event: TextEvent) -> Size { 1 << 56 }

test "the largest weights don't overflow" {
  var rewriter = Rewriter<Text, Text>.new(x_by_branch, buffer_limit: 1 << 56, weigh: heaviest)
  expect feed(edit rewriter, "x( a )") == "x1( a )"
  expect feed(edit rewriter, "x( a b )") fails :too_large(_)
}
