// Actions, waits and limits that are used together, and the paths that they give.
import treestream { Rewriter }
import ./helpers { is_revision, keep_branch, keep_header, value_bytes }
import ./notation {
  TextDecision, TextEvent, TextNode, TextSkip, error_of, feed, parse, path_of, show, timeline,
}

fn items(node: TextNode) -> TextDecision {
  if node.name == "item" { :after_branch(keep_branch) } else { :now(:keep) }
}

fn reshape(node: TextNode) -> TextDecision {
  match node.name {
    "feed" => :now(:rename("list"))
    "junk" => :now(:drop)
    "group" => :now(:unwrap)
    "g" => :now(:wrap("w"))
    else => items(node)
  }
}

test "an error's path is that of the input, whatever was renamed, dropped or unwrapped" {
  expect timeline("feed( junk( ) group( x=0 item( a=1 b=2 ) ) )", reshape, buffer_limit: 1) == [
    "feed( => list(",
    "junk( ) group( x=0 => x=0",
    "item( a=1 b=2 => the branch at /feed[0]/group[1]/item[1] outgrew the buffer_limit of 1",
  ]
}

test "a skip leaves its parent and that one's wrapper empty" {
  input = "g( item( a=1 b=2 ) ) g( item( a=1 ) )"
  expect timeline(input, reshape, buffer_limit: 1, skip_too_large: true) == [
    "g( => w( g(",
    "item( a=1 b=2 => skipped /g[0]/item[0]",
    ") ) => ) )",
    "g( => w( g(",
    "item( a=1 ) => item( a=1 )",
    ") => ) )",
  ]

  expect timeline(input, reshape, buffer_limit: 1, omit_empty: true, skip_too_large: true) == [
    "g( item( a=1 b=2 => skipped /g[0]/item[0]",
    ") ) g( item( a=1 ) => w( g( item( a=1 )",
    ") => ) )",
  ]
}

fn items_in_a(node: TextNode) -> TextDecision {
  if node.name == "a" { :now_with_rule(:keep, inside_a) } else { :now(:keep) }
}

fn inside_a(node: TextNode) -> TextDecision {
  if node.name == "x" { :now(:rename("p")) } else { items(node) }
}

test "an inside rule outlasts a skip, and still ends with its container" {
  input = "a( item( x=1 x=2 ) x=3 ) x=4 item( x=5 x=6 )"
  expect timeline(input, items_in_a, buffer_limit: 1, skip_too_large: true) == [
    "a( => a(",
    "item( x=1 x=2 => skipped /a[0]/item[0]",
    ") x=3 => p=3",
    ") => )",
    "x=4 => x=4",
    "item( => item(",
    "x=5 => x=5",
    "x=6 => x=6",
    ") => )",
  ]
}

test "positions and the count of skips go on through a second document" {
  var rewriter = Rewriter<Text, Text>.new(items, buffer_limit: 1, skip_too_large: true)
  for path in ["/feed[0]/item[0]", "/feed[1]/item[0]"] {
    var out = List<TextEvent>(), skipped = List<TextSkip>()
    rewriter.push_all_reporting(parse("feed( item( a=1 b=2 ) )"), edit out, edit skipped)
    expect rewriter.finish() succeeds
    expect show(out) == "feed( )" and skipped.map(path_of) == [path]
  }

  expect rewriter.skip_count == 2
}

fn pages(node: TextNode) -> TextDecision {
  if node.name == "page" { :after_header(is_revision, keep_header) } else { :now(:keep) }
}

test "under a limit on bytes, a boundary is free, and a header's open and close aren't" {
  var rewriter = Rewriter<Text, Text>.new(pages, buffer_limit: 4, weigh: value_bytes)
  expect feed(edit rewriter, "page( t=abcd rev=abcdefghij )") == "page( t=abcd rev=abcdefghij )"
  expect feed(edit rewriter, "page( t=abc u(") == ""

  var out = List<TextEvent>()
  expect error_of(() => rewriter.push(:close, edit out)) is some(error)
    and "{error}" == "the branch at /page[1] outgrew the buffer_limit of 4"
  expect rewriter.push_all(parse("rev=a )"), edit out) fails :too_large(_)
  expect out == []
}
