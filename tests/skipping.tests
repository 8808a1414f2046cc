// Skipping a container that's too large.
import treestream { Action, Rewriter, Rule }
import ./helpers { is_revision, keep_branch, keep_header, value_bytes }
import ./notation {
  TextBranch, TextDecision, TextEvent, TextHeaderDecision, TextNode, TextSkip, feed, parse, path_of,
  show, timeline,
}

fn records(node: TextNode) -> TextDecision {
  match node.name {
    "item" => :after_branch(keep_branch)
    "page" => :after_header(is_revision, keep_header)
    else => :now(:keep)
  }
}

fn skipping(
  text: Str,
  buffer_limit: Size,
  take rule: Rule<Text, Text> = records,
  omit_empty: Bool = false,
) -> List<Text> {
  timeline(text, rule, buffer_limit, omit_empty, skip_too_large: true)
}

test "a record that's too large is left out, and the stream goes on" {
  expect skipping("feed( item( a=1 ) item( a=2 b=3 c=4 d=5 ) item( a=6 b=7 ) )", 2) == [
    "feed( => feed(",
    "item( a=1 ) => item( a=1 )",
    "item( a=2 b=3 c=4 => skipped /feed[0]/item[1]",
    "d=5 ) item( a=6 b=7 ) => item( a=6 b=7 )",
    ") => )",
  ]
}

test "by default, a record that's too large stops the stream" {
  var rewriter = Rewriter<Text, Text>.new(records, buffer_limit: 2), out = List<TextEvent>()
  rewriter.push_all(parse("feed( item( a=1 ) item( a=2 b=3"), edit out)
  expect rewriter.push(:leaf("c", "4"), edit out) fails :too_large(_)
  expect show(out) == "feed( item( a=1 )"
}

test "the event that doesn't fit may be a close" {
  expect skipping("item( a( x=1 ) y=2 ) z=3", 2)
    == ["item( a( x=1 ) => skipped /item[0]", "y=2 ) z=3 => z=3"]
  expect skipping("item( a( x=1 ) y=2 ) z=3", 4)
    == ["item( a( x=1 ) y=2 ) => item( a( x=1 ) y=2 )", "z=3 => z=3"]
}

test "of two records that wait, the outer is skipped" {
  expect skipping("item( n=1 item( a=1 b=2 ) ) item( n=2 )", 3)
    == ["item( n=1 item( a=1 b=2 => skipped /item[0]", ") ) item( n=2 ) => item( n=2 )"]
}

test "a page is skipped for its header, and not for what follows that" {
  expect skipping("wiki( page( t=A u=B v=C rev( ) ) page( t=D u=E rev( x=1 y=2 z=3 ) ) )", 2) == [
    "wiki( => wiki(",
    "page( t=A u=B v=C => skipped /wiki[0]/page[0]",
    "rev( ) ) page( t=D u=E rev( => page( t=D u=E rev(",
    "x=1 => x=1",
    "y=2 => y=2",
    "z=3 => z=3",
    ") => )",
    ") => )",
    ") => )",
  ]
}

fn whole_pages(node: TextNode) -> TextDecision {
  if node.name == "page" { :after_header(is_revision, wait_for_branch) } else { :now(:keep) }
}

fn wait_for_branch(_page: TextNode, _header: TextBranch, _rev: TextNode?) -> TextHeaderDecision {
  :after_branch(keep_branch)
}

test "a boundary counts once the wait goes on to the whole branch" {
  expect skipping("page( t=A rev( ) ) x=1", 1, whole_pages)
    == ["page( t=A rev( => skipped /page[0]", ") ) x=1 => x=1"]
}

const grouped_feed = "feed( group( item( a=1 b=2 ) ) item( c=3 d=4 ) x=5 )"

test "a parent that's left empty is treated as after any drop" {
  expect skipping(grouped_feed, 1) == [
    "feed( => feed(",
    "group( => group(",
    "item( a=1 b=2 => skipped /feed[0]/group[0]/item[0]",
    ") ) => )",
    "item( c=3 d=4 => skipped /feed[0]/item[1]",
    ") x=5 => x=5",
    ") => )",
  ]

  expect skipping(grouped_feed, 1, omit_empty: true) == [
    "feed( group( item( a=1 b=2 => skipped /feed[0]/group[0]/item[0]",
    ") ) item( c=3 d=4 => skipped /feed[0]/item[1]",
    ") x=5 => feed( x=5",
    ") => )",
  ]
}

fn number_x(node: TextNode) -> TextDecision {
  if node.name == "x" { :now(:rename("x{node.position}")) } else { records(node) }
}

test "later siblings keep their positions" {
  expect skipping(grouped_feed, 1, number_x) == [
    "feed( => feed(",
    "group( => group(",
    "item( a=1 b=2 => skipped /feed[0]/group[0]/item[0]",
    ") ) => )",
    "item( c=3 d=4 => skipped /feed[0]/item[1]",
    ") x=5 => x2=5",
    ") => )",
  ]
}

test "input that's cut short, and a stray close, are still errors" {
  expect skipping("feed( item( a=1 b( c=2", 1) == [
    "feed( => feed(",
    "item( a=1 b( => skipped /feed[0]/item[0]",
    "c=2 => nothing",
    "finish => the input ended with 3 containers open",
  ]

  expect skipping("item( a=1 b=2 ) )", 1)
    == ["item( a=1 b=2 => skipped /item[0]", ") ) => a close came when no container was open"]
}

test "a chunk's reports are all kept, even if it then fails" {
  var rewriter = Rewriter<Text, Text>.new(records, buffer_limit: 1, skip_too_large: true)
  var out = List<TextEvent>(), skipped = List<TextSkip>()
  chunk = parse("{grouped_feed} ) item( a b )")
  expect rewriter.push_all_reporting(chunk, edit out, edit skipped) fails :stray_close
  expect rewriter.push_all_reporting([], edit out, edit skipped) fails :stray_close
  expect skipped.map(skip => "{skip}") == [
    "skipped the branch at /feed[0]/group[0]/item[0], which outgrew the buffer_limit of 1",
    "skipped the branch at /feed[0]/item[1], which outgrew the buffer_limit of 1",
  ]
}

test "a skip that a plain push made isn't reported later" {
  var rewriter = Rewriter<Text, Text>.new(records, buffer_limit: 0, skip_too_large: true)
  var out = List<TextEvent>(), skipped = List<TextSkip>()
  rewriter.push_all(parse("item( a"), edit out)
  rewriter.push_all_reporting(parse("b ) item( c )"), edit out, edit skipped)
  expect skipped.map(path_of) == ["/item[1]"]
}

fn never_decided(node: TextNode) -> TextDecision {
  match node.name {
    "item" => :after_branch(unasked_branch)
    "page" => :after_header(is_unasked_boundary, unasked_header)
    "x" => :now(:keep)
    else => panic("the rule was asked about a node inside a skipped one")
  }
}

fn unasked_branch(_node: TextNode, _branch: TextBranch) -> Action<Text> {
  panic("a skipped branch was shown to its function")
}

fn is_unasked_boundary(child: TextNode) -> Bool {
  if child.name == "rev" { panic("the test was shown a child that came after the skip") }
  false
}

fn unasked_header(_page: TextNode, _header: TextBranch, _rev: TextNode?) -> TextHeaderDecision {
  panic("a skipped header was shown to its function")
}

test "nothing is asked about a skipped container, or about what's in it" {
  name = each("item", "page")
  expect skipping("{name}( a b( c ) rev( ) ) x", 1, never_decided)
    == ["{name}( a b( => skipped /{name}[0]", "c ) rev( ) ) x => x"]
}

test "after a skip, the next record has the whole limit" {
  var rewriter = Rewriter<Text, Text>.new(records, 4, weigh: value_bytes, skip_too_large: true)
  expect feed(edit rewriter, "item( a=123 b=12345 ) item( a=1234 )") == "item( a=1234 )"
}

fn whole_feed(node: TextNode) -> TextDecision {
  if node.name == "feed" { :after_branch(keep_branch) } else { :now(:keep) }
}

test "the count shows a skip that nobody logged" {
  var rewriter = Rewriter<Text, Text>.new(whole_feed, buffer_limit: 2, skip_too_large: true)
  var out = List<TextEvent>(), counts: List<Int> = [rewriter.skip_count]
  for event in parse("feed( a=1 b=2 c=3 )") {
    rewriter.push(event, edit out)
    counts.push(rewriter.skip_count)
  }

  rewriter.finish()
  expect counts == [0, 0, 0, 0, 1, 1] and rewriter.skip_count == 1
  expect out == []
}

test "a container that's refused isn't counted" {
  var rewriter = Rewriter<Text, Text>.new(whole_feed, buffer_limit: 2), out = List<TextEvent>()
  for event in parse("feed( a=1 b=2") { rewriter.push(event, edit out) }
  expect rewriter.push(:leaf("c", "3"), edit out) fails :too_large(_)
  expect rewriter.skip_count == 0
}

test "the count has skips that were reported and that weren't, even after a failure" {
  var rewriter = Rewriter<Text, Text>.new(records, buffer_limit: 1, skip_too_large: true)
  var out = List<TextEvent>(), skipped = List<TextSkip>()
  rewriter.push_all(parse("item( a=1 b=2 ) item( a=1 )"), edit out)
  expect rewriter.skip_count == 1

  chunk = parse("item( n=1 item( a=1 b=2 ) ) )")
  expect rewriter.push_all_reporting(chunk, edit out, edit skipped) fails :stray_close
  expect skipped.map(path_of) == ["/item[2]"]
  expect show(out) == "item( a=1 )"
  expect rewriter.skip_count == 2
}
