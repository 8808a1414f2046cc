// Waiting for a container's header.
import treestream { Action }
import ./helpers { is_revision, keep_branch, on }
import ./notation { TextBranch, TextDecision, TextHeaderDecision, TextNode, rewritten, timeline }

fn is_named(child: TextNode, name: Str) -> Bool { child.name == name }

fn pages(node: TextNode) -> TextDecision {
  if node.name == "page" { :after_header(is_revision, by_header) } else { :now(:keep) }
}

fn by_header(page: TextNode, header: TextBranch, _rev: TextNode?) -> TextHeaderDecision {
  :now(by_namespace(page, header))
}

fn by_namespace(_page: TextNode, seen: TextBranch) -> Action<Text> {
  if seen.child("ns")?.value == "0" { :keep } else { :drop }
}

const wiki = "wiki( page( title=A ns=0 rev( text=x ) ) page( title=B ns=1 rev( text=y ) ) )"

test "a decision from the header comes out as the boundary begins, and the rest streams" {
  expect timeline(wiki, pages, 2) == [
    "wiki( => wiki(",
    "page( title=A ns=0 rev( => page( title=A ns=0 rev(",
    "text=x => text=x",
    ") => )",
    ") => )",
    "page( title=B ns=1 rev( text=y ) ) ) => )",
  ]
}

test "a header that outgrows the limit is named by its container's path" {
  expect timeline(wiki, pages, 1) == [
    "wiki( => wiki(",
    "page( title=A ns=0 => the branch at /wiki[0]/page[0] outgrew the buffer_limit of 1",
  ]
}

test "only direct children are tested, and only those before the boundary are in the header" {
  expect timeline("page( meta( rev=7 ) ns=0 )", pages, 4)
    == ["page( meta( rev=7 ) ns=0 ) => page( meta( rev=7 ) ns=0 )"]
  expect timeline("page( rev( ) ns=0 )", pages, 4) == ["page( rev( ) ns=0 ) => nothing"]
  expect timeline("page=1", pages, 4) == ["page=1 => nothing"]
  expect timeline("page( ns=0 rev=1 rev=2 )", pages, 4)
    == ["page( ns=0 rev=1 => page( ns=0 rev=1", "rev=2 => rev=2", ") => )"]
}

fn late_pages(node: TextNode) -> TextDecision {
  if node.name == "page" { :after_header(is_revision, by_header_or_branch) } else { :now(:keep) }
}

fn by_header_or_branch(page: TextNode, header: TextBranch, rev: TextNode?) -> TextHeaderDecision {
  if header.child("ns") is none {
    :after_branch(by_namespace)
  } else {
    by_header(page, header, rev)
  }
}

fn with_late_namespace(limit: Size) -> List<Text> {
  timeline("page( title=A rev( ) ns=0 )", late_pages, limit)
}

// Once the wait goes on to the whole branch, the header, the boundary and the rest count together.
test with_late_namespace {
  4 => ["page( title=A rev( ) ns=0 ) => page( title=A rev( ) ns=0 )"]
  3 => ["page( title=A rev( ) ns=0 => the branch at /page[0] outgrew the buffer_limit of 3"]
  1 => ["page( title=A rev( => the branch at /page[0] outgrew the buffer_limit of 1"]
}

fn whole_wiki(node: TextNode) -> TextDecision {
  if node.name == "wiki" { :after_branch(keep_branch) } else { pages(node) }
}

test "a header is found inside a branch that's already buffered" {
  expect timeline(wiki, whole_wiki, 100) == ["{wiki} => wiki( page( title=A ns=0 rev( text=x ) ) )"]
}

fn users(node: TextNode) -> TextDecision {
  if node.name == "user" { :after_header(is_named(_, "orders"), by_consent) } else { :now(:keep) }
}

fn by_consent(_user: TextNode, header: TextBranch, _orders: TextNode?) -> TextHeaderDecision {
  if header.child("consent")?.value == "no" {
    :now_with_rule(:keep, on(_, "email", :drop))
  } else {
    :now(:keep)
  }
}

test "an inside rule that comes from the header decides the header too" {
  refusing = "user( email=a consent=no orders( order( email=b n=1 ) ) )"
  others = "user( email=c consent=yes orders( ) ) email=d"
  expect rewritten("{refusing} {others}", users, buffer_limit: 2)
    == "user( consent=no orders( order( n=1 ) ) ) {others}"
}

fn x_by_header(node: TextNode) -> TextDecision {
  if node.name == "x" { :after_header(is_first_end, name_after_header) } else { :now(:keep) }
}

fn is_first_end(child: TextNode) -> Bool {
  if child.name == "untested" {
    panic("the test was shown a deeper node, or one past the boundary")
  }

  child.name == "end"
}

fn name_after_header(_node: TextNode, header: TextBranch, end: TextNode?) -> TextHeaderDecision {
  at = if end is some(child) { "at{child.position}{child.value else ""}" } else { "all" }
  :now(:rename("has{header.children().count()}_{at}"))
}

fn by_header_and_boundary(text: Str) -> Text { rewritten(text, x_by_header) }

test by_header_and_boundary {
  "x( end( untested ) untested )"            => "has0_at0( end( untested ) untested )"
  "x( a( untested end ) b end=v untested )"  => "has2_at2v( a( untested end ) b end=v untested )"
  "x( x( a( untested ) end=v untested ) b )" => "has2_all( has1_at1v( a( untested ) end=v untested ) b )"
  "x( ) x=1"                                 => "has0_all( ) has0_all=1"
}
