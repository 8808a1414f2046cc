import random
import system { FakeLog, FakeStdout }
import /tests/examples { any_input, expect_same_however_cut, transcript }
import /tests/notation { parse }

with Console = FakeStdout.new(), Log = FakeLog.new()

test "only articles are kept, and each hides just what its own header names" {
  expect main() == 0
  expect Console.out.utf8_lossy()
    == "page(\nns=0\nhide=by\nrev(\n)\n)\npage(\nrev(\nby=Cy\n)\nns=0\n)\n"
}

type SmallLimit = Int where 0 <= it <= 10

test "chunks don't change what's shown, even if the input is bad" (seed: u32, limit: SmallLimit) {
  input = any_input(seed, "page( page( rev( ns=0 ns=0 hide=by by=Ann ) ) )")
  expect_same_however_cut(parse(input), chunks => print_articles(chunks, limit))
}

// Returns what's printed for a good document, which is the same however that's cut.
fn published(text: Str, limit: Size = 10) -> Text {
  expect_same_however_cut(parse(text), chunks => print_articles(chunks, limit))
  run = transcript(() => print_articles([parse(text)], limit))
  expect run.error is none
  run.words()
}

test "a field is hidden even if the namespace comes late" {
  expect published("page( hide=by rev( by=Ann ) ns=0 )") == "page( hide=by rev( ) ns=0 )"
  expect published("page( hide=by rev( by=Ann ) {each("ns=1", "")} )") == ""
}

test "a page that hides its namespace is still kept" {
  expect published("page( hide=ns rev( by=Ann ) ns=0 )") == "page( hide=ns rev( by=Ann ) )"
}

test "each field that the header names is hidden, in all of that page and in no other" {
  other = "page( rev( by=Cy ) ns=0 )"
  expect published("page( ns=0 hide=by hide=ip rev( by=Ann ip=7 t=x ) ) {other}")
    == "page( ns=0 hide=by hide=ip rev( t=x ) ) {other}"
  expect published("page( by=Bo hide=by hide=ip rev( ip( v=4 ) t=x ) ns=0 )")
    == "page( hide=by hide=ip rev( t=x ) ns=0 )"
}

test "a header can hide the revisions, or its own hides" {
  expect published("page( ns=0 hide=rev rev( t=x ) t=y )") == "page( ns=0 hide=rev t=y )"
  expect published("page( ns=0 hide=hide hide=by rev( by=Ann ) )") == "page( ns=0 rev( ) )"
}

test "a hide after the header doesn't count" {
  page = each("page( ns=0 rev( by=Ann ) hide=by )", "page( rev( by=Ann ) hide=by ns=0 )")
  expect published(page) == page
}

test "a page inside an article is kept with it, and hides its own fields too" {
  expect published("page( ns=0 rev( page=12 page( ns=1 ) ) )")
    == "page( ns=0 rev( page=12 page( ns=1 ) ) )"
  expect published("page( ns=0 hide=by rev( page( hide=ip by=Ann ip=7 ) ip=8 ) )")
    == "page( ns=0 hide=by rev( page( hide=ip ) ip=8 ) )"
}

test "an inner page's header has to fit, and its path doesn't count the pages that were dropped" {
  input = "page( ns=1 ) page( ns=0 rev( page( a=1 b=2 c=3 ) ) )"
  expect published(input, limit: 3) == "page( ns=0 rev( page( a=1 b=2 c=3 ) ) )"

  run = transcript(() => print_articles([parse(input)], buffer_limit: 2))
  expect run.words() == "page( ns=0 rev("
  expect run.error is some(error)
    and "{error}" == "the branch at /page[0]/rev[1]/page[0] outgrew the buffer_limit of 2"
}

test "a page with a namespace in its header streams" {
  run = transcript(() => print_articles([parse("page( ns=0 hide=by rev(")], buffer_limit: 2))
  expect run.words() == "page( ns=0 hide=by rev(" and run.error == :unclosed(2)
  expect published("page( ns=0 hide=by {"rev( by=Ann t=x ) ".repeat(3)})", limit: 2)
    == "page( ns=0 hide=by {"rev( t=x ) ".repeat(3)})"
}

// A slow model, which holds the whole document and uses none of the example's code.
data Tree { name: Text, value: Text?, children: List<Tree> }

fn Tree.text(self) -> Text {
  if @value is some(value) { return "{@name}={value}" }
  (["{@name}("] + @children.map(child => child.text()) + [")"]).join(" ")
}

// What should be left of some nodes that aren't in a page.
fn articles_among(trees: [Tree]) -> List<Tree> {
  trees.filter_map(tree => {
    if tree.name != "page" {
      return Tree { ..tree, children: articles_among(tree.children) }
    }

    if tree.children.first_where(child => child.name == "ns")?.value != "0" { return none }
    with_fields_hidden(tree, [])
  })
}

fn with_fields_hidden(tree: Tree, hidden_outside: [Text]) -> Tree {
  var hidden = copy hidden_outside
  if tree.name == "page" {
    for child in tree.children {
      if child.name == "rev" { break }
      if child.name == "hide" and child.value is some(name) { hidden.push(name) }
    }
  }

  visible = tree.children.filter(child => not hidden.has(child.name))
  Tree { ..tree, children: visible.map(child => with_fields_hidden(child, hidden)) }
}

const names: List<Text> = ["page", "ns", "hide", "rev", "by", "ip"]

// Any name may be a leaf or a container, anywhere, and any name may be hidden.
fn any_tree(edit rng: random.Rng, depth: Int) -> Tree {
  name = names[rng.below(names.size)]
  match rng.below(8) {
    0 | 1 => Tree { name: "ns", value: "{rng.below(4) / 3}", children: [] }
    2 | 3 => Tree { name: "hide", value: name, children: [] }
    4 | 5 if depth > 0 => any_container(edit rng, ["page", "rev", name][rng.below(3)], depth - 1)
    else => Tree { name, value: "x", children: [] }
  }
}

fn any_container(edit rng: random.Rng, name: Str, depth: Int) -> Tree {
  Tree { name, value: none, children: List.filled_by(rng.below(8), _ => any_tree(edit rng, depth)) }
}

test "an article loses all that its header hides, and nothing else" (seed: u32) {
  var rng = random.new(seed)
  trees = List.filled_by(8, _ => any_container(edit rng, ["page", "wiki"][rng.below(4) / 3], 3))
  input = parse(trees.map(tree => tree.text()).join(" "))
  run = transcript(() => print_articles([input], buffer_limit: 10_000))
  expect run.error is none
  expect run.words() == articles_among(trees).map(tree => tree.text()).join(" ")
}
