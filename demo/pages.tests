import system { FakeLog, FakeStdout }
import /tests/examples { Transcript, any_input, expect_same_however_cut }
import /tests/notation { error_of, parse }

test "only articles are kept, and each hides just what its own header names" {
  var stdout = FakeStdout.new()
  code = with Console = edit stdout, Log = FakeLog.new() { main() }
  expect code == 0
  expect stdout.out.utf8_lossy()
    == "page(\nns=0\nhide=by\nrev(\n)\n)\npage(\nrev(\nby=Cy\n)\nns=0\n)\n"
}

fn transcript(chunks: [List<Event<Text, Text>>], limit: Size = 10) -> Transcript {
  var stdout = FakeStdout.new(), log = FakeLog.new()
  error = with Console = edit stdout, Log = edit log {
    error_of(() => print_articles(chunks, limit))
  }

  Transcript.of(stdout, log, error)
}

type SmallLimit = Int where 0 <= it <= 10

test "chunks don't change what's shown, even if the input is bad" (seed: u32, limit: SmallLimit) {
  input = any_input(seed, "page( page( rev( ns=0 ns=0 hide=by by=Ann ) ) )")
  expect_same_however_cut(parse(input), chunks => transcript(chunks, limit))
}

// Returns what's printed for a good document, which is the same however that's cut.
fn published(text: Str, limit: Size = 10) -> Text {
  expect_same_however_cut(parse(text), chunks => transcript(chunks, limit))
  run = transcript([parse(text)], limit)
  expect run.error is none
  run.words()
}

test "a field is hidden even if the namespace comes late" {
  expect published("page( hide=by rev( by=Ann ) ns=0 )") == "page( hide=by rev( ) ns=0 )"
  expect published("page( hide=by rev( by=Ann ) {each("ns=1", "")} )") == ""
}

test "a page that hides its namespace is still kept" {
  expect published("page( hide=ns rev( by=Ann ) ns=0 )") == "page( hide=ns rev( by=Ann ) )"
}

test "each field that the header names is hidden, in all of that page and in no other" {
  other = "page( rev( by=Cy ) ns=0 )"
  expect published("page( ns=0 hide=by hide=ip rev( by=Ann ip=7 t=x ) ) {other}")
    == "page( ns=0 hide=by hide=ip rev( t=x ) ) {other}"
  expect published("page( by=Bo hide=by hide=ip rev( ip( v=4 ) t=x ) ns=0 )")
    == "page( hide=by hide=ip rev( t=x ) ns=0 )"
}

test "a hide after the header doesn't count" {
  page = each("page( ns=0 rev( by=Ann ) hide=by )", "page( rev( by=Ann ) hide=by ns=0 )")
  expect published(page) == page
}

test "a page with a namespace in its header streams" {
  run = transcript([parse("page( ns=0 hide=by rev(")], limit: 2)
  expect run.words() == "page( ns=0 hide=by rev(" and run.error == :unclosed(2)
  expect published("page( ns=0 hide=by {"rev( by=Ann t=x ) ".repeat(3)})", limit: 2)
    == "page( ns=0 hide=by {"rev( t=x ) ".repeat(3)})"
}
