import system { FakeLog, FakeStdout }
import /tests/examples { Transcript, any_input, expect_same_however_cut }
import /tests/notation { error_of, parse }

test "only articles are kept, and each hides just what its own header names" {
  var stdout = FakeStdout.new()
  code = with Console = edit stdout, Log = FakeLog.new() { main() }
  expect code == 0
  expect stdout.out.utf8_lossy()
    == "page(\nns=0\nhide=by\nrev(\n)\n)\npage(\nrev(\nby=Cy\n)\nns=0\n)\n"
}

fn transcript(chunks: [List<Event<Text, Text>>], limit: Size = 10) -> Transcript {
  var stdout = FakeStdout.new(), log = FakeLog.new()
  error = with Console = edit stdout, Log = edit log {
    error_of(() => print_articles(chunks, limit))
  }

  Transcript.of(stdout, log, error)
}

type SmallLimit = Int where 0 <= it <= 10

test "chunks don't change what's shown, even if the input is bad" (seed: u32, limit: SmallLimit) {
  input = any_input(seed, "page( page( rev( ns=0 ns=0 hide=by by=Ann ) ) )")
  expect_same_however_cut(parse(input), chunks => transcript(chunks, limit))
}
