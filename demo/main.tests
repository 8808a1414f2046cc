import system { FakeLog, FakeStdout }
import /tests/examples { Transcript, any_input, expect_same_however_cut }
import /tests/notation { error_of, parse }

test "the catalog has no sold-out books, and no shelf that they leave empty" {
  var stdout = FakeStdout.new()
  code = with Console = edit stdout, Log = FakeLog.new() { main() }
  expect code == 0
  expect stdout.out.utf8_lossy()
    == "catalog:\n  poetry:\n    book:\n      title: Odes\n      offer:\n        price: 9\n"
}

fn transcript(chunks: [List<Event<Text, Text>>]) -> Transcript {
  var stdout = FakeStdout.new(), log = FakeLog.new()
  error = with Console = edit stdout, Log = edit log { error_of(() => print_catalog(chunks)) }
  Transcript.of(stdout, log, error)
}

test "chunks don't change what's shown, even if the input is bad" (seed: u32) {
  input = any_input(seed, "shelf( book( details( genre=poetry price=9 copies=0 ) ) )")
  expect_same_however_cut(parse(input), transcript)
}
