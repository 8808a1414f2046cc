import system { FakeLog, FakeStdout }
import /tests/examples { Transcript, any_input, expect_same_however_cut, parse_numbers }
import /tests/notation { error_of }

test "the order has just the item that's wanted" {
  var stdout = FakeStdout.new()
  code = with Console = edit stdout, Log = FakeLog.new() { main() }
  expect code == 0
  expect stdout.out.utf8_lossy() == "open order\ncount = 2\nclose\n"
}

fn transcript(chunks: [List<Event<Text, Int>>]) -> Transcript {
  var stdout = FakeStdout.new(), log = FakeLog.new()
  error = with Console = edit stdout, Log = edit log { error_of(() => tidy_cart(chunks)) }
  Transcript.of(stdout, log, error)
}

test "chunks don't change what's shown, even if the input is bad" (seed: u32) {
  input = any_input(seed, "cart( item( count=0 count=2 ) )")
  expect_same_however_cut(parse_numbers(input), transcript)
}
