import system { FakeLog, FakeStdout }
import /tests/examples { any_input, expect_same_however_cut }
import /tests/notation { parse }

with Console = FakeStdout.new(), Log = FakeLog.new()

test "the catalog has no sold-out books, and no shelf that they leave empty" {
  expect main() == 0
  expect Console.out.utf8_lossy()
    == "catalog:\n  poetry:\n    book:\n      title: Odes\n      offer:\n        price: 9\n"
}

test "chunks don't change what's shown, even if the input is bad" (seed: u32) {
  input = any_input(seed, "shelf( book( details( genre=poetry price=9 copies=0 ) ) )")
  expect_same_however_cut(parse(input), print_catalog)
}
