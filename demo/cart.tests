import system { FakeLog, FakeStdout }
import /tests/examples { any_input, expect_same_however_cut, parse_numbers }

with Console = FakeStdout.new(), Log = FakeLog.new()

test "the order has just the item that's wanted" {
  expect main() == 0
  expect Console.out.utf8_lossy() == "open order\ncount = 2\nclose\n"
}

test "an item is judged by its first count, and one that's a leaf is kept" {
  tidy_cart([parse_numbers("cart( item( ) item( count=1 count=0 ) item=3 )")])
  expect Console.out.utf8_lossy() == "open order\ncount = 1\ncount = 0\nitem = 3\nclose\n"
}

test "chunks don't change what's shown, even if the input is bad" (seed: u32) {
  input = any_input(seed, "cart( item( count=0 count=2 ) )")
  expect_same_however_cut(parse_numbers(input), tidy_cart)
}
