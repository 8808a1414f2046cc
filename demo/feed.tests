import system { FakeLog, FakeStdout }
import /tests/examples { any_input, cuttings, expect_same_however_cut, parse_numbers, transcript }

with Console = FakeStdout.new(), Log = FakeLog.new()

test "the item that's too large is logged, and the one after it comes out" {
  expect main() == 0
  expect Console.out.utf8_lossy() == "feed(\nitem(\nprice=5\n)\nitem(\nprice=7\n)\n)\n"
  expect Log.lines
    == [`"skipped the branch at /feed[0]/item[1], which outgrew the buffer_limit of 2"`]
}

test "all that came before a stray close is logged and printed" {
  input = "feed( item( price=5 ) item( price=6 tag=1 tag=2 ) item( price=9 ) ) )"
  for chunks in cuttings(parse_numbers(input)) {
    run = transcript(() => copy_feed(chunks))
    expect run.words() == "feed( item( price=5 ) item( price=9 ) )"
    expect run.logged
      == [`"skipped the branch at /feed[0]/item[1], which outgrew the buffer_limit of 2"`]
    expect run.error == :stray_close
  }
}

test "chunks don't change what's shown, even if the input is bad" (seed: u32) {
  input = any_input(seed, "feed( item( item( price=0 price=5 tag=1 ) ) )")
  expect_same_however_cut(parse_numbers(input), copy_feed)
}
