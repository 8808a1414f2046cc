import system { FakeLog, FakeStdout }

test "the item that's too large is logged, and the one after it comes out" {
  var stdout = FakeStdout.new(), log = FakeLog.new()
  code = with Console = edit stdout, Log = edit log { main() }
  expect code == 0
  expect stdout.out.utf8_lossy() == "feed(\nitem(\nprice=5\n)\nitem(\nprice=7\n)\n)\n"
  expect log.lines
    == [`"skipped the branch at /feed[0]/item[1], which outgrew the buffer_limit of 2"`]
}
