import system { FakeLog, FakeStdout }

test "the order has just the item that's wanted" {
  var stdout = FakeStdout.new()
  code = with Console = edit stdout, Log = FakeLog.new() { main() }
  expect code == 0
  expect stdout.out.utf8_lossy() == "open order\ncount = 2\nclose\n"
}
