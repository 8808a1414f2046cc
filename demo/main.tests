import system { FakeLog, FakeStdout }

test "the catalog has no sold-out books, and no shelf that they leave empty" {
  var stdout = FakeStdout.new()
  code = with Console = edit stdout, Log = FakeLog.new() { main() }
  expect code == 0
  expect stdout.out.utf8_lossy()
    == "catalog:\n  poetry:\n    book:\n      title: Odes\n      offer:\n        price: 9\n"
}
