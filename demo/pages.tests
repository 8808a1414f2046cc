import system { FakeLog, FakeStdout }

test "only articles are kept, and each hides just what its own header names" {
  var stdout = FakeStdout.new()
  code = with Console = edit stdout, Log = FakeLog.new() { main() }
  expect code == 0
  expect stdout.out.utf8_lossy() == "page( ns=0 hide=by rev( ) )\npage( rev( by=Cy ) ns=0 )\n"
}
