import system { FakeLog, FakeStdout }
import treestream { Skip }
import /tests/examples { Transcript, any_input, expect_same_however_cut, parse_numbers }

test "a record that's too large is logged with its path" {
  var stdout = FakeStdout.new(), log = FakeLog.new()
  code = with Console = edit stdout, Log = edit log { main() }
  expect code == 1
  expect stdout.out.utf8_lossy() == "item(\na=1\n)\n"
  expect log.lines == [`"/item[1] outgrew the limit of 1"`]
}

test "a skip's path is read in the same way" {
  var rewriter = Rewriter<Name, Int>.new(whole, buffer_limit: 1, skip_too_large: true)
  var out = List<Event<Name, Int>>(), skipped = List<Skip<Name>>()
  for chunk in sample { rewriter.push_all_reporting(chunk, edit out, edit skipped) }
  expect skipped.map(skip => path_text(skip.path)) == ["/item[1]"]
}

fn transcript(chunks: [List<Event<Name, Int>>]) -> Transcript {
  var stdout = FakeStdout.new(), log = FakeLog.new()
  with Console = edit stdout, Log = edit log {
    copy_records(chunks) catch error { Log.line("{message(error)}") }
  }

  Transcript.of(stdout, log, none)
}

test "chunks don't change what's shown, even if the input is bad" (seed: u32) {
  input = parse_numbers(any_input(seed, "item( a=1 )")).map(event => match event {
    :open(name) => Event<Name, Int>.open(copy name.bytes)
    :leaf(name, value) => :leaf(copy name.bytes, value)
    :close => :close
  })

  expect_same_however_cut(input, transcript)
}
