import system { FakeLog, FakeStdout }
import treestream { Skip }
import /tests/examples { any_input, expect_same_however_cut, parse_numbers }

with Console = FakeStdout.new(), Log = FakeLog.new()

test "a record that's too large is logged with its path" {
  expect main() == 1
  expect Console.out.utf8_lossy() == "item(\na=1\n)\n"
  expect Log.lines == [`"/item[1] outgrew the limit of 1"`]
}

test "a skip's path is read in the same way" {
  var rewriter = Rewriter<Name, Int>.new(whole, buffer_limit: 1, skip_too_large: true)
  var out = List<Event<Name, Int>>(), skipped = List<Skip<Name>>()
  for chunk in sample { rewriter.push_all_reporting(chunk, edit out, edit skipped) }
  expect skipped.map(skip => path_text(skip.path)) == ["/item[1]"]
}

test "chunks don't change what's shown, even if the input is bad" (seed: u32) {
  input = parse_numbers(any_input(seed, "item( a=1 )")).map(event => match event {
    :open(name) => Event<Name, Int>.open(copy name.bytes)
    :leaf(name, value) => :leaf(copy name.bytes, value)
    :close => :close
  })

  expect_same_however_cut(input, chunks => {
    copy_records(chunks) catch error { Log.line("{message(error)}") }
  })
}
