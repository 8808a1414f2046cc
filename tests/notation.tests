// A short way to write events in tests: "a( b=1 )" is a container a, with a leaf b whose value
// is 1.
import treestream { Event, Rewriter, Rule }

pub type TextEvent = Event<Text, Text>
pub type TextNode = treestream.Node<Text, Text>
pub type TextBranch = treestream.Branch<Text, Text>
pub type TextError = treestream.Error<Text>
pub type TextSkip = treestream.Skip<Text>
pub type TextDecision = treestream.Decision<Text, Text>
pub type TextHeaderDecision = treestream.HeaderDecision<Text, Text>

pub fn parse(text: Str) -> List<TextEvent> { text.words().map(parse_word) }

fn parse_word(word: Str) -> TextEvent {
  if word == ")" { return :close }
  if word.strip_suffix("(") is some(name) { return :open(name) }
  (name, value) = word.cut('=')
  :leaf(name, value else "")
}

pub fn show(events: [TextEvent]) -> Text { events.map(show_event).join(" ") }

fn show_event(event: TextEvent) -> Text {
  match event {
    :open(name) => "{name}("
    :leaf(name, "") => name
    :leaf(name, value) => "{name}={value}"
    :close => ")"
  }
}

// Pushes some events, and returns the output that they release.
pub fn feed(edit rewriter: Rewriter<Text, Text>, text: Str) -> Text {
  var out = List<TextEvent>()
  rewriter.push_all(parse(text), edit out)
  show(out)
}

// Rewrites a whole document.
pub fn rewritten(
  text: Str,
  take rule: Rule<Text, Text>,
  omit_empty: Bool = false,
  buffer_limit: Size = 100,
) -> Text {
  var rewriter = Rewriter.new(rule, buffer_limit, omit_empty)
  output = feed(edit rewriter, text)
  rewriter.finish()
  output
}

// Pushes one event at a time, and then finishes, unless a push fails. Each row has the input since
// the row before, and then what its last event gave: output, a skip's path or an error.
pub fn timeline(
  text: Str,
  take rule: Rule<Text, Text>,
  buffer_limit: Size,
  omit_empty: Bool = false,
  skip_too_large: Bool = false,
) -> List<Text> {
  var rewriter = Rewriter.new(rule, buffer_limit, omit_empty, skip_too_large: skip_too_large)
  var reporter = copy rewriter, rows = List<Text>(), input = List<TextEvent>()
  for event in parse(text) {
    var out = List<TextEvent>(), reporter_out = List<TextEvent>(), skipped = List<TextSkip>()
    error = error_of(() => rewriter.push(event, edit out))

    // Asking for reports changes nothing else.
    expect error_of(() => reporter.push_reporting(event, edit reporter_out, edit skipped)) == error
    expect reporter_out == out and skipped.all(skip => skip.limit == buffer_limit)

    input.push(event)
    var given = out.map(show_event) + skipped.map(skip => "skipped {path_of(skip)}")
    if error is some(failure) { given.push("{failure}") }
    if not given.is_empty() { rows.push("{show(input.take())} => {given.join(" ")}") }
    if error is not none { return rows }
  }

  if not input.is_empty() { rows.push("{show(input)} => nothing") }
  rewriter.finish() catch error { rows.push("finish => {error}") }
  rows
}

pub fn path_of(skip: TextSkip) -> Text {
  skip.path.map(step => "/{step.name}[{step.position}]").join("")
}

pub fn error_of(call: fn() fails TextError) -> TextError? {
  call() catch error { return error }
  none
}
