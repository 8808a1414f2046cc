// A short way to write events in tests: "a( b=1 )" is a container a, with a leaf b whose value
// is 1.
import treestream { Event, Rewriter, Rule }

pub type TextEvent = Event<Text, Text>
pub type TextNode = treestream.Node<Text, Text>
pub type TextBranch = treestream.Branch<Text, Text>
pub type TextError = treestream.Error<Text>
pub type TextSkip = treestream.Skip<Text>
pub type TextDecision = treestream.Decision<Text, Text>
pub type TextHeaderDecision = treestream.HeaderDecision<Text, Text>

pub fn parse(text: Str) -> List<TextEvent> { text.words().map(parse_word) }

fn parse_word(word: Str) -> TextEvent {
  if word == ")" { return :close }
  if word.strip_suffix("(") is some(name) { return :open(name) }
  (name, value) = word.cut('=')
  :leaf(name, value else "")
}

pub fn show(events: [TextEvent]) -> Text { events.map(show_event).join(" ") }

fn show_event(event: TextEvent) -> Text {
  match event {
    :open(name) => "{name}("
    :leaf(name, "") => name
    :leaf(name, value) => "{name}={value}"
    :close => ")"
  }
}

// Pushes some events, and returns the output that they release.
pub fn feed(edit rewriter: Rewriter<Text, Text>, text: Str) -> Text {
  var out = List<TextEvent>()
  rewriter.push_all(parse(text), edit out)
  show(out)
}

// Rewrites a whole document.
pub fn rewritten(
  text: Str,
  take rule: Rule<Text, Text>,
  omit_empty: Bool = false,
  buffer_limit: Size = 100,
) -> Text {
  var rewriter = Rewriter.new(rule, buffer_limit, omit_empty)
  output = feed(edit rewriter, text)
  rewriter.finish()
  output
}

pub fn error_of(call: fn() fails TextError) -> TextError? {
  call() catch error { return error }
  none
}
