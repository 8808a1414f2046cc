// Helpers for the tests of the demos.
import random
import system { FakeLog, FakeStdout }
import treestream { Event }
import ./notation { TextError, error_of, parse }

// All that a run of an example shows.
pub data Transcript { printed: Text, logged: List<Text>, error: TextError? }

// A `with` in a helper wouldn't reach the closure that it's given, so each demo's tests have this
// line too. Here it just says which fakes `transcript` reads.
with Console = FakeStdout.new(), Log = FakeLog.new()

// Runs an example, and takes what it printed and logged out of the fakes.
pub fn transcript(run: fn() fails TextError) -> Transcript {
  error = error_of(run)
  Transcript { printed: Console.out.take().utf8_lossy(), logged: Log.lines.take(), error }
}

// Returns what was printed, on one line.
pub fn Transcript.words(self) -> Text { @printed.words().list().join(" ") }

pub fn parse_numbers(text: Str) -> List<Event<Text, Int>> {
  parse(text).map(event => match event {
    :open(name) => Event<Text, Int>.open(name)
    :leaf(name, value) => :leaf(name, value.to_int() else panic("a test's value is a number"))
    :close => :close
  })
}

// Returns the input as one chunk, as a chunk for each event, and as two chunks cut at each place.
pub fn cuttings<T: Owned + Copy>(input: [T]) -> List<List<List<T>>> {
  var ways: List<List<List<T>>> = [[copy input], input.chunks(1).map(chunk => copy chunk)]
  for at in 0..=input.size { ways.push([copy input[..at], copy input[at..]]) }
  ways
}

// Returns up to 40 events drawn from `words`. They may have a stray close, or be cut short.
pub fn any_input(seed: u32, words: Str) -> Text {
  var rng = random.new(seed)
  choices = words.words().list()
  List.filled_by(rng.below(41), _ => choices[rng.below(choices.size)]).join(" ")
}

// With a chunk for each event, no failure can take an earlier event's output with it. So that run
// says what's right.
pub fn expect_same_however_cut<T: Owned + Copy>(input: [T], run: fn([List<T>]) fails TextError) {
  expected = transcript(() => run(input.chunks(1).map(chunk => copy chunk)))
  for chunks in cuttings(input) { expect transcript(() => run(chunks)) == expected }
}
