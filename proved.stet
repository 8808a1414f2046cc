// Laws about whole streams. This file is only here for its proofs, and users can't import it.
//
// `outcome_of` is a caller, with the laws on balance. Each `pub proof fn` after it is another law.
part src/proofs/laws

import ./src/balance { child_count, has_no_stray_close, is_balanced, matching_close, net_opens }
import ./src/limit { Limit }
import ./src/meaning { Header, Place, Progress, Report, Verdict }
import ./src/trees { is_skipped, rewritten, skipped_among }
import ./src/values { is_subsequence, values_of }
import ./treestream { Decision, Error, Event, Node, Rewriter, Rule, Skip, as_reports }

pub type TextEvent = Event<Text, Text>

pub data Setup {
  rule: Rule<Text, Text>,
  limit: Limit<Text, Text>,
  omit_empty: Bool,
  keeps_log: Bool = false,  // The caller asks for reports.
}

pub data Outcome {
  output: List<TextEvent>,
  skipped: List<Skip<Text>>,
  skip_count: Size,
  error: Error<Text>?,
}

// Uses the package as a caller does, and takes the output away after each chunk. It goes on pushing
// after a failure, as a careless caller would, since `finish` repeats the first one.
pub fn outcome_of(setup: Setup, chunks: [List<TextEvent>]) -> Outcome {
  spec input = chunks.flat_map(chunk => chunk)

  claim result.is_right_for(setup, input)

  // Balanced input gives balanced output, unless something is too large. Any other input fails.
  claim if result.error is none { is_balanced(input) and is_balanced(result.output) }
  claim if is_balanced(input) and result.error is some(error) {
    error is :too_large(_) and not setup.limit.skips
  }

  Setup { rule, limit, omit_empty, keeps_log } = setup
  var rewriter = Rewriter.new(rule, limit.most, omit_empty, limit.weigh, limit.skips)
  var output = List<TextEvent>(), skipped = List<Skip<Text>>()
  for at, chunk in chunks {
    spec done = chunks[..at].flat_map(each => each)

    invariant identical(rewriter.limit, limit)
    invariant rewriter.has_reached(setup.meaning_of(done), output)
    invariant identical(as_reports(skipped), setup.reports_of(done))
    invariant rewriter.skip_count == setup.start().reports_within(limit, done).size
    invariant has_no_stray_close(output, 0) and rewriter.is_in_step([], net_opens(output))
    invariant match rewriter.failure {
      none => has_no_stray_close(done, 0) and rewriter.depth() == net_opens(done)
      some(:too_large(_)) if not limit.skips => true
      some(_) => not has_no_stray_close(done, 0)
    }

    var out = List<TextEvent>(), reports = List<Skip<Text>>()
    prove identical(chunks[..at + 1].flat_map(each => each), done + chunk)
    proof balance.joined(done, chunk)
    proof meaning.within_two_parts(setup.start(), limit, done, chunk)
    proof meaning.output_is_not_read(rewriter.progress([]), output, limit, chunk)
    prove identical(rewriter.progress([]).following(output), rewriter.progress(output))
    if keeps_log {
      rewriter.push_all_reporting(chunk, edit out, edit reports) catch _ {}
    } else {
      rewriter.push_all(chunk, edit out) catch _ {}
    }

    prove identical(rewriter.progress(out).following(output), rewriter.progress(output + out))
    proof balance.joined(output, out)
    output.append(out)
    skipped.append(reports)
  }

  skip_count = rewriter.skip_count
  rewriter.finish() catch error { return Outcome { output, skipped, skip_count, error } }
  Outcome { output, skipped, skip_count, error: none }
}

pub spec fn Setup.start(self) -> Progress<Text, Text> {
  meaning.start(Place { rule: @rule }, @omit_empty)
}

pub spec fn Setup.meaning_of(self, input: [TextEvent]) -> Progress<Text, Text> {
  @start().given_within(@limit, input)
}

pub spec fn Setup.reports_of(self, input: [TextEvent]) -> [Report<Text>] {
  if @keeps_log { @start().reports_within(@limit, input) } else { [] }
}

// The output, the reports, the count of skips and the error are those that src/meaning.stet defines
// for this input.
pub spec fn Outcome.is_right_for(self, setup: Setup, input: [TextEvent]) -> Bool {
  progress = setup.meaning_of(input)
  if not identical(as_reports(@skipped), setup.reports_of(input)) { return false }
  if @skip_count != setup.start().reports_within(setup.limit, input).size { return false }
  @output == progress.output.written and match progress.refusal(setup.limit) {
    some(:stray_close) => @error is some(:stray_close)
    some(:too_large(path)) =>
      @error is some(:too_large(error)) and error.path == path and error.limit == setup.limit.most
    none if net_opens(input) > 0 => @error is some(:unclosed(count)) and count == net_opens(input)
    none => @error is none and progress.unread.is_empty()
  }
}

// The output, the reports, the count of skips and the error don't depend on where the input is cut.
pub proof fn chunking_changes_nothing(
  setup: Setup,
  one_way: [List<TextEvent>],
  another: [List<TextEvent>],
) {
  require one_way.flat_map(chunk => chunk) == another.flat_map(chunk => chunk)

  claim if outcome_of(setup, one_way) returns first and outcome_of(setup, another) returns second {
    first == second
  }
}

// Each node gets what the rule decided for it, or a drop if it's skipped, and nothing else is lost,
// added or reordered.
pub proof fn each_node_gets_its_action(setup: Setup, chunks: [List<TextEvent>]) {
  spec input = chunks.flat_map(chunk => chunk)

  require is_balanced(input)

  claim if outcome_of(setup, chunks) returns outcome and outcome.error is none {
    outcome.output == rewritten(input, Place { rule: setup.rule }, setup.limit, setup.omit_empty)
  }

  trees.streaming_agrees(input, Place { rule: setup.rule }, setup.limit, setup.omit_empty)
}

// Each skipped container is reported once, in order, and no other is.
pub proof fn each_skip_is_reported(setup: Setup, chunks: [List<TextEvent>]) {
  spec input = chunks.flat_map(chunk => chunk)

  require is_balanced(input) and setup.keeps_log

  claim if outcome_of(setup, chunks) returns outcome and outcome.error is none {
    identical(
      as_reports(outcome.skipped),
      skipped_among(input, Place { rule: setup.rule }, setup.limit),
    )
  }

  trees.streaming_agrees(input, Place { rule: setup.rule }, setup.limit, setup.omit_empty)
}

// No skip goes unseen: with a log or without, the count is the number of reports that a log would
// have had, even if the input is bad.
pub proof fn each_skip_is_counted(setup: Setup, chunks: [List<TextEvent>]) {
  claim if outcome_of(setup, chunks) returns outcome
      and outcome_of(Setup { ..setup, keeps_log: true }, chunks) returns logged {
    outcome.skip_count == logged.skipped.size
  }
}

// Whatever its rule waits for, a container whose contents fit in the limit is never lost to it.
pub proof fn what_fits_is_never_skipped(
  place: Place<Text, Text>,
  name: Text,
  inner: [TextEvent],
  limit: Limit<Text, Text>,
) {
  require is_balanced(inner) and limit.weight_of(inner) <= limit.most

  claim not is_skipped(place, name, inner + [:close], limit)

  trees.no_skip_while_it_fits(place, name, inner, limit)
}

// The option costs no data in a stream that would have got through without it.
pub proof fn skipping_changes_only_what_was_refused(setup: Setup, chunks: [List<TextEvent>]) {
  spec skipping = Setup { ..setup, limit: Limit { ..setup.limit, skips: true } }

  require not setup.limit.skips

  claim if outcome_of(setup, chunks) returns before
      and before.error is not some(:too_large(_))
      and outcome_of(skipping, chunks) returns outcome {
    outcome.output == before.output and outcome.error == before.error and outcome.skipped.is_empty()
  }

  meaning.skips_only_what_is_refused(setup.start(), setup.limit, chunks.flat_map(chunk => chunk))
}

// Whatever rules a container or anything in it gives, the nodes after it become what they would
// have after any other sibling.
pub proof fn an_inside_rule_stays_inside(
  place: Place<Text, Text>,
  name: Text,
  inner: [TextEvent],
  later: [TextEvent],
  limit: Limit<Text, Text>,
  omit_empty: Bool,
) {
  require is_balanced(inner)

  spec container = [:open(name)] + inner + [:close]

  claim rewritten(container + later, place, limit, omit_empty)
    == rewritten(container, place, limit, omit_empty)
      + rewritten(later, place.next(), limit, omit_empty)

  following = inner + [:close]
  prove matching_close(following) == inner.size
  balance.match_is_final(following, later)
  prove identical(container[1..], following)
  prove identical((container + later)[1..], following + later)
}

// A wait for the header is over once a direct child passes the test, and nothing that comes later
// changes the answer.
pub proof fn a_boundary_ends_the_wait(
  place: Place<Text, Text>,
  name: Text,
  children: [TextEvent],
  boundary: TextEvent,
  later: [TextEvent],
) {
  require is_balanced(children)

  spec answer = place.latest_decision(name, children + [boundary])

  claim if place.decision(name, none) is some(:after_header(is_boundary, _))
      and Header { start: place.inside(name), is_boundary }.is_ended_by(
        boundary,
        child_count(children),
      ) {
    answer is not some(:after_header(_, _) | :after_first_child(_))
      and identical(place.latest_decision(name, children + [boundary] + later), answer)
  }

  // The boundary fixes the header's size, and with it all that the function is shown.
  if place.decision(name, none) is some(:after_header(is_boundary, _)) {
    header = Header { start: place.inside(name), is_boundary }
    seen = children + [boundary]
    header.size_is_final(seen, later)
  }
}

// Whatever the rule, no value is made up, changed, repeated or moved past another.
pub proof fn values_keep_their_order(setup: Setup, chunks: [List<TextEvent>]) {
  spec input = chunks.flat_map(chunk => chunk)

  require is_balanced(input)

  claim if outcome_of(setup, chunks) returns outcome and outcome.error is none {
    is_subsequence(values_of(outcome.output), values_of(input))
  }

  each_node_gets_its_action(setup, chunks)
  values.only_left_out(input, Place { rule: setup.rule }, setup.limit, setup.omit_empty)
}

// A document that's only kept comes out as it went in.
pub proof fn keeping_loses_nothing(limit: Limit<Text, Text>, chunks: [List<TextEvent>]) {
  spec input = chunks.flat_map(chunk => chunk)
  spec setup = Setup { rule: keep_all(), limit, omit_empty: false }

  require is_balanced(input)

  claim if outcome_of(setup, chunks) returns outcome and outcome.error is none {
    outcome.output == input
  }

  each_node_gets_its_action(setup, chunks)
  keeping_changes_nothing(input, Place { rule: keep_all() }, limit)
}

// A claim can't make a stored function, so it calls this.
fn keep_all() -> Rule<Text, Text> { keep }

fn keep(_node: Node<Text, Text>) -> Decision<Text, Text> { :now(:keep) }

// However long the stream has run, a rewriter holds no more than its depth and the limit allow.
// Every push keeps a rewriter in step.
pub proof fn what_is_held_is_bounded(rewriter: Rewriter<Text, Text>, out: [TextEvent], start: Int) {
  require rewriter.is_in_step(out, start)

  spec progress = rewriter.progress(out)
  spec inside_rules = progress.owed.count(owed => owed.has_rule)

  // This is the promise. The entries that it counts are all that can grow.
  claim rewriter.entries_held() <= 5 * rewriter.depth() + 2 * rewriter.limit.most
  claim rewriter.holds_nothing_else()

  // It holds less if it needs less. A container's fifth entry is only for an inside rule, and the
  // limit is only used by events whose header or branch a rule is still waiting for.
  claim rewriter.entries_held() <= 4 * rewriter.depth() + inside_rules + 2 * progress.unread.size

  // Names may be large, and at most three of a container's entries are names: its own, its name in
  // the output and its wrapper's.
  claim rewriter.names_held() <= 3 * rewriter.depth()
}
