// Laws about whole streams. This file is only here for its proofs, and users can't import it.
import ./src/balance { has_no_stray_close, is_balanced, net_opens }
import ./treestream { Event, Rewriter, Rule }

pub type TextEvent = Event<Text, Text>

// Uses the package as a caller does, and takes the output away after each chunk.
pub fn rewrite_chunks(
  take rule: Rule<Text, Text>,
  buffer_limit: Size,
  omit_empty: Bool,
  take weigh: fn(TextEvent) -> Size,
  chunks: [List<TextEvent>],
) -> List<TextEvent> {
  spec input = chunks.flat_map(chunk => chunk)

  claim if succeeds { is_balanced(result) }
  claim if is_balanced(input) { succeeds or fails :too_large(_) } else { fails }

  var rewriter = Rewriter.new(rule, buffer_limit, omit_empty, weigh), output = List<TextEvent>()
  for at, chunk in chunks {
    invariant rewriter.failure is none
    invariant has_no_stray_close(output, 0) and rewriter.is_in_step([], net_opens(output))
    invariant has_no_stray_close(chunks[..at].flat_map(each => each), 0)
    invariant rewriter.depth() == net_opens(chunks[..at].flat_map(each => each))

    var out = List<TextEvent>()
    spec done = chunks[..at].flat_map(each => each)
    proof balance.joined(done, chunk)
    proof balance.joined(done + chunk, chunks[at + 1..].flat_map(each => each))
    rewriter.push_all(chunk, edit out)
    proof balance.joined(output, out)
    output.append(out)
  }

  rewriter.finish()
  output
}

// However long the stream has run, each open container costs at most its own name, its name in the
// output and its wrapper's. Every push keeps a rewriter in step.
pub proof fn only_ancestors_are_held(rewriter: Rewriter<Text, Text>, out: [TextEvent], start: Int) {
  require rewriter.is_in_step(out, start)

  claim rewriter.names_held() <= 3 * rewriter.depth()
}
