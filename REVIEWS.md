# Reviews

## 2027-01-07, at a2fd149
**No bug found.**

What I tried, all from programs that import the package:
- 100,000 random streams against a new whole-tree model, comparing each call's output, reports and error. They mixed every action and wait, inside rules with settings taken from the buffer, `weigh`, `omit_empty`, skipping, limits from 0 to 2^56, all four push calls, stray closes and input that's cut short. None differed, over 27,801 skips and 21,929 failed streams.
- Seven other pairs of name and value types, including optional names and `none` as a leaf's value. All gave the same answers.
- Ten million logged skips (2 s, flat memory), each kind of wait nested 500,000 deep (0.5 s), a 1 MB name, and rules, boundary tests and `weigh` with 100,000 settings.
- Releases of README.md's first example and of demo/feed.stet, also with just `push` or just `push_reporting`. A name with a newline or an escape code is logged safely.
- Six slips planted in a copy: a first child's position, a wrapper's order, a capped weight, a leaf's value, a child's size and a lost thousandth report. `stet prove` passed none of them.

For the owner to decide. None of these breaks the spec, but each could hurt a user:
1. **The skipping example loses a chunk's log and output if that chunk fails.** In demo/feed.stet, add `item( price=9 ) ) )` to the second chunk. It ends with the stray close's error, and prints neither the skip of `/feed[0]/item[1]` nor the good item after it. The package did return both, but the example, which README.md shows too, leaves before it reads them.
2. **A job with no log can lose everything and still succeed.** With `skip_too_large` and plain `push`, let the rule wait for the branch of `feed` in demo/feed.stet. The output is empty, and `finish` succeeds. A caller can't even ask how many were skipped, and a later `push_reporting` doesn't tell.
3. **A record is skipped for a part that its rule would drop.** With a limit of 2, and a rule that waits for `item` and drops `blob`, `item( x=1 blob( x=1 ) )` is skipped whole. NOTES.md says so.
4. **Large settings are copied for each wait that's given them.** A rule that answers `:after_branch(f(_, _, set))`, with a Set of 100,000 names, took 3 s for 2,000 items, which would be 25 minutes for a million. With the Set in a `Frozen`, they took 1 ms. The copy is the rule's own work, but README.md shows this way to pass settings, and doesn't mention the cost.
5. **Nothing limits depth.** Ten million opens that never close held 482 MB under a limit of 2. Reports multiply that: `g( item( x=1 )`, repeated under a limit of 0 with reports on, took 0.4 s for 10,000 repeats and 9 s for 40,000. In one chunk, 5,000 repeats held 580 MB. This matters only for broken or hostile input.
6. **A name has to be copyable.** README.md says "any type that owns its data", but the compiler refuses a `unique type` as the name.

## 2027-01-07, at b64d657
**No bug found in the package. One found in README.md's header example.**

### Bug: the header example shows a hidden field if the page's `ns` comes late
- **Input.** Run the rule `articles`, from README.md or demo/pages.stet, on `page( hide=by rev( by=Ann ) ns=0 )`, with a limit of 5 or more.
- **The right answer** is `page( hide=by rev( ) ns=0 )`. The example accepts a late `ns`, and says that `without` "decides everything inside a page that names a field to hide". demo/pages.tests says that each article hides "what its own header names", and this header names `by`.
- **What it did.** It gave `page( hide=by rev( by=Ann ) ns=0 )`, with no error. With `ns=0` moved to the front, `by=Ann` is hidden. Someone who copies the example to remove private fields would publish them.

What I tried, where the first review didn't look:
- **Callers from before the ticket.** The tests and demos of c4d2c28 pass unchanged on today's package. 100,000 random streams, of which 43,120 failed, gave the same checksum of each push's output and error on both versions. Keeping, dropping and each of the three waits take as many instructions as before, to within 0.5%.
- **Other builds.** 20,000 random streams, with and without skipping, gave one checksum in optimized and development builds, and in libraries for JavaScript, WebAssembly and Python. They copied the rewriter in mid-stream, and had inside rules that keep a header's events and a node's ancestors.
- **Rewriters used together.** One fed into another, one copied in the middle of a wait and continued in three ways, one in each of two tasks, and one returned from `tasks.isolated` in the middle of a wait.
- **Odd input.** A record that lost its close, a second document after a whole one and after a cut one, a name that looks like a path, a boundary's name deeper in the header, and weights of 2^56. Names that are bytes, variants, tuples, records, NaN or `Frozen`, and values with no fields.
- **Memory.** With a `weigh` in bytes and a limit of 10 MB, a 3 GB record and 30 GB of records around the limit each peaked at 13 MB. So did three million rewriters that were abandoned with containers open, in a wait or after a failure. A million nested inside rules, each holding the one before's settings, were released with no stack overflow, whether closed or abandoned.

For the owner to decide. None of these breaks the spec, but each could hurt a user:
1. **If names can't be printed, no error has a message.** With `List<u8>` names, as a parser of bytes would give, an uncaught `:too_large` or `:unclosed` ends the program with just `error: Error`. The compiler warns of that, and refuses the example's `"{skip}"`. The path is still in the value. README.md gives the messages without saying that they need a name that's `Shown`.
2. **A report's path can point at the wrong record of the original file.** README.md suggests pushing one rewriter's output into another. If the first drops `junk` from `feed( junk( ) item( a=1 b=2 c=3 ) item( a=2 ) )`, the second, with a limit of 2, reports `/feed[0]/item[0]`, though that item is at position 1 in the file. Likewise, a rewriter that's used again after `finish` reports the next document's root as `/feed[1]`.
3. **`omit_empty` removes markers that were empty in the input.** With it, `page( ns=0 redirect( ) rev( t=x ) )` loses `redirect( )`, though the rule kept it. NOTES.md says so. The option can't be limited to containers that a drop emptied.
