# Reviews

## 2027-01-07, at a2fd149
**No bug found.**

What I tried, all from programs that import the package:
- 100,000 random streams against a new whole-tree model, comparing each call's output, reports and error. They mixed every action and wait, inside rules with settings taken from the buffer, `weigh`, `omit_empty`, skipping, limits from 0 to 2^56, all four push calls, stray closes and input that's cut short. None differed, over 27,801 skips and 21,929 failed streams.
- Seven other pairs of name and value types, including optional names and `none` as a leaf's value. All gave the same answers.
- Ten million logged skips (2 s, flat memory), each kind of wait nested 500,000 deep (0.5 s), a 1 MB name, and rules, boundary tests and `weigh` with 100,000 settings.
- Releases of README.md's first example and of demo/feed.stet, also with just `push` or just `push_reporting`. A name with a newline or an escape code is logged safely.
- Six slips planted in a copy: a first child's position, a wrapper's order, a capped weight, a leaf's value, a child's size and a lost thousandth report. `stet prove` passed none of them.

For the owner to decide. None of these breaks the spec, but each could hurt a user:
1. **The skipping example loses a chunk's log and output if that chunk fails.** In demo/feed.stet, add `item( price=9 ) ) )` to the second chunk. It ends with the stray close's error, and prints neither the skip of `/feed[0]/item[1]` nor the good item after it. The package did return both, but the example, which README.md shows too, leaves before it reads them.
2. **A job with no log can lose everything and still succeed.** With `skip_too_large` and plain `push`, let the rule wait for the branch of `feed` in demo/feed.stet. The output is empty, and `finish` succeeds. A caller can't even ask how many were skipped, and a later `push_reporting` doesn't tell.
3. **A record is skipped for a part that its rule would drop.** With a limit of 2, and a rule that waits for `item` and drops `blob`, `item( x=1 blob( x=1 ) )` is skipped whole. NOTES.md says so.
4. **Large settings are copied for each wait that's given them.** A rule that answers `:after_branch(f(_, _, set))`, with a Set of 100,000 names, took 3 s for 2,000 items, which would be 25 minutes for a million. With the Set in a `Frozen`, they took 1 ms. The copy is the rule's own work, but README.md shows this way to pass settings, and doesn't mention the cost.
5. **Nothing limits depth.** Ten million opens that never close held 482 MB under a limit of 2. Reports multiply that: `g( item( x=1 )`, repeated under a limit of 0 with reports on, took 0.4 s for 10,000 repeats and 9 s for 40,000. In one chunk, 5,000 repeats held 580 MB. This matters only for broken or hostile input.
6. **A name has to be copyable.** README.md says "any type that owns its data", but the compiler refuses a `unique type` as the name.
