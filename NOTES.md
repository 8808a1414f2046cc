# Notes

## Open questions
1. Should the page example judge a `page` inside an article by its own `ns`? It doesn't, since rule 11 lets nothing but hidden fields go from an article. The inner page's header can hide more, so it has to fit in the limit.

## Rules that must always hold
1. If my input is balanced, so is my output, unless I get an error because something outgrew the buffer limit. If my input isn't balanced, I'm told.
2. Each node gets what my rule decided for it, and nothing else is lost, added or reordered. If I chose to skip what's too large, my output is just what it would be if my rule had dropped each such container.
3. How I cut the input into chunks never changes the output, the reports or the error.
4. I get each event as soon as it's certain.
5. Only open ancestors, the inside rules that they gave, and undecided branches or headers are held, however long the document is, and never more events than the buffer limit.
6. A branch or a header that outgrows the buffer limit gives me an error with its container's path, or is skipped if I chose that. One that fits is never refused or skipped.
7. A decision from the header holds only the header. It comes out as the boundary begins, and the rest streams, whatever its size.
8. Each node is decided by the inside rule of its nearest ancestor that gave one, or else by the stream's own rule. An inside rule never reaches a node outside its container.
9. If I ask for reports, each skipped container is reported once, with its path, by the push that took it past the limit, and no other container is. If I don't ask, nothing is held for them.
10. What an example prints and logs doesn't depend on how its input is cut into chunks, even if the input is bad.
11. The page example never writes a field that the page's header hides, and leaves out nothing else from a page that it keeps.
12. The count of skips is the number of reports that I'd have had if every push had asked for them.

## Other rules
- A rule sees only the first event of a first child or a boundary: its name, and its value if it's a leaf.
- With `omit_empty`, no container in the output is empty, even one that was empty in the input.
- Unless it skips what's too large, a stream can't go on after a branch or a header outgrows the limit. The output stops just before that container, with its ancestors still open.
- A container is skipped and reported as soon as it outgrows the limit, even if the input is then cut short before it closes.
- A skip that a plain `push` or `push_all` made is never reported, even by a later call that asks for reports.
- An event counts as 1 if `weigh` returns 0, so a limit in bytes needs a little room for such events.
- A boundary doesn't count toward the limit, unless the decision goes on to wait for the whole branch, or an enclosing branch or header is being buffered.
- A wait for the first child can't go on to wait for the header. A header's function can read the first child itself.
- A stream may have any number of nodes at its top level, including none.
- A drop or an unwrap at the top level is allowed, so the output may have no root, or several.
- Nothing inside a dropped container is shown to the rule or buffered, unless an enclosing branch or header is being buffered. There it counts toward the limit like any other input.
- A leaf never waits, so it's never too large, whatever it weighs.
- `finish` changes nothing, so a stream that it found unclosed can still be continued.
