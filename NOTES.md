# Notes

## Rules that must always hold
1. If my input is balanced, so is my output, unless I get an error because something outgrew the buffer limit. If my input isn't balanced, I'm told.
2. Each node gets what my rule decided for it, and nothing else is lost, added or reordered.
3. Each node is decided by the inside rule of its nearest ancestor that gave one, or else by the stream's own rule. An inside rule never reaches a node outside its container.
4. How I cut the input into chunks never changes the output, the reports or the error, nor what an example prints and logs, even if the input is bad.
5. I get each event as soon as it's certain. So a decision from the header comes out as the boundary begins, and the rest streams, whatever its size.
6. Only open ancestors, the inside rules that they gave, and undecided branches or headers are held, however long the document is, and never more events than the buffer limit. A decision from the header holds only the header, and nothing is held for reports that I don't ask for.
7. A branch or a header that outgrows the buffer limit gives me an error with its container's path, or is skipped if I chose that. One that fits is never refused or skipped.
8. A skipped container is left out just as if my rule had dropped it. The push that took it past the limit counts it, and reports it with its path if that push asks for reports, even if the container never closes. Nothing else is counted or reported.
9. The page example never writes a field that the page's header hides, and leaves out nothing else from a page that it keeps. A `page` inside an article is part of that article, whatever its `ns`.

## Other rules
- A rule sees only the first event of a first child: its name, and its value if it's a leaf.
- The input may have any number of nodes at its top level, including none. So may the output, since a drop or an unwrap is allowed there.
- Everything inside a buffered branch or header counts toward the limit, even an inner header's boundary, or a container that the rule will drop. Anywhere else, nothing inside a dropped container is buffered.
- A leaf never waits, so it's never too large, whatever it weighs.
