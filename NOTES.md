# Notes

## Open questions
- **What does a rule see of a first child?** Its first event: its name, and its value if it's a leaf. Waiting for all of the child would buffer a branch that no rule asked to see whole.
- **Does a container that was already empty "end up empty"?** Yes. With `omit_empty`, no container in the output is empty, whatever the reason.
- **Can the stream go on after a branch outgrows the limit?** No, since that would mean guessing the rule's answer. The output stops just before that branch, with its ancestors still open. It's the one case where balanced input doesn't give balanced output, and it's always reported.
- **May an event weigh nothing?** No, it counts as 1 if `weigh` returns 0. Otherwise a branch of opens or empty values could fill memory with no error. So a limit in bytes needs a little room for those events.

## Rules that must always hold
1. If my input is balanced, so is my output. If it isn't, I'm told.
2. Each node gets what my rule decided for it, and nothing else is lost, added or reordered.
3. How I cut the input into chunks never changes the output or the error.
4. I get each event as soon as it's certain.
5. Only open ancestors and undecided branches are held, however long the document is, and never more events than the buffer limit.
6. A branch that outgrows the buffer limit gives me an error with its path, and one that fits never does.

## Other rules
- A stream may have any number of nodes at its top level, including none.
- A drop or an unwrap at the top level is allowed, so the output may have no root, or several.
- Nothing inside a dropped container is shown to the rule or buffered, unless an enclosing branch is being buffered. There it counts toward the limit like any other input.
- A leaf never waits, so it's never too large, whatever it weighs.
- `finish` changes nothing, so a stream that it found unclosed can still be continued.
