# Notes

## Open questions
SPEC.md is a brief, so these were decided here.

- **What does the shared log look like?** Each line is taken to be `TIME [SOURCE] TEXT`, written whole. If two servers could write into the middle of each other's lines, nothing here would notice.
- **Can a trace end without saying so?** Every style has a closing line. Without one, the last trace of a server that died would look just like one that was cut short.
- **Is the kind of error part of a crash?** Yes: `SIGSEGV` and `SIGABRT` under the same calls are two crashes. Messages, files and line numbers aren't part of it.
- **Which trace gives way when the pool is full?** The one that has waited longest for its next line, since its server is the likeliest to be gone.

## What must always hold
1. Lines from different sources never end up in one trace.
2. Traces that differ only in addresses, times or the depth of a self-repeating call share a group.
3. Crashes with different calls, causes or kinds of error aren't lumped together.
4. A trace that was cut short, by the pool's limit or anything else, is marked incomplete, and a whole one never is.
5. Every trace that begins is counted exactly once.
6. No log, however damaged, crashes the command or sends control codes to my terminal.

## Other rules
- A source's ordinary output doesn't end its open trace, join it, or keep its slot alive.
- Only a first line starts a trace. A call, a cause or a closing line is skipped, and counted in the summary, if its source has no open trace in that style.
- A source's name is compared byte for byte, and can't be empty or contain `]`.
- The same calls in two styles are two crashes.
- Incomplete traces are grouped with each other by the lines that were read, whatever cut them short.
- An address is `0x` and hex digits, with any `+` or `@` before them. One that follows a letter or a digit, as in `Grid10x10`, is part of the name.
- Recursion is never folded across a cause. Cycles are folded as soon as they repeat, so one whose calls also come just before it can, rarely, split by depth. A single call that repeats never does.
- Groups are told apart by a 64-bit hash that isn't cryptographic. Two crashes could collide, by a very small chance or by design.
- Whole crashes are listed first, then the commonest, then the one whose example begins earliest. The example is the first trace of its group to end.
- An example keeps the first three and last three calls under each error, the first two and last two lines that aren't calls, and 160 bytes of each line. Tabs become two spaces, and other control characters and invalid bytes become U+FFFD.
