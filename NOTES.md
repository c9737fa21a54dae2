# Notes

## Open questions
SPEC.md is a brief, so these were decided here.

- **What does the shared log look like?** Each line is taken to be `TIME [SOURCE] TEXT`, written whole. If two servers could write into the middle of each other's lines, nothing here would notice.
- **Can a trace end without saying so?** Every style has a closing line. Without one, the last trace of a server that died would look just like one that was cut short.
- **Is the kind of error part of a crash?** Yes: `SIGSEGV` and `SIGABRT` under the same calls are two crashes. Messages, files and line numbers aren't part of it.
- **Which trace gives way when the pool is full?** The one that has waited longest for its next line, since its server is the likeliest to be gone.

## What must always hold
1. Lines from different sources never end up in one trace.
2. Traces that differ only in addresses, times or the depth of a self-repeating call share a group.
3. Crashes with different calls, causes or kinds of error aren't lumped together.
4. A trace that was cut short, by the pool's limit or anything else, is marked incomplete, and a whole one never is.
5. Every trace that begins is counted exactly once.
6. No log, however damaged, crashes the command or sends control codes to my terminal.
