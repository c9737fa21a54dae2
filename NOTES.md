# Notes

## What must always hold
1. Lines from different sources never end up in one trace.
2. Traces that differ only in addresses, times, a file after a name or the depth of a call that repeats itself share a group. This doesn't promise cycles of several calls.
3. Crashes with different calls, causes or kinds of error aren't lumped together. Calls or kinds are the same exactly when their names are, apart from addresses. That goes for calls that are named by their library too.
4. A trace that was cut short, by the pool's limit or anything else, is marked incomplete, and a whole one never is.
5. Every trace that begins is counted exactly once, and every group appears exactly once. With a window, that's every trace that begins inside it, and no other.
6. No log or list of known crashes, however damaged, crashes the command or sends control codes to my terminal.
7. A line takes time in proportion to its length, however many brackets, blanks or addresses it has.
8. Memory doesn't grow with the number of traces. Only with `--known` does it grow with the list, and with the distinct pairs of group and source.
9. The report and the exit code are the same for a file as for a pipe, and on any number of cores.
10. The list only gives verdicts, and changes no group, fingerprint, count or example. A group is passed as known only if its own fingerprint is listed as open, or with a number that it doesn't exceed.
11. A group's counts by source are exact, and add up to its count.
12. A window that holds every line changes nothing in the report. A trace that lies wholly outside one changes no group, example or verdict, except that its first line stops its source's open trace, which takes no more lines and is listed as incomplete. Otherwise the new trace's lines could finish the old one, against rules 3 and 4.
13. With `--known`, exit 0 means that no line inside the window has a first line's words without being read as a trace's line. A stray call, cause or closing line is read as a trace's line, though it belongs to no open trace.

Names and addresses are as README.md's rules find them. Rule 2 speaks of what follows the name so found, and rule 3 of that name.

## Other rules
- A source's ordinary output doesn't end its open trace, join it, or keep its slot alive.
- Only a first line starts a trace. A call, a cause or a closing line is skipped, and counted in the summary, if its source has no open trace in that style.
- A source's name is compared byte for byte, and can't be empty or contain `]`.
- In `#0 0x1 (a.so) 08:12` the name begins at the `(`, so it doesn't end there, and is the whole of `(a.so) 08:12`.
- The same calls in two styles are two crashes.
- Incomplete traces are grouped with each other by the lines that were read, whatever cut them short.
- Recursion is never folded across a cause. Cycles are folded as soon as they repeat, the shortest first.
- Whole crashes are listed first, then the commonest, then the one whose example begins earliest. The example is the first trace of its group to end.
- A file is read up to the size that it had at the start. If it's found to have become shorter, that's a log that can't be read.
- An example keeps the first three and last three calls under each error, the first two and last two lines that aren't calls, and 160 bytes of each line's text. Its source's name is shown whole. Tabs become two spaces, and other control characters and invalid bytes become U+FFFD.
- The list's `open` and `fixed` are in lower case only. A CR that no LF follows is part of its line, even at the end of the list, and so is a BOM anywhere but at the very start. A note or a comment can have any bytes.
- The list has to be named, so `--known -` is refused.
- An entry goes by the fingerprint alone. If a whole and an incomplete group ever share one, each is judged against that entry by its own count.
- Sources are counted and ordered by the bytes of their names, so two that are shown alike, with U+FFFD, are still two.
- A trace that a first line outside the window has stopped keeps its slot, so that its reason and its place as an example don't depend on that line. It's cut short by whichever comes first of its source's next trace inside the window, the pool's limit and the end of the log.
- If a trace begins outside the window, any of its lines that are inside are counted as outside any open trace.
- A line with no source has no time, however it begins. So a misplaced first line such as `07:00 eu-1 | !! Unhandled Fault` counts in every window.
- An empty line is a line with no source. So with `--known`, a log of only an LF, or only a BOM, exits with 2.
- Only spaces are taken off a TIME, so one with a tab is refused. A wrong window is refused before the list or the log is read.
