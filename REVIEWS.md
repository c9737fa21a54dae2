# Reviews

## 2027-01-07, at 8b52996
**No bug found.**

### What was tried
- A separate model, written from README.md and NOTES.md, gave the same report (fingerprints aside) for 15,000 small random logs and 90 of 300,000 or 1,100,000 lines. They had odd names, long times and sources, CRs, NULs, control codes and cut-off ends. Each ran as a file and as a pipe, with and without `--known`, under a random pool and window. The large ones also ran on fewer cores.
- Lines of 100 MB of brackets, blanks, addresses, time or source name; a trace of 9 million calls; 1.5 million traces at once; a million crashes against a million entries; and a 2 GB log. None took over 5 seconds.
- A log that's renamed, removed, appended to, truncated or overwritten while it's read. Links, named pipes, a pipe that stalls, input that's already partly read, closed or full streams, and wrong options.
- The same log twice, the report as a log, one trace inside another, and ordinary output that resembles a trace.

### Gaps for the owner to decide
Each was seen, and none is counted as a bug, since it follows the written rules or could fairly be wanted. Worst first.

**The nightly run can exit with 0, and so send no mail, when there's a new crash:**
1. The log isn't understood, or the window misses it. `--known /dev/null` gives 1 on demo/servers.log. It gives 0 on a gzipped copy, and 0 with `--since 2027-01-06 --until 2027-01-07`, as that log's times have no date. Only a `skipped` line shows it. Should a run in which no line has a source, or none is inside the window, exit with 2?
2. Two crashes share a fingerprint. With `!! Unhandled Out of memory` listed as open, `!! Unhandled Out of range` is `known`. The calls `Mask<0x10>::f` and `Mask<0x20>::f` are lumped too, as are `run(void (*)())::step` and `run(void (*)())::stop`.
3. The server dies before its closing line. `*** Fatal signal SIGSEGV` and its calls, with no `*** Core dumped`, is only `unsure`.
4. Logs that each begin with a BOM are joined by `cat`. A later log's first line then has no source, so a trace that begins there is skipped.

**A count or a label can mislead:**

5. A log that's overwritten in place during the run gives a report of the mixed bytes, with exit 0 and no warning. The counts change, and not just the examples that NOTES.md mentions.
6. A log that ends in the middle of a quill closing line, as in `Script stopped by Ques`, has a whole, `new` crash. This can happen to a log that's still being written.
7. If a source's trace loses its end and its next loses its first line, the two make one whole crash. A color code before `!! Unhandled` is enough to lose it.
8. A quill trace inside its source's cinder trace makes the cinder one incomplete, though all its lines are there.
9. NOTES.md's two open questions stand. With `--until 2`, a trace that begins at `1` and closes at `2` is whole, where the ticket passes over its closing line. With `--since 2`, a trace at time `1` between the lines of one at `2` from the same source makes that one incomplete, though the ticket says that it changes no group.
10. A trace whose first line has no time is counted on every night.

**One crash can split into several groups, each of them `new`:**

11. Ordinary output that has a call's form, such as an indented `at 08:12 the gate opened`, joins its source's open trace.
12. A file, a time or an address stays in the name: `Id::operator< (a.so) -> 08:12:01`, the kind `BadOp<: 08:12:01 -> 3`, `job@7f3a`, `f+0X4C`, a tab before `(a.cn:1)`, or a call with no name, as in `at (a.cn:1) 08:12:01`.
13. A cycle of nine calls splits at each depth, and `c a b a c a b` is apart from `c a b a c a b a b`.

**The list:**

14. If the list has no last LF, README.md's `sed … >> known.txt` joins the first new entry to the last line. After a note, as in `open GAME-41258c1c248e8501d47 open`, it's lost without warning, and that crash is `new` again.
15. `--known a --known b` uses only `b`, without warning.
