# Reviews

## 2027-01-07, at 8b52996
**No bug found.**

### What was tried
- A separate model, written from README.md and NOTES.md, gave the same report (fingerprints aside) for 15,000 small random logs and 90 of 300,000 or 1,100,000 lines. They had odd names, long times and sources, CRs, NULs, control codes and cut-off ends. Each ran as a file and as a pipe, with and without `--known`, under a random pool and window. The large ones also ran on fewer cores.
- Lines of 100 MB of brackets, blanks, addresses, time or source name; a trace of 9 million calls; 1.5 million traces at once; a million crashes against a million entries; and a 2 GB log. None took over 5 seconds.
- A log that's renamed, removed, appended to, truncated or overwritten while it's read. Links, named pipes, a pipe that stalls, input that's already partly read, closed or full streams, and wrong options.
- The same log twice, the report as a log, one trace inside another, and ordinary output that resembles a trace.

### Gaps for the owner to decide
Each was seen, and none is counted as a bug, since it follows the written rules or could fairly be wanted. Worst first.

**The nightly run can exit with 0, and so send no mail, when there's a new crash:**
1. The log isn't understood, or the window misses it. `--known /dev/null` gives 1 on demo/servers.log. It gives 0 on a gzipped copy, and 0 with `--since 2027-01-06 --until 2027-01-07`, as that log's times have no date. Only a `skipped` line shows it. Should a run in which no line has a source, or none is inside the window, exit with 2?
2. Two crashes share a fingerprint. With `!! Unhandled Out of memory` listed as open, `!! Unhandled Out of range` is `known`. The calls `Mask<0x10>::f` and `Mask<0x20>::f` are lumped too, as are `run(void (*)())::step` and `run(void (*)())::stop`.
3. The server dies before its closing line. `*** Fatal signal SIGSEGV` and its calls, with no `*** Core dumped`, is only `unsure`.
4. Logs that each begin with a BOM are joined by `cat`. A later log's first line then has no source, so a trace that begins there is skipped.

**A count or a label can mislead:**

5. A log that's overwritten in place during the run gives a report of the mixed bytes, with exit 0 and no warning. The counts change, and not just the examples that NOTES.md mentions.
6. A log that ends in the middle of a quill closing line, as in `Script stopped by Ques`, has a whole, `new` crash. This can happen to a log that's still being written.
7. If a source's trace loses its end and its next loses its first line, the two make one whole crash. A color code before `!! Unhandled` is enough to lose it.
8. A quill trace inside its source's cinder trace makes the cinder one incomplete, though all its lines are there.
9. NOTES.md's two open questions stand. With `--until 2`, a trace that begins at `1` and closes at `2` is whole, where the ticket passes over its closing line. With `--since 2`, a trace at time `1` between the lines of one at `2` from the same source makes that one incomplete, though the ticket says that it changes no group.
10. A trace whose first line has no time is counted on every night.

**One crash can split into several groups, each of them `new`:**

11. Ordinary output that has a call's form, such as an indented `at 08:12 the gate opened`, joins its source's open trace.
12. A file, a time or an address stays in the name: `Id::operator< (a.so) -> 08:12:01`, the kind `BadOp<: 08:12:01 -> 3`, `job@7f3a`, `f+0X4C`, a tab before `(a.cn:1)`, or a call with no name, as in `at (a.cn:1) 08:12:01`.
13. A cycle of nine calls splits at each depth, and `c a b a c a b` is apart from `c a b a c a b a b`.

**The list:**

14. If the list has no last LF, README.md's `sed … >> known.txt` joins the first new entry to the last line. After a note, as in `open GAME-41258c1c248e8501d47 open`, it's lost without warning, and that crash is `new` again.
15. `--known a --known b` uses only `b`, without warning.

## 2027-01-07, at 9e9a6b3
**No bug found.** The code is the same as for the review above, so this one looked elsewhere.

### What was tried
- The fingerprints themselves, which a list depends on. A second model, with its own XXH64, gave the same fingerprints, counts, order and examples' line numbers on 3,200 random logs, each as a file and as a pipe. Names, blanks, addresses, times and sources had lengths on both sides of the vector code's limits. Of those logs, 600 had 16 MB lines that put a part's edge every few trace lines, 16 had 500,000 lines, and 100 ran under valgrind, which hides AVX-512.
- Logs that begin with 1, 3 and 5 GB of NULs, as after a rotation by truncating. A billion empty lines, a trace with ten million causes, a new source for each of three million traces, long source names, and a million deep traces at once. None took over 10 seconds.
- A pipe that gives one byte at a time, with a BOM and CR LFs. Non-blocking pipes, a terminal, a socket that's reset, signals, and low limits on memory, stack, open files and file size. A run that failed never exited with 0 or 1.
- Paths that aren't UTF-8 or go through a link and `..`, `<(…)` for the log and the list, the report appended to its own log, odd numbers in the list, and control codes outside ASCII.
- Logs whose layout is nearly the documented one, and calls with no symbol.

### More gaps for the owner to decide
Each was seen, and none is counted as a bug. The 15 above stand. Worst first.

**The nightly run can exit with 0, and so send no mail, when a crash needs attention:**

16. The log's layout is slightly different, and unlike in gap 1, **not even a `skipped` line shows it.** With `--known /dev/null`, demo/servers.log gives `0 distinct crashes` and exit 0 if its lines are written as `[08:12:00.340] [eu-1] …`, `08:12:00.340 [ERROR] [eu-1] …`, `[eu-1] 08:12:00.340 …` or `08:12:00.340 [eu-1]: …`. Each line then has a source and is ordinary output, so the check that gap 1 suggests wouldn't catch this. A tab or a second space after `]`, as when sources are padded to one width, also loses every trace of that source, with only its indented calls counted as skipped.
17. Calls with no symbol are all one call, since the library isn't part of a name. With a SIGSEGV in `#0 0x1 ?? (libphys.so)` and `#1 0x2 ?? (server)` listed as open, one in `#0 0x1 ?? (libaudio.so)` is `known`. The first one's example shows `?? (libphys.so)  [2 times]`. Calls that have an address in place of a name are lumped in the same way. So one entry can hide every such crash of a stripped build.
18. The pool fills. With the demo's cinder crash listed as fixed and its other two as open, the run exits with 1. With `--pool 1` it exits with 0, as that crash is only `unsure`. Unlike in gap 3, the log has the whole trace. Should a trace that the pool's limit cut short need attention?
19. A line that nearly has a form is dropped from a trace that's still called whole, and isn't counted as skipped. Two traces that differ only in `!! Caused by: Disk` and `!! Caused by: Net` are one crash, whose example has no cause. `#1 g (a.so)` and `#3 0x55` are dropped too.
20. A quill call's name ends at its first `, line `, which README.md doesn't list among the limits. So `> draw(canvas, line a), line 3` and `> draw(canvas, line b), line 9` are lumped.
21. NULs at the start of a log, as after a rotation by truncating, take its first line's source away. A trace that begins there is skipped, as in gap 4.

**Smaller:**

22. `_` ends a word, so `!! End of trace_buffer reached` closes a trace as whole, and its later calls are skipped.
23. README.md gives about 700 MB for a million open traces. With 30 calls each, they took 780 MB as a file, but 2.6 GB as a pipe.

## The owner's answers, 2027-01-07
Gaps 1, 15, 16, 17 and 22 were mended, as README.md now describes. Gap 9's two decisions stand. The others stay as limits.
