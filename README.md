# Crash Trace Reassembler

When many servers write to one log, the lines of their crash traces get shuffled together. This command puts each trace back together, and groups the traces that are the same crash. It then lists the distinct crashes, each with a count and one shortened example.

It can also [tell you which crashes need attention](#which-crashes-need-attention), and [check just one night of a longer log](#checking-one-night-of-a-longer-log).

## What a log looks like
Here is the start of [demo/servers.log](demo/servers.log), in which the servers `eu-1` and `us-2` crash at the same moment:

    08:12:00.101 [eu-1] match 4411 started on Harbor
    08:12:00.340 [eu-1] !! Unhandled NullTarget: unit 17 has no target
    08:12:00.340 [us-2] *** Fatal signal SIGSEGV at 0x18
    08:12:00.341 [eu-1]   at Turret.aim (turret.cn:88)
    08:12:00.341 [us-2] #0 0x7f3a12c4 Octree::insert+0x4c (libphys.so)
    08:12:00.341 [us-2] #1 0x7f3a1388 Octree::insert+0x110 (libphys.so)
    08:12:00.341 [ap-3] player 9 joined
    08:12:00.342 [eu-1]   at World.tick (world.cn:210)
    08:12:00.342 [us-2] #2 0x7f3a1388 Octree::insert+0x110 (libphys.so)
    08:12:00.342 [eu-1] !! Caused by AssetMissing: turret_mk2.mesh
    08:12:00.342 [eu-1] autosave finished in 12 ms
    08:12:00.343 [us-2] #3 0x55d01f00 main+0x20 (server)
    08:12:00.343 [eu-1]   at Assets.load (assets.cn:31)
    08:12:00.343 [us-2] *** Core dumped
    08:12:00.344 [eu-1] !! End of trace

Each line is `TIME [SOURCE] TEXT`, where the *source* is the server that wrote it. The time is optional, and is made of digits, spaces and `-+:.,/TZ`. Lines with no source are counted and skipped.

A *trace* has a first line, then any calls and chained causes, and then a closing line. The command knows three styles of trace, whose lines have the forms below. KIND is a kind of error, and NAME is a call's name. Any other text is ordinary output, and is ignored.

| | cinder | basalt | quill |
|-|-|-|-|
| First line | `!! Unhandled KIND: …` | `*** Fatal signal KIND …` | `Script backtrace:` |
| A call | indented `at NAME (…)` | `#3 0x7f3a NAME (…)` | indented `> NAME, line …` |
| A chained cause | `!! Caused by KIND: …` | `*** While handling KIND …` | `Script raised KIND: …` |
| Closing line | `!! End of trace` | `*** Core dumped` | `Script stopped by KIND: …` |

## Listing a log's crashes
From the top of this project, build the command and give it a log:

    stet build -o tmp/crashes
    tmp/crashes demo/servers.log

That prints [demo/report.txt](demo/report.txt), which begins:

    28 lines: 3 distinct crashes in 4 whole traces, 1 incomplete trace

    crash f941eca295105f8f (basalt), seen 2 times
      example from [us-2], line 3, at 08:12:00.340:
        *** Fatal signal SIGSEGV at 0x18
        #0 0x7f3a12c4 Octree::insert+0x4c (libphys.so)  [3 times]
        #3 0x55d01f00 main+0x20 (server)
        *** Core dumped

    crash 58c1c248e8501d47 (cinder), seen 1 time
      example from [eu-1], line 2, at 08:12:00.340:
        !! Unhandled NullTarget: unit 17 has no target
          at Turret.aim (turret.cn:88)
          at World.tick (world.cn:210)
        !! Caused by AssetMissing: turret_mk2.mesh
          at Assets.load (assets.cn:31)
        !! End of trace

The 16 hex digits are the crash's *fingerprint*, and the traces that share one are a *group*. The first crash was seen twice, because a later trace differs from it only in its addresses, its times and the depth of its recursion. If you name no log, the command reads standard input.

The command follows up to 1,024 sources that are in the middle of a trace at once, each in a slot of its *pool*. `--pool` sets that number, up to 1,000,000. When one more begins, the trace that has waited longest for its next line is cut short and listed as `incomplete`, with the reason. So is a trace that's still open when its source begins another, or when the log ends.

| Exit code | Meaning |
|-|-|
| 0 | The report was printed. With `--known`, nothing in it needs attention. |
| 1 | With `--known`, a crash needs attention or a first line is misplaced. |
| 2 | An option is wrong or was given twice, or the log can't be read. With `--known`, it can also mean that the list is wrong or can't be read, or that the log wasn't checked. |
| 3 | The report can't be written. |
| 141 | The report's reader went away, as `head` does. No message is printed. |

## What you can rely on
The main steps are proved for any input. Lines from different sources never end up in one trace. Addresses, times and a call that repeats itself don't change a fingerprint. A trace that the pool cuts short is counted as incomplete.

It's only tested that those steps add up to the right report and exit code for a whole log. [How it's checked](#how-its-checked) lists both kinds of rule in full. The rules themselves don't suit every log, so read the [limits](#limits) before you trust a quiet night.

## Which crashes need attention
`--known FILE` checks the log against a list of the crashes that you know about:

    # filed in January
    f941eca295105f8f open GAME-412 octree overflow
    58c1c248e8501d47 fixed GAME-377
    47fb3a602fbfffb0 20 rare, so it can wait

An entry is a fingerprint (16 hex digits, in either case), a status and an optional note, divided by spaces or tabs. The status is `open`, `fixed`, or the most times that you'll put up with the crash (one to nine digits). Spaces and tabs around a line, a CR before its LF and a leading BOM are ignored, and so are lines that are then empty or begin with `#`. Any other line, a second entry for a fingerprint or a list that can't be read gives exit 2, before the log is read. The message names the first wrong line.

Each group gets a verdict, and the first three give exit 1:

| Verdict | The group is |
|-|-|
| `back` | listed as fixed |
| `new` | whole, and not listed |
| `worse` | seen more times than its number |
| `unsure` | incomplete, and not listed. Its fingerprint depends on where it was cut |
| `known` | listed as open, or seen no more times than its number |

The report goes in that order, and within a verdict, the groups that were seen on the most sources come first. With that list in known.txt, `tmp/crashes --known known.txt demo/servers.log` prints a report that begins:

    28 lines: 3 distinct crashes in 4 whole traces, 1 incomplete trace
    1 back, 0 new, 0 worse, 1 unsure, 2 known, 0 not seen

    back: crash 58c1c248e8501d47 (cinder), seen 1 time on 1 source, listed as fixed GAME-377
      from [eu-1] 1
      example from [eu-1], line 2, at 08:12:00.340:

`from` gives the three sources with the most traces in the group, and counts any others. A known group has only its first line. Last come the entries that are `not seen`: those that match no group, and aren't `fixed`.

To start a list from a report that was made without `--known`, take each of its whole crashes as open:

    tmp/crashes demo/servers.log > report.txt
    sed -n 's/^crash \([0-9a-f]*\) .*/\1 open/p' report.txt > known.txt

A nightly run can then stay quiet unless there's something to do:

    tmp/crashes --known known.txt night.log > tonight.txt
    case $? in
      0) ;;
      1) mail -s "Crashes need attention" "$USER" < tonight.txt ;;
      *) echo "The log wasn't checked" >&2; exit 1 ;;
    esac

Once you've filed the night's new crashes, this adds them to the list:

    sed -n 's/^new: crash \([0-9a-f]*\) .*/\1 open/p' tonight.txt >> known.txt

### Crashes that weren't read
A trace in a slightly different layout, such as `08:12 [ERROR] [eu-1] !! Unhandled Fault`, is ordinary output. So `--known` also looks for *misplaced first lines*: those that have no trace's form, yet have `!! Unhandled`, `*** Fatal signal` or `Script backtrace:` anywhere in them. Any such line gives exit 1, and the summary has this after its other skipped lines:

    skipped 2 misplaced first lines, starting at line 7

**Chat that quotes those words counts too,** and so does a line with no source. One whose time is outside the window doesn't. No other count, group or verdict changes.

If no trace was counted, whole or not, `--known` exits with 2 and prints no report in two cases, even if there are misplaced first lines:
- More than half of the lines have no source, as in a gzipped log.
- Otherwise, some lines have both a source and a time, and none of those is inside the window. That can happen if the log ends before the night begins, or if `--since` has a date and the log's times don't.

An empty log passes, and so does a night of ordinary output.

## Checking one night of a longer log
`--since TIME` and `--until TIME` give a window. They work alone or together, and with or without `--known`:

    tmp/crashes --known known.txt --since 2027-01-06 --until 2027-01-07 week.log

A line is inside the window if its time isn't before `--since`, and is before `--until`. Its time is what stands before its `[`, without the spaces around it. A line with no time is inside, and the log needn't be in order.

**TIME must be written as the log writes it, largest unit first.** Times are compared byte by byte, and one that's the start of another comes first. So `2027-01-07` is before `2027-01-07T00:00:00`, but `9:00` is after `10:00`. TIME loses the spaces around it too. If it's then empty or has a character that a line's time can't have, or if `--since` isn't before `--until`, the command exits with 2.

A trace goes by its first line, so one that crosses midnight is counted on the night that it began:
- One that begins inside is read to its end, even if that's outside. So give the log a little time to run on past `--until` before you check it.
- One that begins outside isn't counted, and takes no slot. If its source has a trace open, that one takes no more lines, and will be listed as `incomplete`.

Lines outside the window that have a trace's form, and aren't read as part of one, get their own count:

    skipped 1,204 trace lines outside the window

The summary's number of lines, its lines with no source, and examples' line numbers still go by the whole log.

## How traces are read and grouped
Each form in the table above is matched at the start of a line's text, in whole words, which are made of ASCII letters, digits and `_`. So `!! End of trace at 08:12` is a closing line, and `!! End of tracer rounds` and `!! End of trace_buffer reached` aren't.

The styles are rows of a table in src/styles.stet. A fingerprint covers the style and each KIND and NAME in order, without any addresses in them. A call that repeats straight away counts once. So does a cycle of up to eight calls, unless it overlaps another repeat. NOTES.md has the finer rules.

### Where a call's name ends
In a cinder or basalt call:
- The name ends at the first ` (` that is outside every pair of angle brackets and doesn't begin ` (anonymous namespace)`. If there's none, it ends with the line.
- Pairs are found from the start of the name to the end of the line. Each `>` closes the nearest `<` before it that's still open. A bracket with no partner, as in `operator<` or `operator->`, is an ordinary character.

So `Handler<void (), Audio::mix>::invoke` and `void (anonymous namespace)::load<Mesh>` are whole names. What follows a name is ignored, even if it has parentheses of its own.

A quill call's name ends at its first `, line `, or else with the line.

### Calls with no symbol
If a basalt call's name ends at a ` (`, and is `??` or nothing once its addresses are out, its library is its name. That runs from this `(` through the first `)`, or else to the line's end, and loses its addresses as any name does. So `?? (a.so+0x4c)` and `0x7f3a (a.so)` are both named `(a.so)`. Folding and `[2 times]` go by that name.

### Where a kind of error ends
In every line that has a KIND, in all three styles:
- The kind ends at the first space or tab that is outside every pair of angle brackets. If there's none, it ends with the line. Colons at its end are dropped.
- Pairs are found as for a call's name, from the start of the kind to the end of the line.

So `Result<int, IoError>` and `<host error>` are whole kinds.

### How addresses are taken out
One rule goes for calls and kinds, in all three styles, once the name's end has been found:
- An address is `0x` and hex digits, unless it follows an ASCII letter or a digit, as in `Grid10x10`. Addresses are found in the name as it's written.
- Each is taken out together with the one `+` or `@` just before it, if there is one, and any spaces and tabs before that.
- What's left is joined up. It then loses any spaces and tabs at its start, and any spaces, tabs and colons at its end.

Two names are the same exactly when what's left is the same, also when repeats are folded, and when an example marks a call `[2 times]`. So `lambda@0x7f3a.run` has the fingerprint of `lambda.run`, and `step +0x4c` that of `step`. Examples show lines as they were written.

## Limits
### A crash can pass `--known` with exit 0
- **An unlisted trace that's cut short is only `unsure`.** That happens if a server dies before its closing line. It also happens if only the pool cut the trace, though the log has all of it, and even if the whole crash is listed as fixed. If a report mentions the pool's limit, run again with a larger `--pool`.
- **A first line that has another line's form isn't misplaced.** `[eu-1]  > !! Unhandled Fault` has a quill call's form, so a log in that layout only shows trace lines outside any open trace.
- **A missed window can go unnoticed.** One time that happens to compare as inside is enough to pass, as `21:00` does with `--since 2027-01-06` and no `--until`.
- **One entry covers every crash that shares its group,** as those below do.

### Different crashes can share a group
- **A cinder or basalt name can end too early.** That happens at a ` (` of its own outside brackets, as in `run(void (*)())::step`, or after an operator's `>` has closed a template's `<`, as in `Bind<&Ptr::operator->, void (int)>::call`.
- **A quill name ends at its first `, line `.** So `> draw(canvas, line a), line 3` and `> draw(canvas, line b), line 9` are one call.
- **A kind can end too early.** `Out of memory` and `Out of range` are one kind, `Out`, since the line can't tell such a kind from its message. An operator's `>` can close a template's `<` here too.
- **A hex constant is taken for an address,** so `Mask<0x10>` and `Mask<0x20>` are one name.
- **Calls with no symbol are all the same within one library.** So are those in libraries that differ only after a `)` of their own, as in `(Games (x86)/a.so)`.
- **A line that nearly has a form is dropped unseen.** `!! Caused by: Disk`, `#1 g (a.so)` and `#3 0x55` are ordinary output. They aren't counted as skipped, and their trace is still called whole.
- **A fingerprint is a 64-bit hash that isn't cryptographic.** Two crashes could collide, by a very small chance or by design, as when a call has the name of a row in the table of forms, such as `cinder_cause`.

### One crash can split into several groups
- **Ordinary output that has a call's form joins its source's open trace** in that style, as an indented `at 08:12 the gate opened` does.
- **A name or a kind can end too late,** and take in a file, a time or a message. That happens when a `<` with no partner in it finds one after it, as in `Id::operator< (a.so) -> 08:12:01` or `BadOp<: 08:12:01 -> 3`. It also happens if a call has a tab before its `(`, or has no name, as in `at (a.cn:1) 08:12:01`.
- **An address that's written another way stays in the name,** as in `node0x7f3a`, `job@7f3a` or `f+0X4C`.
- **Only one sign goes with an address.** `operator++0x4c` is `operator+`, and `operator+++0x4c` is `operator++`. A sign that stands apart stays, so `step + 0x4c` is `step +`, and not `step`.
- **What's left of a name isn't searched again.** `0@0x1x5` leaves `0x5`, which is kept, though a name that's written as `0x5` leaves nothing.
- **Some cycles aren't folded.** One of more than eight calls splits a group at every depth. A shorter one can if it overlaps another repeat: `c a b a c a b` isn't grouped with `c a b a c a b a b`, which is folded to `c a b`.

### A trace can be misread
- **Each line is taken to be written whole.** Nothing notices if two servers write into the middle of each other's lines. A log that's still being written, and is cut off in `Script stopped by Ques`, has a whole trace of the kind `Ques`.
- **Two damaged traces can become one.** If a source's trace loses its closing line and its next loses its first line, they make one whole crash. A color code before `!! Unhandled` is enough to lose that line, though `--known` then counts it as misplaced.
- **Traces can't nest.** A quill trace inside its source's cinder trace makes the cinder one incomplete, though all its lines are there.
- **Stray bytes at the start of a line take its source away.** Logs that are joined by `cat` can have a BOM there, and one that was rotated by truncating can have NULs. A trace that begins on that line is skipped, and `--known` counts the line as misplaced.
- **A trace whose first line has no time is counted in every window,** and so on every night.

### Files and memory
- **Appending to a list with no last LF can lose an entry.** `>> known.txt` joins the first new entry to the last line. If that has a note or is a comment, the entry is lost without warning, and its crash is `new` again.
- **An old list may not match crashes that have calls with no symbol,** since earlier versions left the library out of their fingerprints. They're `new` until you list them again, even if they were `fixed`, and an old entry that isn't `fixed` is `not seen`.
- **A file that's overwritten during the run can change counts as well as examples.** The report is then of a mix of the old bytes and the new, with no warning.
- **Many open traces take a lot of memory, most of all from a pipe.** A million with 30 calls each take 0.7 to 0.8 GB as a file. A pipe can't be read twice, so the lines that examples may need are kept too. The same traces then take 1.7 GB if their lines are short. Other logs have taken 2.6 GB, and 4.5 GB with calls of about 160 bytes.

## Size and speed
A file of 8 MB or more is read in parts, on all cores, whether it's named or given by `< file`. Only the lines of examples are read twice. A pipe is read in order. The report is the same either way.

These times are for 3 GB from 1,000 sources, already in the system's cache, on four cores with AVX-512. The machine was noisy, and with only AVX2 a file takes about a quarter longer. `bench/make_log.py 3000 50` writes the second log.

| Lines in traces | File | File, on one core | Pipe |
|-|-|-|-|
| 3% | 0.3 s, 8 MB | 0.9 s, 4 MB | 2.0 s, 10 MB |
| 50% | 0.7 s, 13 MB | 2.0 s, 5 MB | 3.0 s, 14 MB |

Reading the file and doing nothing with it takes 0.14 s, and the pipe 2 s. If nearly every source is in the middle of a trace at once, a file takes about 17 MB.

A part is up to 512 MB. It's read again, on one core, if the pool could have filled there, as when more sources write traces in it than the pool has slots. So for a log with more than 1,024 sources, a larger `--pool` is also faster. A part is read again too if it has over 262,144 trace lines from before their sources' first traces in it.

Without `--known`, memory grows only with the pool, the longest line, the number of distinct crashes and the number of cores, each of which has a pool of its own. `STET_CORES=1` keeps it to one. A million distinct crashes take about 700 MB, and a million open traces [can take several GB](#files-and-memory).

With `--known` and 100,000 entries, the second log above takes 25 to 40% longer, and about 40 MB as a file or 25 MB as a pipe. About half of the extra time goes on looking for misplaced first lines, which adds about a quarter to the first log's. The rest is for each trace, so it shows more if traces are short. A log of nothing but three-line traces, spread evenly over 300,000 pairs of group and source, takes up to about three times as long, and up to 190 MB on four cores. Memory then also grows with the list, and with those pairs, which each part of a file counts for itself. It doesn't grow with the number of traces.

With a window, the whole log is still read. The second log above takes up to about 15% longer, in the same memory. With `--known` too, each line's time is looked at until one is inside, which adds up to about 15% more.

If every basalt call has no symbol, and an address in its library, the second log takes about 40% longer.

## How it's checked
Some rules are proved for any bytes, and the rest are tested. The proofs cover single steps: reading a block of whole lines, adding a line to a trace, counting a trace and joining a file's parts. That these steps make the right report for a whole log is only tested. src/meaning.stet says what a line means to the proofs.

### What is proved
- **Reading lines.** The scanner finds every line of a block that has a trace's form, once and in order, with its source, its form and its name's hash. No form ends in the middle of a word. No block can crash the scanner or keep it going for ever.
- **Names.** A kind of error, and a cinder or basalt call's name, end where the rules above say, and a basalt call with no symbol is named by its library. A kind is never cut off inside a pair of angle brackets, and has no space or tab outside one.
- **Sources.** All of a trace's lines are from one source, and no source has two slots. A trace's fingerprint and example are made from its own lines alone, so nothing is left over from the last trace in its slot.
- **Addresses and times.** A fingerprint takes only each line's form, and its name without addresses. It never takes the line's time or what follows the name. Changing an address's digits doesn't change it. Nor does taking an address out, with its sign and blanks, unless a `0` and an `x` then meet.
- **Recursion.** A call that repeats the one just before it doesn't change the fingerprint. A cycle of up to eight calls loses its second turn as soon as that's complete. The only calls ever dropped are a copy of those kept just before them. A cycle's depth can still split a group, as described above.
- **Different crashes.** If two traces differ, after folding, in just one name's hash, their fingerprints differ.
- **Whole and incomplete.** A trace is counted as whole exactly when a closing line has been added to it. No group mixes whole and incomplete traces. A trace only loses its slot to another source when every slot is in use, and is then counted as cut short by the pool's limit.
- **Counting.** Each first line inside the window makes exactly one trace, and no other line makes or removes one. Counting a trace adds one to the group for its fingerprint, and to no other. The groups that go to the report add up to the number of traces.
- **The window.** A time is inside it exactly as the rule above says. Where two windows meet, no time falls into both or between them, though a line with no time is in both.
- **The window's edge.** A call, a cause or a closing line that reaches its source's open trace, in the same style, is added whatever its time, unless the trace has been stopped. A first line outside the window stops it, and a stopped trace takes no line. A line that's passed over changes no group, frees no slot and adds to no trace.
- **A file's parts.** On any number of cores, each byte is in exactly one part. When a part is joined, the pool has room, and the counts of lines and of each group add up. Each trace that's still open keeps its source, its lines and its place in the pool's order.
- **Counts by source.** With `--known`, counting a trace adds one for its own source in its own group, and for no other. The counts from a file's parts add up. A group's counts by source add up to its count, and each that goes to the report is the one for that group and source.
- **Verdicts.** Checking against the list gives every group exactly once, unchanged. A group is known only if its own fingerprint is listed as open, or with a number that it doesn't exceed. It needs attention exactly if it's whole and not listed, is listed as fixed, or exceeds its number.
- **Misplaced first lines.** In a block that's searched for them, each is counted once, and no other line is. The counts from a file's parts add up.
- **A missed window.** A block that's searched for times is found to have none, only ones outside the window, or one inside it, exactly as its lines with a source do. Joining parts loses none of that.
- **The report** is made of pieces that have no ASCII control code but LF.

The proofs assume that the libraries are right, and that work on several cores has a plain loop's result. Apart from the scanner's, they're about runs that don't crash.

### What is only tested
These are tested by examples, against a plain version and a plain model on random logs, and on logs of millions of lines:
- That the lines' forms, and the characters that a time can have, are the ones on this page. The proofs take both from the code.
- That the options are read correctly, and that every part of the log is read with the window and the pool that you gave.
- That a file or a pipe is cut into blocks with no line lost or repeated, and that a file's parts begin where lines do.
- That each call, cause, closing line and first line outside the window gets from the scanner to its source's trace, once and in order, even across a file's parts.
- That a whole trace is never marked incomplete: nothing cuts a trace short or stops it but what this page says. Also that a stopped trace stays stopped, and which trace a full pool cuts short.
- That with `--known` every block is searched for misplaced first lines, and for times if there's a window. Also the first such line's number, that any gives exit 1, and which logs give exit 2.
- That calls with no symbol share a group exactly when their libraries do.
- That the report and the exit code are the same for a file as for a pipe, however it's divided, on 1 to 4 and 16 cores, and whichever core finishes first.
- The numbers of lines, and the summary's counts of them.
- That a window which holds every line changes nothing, and that traces wholly outside one change no group or example, apart from stopping an open trace.
- That nights which meet share out the log's traces, each in the group that it has with no window. This needs a slot for every source and a time on every first line.
- That different names get different hashes, and that the hash is XXH64.
- That a line with millions of brackets, blanks or addresses is read quickly, and so are sources whose names were chosen to collide in the pool.
- That a failed read of a file is an error, and never gives a wrong report.
- That a log has the same groups, fingerprints and examples with `--known` as without.
- Reading the list's entries, which line is named if one is wrong, and which are not seen.
- Whether a group that needs attention is called back, new or worse, that one which the list allows is called known and not unsure, and the exit code.
- A group's number of sources, and which three are shown.
- The report's wording and order, and that each group keeps its own fingerprint and count when they're sorted.
- Which lines an example shows, and finding their bytes in the log again.
- That the command prints only the report's pieces, and that they have no control codes outside ASCII.
- That damaged logs and lists don't crash the rest of the program.

A block's bounds, the counters and the indexes outside the scanner and the pool are checked at run time.
