// With `--known`, a first line that wasn't read as one needs attention.
import server/scenarios { CommandResult }
import ./main { run }

test "misplaced first lines are counted, and need attention" with scenarios {
  log = """
    07:59 [eu-1] chat: Script backtrace: again
    08:10 [eu-west-1] !! Unhandled Fault: *** Fatal signal in a plugin
    08:10 [eu-west-1]   at Turret.aim (turret.cn:88)
    08:10 [eu-west-1] !! End of trace
    08:12 [ERROR] [eu-1] !! Unhandled Fault
    08:13 [us-2]      *** Fatal signal SIGSEGV
    08:13 [us-2]      *** Core dumped
    ap-3 | Script backtrace: !! Unhandled
    [07:00] [ap-3] Script backtrace:
    08:14 [ap-3] !! unhandled, Fatal signal

    """
  report = """
    10 lines: 1 distinct crash in 1 whole trace, 0 incomplete traces
    skipped 1 line with no source
    skipped 4 misplaced first lines, starting at line 5
    0 back, 0 new, 0 worse, 0 unsure, 1 known, 0 not seen

    known: crash d29912973b06d46b (cinder), seen 1 time on 1 source, listed as open

    """
  expected = CommandResult { exit_code: 1, stdout: report }
  expect run(log, "--since 08:00", known: "d29912973b06d46b open\n") == expected
}

test "one misplaced first line is enough, in a log with no trace" with scenarios {
  log = "server started\n08:12 [eu-1]: !! Unhandled Fault: x\n"
  report = """
    2 lines: 0 distinct crashes in 0 whole traces, 0 incomplete traces
    skipped 1 line with no source
    skipped 1 misplaced first line, starting at line 2
    0 back, 0 new, 0 worse, 0 unsure, 0 known, 0 not seen

    """
  expect run(log, known: "") == CommandResult { exit_code: 1, stdout: report }
}

test "the first misplaced line's number is written as in examples" with scenarios {
  log = "[a] hello\n".repeat(1200) + "[a] chat: Script backtrace:\n".repeat(1100)
  report = """
    2,300 lines: 0 distinct crashes in 0 whole traces, 0 incomplete traces
    skipped 1,100 misplaced first lines, starting at line 1201
    0 back, 0 new, 0 worse, 0 unsure, 0 known, 0 not seen

    """
  expect run(log, known: "") == CommandResult { exit_code: 1, stdout: report }
}

// It's either read, and is new, or is misplaced.
test "a crash doesn't pass the check, however its lines are laid out" with scenarios {
  front = each("", "08:12 ", "[08:12] ", "\u{0}") + each("[a]", "a |", "[]")
  layout = front + each("", " ", "  ", "\t", ": ", " \u{1b}[31m")
  (first, last) = each(
    ("!! Unhandled Fault", "!! End of trace"),
    ("*** Fatal signal SIGSEGV", "*** Core dumped"),
    ("Script backtrace:", "Script stopped by Nil"),
  )
  log = "[b] started\n[b] ready\n{layout}{first}\n{layout}{last}\n"
  expect run(log, known: "").exit_code == 1
}

test "a stray call that has a first line's words isn't a misplaced first line" with scenarios {
  log = """
    server started
    [eu-1]  > !! Unhandled Fault

    [eu-1]  > !! End of trace

    """
  report = """
    4 lines: 0 distinct crashes in 0 whole traces, 0 incomplete traces
    skipped 2 lines with no source
    skipped 2 trace lines outside any open trace
    0 back, 0 new, 0 worse, 0 unsure, 0 known, 0 not seen

    """
  expect run(log, known: "") == CommandResult { stdout: report }
}
