// With `--known`, a log that has no trace is refused if it couldn't be checked.
import server/scenarios { CommandResult }
import ./main { run }

pub const mostly_untagged =
  "crashes: the log wasn't checked, as more than half of its lines have no source\n"

pub const none_inside =
  "crashes: the log wasn't checked, as none of its times is inside the window\n"

const one_night = """
  08:10 [eu-west-1] !! Unhandled Fault: *** Fatal signal in a plugin
  08:10 [eu-west-1]   at Turret.aim (turret.cn:88)
  08:10 [eu-west-1] !! End of trace

  """

test "a log whose lines mostly have no source exits with 2" with scenarios {
  log = "[eu-1] started\neu-1 | !! Unhandled Fault: x\neu-1 | !! End of trace\n"
  expect run(log, known: "") == CommandResult { exit_code: 2, stderr: mostly_untagged }
}

test "a log that the window misses exits with 2" with scenarios {
  refused = CommandResult { exit_code: 2, stderr: none_inside }
  expect run("[eu-1] started\n{one_night}", "--since 2027-01-06", known: "") == refused
}

test "which logs with no trace exit with 2" with scenarios {
  (log, exit_code, stderr) = each(
    ("", 0, ""),
    ("\n", 2, mostly_untagged),
    ("x\n2 [a] hello\n", 0, ""),
    ("x\ny\n2 [a] hello\n", 2, mostly_untagged),
    ("x\ny\n1 [a] hello\n", 2, mostly_untagged),
    ("x\ny\n2 [a] !! Unhandled X\n", 0, ""),
    ("x\ny\n1 [a] !! Unhandled X\n", 2, mostly_untagged),
    ("[a] hello\n  [a] hello\n1 x\n", 0, ""),
    ("1 [a] hello\n2 x\n", 2, none_inside),
    ("1 [a] hello\n3 [a] hello\n[a] chat: !! Unhandled\n", 2, none_inside),
    ("1 [a] hello\n[a] !! Unhandled X\n", 0, ""),
  )
  result = run(log, "--since 2 --until 3", known: "")
  expect result.exit_code == exit_code and result.stderr == stderr
  expect result.stdout.is_empty() == (exit_code == 2)
  expect run(log, "--since 2 --until 3").exit_code == 0
}

test "a night of ordinary output passes" with scenarios {
  report = """
    4 lines: 0 distinct crashes in 0 whole traces, 0 incomplete traces
    skipped 3 trace lines outside the window
    0 back, 0 new, 0 worse, 0 unsure, 0 known, 0 not seen

    """
  log = "{one_night}08:11 [eu-1] player 9 joined\n"
  expect run(log, "--since 08:11", known: "") == CommandResult { stdout: report }
}
