// These tests run the real main on a simulated machine, to try its options, its input and its
// output. Each other subject has a file main_SUBJECT.tests, which uses the helpers here.
import server/scenarios { CommandResult, run_command, start_command }
import ./plain

const sample = """
  08:00:01 [eu-1] !! Unhandled NullTarget: unit 4411
  08:00:01 [us-2] *** Fatal signal SIGSEGV at 0x18
  08:00:01 [us-2] #0 0x7f3a Body::step+0x4c (libphys.so)
  log rotated
  08:00:02 [eu-1]   at Turret.aim (turret.cn:88)
  08:00:02 [eu-1] !! End of trace
  08:00:02 [us-2] *** Core dumped
  """

const demo_log: [u8] = embed "../demo/servers.log"
const demo_report: [u8] = embed "../demo/report.txt"

// Plays a scene on a machine that has these files, each of which is a name and its contents.
fn with_files(files: [(Str, [u8])], scene: fn()) {
  scenarios.run(main, autostart: false, files: files, scene)
}

// Runs the command on a log, as a file and as standard input, and expects the same result of both.
// With `known`, it checks the log against that list.
pub fn run(log: [u8], options: Str = "", known: [u8]? = none) -> CommandResult {
  arguments: Text = if known is none { options } else { "{options} --known known.txt" }
  var result = CommandResult {}
  with_files([("log", log), ("known.txt", known else [])], () => {
    result = run_command("{arguments} log")
    expect run_command(arguments, input: log) == result
  })

  result
}

// A cinder trace with one call, and no closing line.
pub fn unfinished(source: Str, call: Str) -> Text {
  "[{source}] !! Unhandled Fault: x\n[{source}]   at {call} (game.cn:8)\n"
}

// A whole trace from each of the sources in turn.
pub fn crashes(sources: Str, call: Str) -> Text {
  sources.words().map(source => unfinished(source, call) + "[{source}] !! End of trace\n").join("")
}

test "a log is read from a file or from standard input" with scenarios {
  expected = """
    7 lines: 2 distinct crashes in 2 whole traces, 0 incomplete traces
    skipped 1 line with no source

    crash 5049f3367dfe7551 (cinder), seen 1 time
      example from [eu-1], line 1, at 08:00:01:
        !! Unhandled NullTarget: unit 4411
          at Turret.aim (turret.cn:88)
        !! End of trace

    crash 8fb5066592b1a77e (basalt), seen 1 time
      example from [us-2], line 2, at 08:00:01:
        *** Fatal signal SIGSEGV at 0x18
        #0 0x7f3a Body::step+0x4c (libphys.so)
        *** Core dumped

    """
  expect run(sample) == CommandResult { stdout: expected }
  with_files([], () => {
    expect run_command("-", input: sample.replace("\n", "\r\n"))
      == CommandResult { stdout: expected }
  })
}

test "the demo's report is as shown" with scenarios {
  expect run(demo_log) == CommandResult { stdout: demo_report.utf8_lossy() }
}

test "a trace that the pool cuts short is marked incomplete" with scenarios {
  expected = """
    7 lines: 1 distinct crash in 1 whole trace, 1 incomplete trace
    skipped 1 line with no source
    skipped 2 trace lines outside any open trace

    crash 8fb5066592b1a77e (basalt), seen 1 time
      example from [us-2], line 2, at 08:00:01:
        *** Fatal signal SIGSEGV at 0x18
        #0 0x7f3a Body::step+0x4c (libphys.so)
        *** Core dumped

    incomplete 63d742676131918e (cinder), seen 1 time
      1 cut short by the pool's limit
      example from [eu-1], line 1, at 08:00:01:
        !! Unhandled NullTarget: unit 4411

    """
  expect run(sample, "--pool 1") == CommandResult { stdout: expected }
}

test "an empty log has no crashes" with scenarios {
  expected = "0 lines: 0 distinct crashes in 0 whole traces, 0 incomplete traces\n"
  expect run("") == CommandResult { stdout: expected }
}

test "a log can begin and end in any way" with scenarios {
  log = each("", "\u{feff}")
    + each("", "\u{feff}", "[a] !! Unhandled X")
    + each("", "\r", "\n", "\r\n")
  expect run(log) == CommandResult { stdout: plain.report(log, 1) }
}

test "an example is made safe to show, and a long line is cut between characters" with scenarios {
  long = "x".repeat(140)
  log = """
    \u{feff}08:12 [a\u{1b}] !! Unhandled Fault: \u{1b}[2J\r
    08:12 [a\u{1b}] \tat f (game.cn:8)\r
    08:12 [a\u{1b}] !! Caused by Disk: {long}é and more\r
    08:12 [a\u{1b}] !! End of trace
    """
  report = """
    4 lines: 1 distinct crash in 1 whole trace, 0 incomplete traces

    crash 7474d31c7f570ec4 (cinder), seen 1 time
      example from [a\u{fffd}], line 1, at 08:12:
        !! Unhandled Fault: \u{fffd}[2J
          at f (game.cn:8)
        !! Caused by Disk: {long}...
        !! End of trace

    """
  with_files([], () => {
    expect run_command("-", input: log) == CommandResult { stdout: report }
  })
}

test "a wrong command line or a missing log exits with 2" with scenarios {
  with_files([("log", sample)], () => {
    expect run_command("x")
      == CommandResult { exit_code: 2, stderr: "crashes: \"x\": no such file or folder\n" }
    expect run_command("--pool 0 log").exit_code == 2
    expect run_command("--pool 1000001 log").exit_code == 2
    expect run_command("--help").stdout.contains("--pool")
  })
}

test "an option that's given twice exits with 2, and is named" with scenarios {
  (options, name) = each(
    ("--known fixed --known open", "--known"),
    ("--known open log --known=open", "--known"),
    ("--since 1 --since 2", "--since"),
    ("--until 1 --since 0 --until 1", "--until"),
    ("--pool 1 --pool 2", "--pool"),
    ("-p 1 --pool 2", "--pool"),
    ("--pool 1 -p2", "--pool"),
    ("-p 1 -p 1", "--pool"),
  )
  (fixed, open) = ("d29912973b06d46b fixed\n", "d29912973b06d46b open\n")
  with_files([("log", sample), ("fixed", fixed), ("open", open)], () => {
    refused = run_command(options, input: crashes("a", "Turret.aim"))
    expect refused.exit_code == 2 and refused.stdout == ""
    expect refused.stderr.starts_with("crashes: {name} was given twice")
  })
}

test "the list is read before the log, and either can be unreadable" with scenarios {
  missing = CommandResult { exit_code: 2, stderr: "crashes: \"x\": no such file or folder\n" }
  with_files([("empty", ""), ("wrong", "?")], () => {
    expect run_command("--known x y") == missing
    expect run_command("--known empty x") == missing
    expect run_command("--known wrong x").stderr.contains("line 1")
    expect run_command("--known - empty").exit_code == 2
  })
}

test "a reader that goes away ends the tool with 141" with scenarios {
  options = each("", "--known empty ")
  with_files([("log", sample), ("empty", "")], () => {
    process = start_command("{options}log")
    process.close_output()
    expect process.wait_for_exit(1m) == 141
  })
}
