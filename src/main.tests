// These tests run the real main on a simulated machine.
import server/scenarios { CommandResult, run_command, start_command }

const sample = """
  08:00:01 [eu-1] !! Unhandled NullTarget: unit 4411
  08:00:01 [us-2] *** Fatal signal SIGSEGV at 0x18
  08:00:01 [us-2] #0 0x7f3a Body::step+0x4c (libphys.so)
  log rotated
  08:00:02 [eu-1]   at Turret.aim (turret.cn:88)
  08:00:02 [eu-1] !! End of trace
  08:00:02 [us-2] *** Core dumped
  """

fn with_tool(scene: fn()) {
  scenarios.run(main, autostart: false, files: [("log", sample)], scene)
}

test "a log is read from a file or from standard input" with scenarios {
  expected = """
    7 lines: 2 distinct crashes in 2 whole traces, 0 incomplete traces
    skipped 1 line with no source

    crash 5049f3367dfe7551 (cinder), seen 1 time
      example from [eu-1], line 1, at 08:00:01:
        !! Unhandled NullTarget: unit 4411
          at Turret.aim (turret.cn:88)
        !! End of trace

    crash 8fb5066592b1a77e (basalt), seen 1 time
      example from [us-2], line 2, at 08:00:01:
        *** Fatal signal SIGSEGV at 0x18
        #0 0x7f3a Body::step+0x4c (libphys.so)
        *** Core dumped

    """
  with_tool(() => {
    expect run_command("log") == CommandResult { stdout: expected }
    expect run_command("", input: sample) == CommandResult { stdout: expected }
    expect run_command("-", input: sample.replace("\n", "\r\n"))
      == CommandResult { stdout: expected }
  })
}

test "a trace that the pool cuts short is marked incomplete" with scenarios {
  expected = """
    7 lines: 1 distinct crash in 1 whole trace, 1 incomplete trace
    skipped 1 line with no source
    skipped 2 trace lines outside any open trace

    crash 8fb5066592b1a77e (basalt), seen 1 time
      example from [us-2], line 2, at 08:00:01:
        *** Fatal signal SIGSEGV at 0x18
        #0 0x7f3a Body::step+0x4c (libphys.so)
        *** Core dumped

    incomplete 63d742676131918e (cinder), seen 1 time
      1 cut short by the pool's limit
      example from [eu-1], line 1, at 08:00:01:
        !! Unhandled NullTarget: unit 4411

    """
  with_tool(() => {
    expect run_command("--pool 1 log") == CommandResult { stdout: expected }
  })
}

test "an incomplete group counts each reason" with scenarios {
  reasons = """
    (quill), seen 4 times
      1 cut short by the pool's limit
      2 cut short by its source's next trace
      1 cut short by the end of the log
      example from [a], line 1:
    """
  log = "[a] Script backtrace:\n".repeat(3) + "[b] Script backtrace:\n"
  with_tool(() => {
    expect run_command("--pool 1", input: log).stdout.contains(reasons)
  })
}

const demo_log: [u8] = embed "../demo/servers.log"
const demo_report: [u8] = embed "../demo/report.txt"

// The demo has every form of line, so it's also what the damaged logs are made from.
test "the demo's report is as shown" with scenarios {
  with_tool(() => {
    expect run_command("", input: demo_log) == CommandResult { stdout: demo_report.utf8_lossy() }
  })
}

test "an empty log has no crashes" with scenarios {
  expected = "0 lines: 0 distinct crashes in 0 whole traces, 0 incomplete traces\n"
  with_tool(() => {
    expect run_command("", input: "") == CommandResult { stdout: expected }
  })
}

test "a wrong command line or a missing log exits with 2" with scenarios {
  with_tool(() => {
    expect run_command("x")
      == CommandResult { exit_code: 2, stderr: "crashes: \"x\": no such file or folder\n" }
    expect run_command("--pool 0 log").exit_code == 2
    expect run_command("--pool 1000001 log").exit_code == 2
    expect run_command("--help").stdout.contains("--pool")
  })
}

test "a reader that goes away ends the tool with 141" with scenarios {
  with_tool(() => {
    process = start_command("log")
    process.close_output()
    expect process.wait_for_exit(1m) == 141
  })
}
