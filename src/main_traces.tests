// Which lines make up a trace, what cuts one short, and how its example is shortened.
import server/scenarios { CommandResult }
import ./main { run }

test "ordinary output that goes on with a `_` doesn't close a trace" with scenarios {
  log = """
    [a] !! Unhandled Fault: x
    [b] *** Fatal signal SIGBUS
    [a] !! End of trace_buffer reached
    [b] *** Core dumped_files: 3
    [a]   at Turret.aim (turret.cn:88)
    [a] !! End of trace
    [c] chat: !! Unhandled again

    """
  report = """
    7 lines: 1 distinct crash in 1 whole trace, 1 incomplete trace

    crash d29912973b06d46b (cinder), seen 1 time
      example from [a], line 1:
        !! Unhandled Fault: x
          at Turret.aim (turret.cn:88)
        !! End of trace

    incomplete d23f64cce017c0e3 (basalt), seen 1 time
      1 cut short by the end of the log
      example from [b], line 2:
        *** Fatal signal SIGBUS

    """
  expect run(log) == CommandResult { stdout: report }
}

test "a full pool cuts short the trace that has waited longest, whatever else its source wrote"
    with scenarios {
  log = """
    [a] !! Unhandled A
    [b] !! Unhandled B
    [a]   at f (game.cn:8)
    [b] player 7 joined
    [c] !! Unhandled C
    [b]   at g (game.cn:8)
    [b] !! End of trace
    [c] !! End of trace
    [a] !! End of trace

    """
  report = """
    9 lines: 2 distinct crashes in 2 whole traces, 1 incomplete trace
    skipped 2 trace lines outside any open trace

    crash 79bf2deec1bc7677 (cinder), seen 1 time
      example from [a], line 1:
        !! Unhandled A
          at f (game.cn:8)
        !! End of trace

    crash be696add4a60099d (cinder), seen 1 time
      example from [c], line 5:
        !! Unhandled C
        !! End of trace

    incomplete eff6cfdd3957156f (cinder), seen 1 time
      1 cut short by the pool's limit
      example from [b], line 2:
        !! Unhandled B

    """
  expect run(log, "-p 2") == CommandResult { stdout: report }
}

test "an incomplete group counts each reason" with scenarios {
  reasons = """
    (quill), seen 4 times
      1 cut short by the pool's limit
      2 cut short by its source's next trace
      1 cut short by the end of the log
      example from [a], line 1:
    """
  log = "[a] Script backtrace:\n".repeat(3) + "[b] Script backtrace:\n"
  expect run(log, "--pool 1").stdout.contains(reasons)
}

test "a cycle of calls is folded, but nothing is folded across a cause" with scenarios {
  log = """
    [a] !! Unhandled Fault: x
    [a]   at eval (game.cn:8)
    [a]   at apply (game.cn:8)
    [a]   at main (game.cn:8)
    [a] !! End of trace
    [b] !! Unhandled Fault: x
    [b]   at eval (game.cn:8)
    [b]   at apply (game.cn:8)
    [b]   at eval (game.cn:8)
    [b]   at apply (game.cn:8)
    [b]   at apply (game.cn:8)
    [b]   at eval (game.cn:8)
    [b]   at apply (game.cn:8)
    [b]   at main (game.cn:8)
    [b] !! End of trace
    [c] !! Unhandled Fault: x
    [c]   at eval (game.cn:8)
    [c] !! Caused by Disk: x
    [c]   at eval (game.cn:8)
    [c] !! End of trace
    [d] !! Unhandled Fault: x
    [d]   at eval (game.cn:8)
    [d] !! Caused by Disk: x
    [d] !! End of trace

    """
  report = """
    24 lines: 3 distinct crashes in 4 whole traces, 0 incomplete traces

    crash 37135e8bca8d1fbc (cinder), seen 2 times
      example from [a], line 1:
        !! Unhandled Fault: x
          at eval (game.cn:8)
          at apply (game.cn:8)
          at main (game.cn:8)
        !! End of trace

    crash e5758616b5bb21cd (cinder), seen 1 time
      example from [c], line 16:
        !! Unhandled Fault: x
          at eval (game.cn:8)
        !! Caused by Disk: x
          at eval (game.cn:8)
        !! End of trace

    crash a64fef21124187d2 (cinder), seen 1 time
      example from [d], line 21:
        !! Unhandled Fault: x
          at eval (game.cn:8)
        !! Caused by Disk: x
        !! End of trace

    """
  expect run(log) == CommandResult { stdout: report }
}

test "a long trace's example keeps its first and last calls and causes" with scenarios {
  log = """
    [a] !! Unhandled Fault: x
    [a]   at f1 (game.cn:8)
    [a]   at f1 (game.cn:8)
    [a]   at f2 (game.cn:8)
    [a]   at f3 (game.cn:8)
    [a]   at f4 (game.cn:8)
    [a]   at f4 (game.cn:8)
    [a]   at f5 (game.cn:8)
    [a]   at f6 (game.cn:8)
    [a]   at f7 (game.cn:8)
    [a]   at f8 (game.cn:8)
    [a] !! Caused by Disk: x
    [a]   at g (game.cn:8)
    [a] !! Caused by Net: x
    [a]   at h (game.cn:8)
    [a] !! Caused by Timeout: x
    [a]   at i (game.cn:8)
    [a] !! Caused by Lock: x
    [a]   at j (game.cn:8)
    [a] !! End of trace

    """
  report = """
    20 lines: 1 distinct crash in 1 whole trace, 0 incomplete traces

    crash 233625299b39de3d (cinder), seen 1 time
      example from [a], line 1:
        !! Unhandled Fault: x
          at f1 (game.cn:8)  [2 times]
          at f2 (game.cn:8)
          at f3 (game.cn:8)
          ... 3 more calls
          at f6 (game.cn:8)
          at f7 (game.cn:8)
          at f8 (game.cn:8)
        !! Caused by Disk: x
          at g (game.cn:8)
        ... 2 more causes
        !! Caused by Lock: x
          at j (game.cn:8)
        !! End of trace

    """
  expect run(log) == CommandResult { stdout: report }
}
