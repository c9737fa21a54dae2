// How addresses are taken out of calls and kinds of error.
import server/scenarios { CommandResult }
import ./main { run }

test "a call is the same with an address as without, and repeats as one" with scenarios {
  log = """
    [a] *** Fatal signal SIGSEGV
    [a] #0 0x10 lambda@0x7f3a.run (a.so)
    [a] #1 0x30 step +0x4c (a.so)
    [a] #2 0x40 step (a.so)
    [a] *** Core dumped
    [b] *** Fatal signal SIGSEGV
    [b] #0 0x20 lambda.run (a.so)
    [b] #1 0x50 step (a.so)
    [b] *** Core dumped
    [c] *** Fatal signal SIGSEGV
    [c] #0 0x20 lambda@0x7f3a.stop (a.so)
    [c] #1 0x50 step (a.so)
    [c] *** Core dumped

    """
  report = """
    13 lines: 2 distinct crashes in 3 whole traces, 0 incomplete traces

    crash 44808f52904060dc (basalt), seen 2 times
      example from [a], line 1:
        *** Fatal signal SIGSEGV
        #0 0x10 lambda@0x7f3a.run (a.so)
        #1 0x30 step +0x4c (a.so)  [2 times]
        *** Core dumped

    crash 5a3d97bdb7037962 (basalt), seen 1 time
      example from [c], line 10:
        *** Fatal signal SIGSEGV
        #0 0x20 lambda@0x7f3a.stop (a.so)
        #1 0x50 step (a.so)
        *** Core dumped

    """
  expect run(log) == CommandResult { stdout: report }
}

test "an address takes only one sign with it" with scenarios {
  log = """
    [a] *** Fatal signal SIGSEGV
    [a] #0 0x10 Vec::operator++0x4c (a.so)
    [a] *** Core dumped
    [b] *** Fatal signal SIGSEGV
    [b] #0 0x10 Vec::operator+ (a.so)
    [b] *** Core dumped
    [c] *** Fatal signal SIGSEGV
    [c] #0 0x10 Vec::operator+ +0x8 (a.so)
    [c] *** Core dumped
    [d] *** Fatal signal SIGSEGV
    [d] #0 0x10 Vec::operator+ 0x8 (a.so)
    [d] *** Core dumped
    [e] *** Fatal signal SIGSEGV
    [e] #0 0x10 Vec::operator+++0x4c (a.so)
    [e] *** Core dumped
    [f] *** Fatal signal SIGSEGV
    [f] #0 0x10 Vec::operator++ (a.so)
    [f] *** Core dumped
    [g] *** Fatal signal SIGSEGV
    [g] #0 0x10 Grid10x10 +0x4 (a.so)
    [g] *** Core dumped
    [h] *** Fatal signal SIGSEGV
    [h] #0 0x10 Grid10x20 +0x4 (a.so)
    [h] *** Core dumped

    """
  report = """
    24 lines: 4 distinct crashes in 8 whole traces, 0 incomplete traces

    crash 38d5e12001e16b1c (basalt), seen 4 times
      example from [a], line 1:
        *** Fatal signal SIGSEGV
        #0 0x10 Vec::operator++0x4c (a.so)
        *** Core dumped

    crash 3223d4a8294a8f5f (basalt), seen 2 times
      example from [e], line 13:
        *** Fatal signal SIGSEGV
        #0 0x10 Vec::operator+++0x4c (a.so)
        *** Core dumped

    crash 2c574e195d417949 (basalt), seen 1 time
      example from [g], line 19:
        *** Fatal signal SIGSEGV
        #0 0x10 Grid10x10 +0x4 (a.so)
        *** Core dumped

    crash 3067ea5b55179a57 (basalt), seen 1 time
      example from [h], line 22:
        *** Fatal signal SIGSEGV
        #0 0x10 Grid10x20 +0x4 (a.so)
        *** Core dumped

    """
  expect run(log) == CommandResult { stdout: report }
}

test "kinds lose their addresses as calls do, and what's left is trimmed" with scenarios {
  log = """
    [a] Script backtrace:
    [a]   > 0x1f on_hit:0x4, line 3
    [a] Script stopped by Bad<Door 0x7f00, open>: x
    [b] Script backtrace:
    [b]   > on_hit, line 4
    [b] Script stopped by Bad<Door, open>: y
    [c] Script backtrace:
    [c]   > on_hit\t@0x9, line 4
    [c] Script stopped by Bad<Door@0x7f80, open>@0x1: z
    [d] Script backtrace:
    [d]   > on_hit, line 4
    [d] Script stopped by Bad<Door 0x7f00, shut>: x

    """
  report = """
    12 lines: 2 distinct crashes in 4 whole traces, 0 incomplete traces

    crash b6cf4add22c37bd6 (quill), seen 3 times
      example from [a], line 1:
        Script backtrace:
          > 0x1f on_hit:0x4, line 3
        Script stopped by Bad<Door 0x7f00, open>: x

    crash a38bf1fbc5e5185c (quill), seen 1 time
      example from [d], line 10:
        Script backtrace:
          > on_hit, line 4
        Script stopped by Bad<Door 0x7f00, shut>: x

    """
  expect run(log) == CommandResult { stdout: report }
}
