// Reading just the part of a log that `--since` and `--until` give.
import server/scenarios { CommandResult }
import ./main { run }

test "a window holds one night of a longer log" with scenarios {
  log = """
    2027-01-05T23:10:00 [eu-1] !! Unhandled NullTarget: unit 17
    2027-01-05T23:10:00 [eu-1]   at Turret.aim (turret.cn:88)
    2027-01-05T23:10:00 [eu-1] !! End of trace
    2027-01-05T23:30:00 [eu-1] match 4411 started
    2027-01-06T00:00:00 [us-2] !! Unhandled NullTarget: unit 17
    2027-01-06T00:00:00 [us-2]   at Turret.aim (turret.cn:88)
    2027-01-06T00:00:00 [us-2] !! End of trace
    2027-01-06T23:59:59 [eu-1] *** Fatal signal SIGSEGV at 0x18
    2027-01-06T23:59:59 [eu-1] #0 0x7f3a12c4 Octree::insert+0x4c (libphys.so)
    2027-01-06T23:59:59 [eu-1] *** Core dumped
    2027-01-07T00:00:00 [ap-3] Script backtrace:
    2027-01-07T00:00:00 [ap-3]   > quest.on_enter, line 12
    2027-01-07T00:00:00 [ap-3] Script stopped by QuestFailed: gave up

    """
  report = """
    13 lines: 2 distinct crashes in 2 whole traces, 0 incomplete traces
    skipped 6 trace lines outside the window

    crash 5049f3367dfe7551 (cinder), seen 1 time
      example from [us-2], line 5, at 2027-01-06T00:00:00:
        !! Unhandled NullTarget: unit 17
          at Turret.aim (turret.cn:88)
        !! End of trace

    crash 365f242c0ddb856e (basalt), seen 1 time
      example from [eu-1], line 8, at 2027-01-06T23:59:59:
        *** Fatal signal SIGSEGV at 0x18
        #0 0x7f3a12c4 Octree::insert+0x4c (libphys.so)
        *** Core dumped

    """
  expect run(log, "--since 2027-01-06 --until 2027-01-07") == CommandResult { stdout: report }
}

test "a window holds its start and not its end, and a shorter time comes first" with scenarios {
  log = """
    08:11:59.999 [a] *** Fatal signal SIGSEGV at 0x18
    08:11:59.999 [a] #0 0x7f3a12c4 Octree::insert+0x4c (libphys.so)
    08:11:59.999 [a] *** Core dumped
    08:12:00.000 [b] *** Fatal signal SIGSEGV at 0x18
    08:12:00.000 [b] #0 0x7f3a12c4 Octree::insert+0x4c (libphys.so)
    08:12:00.000 [b] *** Core dumped
    08:12:59.999 [c] *** Fatal signal SIGSEGV at 0x18
    08:12:59.999 [c] #0 0x7f3a12c4 Octree::insert+0x4c (libphys.so)
    08:12:59.999 [c] *** Core dumped
    08:13:00.000 [d] *** Fatal signal SIGSEGV at 0x18
    08:13:00.000 [d] #0 0x7f3a12c4 Octree::insert+0x4c (libphys.so)
    08:13:00.000 [d] *** Core dumped
    08:12 [e] *** Fatal signal SIGSEGV at 0x18
    08:12 [e] #0 0x7f3a12c4 Octree::insert+0x4c (libphys.so)
    08:12 [e] *** Core dumped

    """
  report = """
    15 lines: 1 distinct crash in 2 whole traces, 0 incomplete traces
    skipped 9 trace lines outside the window

    crash 365f242c0ddb856e (basalt), seen 2 times
      example from [b], line 4, at 08:12:00.000:
        *** Fatal signal SIGSEGV at 0x18
        #0 0x7f3a12c4 Octree::insert+0x4c (libphys.so)
        *** Core dumped

    """
  expect run(log, "--since 08:12:00.000 --until 08:13:00.000") == CommandResult { stdout: report }
}

test "a log needn't be in order, and a line with no time is inside the window" with scenarios {
  log = """
    09:00:01 [eu-1] !! Unhandled NullTarget: unit 17
    07:59:58 [us-2] *** Fatal signal SIGSEGV at 0x18
    09:00:01 [eu-1]   at Turret.aim (turret.cn:88)
    07:59:58 [us-2] #0 0x7f3a12c4 Octree::insert+0x4c (libphys.so)
    07:59:58 [us-2] *** Core dumped
    09:00:01 [eu-1] !! End of trace
    07:00:00 log rotated
    07:59:59 [ap-3] *** Core dumped
    09:00:02 [ap-4] !! End of trace
    [ap-5] Script backtrace:
    [ap-5]   > quest.on_enter, line 12
    [ap-5] Script stopped by QuestFailed: gave up

    """
  report = """
    12 lines: 2 distinct crashes in 2 whole traces, 0 incomplete traces
    skipped 1 line with no source
    skipped 1 trace line outside any open trace
    skipped 4 trace lines outside the window

    crash 5049f3367dfe7551 (cinder), seen 1 time
      example from [eu-1], line 1, at 09:00:01:
        !! Unhandled NullTarget: unit 17
          at Turret.aim (turret.cn:88)
        !! End of trace

    crash 33a78dc2f81e0cf3 (quill), seen 1 time
      example from [ap-5], line 10:
        Script backtrace:
          > quest.on_enter, line 12
        Script stopped by QuestFailed: gave up

    """
  expect run(log, "--pool 1 --since 08:00") == CommandResult { stdout: report }
}

test "times lose the spaces around them" with scenarios {
  log = """
      2027/01/06 17:59:59  [us-2] *** Fatal signal SIGABRT
      2027/01/06 18:00:00  [eu-1] *** Fatal signal SIGSEGV at 0x18
      2027/01/06 18:00:01  [eu-1] #0 0x7f3a12c4 Octree::insert+0x4c (libphys.so)

    """
  report = """
    3 lines: 0 distinct crashes in 0 whole traces, 1 incomplete trace
    skipped 1 trace line outside the window

    incomplete 7991cf7683405739 (basalt), seen 1 time
      1 cut short by the end of the log
      example from [eu-1], line 2, at 2027/01/06 18:00:00:
        *** Fatal signal SIGSEGV at 0x18
        #0 0x7f3a12c4 Octree::insert+0x4c (libphys.so)

    """
  expect run(log, "--since ' 2027/01/06 18:00:00 '") == CommandResult { stdout: report }
}

test "a trace that begins inside the window is read to its end, unless another stops it"
    with scenarios {
  log = """
    07:59 [c] !! Unhandled Early
    08:00 [c] !! End of trace
    08:59 [a] !! Unhandled Fault: x
    08:59 [b] !! Unhandled Fault: x
    09:00 [a]   at Turret.aim (turret.cn:88)
    09:00 [a] !! End of trace
    09:00 [b] !! Unhandled Late
    09:00 [b]   at Net.poll (net.cn:4)
    09:00 [b] !! End of trace

    """
  report = """
    9 lines: 1 distinct crash in 1 whole trace, 1 incomplete trace
    skipped 1 trace line outside any open trace
    skipped 4 trace lines outside the window

    crash d29912973b06d46b (cinder), seen 1 time
      example from [a], line 3, at 08:59:
        !! Unhandled Fault: x
          at Turret.aim (turret.cn:88)
        !! End of trace

    incomplete dbe175690f30a188 (cinder), seen 1 time
      1 cut short by the end of the log
      example from [b], line 4, at 08:59:
        !! Unhandled Fault: x

    """
  expect run(log, "--since 08:00 --until 09:00") == CommandResult { stdout: report }
}

test "verdicts go by the traces in the window" with scenarios {
  list = """
    5049f3367dfe7551 fixed GAME-377
    365f242c0ddb856e 1 rare
    33a78dc2f81e0cf3 open GAME-412

    """
  log = """
    2027-01-04T10:00:00 [eu-1] !! Unhandled NullTarget: unit 17
    2027-01-04T10:00:00 [eu-1]   at Turret.aim (turret.cn:88)
    2027-01-04T10:00:00 [eu-1] !! End of trace
    2027-01-04T11:00:00 [us-2] *** Fatal signal SIGSEGV at 0x18
    2027-01-04T11:00:00 [us-2] #0 0x7f3a12c4 Octree::insert+0x4c (libphys.so)
    2027-01-04T11:00:00 [us-2] *** Core dumped
    2027-01-05T09:00:00 [ap-3] Script backtrace:
    2027-01-05T09:00:00 [ap-3]   > quest.on_enter, line 12
    2027-01-05T09:00:00 [ap-3] Script stopped by QuestFailed: gave up
    2027-01-05T12:00:00 [eu-1] !! Unhandled Timeout: unit 17
    2027-01-05T12:00:00 [eu-1]   at Net.poll (turret.cn:88)
    2027-01-05T12:00:00 [eu-1] !! End of trace
    2027-01-06T02:00:00 [us-4] *** Fatal signal SIGSEGV at 0x18
    2027-01-06T02:00:00 [us-4] #0 0x7f3a12c4 Octree::insert+0x4c (libphys.so)
    2027-01-06T02:00:00 [us-4] *** Core dumped

    """
  late = """
    15 lines: 1 distinct crash in 1 whole trace, 0 incomplete traces
    skipped 12 trace lines outside the window
    0 back, 0 new, 0 worse, 0 unsure, 1 known, 1 not seen

    known: crash 365f242c0ddb856e (basalt), seen 1 time on 1 source, listed as 1 rare

    not seen: 33a78dc2f81e0cf3, listed as open GAME-412

    """
  expect run(log, "--since 2027-01-06", known: list) == CommandResult { stdout: late }

  early = """
    15 lines: 2 distinct crashes in 2 whole traces, 0 incomplete traces
    skipped 9 trace lines outside the window
    1 back, 0 new, 0 worse, 0 unsure, 1 known, 1 not seen

    back: crash 5049f3367dfe7551 (cinder), seen 1 time on 1 source, listed as fixed GAME-377
      from [eu-1] 1
      example from [eu-1], line 1, at 2027-01-04T10:00:00:
        !! Unhandled NullTarget: unit 17
          at Turret.aim (turret.cn:88)
        !! End of trace

    known: crash 365f242c0ddb856e (basalt), seen 1 time on 1 source, listed as 1 rare

    not seen: 33a78dc2f81e0cf3, listed as open GAME-412

    """
  expect run(log, "--until 2027-01-05", known: list)
    == CommandResult { exit_code: 1, stdout: early }
}

test "a wrong window exits with 2, and its option is named" with scenarios {
  log = """
    2027-01-06T01:00:00 [eu-1] !! Unhandled NullTarget: unit 17
    2027-01-06T01:00:00 [eu-1]   at Turret.aim (turret.cn:88)
    2027-01-06T01:00:00 [eu-1] !! End of trace

    """
  bad_time = "has to be a time as the log writes it, of digits, spaces and -+:.,/TZ"
  (options, message) = each(
    ("--since yesterday", "--since {bad_time}"),
    ("--since ''", "--since {bad_time}"),
    ("--since 1 --until ' ' --known missing", "--until {bad_time}"),
    ("--since 2027-01-06 --until 2027-01-06", "--since has to be before --until"),
  )
  refused = run(log, options)
  expect refused.exit_code == 2 and refused.stdout == ""
  expect refused.stderr.starts_with("crashes: {message}")
}
