// Checking a log against the list of known crashes.
import server/scenarios { CommandResult }
import ./main { crashes, run, unfinished }

test "each group gets a verdict from the list of known crashes" with scenarios {
  list = """
    # filed in January
    b9a92abdf34a94da open GAME-412 stuck door
    f5aa499290423e9b 2 rare, so it can wait
    d29912973b06d46b fixed GAME-377
    ad4bb705b30a24e5 1
    791fa5f48d4e98a3 open GAME-9
    36ce6de5c6d71c79 fixed GAME-10

    """
  basalt = """
    [us-1] *** Fatal signal SIGSEGV
    [us-1] #0 0x10 Octree::insert+0x10 (server)
    [us-1] #1 0x11 Octree::insert+0x10 (server)
    [us-1] #2 0x12 Octree::insert+0x10 (server)
    [us-1] *** Core dumped
    [us-2] *** Fatal signal SIGSEGV
    [us-2] #0 0x70 Octree::insert+0x70 (server)
    [us-2] *** Core dumped

    """
  log = crashes("eu-1 eu-1 eu-1", "Door.open")
    + "no source here\n"
    + crashes("eu-2 eu-2 eu-3", "Map.load")
    + basalt
    + crashes("ap-1", "Turret.aim")
    + crashes("ap-2", "Shop.buy")
    + unfinished("ap-3", "Shop.buy")
  report = """
    35 lines: 5 distinct crashes in 10 whole traces, 1 incomplete trace
    skipped 1 line with no source
    1 back, 1 new, 1 worse, 1 unsure, 2 known, 1 not seen

    back: crash d29912973b06d46b (cinder), seen 1 time on 1 source, listed as fixed GAME-377
      from [ap-1] 1
      example from [ap-1], line 28:
        !! Unhandled Fault: x
          at Turret.aim (game.cn:8)
        !! End of trace

    new: crash 365f242c0ddb856e (basalt), seen 2 times on 2 sources
      from [us-1] 1, [us-2] 1
      example from [us-1], line 20:
        *** Fatal signal SIGSEGV
        #0 0x10 Octree::insert+0x10 (server)  [3 times]
        *** Core dumped

    worse: crash f5aa499290423e9b (cinder), seen 3 times on 2 sources, listed as 2 rare, so it can wait
      from [eu-2] 2, [eu-3] 1
      example from [eu-2], line 11:
        !! Unhandled Fault: x
          at Map.load (game.cn:8)
        !! End of trace

    unsure: incomplete 9acf52dd3604495a (cinder), seen 1 time on 1 source
      from [ap-3] 1
      1 cut short by the end of the log
      example from [ap-3], line 34:
        !! Unhandled Fault: x
          at Shop.buy (game.cn:8)

    known: crash b9a92abdf34a94da (cinder), seen 3 times on 1 source, listed as open GAME-412 stuck door
    known: crash ad4bb705b30a24e5 (cinder), seen 1 time on 1 source, listed as 1

    not seen: 791fa5f48d4e98a3, listed as open GAME-9

    """
  expect run(log, known: list) == CommandResult { exit_code: 1, stdout: report }
}

test "a crash on many sources outranks a crash loop on one" with scenarios {
  log = crashes("eu-1 ".repeat(7), "Loop.spin")
    + crashes("us-9 us-10 eu-2 Us-9 us-9 zz", "Wide.hit")
    + crashes("c b a", "Three.a")
    + crashes("a b c c", "Three.b")
  report = """
    60 lines: 4 distinct crashes in 20 whole traces, 0 incomplete traces
    0 back, 4 new, 0 worse, 0 unsure, 0 known, 0 not seen

    new: crash 0d3100eab93676ec (cinder), seen 6 times on 5 sources
      from [us-9] 2, [Us-9] 1, [eu-2] 1, and 2 more
      example from [us-9], line 22:
        !! Unhandled Fault: x
          at Wide.hit (game.cn:8)
        !! End of trace

    new: crash d7dbe7bb4a4b45a6 (cinder), seen 4 times on 3 sources
      from [c] 2, [a] 1, [b] 1
      example from [a], line 49:
        !! Unhandled Fault: x
          at Three.b (game.cn:8)
        !! End of trace

    new: crash d7a9dc6188f04e33 (cinder), seen 3 times on 3 sources
      from [a] 1, [b] 1, [c] 1
      example from [c], line 40:
        !! Unhandled Fault: x
          at Three.a (game.cn:8)
        !! End of trace

    new: crash a054ac6c3437a290 (cinder), seen 7 times on 1 source
      from [eu-1] 7
      example from [eu-1], line 1:
        !! Unhandled Fault: x
          at Loop.spin (game.cn:8)
        !! End of trace

    """
  expect run(log, known: "") == CommandResult { exit_code: 1, stdout: report }
}

test "an incomplete group that isn't listed is unsure, and doesn't need attention" with scenarios {
  log = unfinished("a", "Door.open")
    + crashes("b", "Door.open")
    + "[a] !! End of trace\n"
    + unfinished("c", "Door.open")
  report = """
    8 lines: 1 distinct crash in 1 whole trace, 2 incomplete traces
    skipped 1 trace line outside any open trace
    0 back, 0 new, 0 worse, 1 unsure, 1 known, 0 not seen

    unsure: incomplete b407260d05be43cf (cinder), seen 2 times on 2 sources
      from [a] 1, [c] 1
      1 cut short by the pool's limit
      1 cut short by the end of the log
      example from [a], line 1:
        !! Unhandled Fault: x
          at Door.open (game.cn:8)

    known: crash b9a92abdf34a94da (cinder), seen 1 time on 1 source, listed as open GAME-412

    """
  expect run(log, "--pool 1", known: "b9a92abdf34a94da open GAME-412\n")
    == CommandResult { stdout: report }
}

test "an incomplete group can be listed" with scenarios {
  list = """
    a2a867b6706799e2 fixed dies in its handler
    677f51f0056bae43 0
    0cf78f98869fd393 open
    b9a92abdf34a94da 1

    """
  log = unfinished("a", "Heap.check").repeat(2)
    + unfinished("b", "Net.send")
    + unfinished("b", "Save.write")
    + crashes("c", "Door.open")
  report = """
    11 lines: 1 distinct crash in 1 whole trace, 4 incomplete traces
    1 back, 0 new, 1 worse, 0 unsure, 2 known, 0 not seen

    back: incomplete a2a867b6706799e2 (cinder), seen 2 times on 1 source, listed as fixed dies in its handler
      from [a] 2
      1 cut short by its source's next trace
      1 cut short by the end of the log
      example from [a], line 1:
        !! Unhandled Fault: x
          at Heap.check (game.cn:8)

    worse: incomplete 677f51f0056bae43 (cinder), seen 1 time on 1 source, listed as 0
      from [b] 1
      1 cut short by its source's next trace
      example from [b], line 5:
        !! Unhandled Fault: x
          at Net.send (game.cn:8)

    known: crash b9a92abdf34a94da (cinder), seen 1 time on 1 source, listed as 1
    known: incomplete 0cf78f98869fd393 (cinder), seen 1 time on 1 source, listed as open

    """
  expect run(log, known: list) == CommandResult { exit_code: 1, stdout: report }
}

test "an entry is shown as it was written, but made safe" with scenarios {
  list = "\u{feff}  B9A92ABDF34A94DA\t002 \r\n\r\n \t# a comment\r\n"
    + "00000000000000AB open\t# GAME-7\u{1b}[2J\r\n"
    + "f5aa499290423e9b  open  two  words\t\r\n0000000000000001 0"
  log = crashes("a a", "Door.open") + crashes("a b", "Map.load") + "[c]   at Stray.call (x.cn:1)\n"
  report = """
    13 lines: 2 distinct crashes in 4 whole traces, 0 incomplete traces
    skipped 1 trace line outside any open trace
    0 back, 0 new, 0 worse, 0 unsure, 2 known, 2 not seen

    known: crash f5aa499290423e9b (cinder), seen 2 times on 2 sources, listed as open  two  words
    known: crash b9a92abdf34a94da (cinder), seen 2 times on 1 source, listed as 002

    not seen: 00000000000000ab, listed as open  # GAME-7\u{fffd}[2J
    not seen: 0000000000000001, listed as 0

    """
  expect run(log, known: list) == CommandResult { stdout: report }
}

test "a long entry is cut like an example's line" with scenarios {
  note = "n".repeat(154)
  list = "b9a92abdf34a94da open {note}é and more\nf5aa499290423e9b fixed\n"
  report = """
    0 lines: 0 distinct crashes in 0 whole traces, 0 incomplete traces
    0 back, 0 new, 0 worse, 0 unsure, 0 known, 1 not seen

    not seen: b9a92abdf34a94da, listed as open {note}...

    """
  expect run("", known: list) == CommandResult { stdout: report }
}

test "sources are ordered by their bytes, and shown whole and safe" with scenarios {
  long = "\u{1b}" + "s".repeat(200)
  log = concat(["[", [u8(0xff)], "] !! Unhandled X\n[", [u8(0xfe)], "] !! Unhandled X\n"])
    + concat(["[{long}] !! Unhandled X\n[a\tb] !! Unhandled X\n"])
  from = "on 4 sources\n  from [\u{fffd}{long[1..]}] 1, [a  b] 1, [\u{fffd}] 1, and 1 more\n"
  expect run(log, known: "").stdout.contains(from)
}

test "a wrong line in the list exits with 2, and the first is named" with scenarios {
  log = crashes("a", "Door.open")
  repeated = "crashes: known.txt: line 3: this fingerprint is already listed\n"
  expect run(log, known: "b9a92abdf34a94da open\n# again\nB9A92ABDF34A94DA fixed\nnonsense\n")
    == CommandResult { exit_code: 2, stderr: repeated }

  bad_status = "crashes: known.txt: line 2: "
    + "expected open, fixed or a number of up to nine digits after the fingerprint\n"
  expect run(log, known: "\nb9a92abdf34a94da opened GAME-412\n")
    == CommandResult { exit_code: 2, stderr: bad_status }
}
