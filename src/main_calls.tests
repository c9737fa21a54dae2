// Where a call's name ends, which decides the traces that share a group.
import server/scenarios { CommandResult }
import ./main { run }

test "calls that differ after a ` (` in angle brackets are different crashes" with scenarios {
  log = """
    [eu-1] *** Fatal signal SIGSEGV
    [eu-1] #0 0xb010 Handler<void (), Physics::step>::invoke+0x4c (server)
    [eu-1] #1 0xb020 JobQueue::run+0x20 (server)
    [eu-1] *** Core dumped
    [eu-2] *** Fatal signal SIGSEGV
    [eu-2] #0 0xb110 Handler<void (), Audio::mix>::invoke+0x11 (server)
    [eu-2] #1 0xb120 JobQueue::run+0x20 (server)
    [eu-2] *** Core dumped
    [eu-3] *** Fatal signal SIGSEGV
    [eu-3] #0 0xb210 Handler<void (), Audio::mix>::invoke+0x90 (server-debug)
    [eu-3] #1 0xb220 JobQueue::run+0x20 (server)
    [eu-3] *** Core dumped

    """
  report = """
    12 lines: 2 distinct crashes in 3 whole traces, 0 incomplete traces

    crash fb5b5bb5ba9b60eb (basalt), seen 2 times
      example from [eu-2], line 5:
        *** Fatal signal SIGSEGV
        #0 0xb110 Handler<void (), Audio::mix>::invoke+0x11 (server)
        #1 0xb120 JobQueue::run+0x20 (server)
        *** Core dumped

    crash 92bdd4c6dbaad090 (basalt), seen 1 time
      example from [eu-1], line 1:
        *** Fatal signal SIGSEGV
        #0 0xb010 Handler<void (), Physics::step>::invoke+0x4c (server)
        #1 0xb020 JobQueue::run+0x20 (server)
        *** Core dumped

    """
  expect run(log) == CommandResult { stdout: report }
}

test "calls in an anonymous namespace are different crashes" with scenarios {
  log = """
    [a] *** Fatal signal SIGSEGV
    [a] #0 0xe010 void (anonymous namespace)::load<Mesh>+0x4 (server)
    [a] *** Core dumped
    [b] *** Fatal signal SIGSEGV
    [b] #0 0xe110 void (anonymous namespace)::save<Mesh>+0x4 (server)
    [b] *** Core dumped

    """
  report = """
    6 lines: 2 distinct crashes in 2 whole traces, 0 incomplete traces

    crash dd0a00ed68d8910b (basalt), seen 1 time
      example from [a], line 1:
        *** Fatal signal SIGSEGV
        #0 0xe010 void (anonymous namespace)::load<Mesh>+0x4 (server)
        *** Core dumped

    crash cf2734d7045fe952 (basalt), seen 1 time
      example from [b], line 4:
        *** Fatal signal SIGSEGV
        #0 0xe110 void (anonymous namespace)::save<Mesh>+0x4 (server)
        *** Core dumped

    """
  expect run(log) == CommandResult { stdout: report }
}

test "a call is only marked as a repeat if its whole name repeats" with scenarios {
  log = """
    [a] !! Unhandled Fault: x
    [a]   at Signal<void (int)>.emit (signal.cn:4)
    [a]   at Signal<void (int)>.flush (signal.cn:9)
    [a]   at Signal<void (int)>.flush (signal.cn:11)
    [a] !! End of trace
    [b] !! Unhandled Fault: x
    [b]   at Signal<void (int)>.emit (signal.cn:5)
    [b]   at Signal<void (int)>.flush (signal.cn:9)
    [b] !! End of trace
    [c] !! Unhandled Fault: x
    [c]   at Signal<void (int)>.emit (signal.cn:4)
    [c] !! End of trace

    """
  report = """
    12 lines: 2 distinct crashes in 3 whole traces, 0 incomplete traces

    crash a3e50337b6bd51d6 (cinder), seen 2 times
      example from [a], line 1:
        !! Unhandled Fault: x
          at Signal<void (int)>.emit (signal.cn:4)
          at Signal<void (int)>.flush (signal.cn:9)  [2 times]
        !! End of trace

    crash 6ec1a9eb134e6a29 (cinder), seen 1 time
      example from [c], line 10:
        !! Unhandled Fault: x
          at Signal<void (int)>.emit (signal.cn:4)
        !! End of trace

    """
  expect run(log) == CommandResult { stdout: report }
}

test "a bracket with no partner is an ordinary character" with scenarios {
  log = """
    [a] *** Fatal signal SIGSEGV
    [a] #0 0xe010 Id::operator<+0x4 (a.so)
    [a] #1 0xe020 Ptr::operator-> (a.so)
    [a] #2 0xe030 Slot<void (int)>::operator<< (a.so)
    [a] *** Core dumped
    [b] *** Fatal signal SIGSEGV
    [b] #0 0xe110 Id::operator< (<unknown>)
    [b] #1 0xe120 Ptr::operator->+0x8 (b.so)
    [b] #2 0xe130 Slot<void (int)>::operator<<+0x1 (b.so)
    [b] *** Core dumped
    [c] *** Fatal signal SIGSEGV
    [c] #0 0xe210 Id::operator< (a.so)
    [c] #1 0xe220 Ptr::operator-> (a.so)
    [c] #2 0xe230 Slot<void (int)>::operator< (a.so)
    [c] *** Core dumped

    """
  report = """
    15 lines: 2 distinct crashes in 3 whole traces, 0 incomplete traces

    crash c5862c0e00dc178f (basalt), seen 2 times
      example from [a], line 1:
        *** Fatal signal SIGSEGV
        #0 0xe010 Id::operator<+0x4 (a.so)
        #1 0xe020 Ptr::operator-> (a.so)
        #2 0xe030 Slot<void (int)>::operator<< (a.so)
        *** Core dumped

    crash e335053821ee6a89 (basalt), seen 1 time
      example from [c], line 11:
        *** Fatal signal SIGSEGV
        #0 0xe210 Id::operator< (a.so)
        #1 0xe220 Ptr::operator-> (a.so)
        #2 0xe230 Slot<void (int)>::operator< (a.so)
        *** Core dumped

    """
  expect run(log) == CommandResult { stdout: report }
}

test "what follows a name is ignored, even if it has parentheses or brackets" with scenarios {
  log = """
    [a] !! Unhandled Fault: x
    [a]   at Map<Fn<int (int) const>, Id>.get (Games (x86)/map.cn:3), 08:12:01
    [a] !! End of trace
    [b] !! Unhandled Fault: x
    [b]   at Map<Fn<int (int) const>, Id>.get (map<T>.cn:7) (inlined) 09:30:44
    [b] !! End of trace
    [c] !! Unhandled Fault: x
    [c]   at Map<Fn<int (int) const>, Id>.get
    [c] !! End of trace
    [d] !! Unhandled Fault: x
    [d]   at Map<Fn<int (int) const>, Id>.put (map.cn:3)
    [d] !! End of trace

    """
  report = """
    12 lines: 2 distinct crashes in 4 whole traces, 0 incomplete traces

    crash eafd2560c88892a7 (cinder), seen 3 times
      example from [a], line 1:
        !! Unhandled Fault: x
          at Map<Fn<int (int) const>, Id>.get (Games (x86)/map.cn:3), 08:12:01
        !! End of trace

    crash e1513f7a2080d422 (cinder), seen 1 time
      example from [d], line 10:
        !! Unhandled Fault: x
          at Map<Fn<int (int) const>, Id>.put (map.cn:3)
        !! End of trace

    """
  expect run(log) == CommandResult { stdout: report }
}

test "a call can be cut off after its name, and quill's names keep their parentheses"
    with scenarios {
  log = """
    [a] !! Unhandled Fault: x
    [a]   at Turret.aim (turret.cn:88)
    [a] !! End of trace
    [b] !! Unhandled Fault: x
    [b]   at Turret.aim (turr
    [b] !! End of trace
    [c] Script backtrace:
    [c]   > on_hit (a), line 3
    [c] Script stopped by Nil: x
    [d] Script backtrace:
    [d]   > on_hit (b), line 3
    [d] Script stopped by Nil: x

    """
  report = """
    12 lines: 3 distinct crashes in 4 whole traces, 0 incomplete traces

    crash d29912973b06d46b (cinder), seen 2 times
      example from [a], line 1:
        !! Unhandled Fault: x
          at Turret.aim (turret.cn:88)
        !! End of trace

    crash b2c8e0d75f4e0a4b (quill), seen 1 time
      example from [c], line 7:
        Script backtrace:
          > on_hit (a), line 3
        Script stopped by Nil: x

    crash f6ff38b81cdba1d3 (quill), seen 1 time
      example from [d], line 10:
        Script backtrace:
          > on_hit (b), line 3
        Script stopped by Nil: x

    """
  expect run(log) == CommandResult { stdout: report }
}

test "a quill name ends at its first `, line `, and other styles' lines are skipped"
    with scenarios {
  log = """
    [a] Script backtrace:
    [b] Script backtrace:
    [a]   > draw(canvas, line a), line 3
    [a]   at f (game.cn:8)
    [a] *** Core dumped
    [b]   > draw(canvas, line b), line 9
    [b] Script stopped by Nil: x
    [a] Script stopped by Nil: y

    """
  report = """
    8 lines: 1 distinct crash in 2 whole traces, 0 incomplete traces
    skipped 2 trace lines outside any open trace

    crash c41bc4cc5605666c (quill), seen 2 times
      example from [b], line 2:
        Script backtrace:
          > draw(canvas, line b), line 9
        Script stopped by Nil: x

    """
  expect run(log) == CommandResult { stdout: report }
}

test "a call with no symbol is named by its library" with scenarios {
  log = """
    [a] *** Fatal signal SIGSEGV
    [a] #0 0x1 ?? (libphys.so)
    [a] #1 0x2 ?? (server)
    [a] *** Core dumped
    [b] *** Fatal signal SIGSEGV
    [b] #0 0x3 ??+0x10 (libphys.so+0x4c) 08:12:01
    [b] #1 0x4 0x7f3a (libphys.so)
    [b] #2 0x5 ?? (server) (pid 7)
    [b] *** Core dumped
    [c] *** Fatal signal SIGSEGV
    [c] #0 0x1 ?? (libaudio.so)
    [c] #1 0x2 0x9 (libaudio.so+0x8)
    [c] #2 0x3 ?? (server)
    [c] *** Core dumped

    """
  report = """
    14 lines: 2 distinct crashes in 3 whole traces, 0 incomplete traces
    0 back, 1 new, 0 worse, 0 unsure, 1 known, 0 not seen

    new: crash 37804721cf5700cf (basalt), seen 1 time on 1 source
      from [c] 1
      example from [c], line 10:
        *** Fatal signal SIGSEGV
        #0 0x1 ?? (libaudio.so)  [2 times]
        #2 0x3 ?? (server)
        *** Core dumped

    known: crash e8129ebc56d973e9 (basalt), seen 2 times on 2 sources, listed as open

    """
  expect run(log, known: "e8129ebc56d973e9 open\n")
    == CommandResult { exit_code: 1, stdout: report }
}
