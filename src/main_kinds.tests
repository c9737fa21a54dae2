// Where a kind of error ends, which decides the traces that share a group.
import server/scenarios { CommandResult }
import ./main { run }

test "kinds that differ after a space in angle brackets are different crashes" with scenarios {
  log = """
    [a] !! Unhandled Result<int, IoError>: disk full
    [a]   at Save::write (save.cn:12)
    [a] !! End of trace
    [b] !! Unhandled Result<int, ParseError>: bad header
    [b]   at Save::write (save.cn:12)
    [b] !! End of trace
    [c] !! Unhandled Result<int, ParseError>:\t08:12:01 got <eof> -> 3
    [c]   at Save::write (save.cn:12)
    [c] !! End of trace

    """
  report = """
    9 lines: 2 distinct crashes in 3 whole traces, 0 incomplete traces

    crash 04b5430cefcf59a7 (cinder), seen 2 times
      example from [b], line 4:
        !! Unhandled Result<int, ParseError>: bad header
          at Save::write (save.cn:12)
        !! End of trace

    crash f48213ce13f08787 (cinder), seen 1 time
      example from [a], line 1:
        !! Unhandled Result<int, IoError>: disk full
          at Save::write (save.cn:12)
        !! End of trace

    """
  expect run(log) == CommandResult { stdout: report }
}

test "a kind runs on through angle brackets in every line that has one" with scenarios {
  log = """
    [a] !! Unhandled Fault: x
    [a]   at Save::write (save.cn:12)
    [a] !! Caused by Bad<Fn<void (int)>, Id>::Call: x
    [a] !! End of trace
    [b] !! Unhandled Fault: x
    [b]   at Save::write (save.cn:12)
    [b] !! Caused by Bad<Fn<void (int)>, Key>::Call: x
    [b] !! End of trace
    [c] *** Fatal signal Trap<page, read> at 0x18
    [c] *** While handling Trap<fpu, zero>
    [c] *** Core dumped
    [d] *** Fatal signal Trap<page, read> at 0x20
    [d] *** While handling Trap<fpu, nan>
    [d] *** Core dumped
    [e] *** Fatal signal Trap<page, write> at 0x18
    [e] *** While handling Trap<fpu, zero>
    [e] *** Core dumped
    [f] Script backtrace:
    [f] Script raised <host error>: x
    [f] Script stopped by <no handler>
    [g] Script backtrace:
    [g] Script raised <host timeout>: x
    [g] Script stopped by <no handler>
    [h] Script backtrace:
    [h] Script raised <host error>: x
    [h] Script stopped by <no memory>

    """
  report = """
    26 lines: 8 distinct crashes in 8 whole traces, 0 incomplete traces

    crash 5b5692858e1bc9f4 (cinder), seen 1 time
      example from [a], line 1:
        !! Unhandled Fault: x
          at Save::write (save.cn:12)
        !! Caused by Bad<Fn<void (int)>, Id>::Call: x
        !! End of trace

    crash 558fbee7ffbbf245 (cinder), seen 1 time
      example from [b], line 5:
        !! Unhandled Fault: x
          at Save::write (save.cn:12)
        !! Caused by Bad<Fn<void (int)>, Key>::Call: x
        !! End of trace

    crash 6f61523c1033606f (basalt), seen 1 time
      example from [c], line 9:
        *** Fatal signal Trap<page, read> at 0x18
        *** While handling Trap<fpu, zero>
        *** Core dumped

    crash 71ab1bfb072a96d0 (basalt), seen 1 time
      example from [d], line 12:
        *** Fatal signal Trap<page, read> at 0x20
        *** While handling Trap<fpu, nan>
        *** Core dumped

    crash cf9eefd9ff71c628 (basalt), seen 1 time
      example from [e], line 15:
        *** Fatal signal Trap<page, write> at 0x18
        *** While handling Trap<fpu, zero>
        *** Core dumped

    crash 6fca6094ced91b40 (quill), seen 1 time
      example from [f], line 18:
        Script backtrace:
        Script raised <host error>: x
        Script stopped by <no handler>

    crash 2851bb29cb6d3ecf (quill), seen 1 time
      example from [g], line 21:
        Script backtrace:
        Script raised <host timeout>: x
        Script stopped by <no handler>

    crash 138c08613d33386e (quill), seen 1 time
      example from [h], line 24:
        Script backtrace:
        Script raised <host error>: x
        Script stopped by <no memory>

    """
  expect run(log) == CommandResult { stdout: report }
}

test "a kind takes in none of its message, even if that has brackets" with scenarios {
  log = """
    [a] !! Unhandled Timeout: after <30 s>
    [a]   at Save::write (save.cn:12)
    [a] !! End of trace
    [b] !! Unhandled Timeout after <45 s>
    [b]   at Save::write (save.cn:12)
    [b] !! End of trace
    [c] !! Unhandled BadOp<: 08:12:01 <a b>
    [c]   at Save::write (save.cn:12)
    [c] !! End of trace
    [d] !! Unhandled BadOp< 09:30:44
    [d]   at Save::write (save.cn:12)
    [d] !! End of trace
    [e] !! Unhandled Out of memory: 4 GB
    [e]   at Save::write (save.cn:12)
    [e] !! End of trace
    [f] !! Unhandled Out of range: 9
    [f]   at Save::write (save.cn:12)
    [f] !! End of trace

    """
  report = """
    18 lines: 3 distinct crashes in 6 whole traces, 0 incomplete traces

    crash 724e9964df3fa383 (cinder), seen 2 times
      example from [a], line 1:
        !! Unhandled Timeout: after <30 s>
          at Save::write (save.cn:12)
        !! End of trace

    crash 13266b92b1bd9d99 (cinder), seen 2 times
      example from [c], line 7:
        !! Unhandled BadOp<: 08:12:01 <a b>
          at Save::write (save.cn:12)
        !! End of trace

    crash 5e971c63a4ce0b16 (cinder), seen 2 times
      example from [e], line 13:
        !! Unhandled Out of memory: 4 GB
          at Save::write (save.cn:12)
        !! End of trace

    """
  expect run(log) == CommandResult { stdout: report }
}
