// What follows the block has a first line's words, which aren't part of it.
fn audit_of(log: Str, window: Window = Window {}) -> Audit {
  bytes = "!! Unhandled\n{log}" + "!! Unhandled\n".repeat(20)
  var audit = Audit {}
  audit.add_block(Block { bytes, start: 13, end: 13 + log.size }, window, lines_before: 10)
  audit
}

fn is_counted(line: Str) -> Bool {
  audit_of("{line}\n", Window { since: copy "2".bytes }).misplaced is not none
}

test is_counted {
  "2 [a] chat: !! Unhandled"        => true
  "2 [a] !! Unhandled"              => true
  "2 [a] !! Unhandled\r"            => true
  "2 [a] x*** Fatal signals"        => true
  "2 [Script backtrace:] hello"     => true
  "2 [a] !! unhandled"              => false
  "2 [a] Script backtrace"          => false
  "2 [a] !!  Unhandled X"           => false
  "2 [a] !! Unhandled X"            => false
  "2 [a]  at f (Script backtrace:)" => false
  "1 [a] chat: !! Unhandled"        => false
  "[a] 1 !! Unhandled X"            => true
  "1 a | !! Unhandled X"            => true
  "1 [] !! Unhandled X"             => true
}

test "the words are found anywhere in a line, and it's counted once" {
  words = each("!! Unhandled", "*** Fatal signal", "Script backtrace:")
  filler = each(" ", "!", "*", "S")
  for size in 0..140 {
    line = "{filler.repeat(size)}{words}"
    log = "[a] hello\n\n{line}\n{line[..line.size - 1]}\n{line} {line}\n"
    expect audit_of(log).misplaced == Misplaced { count: 2, first_line: 13 }
  }
}
