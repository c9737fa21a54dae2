import ./plain
import ./random_logs

// What follows the block has a first line's words, which aren't part of it.
fn audit_of(log: Str, window: Window = Window {}) -> Audit {
  bytes = "!! Unhandled\n{log}" + "!! Unhandled\n".repeat(20)
  var audit = Audit {}
  audit.add_block(Block { bytes, start: 13, end: 13 + log.size }, window, lines_before: 0)
  audit
}

fn is_counted(line: Str) -> Bool {
  audit_of("{line}\n", Window { since: copy "2".bytes }).misplaced is not none
}

test is_counted {
  "2 [a] chat: !! Unhandled"        => true
  "2 [a] !! Unhandled"              => true
  "2 [a] !! Unhandled\r"            => true
  "2 [a] x*** Fatal signals"        => true
  "2 [Script backtrace:] hello"     => true
  "2 [a] !! unhandled"              => false
  "2 [a] Script backtrace"          => false
  "2 [a] !!  Unhandled X"           => false
  "2 [a] !! Unhandled X"            => false
  "2 [a]  at f (Script backtrace:)" => false
  "1 [a] chat: !! Unhandled"        => false
  "[a] 1 !! Unhandled X"            => true
  "1 a | !! Unhandled X"            => true
  "1 [] !! Unhandled X"             => true
}

test "a first line's words are found anywhere in a line, which is counted once" {
  words = each("!! Unhandled", "*** Fatal signal", "Script backtrace:")
  filler = each(" ", "!", "*", "S")
  for size in 0..140 {
    line = "{filler.repeat(size)}{words}"
    log = "[a] hello\n\n{line}\n{line[..line.size - 1]}\n{line} {line}\n"
    expect audit_of(log).misplaced == Misplaced { count: 2, first_line: 3 }
  }
}

test "a quiet log's audit is that of a plain version" (seed: u64) {
  for n in u64(0)..20 {
    (log, window) = (random_logs.quiet_log(seed +% n, 40), random_logs.window(seed +% n))
    whole_lines = log.utf8_lossy() + "\n"
    expect audit_of(whole_lines, window) == plain.audit_of(whole_lines, window)
  }
}

test "one time inside the window is found, among any number of others" {
  outside = each("1 [a] x\n", " 3 [a] x\n", "\n").repeat(each(0, 1, 255, 256, 700))
  window = Window { since: copy "2".bytes, until: copy "3".bytes }
  expect audit_of("{outside}1 [a]\n{outside}2 a\n", window).times == :all_outside
  expect audit_of("{outside}  2[a]\n{outside}1 [a]\n", window).times == :some_inside
}
