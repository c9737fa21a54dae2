part of audit

spec fn has_words_at(log: [u8], at: Int) -> Bool {
  appears_at(log, "!! Unhandled", at)
    or appears_at(log, "*** Fatal signal", at)
    or appears_at(log, "Script backtrace:", at)
}

// `log[start..next]` is whole lines.
proof fn passes_over(log: [u8], start: Int, next: Int, end: Int, window: Window) {
  require 0 <= start <= next <= end <= log.size, start == next or log[next - 1] == '\n'
  require every at in start..next { not has_words_at(log, at) }
  decreases next - start
  claim misplaced_in(log, start, end, window) == misplaced_in(log, next, end, window)

  if start < next {
    second = start + log[start..].find_or_end('\n') + 1
    meaning.line_is_found(log, start, second)
    prove not is_misplaced(meaning.line_at(log, start), window)
    passes_over(log, second, next, end, window)
  }
}

proof fn takes_line(log: [u8], start: Int, found: Int, next: Int, end: Int, window: Window) {
  require meaning.is_line(log, start, next), start <= found < next <= end, has_words_at(log, found)

  spec line = log[start..next - 1]
  spec raw = if line.last() == '\r' { line[..line.size - 1] } else { line }
  claim misplaced_in(log, start, end, window)
    == misplaced_in(log, next, end, window)
      + Int(not meaning.is_traced(raw) and (not log_line.is_tagged(raw) or window.has_line(raw)))

  meaning.line_is_found(log, start, next)
  prove has_words_at(raw, found - start)
}
