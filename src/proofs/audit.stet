part of audit

spec fn has_words_at(log: [u8], at: Int) -> Bool {
  appears_at(log, "!! Unhandled", at)
    or appears_at(log, "*** Fatal signal", at)
    or appears_at(log, "Script backtrace:", at)
}

// `log[start..next]` is whole lines.
proof fn passes_over(log: [u8], start: Int, next: Int, end: Int, window: Window) {
  require 0 <= start <= next <= end <= log.size, start == next or log[next - 1] == '\n'
  require every at in start..next { not has_words_at(log, at) }
  decreases next - start
  claim misplaced_in(log, start, end, window) == misplaced_in(log, next, end, window)

  if start < next {
    second = start + log[start..].find_or_end('\n') + 1
    meaning.line_is_found(log, start, second)
    prove not is_misplaced(meaning.line_at(log, start), window)
    passes_over(log, second, next, end, window)
  }
}

proof fn takes_line(log: [u8], start: Int, found: Int, next: Int, end: Int, window: Window) {
  require meaning.is_line(log, start, next), start <= found < next <= end, has_words_at(log, found)

  spec line = log[start..next - 1]
  spec raw = if line.last() == '\r' { line[..line.size - 1] } else { line }
  claim misplaced_in(log, start, end, window)
    == misplaced_in(log, next, end, window)
      + Int(not meaning.is_traced(raw) and (not log_line.is_tagged(raw) or window.has_line(raw)))

  meaning.line_is_found(log, start, next)
  prove has_words_at(raw, found - start)
}

// `first` is where the line's spaces end.
proof fn front_shows_time(log: [u8], start: Int, first: Int, next: Int, end: Int, window: Window) {
  require meaning.is_line(log, start, next), next <= end, end + 32 <= log.size <= 1 << 48
  require first == log.skip(start, " ")

  spec raw = meaning.line_at(log, start)
  spec times = times_in_line(raw, window)
  claim first < next
  claim times_in(log, start, end, window) == max(Int(times), times_in(log, next, end, window))
  claim log_line.is_time_char(log[first]) or times == :unseen
  claim if window.edges().rule_out(log[first..]) { times != :some_inside }

  meaning.line_is_found(log, start, next)
  if times != :unseen {
    written = raw[..log_line.source_open(raw)]
    time = written.trim_chars(" ")
    prove written.trim_end_chars(" ").skip(0, " ") == first - start
    prove time == log[first..first + time.size]
    if window.edges().rule_out(log[first..]) { ruled_out_is_outside(window, log[first..], written) }
  }
}
