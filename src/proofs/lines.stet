part of lines

spec fn are_lines(starts: [Size], count: Int, log: [u8]) -> Bool {
  0 <= count < starts.size
    and every line in 0..count { is_line(log, starts[line], starts[line + 1]) }
}

// All of the log's lines up to `end` are there, but for those that `endings` ends in the last row.
spec fn has_lines(starts: [Size], count: Int, log: [u8], end: Int, endings: u64) -> Bool {
  opaque

  are_lines(starts, count, log)
    and starts[count] <= end <= log.size
    and (every k in 0..64 {
      if has_bit(endings, k) { starts[count] <= end - 64 + k }
    })
    and every at in starts[count]..end { (log[at] == '\n') == has_bit(endings, at + 64 - end) }
}

proof fn row_is_next(starts: [Size], count: Int, log: [u8], at: Int, endings: u64) {
  require has_lines(starts, count, log, at, 0), at + 64 <= log.size
  require every k in 0..64 { has_bit(endings, k) == (log[at + k] == '\n') }
  claim has_lines(starts, count, log, at + 64, endings)
}

pub proof fn starts_rise(starts: [Size], count: Int, log: [u8]) {
  require are_lines(starts, count, log)
  claim every line in 0..=count {
    starts[0] + line <= starts[line] <= starts[count] - (count - line)
  }
}

// What `find_sources` leaves for a line.
pub spec fn Lines.has_front(self, log: [u8], line: Int) -> Bool {
  require 0 <= line < max_count

  (start, open, close) = (@starts[line], Int(@opens[line]), Int(@closes[line]))
  start + rows.size + 4 <= log.size
    and (every at in start..start + open { log_line.is_time_char(log[at]) })
    and (open == rows.size or not log_line.is_time_char(log[start + open]))
    and (every at in start..start + close { log[at] != ']' })
    and (close == rows.size or log[start + close] == ']')
    and @at_opens[line] == log[start + open]
    and @at_closes[line] == log.load_le32(start + close)
}

// What `screen` tests of each line.
spec fn Lines.looks_tagged(self, line: Int) -> Bool {
  require 0 <= line < max_count

  @at_opens[line] == '['
    and @opens[line] + 1 < @closes[line] < rows.size
    and @starts[line] + @closes[line] < @starts[line + 1]
}

spec fn Lines.looks_untagged(self, line: Int) -> Bool {
  require 0 <= line < max_count

  @at_opens[line] != '[' and @opens[line] < rows.size
}

spec fn Lines.looks_traced(self, line: Int) -> Bool {
  require 0 <= line < max_count

  text = text_front(@at_closes[line])
  styles.may_have_form(u8.wrap(text), u8.wrap(text >> 8))
}

spec fn Lines.looks_as_it_is(self, log: [u8], line: Int) -> Bool {
  require 0 <= line < max_count

  raw = line_at(log, @starts[line])
  (if @looks_untagged(line) {
    not log_line.is_tagged(raw)
  } else {
    @starts[line] + 1 < @starts[line + 1]
  })
    and if @looks_tagged(line) {
      @has_source(log, line) and if is_traced(raw) { @looks_traced(line) }
    }
}

proof fn looks_are_right(lines: Lines, log: [u8], line: Int) {
  require 0 <= line < lines.count, lines.is_split(log), lines.has_front(log, line)
  claim lines.looks_as_it_is(log, line)

  (start, open, close) = (lines.starts[line], Int(lines.opens[line]), Int(lines.closes[line]))
  raw = line_at(log, start)
  meaning.line_is_found(log, start, lines.starts[line + 1])
  prove every k in 0..raw.size { raw[k] == log[start + k] }
  prove not log_line.is_time_char(log[start + raw.size])
  prove if open < rows.size { log_line.source_open(raw) == open } by {
    prove if open < raw.size { raw[open] == log[start + open] }
  }

  if lines.looks_tagged(line) {
    word = lines.at_closes[line]
    prove (word >> 8) & 0xff == log[start + close + 1]
    prove word >> 24 == log[start + close + 3]
    prove lines.has_source(log, line)
    if meaning.form_in(raw) is some(form) {
      text = log_line.text_of(raw)
      styles.first_bytes(text, form)
    }
  }
}

pub proof fn passes_over(lines: Lines, log: [u8], first: Int, last: Int, end: Int) {
  require lines.is_split(log), lines.starts[lines.count] <= end, 0 <= first <= last
  require lines.are_untraced(log, first, last)
  decreases last - first
  claim lines.traced_from(log, first, end) == lines.traced_from(log, last, end)

  if first < min(last, lines.count) { passes_over(lines, log, first + 1, last, end) }
}

pub proof fn takes_line(lines: Lines, log: [u8], line: Int, end: Int) {
  require lines.is_split(log), lines.starts[lines.count] <= end, 0 <= line < lines.count

  spec raw = line_at(log, lines.starts[line])
  claim lines.traced_from(log, line, end)
    == (if is_traced(raw) { [raw] } else { [] }) + lines.traced_from(log, line + 1, end)
  claim lines.starts[line + 1] <= end
}
