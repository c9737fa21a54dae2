// Looks through all of a log's lines, and not just its traces', for signs of a crash that wasn't
// read. It's apart from the scanner, so that a run without a list of known crashes doesn't pay.

part proofs/audit

import ./lines { Lines, starts_rise }
import ./log_line
import ./meaning { lines_of }
import ./rows
import ./scanner { Block }
import ./styles { Form }
import ./window { Window, ruled_out_is_outside }

// A line is misplaced if it has a first line's words, but no trace's form.
pub data Misplaced { count: Int, first_line: Int }

// Of the lines that have both a source and a time. They're only looked at if there's a window.
pub type Times = unseen | all_outside | some_inside

pub data Audit { misplaced: Misplaced? = none, times: Times = :unseen }

// Why a log that has no trace can't be said to have no crash.
pub table Unchecked | reason: LogLine {
  no_source         | "more than half of its lines have no source"
  window_missed     | "none of its times is inside the window"
}

pub fn Audit.why_unchecked(self, line_count: Int, untagged: Int) -> Unchecked? {
  if untagged > line_count - untagged { return :no_source }
  if @times == :all_outside { :window_missed } else { none }
}

// The patterns of the first lines, without their last `_`.
const first_words: List<Str> =
  Form.all.filter(form => form.role == :begin).map(form => form.pattern.trim_suffix("_"))

pub fn Audit.add_block(edit self, block: Block, window: Window, lines_before: Int) {
  @count_misplaced(block, window, lines_before)
  if window != Window {} { @read_times(block, window) }
}

fn Audit.count_misplaced(edit self, block: Block, window: Window, lines_before: Int) {
  // Each misplaced line is counted once, and no other line is.
  claim @misplaced_count()
    == (old self).misplaced_count() + misplaced_in(block.bytes, block.start, block.end, window)
  claim (@misplaced is none)
    == (old @misplaced is none and misplaced_in(block.bytes, block.start, block.end, window) == 0)

  log = block.bytes
  var at = block.start
  while at < block.end {
    spec left = misplaced_in(log, at, block.end, window)
    spec all = misplaced_in(log, block.start, block.end, window)

    invariant block.start <= at <= block.end and left <= all
    invariant @misplaced_count() + left == (old self).misplaced_count() + all
    invariant (@misplaced is none) == (old @misplaced is none and left == all)

    found = find_words(log, at, block.end) else {
      proof passes_over(log, at, block.end, block.end, window)
      break
    }

    start = at + (log[at..found].find_last('\n') else -1) + 1
    proof passes_over(log, at, start, block.end, window)
    at = found + log[found..block.end].find_or_end('\n') + 1
    proof takes_line(log, start, found, at, block.end, window)
    line = log[start..at - 1]
    if not is_unread(line.strip_suffix("\r") else line, window) { continue }
    if edit @misplaced is some(misplaced) {
      misplaced.count += 1
    } else {
      first_line = lines_before + log[block.start..start].count(byte => byte == '\n') + 1
      @misplaced = Misplaced { count: 1, first_line }
    }
  }
}

// Whether a line is inside the window, and has no trace's form. One with no source has no time.
fn is_unread(raw: [u8], window: Window) -> Bool {
  claim result
    == (not meaning.is_traced(raw) and (not log_line.is_tagged(raw) or window.has_line(raw)))

  line = log_line.parse(raw) else return true
  styles.tokenize(line.text) is none and window.holds(line.time)
}

// Few places in a log have both the first byte of any of the words, and the one this far on.
const gap = 7

// Finds the first place in `log[start..end]` where any of the words begin.
simd fn find_words(log: [u8], start: Size, end: Size) -> Size? {
  require start <= end, end + 2 * rows.size <= log.size
  claim if result is some(found) { start <= found < end and has_words_at(log, found) }
  claim every at in start..(result else end) { not has_words_at(log, at) }

  for at in start..end by rows.size {
    invariant every earlier in start..min(at, end) { not has_words_at(log, earlier) }

    (here, further) = (rows.at(log, at), rows.at(log, at + gap))
    var likely: u64 = 0
    for words in first_words {
      likely |= here.equal_to(words[0]) & further.equal_to(words[gap])
    }

    while likely != 0 {
      invariant every k in 0..64 {
        if at + k < end and has_words_at(log, at + k) { has_bit(likely, k) }
      }

      found = at + rows.take_first(edit likely)
      if found < end and first_words.any(words => log[found..].starts_with(words)) { return found }
    }
  }

  none
}

fn Audit.read_times(edit self, block: Block, window: Window) {
  // No line's time is missed.
  spec goal = max(Int(old @times), times_in(block.bytes, block.start, block.end, window))
  claim Int(@times) == goal

  var lines = Lines(), at: Size = block.start
  while at < block.end and @times != :some_inside {
    invariant block.start <= at
    invariant max(Int(@times), times_in(block.bytes, at, block.end, window)) == goal

    lines.split(block.bytes, at, block.end)
    @add_lines(block, lines, window)
    at = lines.starts[lines.count]
  }
}

simd fn Audit.add_lines(edit self, block: Block, lines: Lines, window: Window) {
  proved require lines.is_split(block.bytes), lines.starts[lines.count] <= block.end

  spec goal = max(Int(old @times), times_in(block.bytes, lines.starts[0], block.end, window))
  claim max(Int(@times), times_in(block.bytes, lines.starts[lines.count], block.end, window))
    == goal

  (log, edges) = (block.bytes, window.edges())
  proof starts_rise(lines.starts, lines.count, log)
  for line in 0..lines.count {
    invariant max(Int(@times), times_in(log, lines.starts[line], block.end, window)) == goal

    // A line's first bytes nearly always show that it would change nothing.
    start = lines.starts[line]
    first = if log[start] == ' ' { log.skip(start, " ") } else { start }
    proof front_shows_time(log, start, first, lines.starts[line + 1], block.end, window)
    if not log_line.is_time_char(log[first]) { continue }
    if @times == :all_outside and edges.rule_out(log[first..]) { continue }
    @add_times(times_of(log[start..lines.end(log, line)], window))
  }
}

fn times_of(raw: [u8], window: Window) -> Times {
  claim result == times_in_line(raw, window)

  line = log_line.parse(raw) else return :unseen
  if line.time.trim_chars(" ").is_empty() { return :unseen }
  if window.holds(line.time) { :some_inside } else { :all_outside }
}

fn Audit.add_times(edit self, times: Times) {
  if Int(times) > Int(@times) { @times = times }
}

// Takes over what was found in the next part of the log.
pub fn Audit.append(edit self, next: Audit, lines_before: Int) {
  claim @misplaced_count() == (old self).misplaced_count() + next.misplaced_count()
  claim (@misplaced is none) == (old @misplaced is none and next.misplaced is none)
  claim Int(@times) == max(Int(old @times), Int(next.times))

  @add_times(next.times)
  later = next.misplaced else return
  if edit @misplaced is some(misplaced) {
    misplaced.count += later.count
  } else {
    @misplaced = Misplaced { ..later, first_line: lines_before + later.first_line }
  }
}

spec fn Audit.misplaced_count(self) -> Int { @misplaced?.count else 0 }

spec fn misplaced_in(log: [u8], start: Int, end: Int, window: Window) -> Int {
  lines_of(log, start, end).count(raw => is_misplaced(raw, window))
}

// The words are written out, so that this doesn't depend on the table of forms.
spec fn is_misplaced(raw: [u8], window: Window) -> Bool {
  (raw.contains("!! Unhandled")
      or raw.contains("*** Fatal signal")
      or raw.contains("Script backtrace:"))
    and not meaning.is_traced(raw)
    and (not log_line.is_tagged(raw) or window.has_line(raw))
}

// The position of the furthest case of Times that any of the lines has.
spec fn times_in(log: [u8], start: Int, end: Int, window: Window) -> Int {
  decreases end - start
  claim 0 <= result <= Int(Times.some_inside)

  if start >= end { return 0 }
  rest = times_in(log, meaning.next_line(log, start), end, window)
  max(Int(times_in_line(meaning.line_at(log, start), window)), rest)
}

spec fn times_in_line(raw: [u8], window: Window) -> Times {
  if not log_line.is_tagged(raw) or raw[..log_line.source_open(raw)].trim_chars(" ").size == 0 {
    return :unseen
  }

  if window.has_line(raw) { :some_inside } else { :all_outside }
}
