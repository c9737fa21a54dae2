// Looks through all of a log's lines, and not just its traces', for signs of a crash that wasn't
// read. It's apart from the scanner, so that a run without a list of known crashes doesn't pay.

import ./log_line
import ./rows
import ./scanner { Block }
import ./styles { Form }
import ./window { Window }

// A line is misplaced if it has a first line's words, but no trace's form.
pub data Misplaced { count: Int, first_line: Int }

pub data Audit { misplaced: Misplaced? = none }

// The patterns of the first lines, without their last `_`.
const first_words: List<Str> =
  Form.all.filter(form => form.role == :begin).map(form => form.pattern.trim_suffix("_"))

pub fn Audit.add_block(edit self, block: Block, window: Window, lines_before: Int) {
  log = block.bytes
  var at = block.start
  while at < block.end {
    found = find_words(log, at, block.end) else break
    start = at + (log[at..found].find_last('\n') else -1) + 1
    at = found + log[found..block.end].find_or_end('\n') + 1
    line = log[start..at - 1]
    if not is_misplaced(line.strip_suffix("\r") else line, window) { continue }
    if edit @misplaced is some(misplaced) {
      misplaced.count += 1
    } else {
      first_line = lines_before + log[block.start..start].count(byte => byte == '\n') + 1
      @misplaced = Misplaced { count: 1, first_line }
    }
  }
}

// Takes a line that has a first line's words. One with no source has no time either.
fn is_misplaced(raw: [u8], window: Window) -> Bool {
  line = log_line.parse(raw) else return true
  styles.tokenize(line.text) is none and window.holds(line.time)
}

// Few places in a log have both the first byte of any of the words, and the one this far on.
const gap = 7

// Finds the first place in `log[start..end]` where any of the words begin.
simd fn find_words(log: [u8], start: Size, end: Size) -> Size? {
  for at in start..end by rows.size {
    (here, further) = (rows.at(log, at), rows.at(log, at + gap))
    var likely: u64 = 0
    for words in first_words {
      likely |= here.equal_to(words[0]) & further.equal_to(words[gap])
    }

    while likely != 0 {
      found = at + rows.take_first(edit likely)
      if found < end and first_words.any(words => log[found..].starts_with(words)) { return found }
    }
  }

  none
}

// Takes over what was found in the next part of the log.
pub fn Audit.append(edit self, next: Audit, lines_before: Int) {
  later = next.misplaced else return
  if edit @misplaced is some(misplaced) {
    misplaced.count += later.count
  } else {
    @misplaced = Misplaced { ..later, first_line: lines_before + later.first_line }
  }
}
