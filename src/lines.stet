// Splits the log into lines, a couple of hundred at a time, and marks those that need a closer
// look.

part proofs/lines

import masks { bitmask_x64, clear_first_set_bit, first_set_bit }
import ./log_line
import ./meaning { is_line, is_traced, line_at }
import ./rows
import ./styles

// This many ordinary lines stay in the processor's first cache from one step to the next.
pub const max_count = 256

type Count = Int where 0 <= it <= max_count

// A place in a line's first row. It's 64 if what was looked for isn't there.
type Offset = u8 where it <= rows.size

// `opens` and `closes` are where a line's source's brackets are, counted from its start.
pub type Lines {
  pub readonly count: Count = 0,
  pub readonly starts: [Size; max_count + 1] = [0; max_count + 1],  // also of the line after them
  pub readonly opens: [Offset; max_count] = [0; max_count],
  pub readonly closes: [Offset; max_count] = [0; max_count],

  // The byte at each of `opens`, and the four from each of `closes` on.
  at_opens: [u8; max_count] = [0; max_count],
  at_closes: [u32; max_count] = [0; max_count],
}

pub fn Lines.new() -> Lines { Lines {} }

// Takes the first lines of `log[start..end]`, which ends with an LF and is followed by padding.
pub simd fn Lines.split(edit self, log: [u8], start: Size, end: Size) {
  proved require start < end, end + 2 * rows.size <= log.size, log[end - 1] == '\n'
  claim @count > 0 and @starts[0] == start and @starts[@count] <= end and @is_split(log)
  claim never panics
  claim terminates

  @starts[0] = start
  var count: Count = 0, at = start
  while at < end and count <= max_count - 2 * rows.size {
    invariant @starts[0] == start and has_lines(@starts, count, log, at, 0)

    pair = log[at..at + 2 * rows.size]
    @add_row(log, pair, 0, at, edit count)
    @add_row(log, pair, rows.size, at, edit count)
    at += pair.size
  }

  while @starts[count] > end { count -= 1 }
  @count = count
}

// Adds the lines that end in the row at `offset` of `piece`, which is at `at` in the log.
inline fn Lines.add_row(
  edit self,
  log: [u8],
  piece: [u8],
  offset: Size,
  at: Size,
  edit count: Count,
) {
  spec row_end = at + offset + rows.size
  proved require offset + rows.size <= piece.size, at + piece.size <= log.size
  proved require piece == log[at..at + piece.size]
  proved require count <= max_count - rows.size, has_lines(@starts, count, log, at + offset, 0)
  claim count <= old count + rows.size and @starts[0] == old @starts[0]
  claim has_lines(@starts, count, log, row_end, 0)
  claim never panics

  var endings = rows.at(piece, offset).equal_to('\n')
  found = endings.count_ones()
  proof row_is_next(@starts, count, log, at + offset, endings)

  // Few rows end more than two lines, and it's quicker to store two than to ask how many.
  @add_start(log, count + 1, at + offset, edit endings)
  prove has_lines(@starts, count + min(found, 1), log, row_end, endings)
  @add_start(log, count + 2, at + offset, edit endings)
  prove has_lines(@starts, count + min(found, 2), log, row_end, endings)
  if found > 2 {
    for n in 2..found {
      invariant endings.count_ones() == found - n and @starts[0] == old @starts[0]
      invariant has_lines(@starts, count + n, log, row_end, endings)

      @add_start(log, count + n + 1, at + offset, edit endings)
    }
  }

  prove endings == 0
  count += found
}

// Starts a line after the first of `endings`, which are the LFs that are left in the row at `at`.
inline fn Lines.add_start(edit self, _log: [u8], line: Size, at: Size, edit endings: u64) {
  proved require 0 < line <= max_count, at + rows.size <= _log.size
  claim @starts[0] == old @starts[0]
  claim endings.count_ones() == max((old endings).count_ones() - 1, 0)
  claim every count in 0..line {
    if has_lines(old @starts, count, _log, at + rows.size, old endings) {
      if old endings == 0 {
        has_lines(@starts, count, _log, at + rows.size, endings)
      } else if count == line - 1 {
        has_lines(@starts, line, _log, at + rows.size, endings)
      }
    }
  }

  claim never panics

  @starts[line] = at + first_set_bit(endings) + 1
  endings = clear_first_set_bit(endings)
}

// Looks for each line's source in its first row.
pub simd fn Lines.find_sources(edit self, log: [u8]) {
  proved require @is_split(log), @starts[@count] + 2 * rows.size <= log.size
  claim every line in 0..@count { @has_front(log, line) }
  claim never panics

  for line in 0..@count {
    start = @starts[line]
    front = log[start..start + rows.size + 4]
    row = rows.at(front, 0)
    open = first_set_bit(row.matching(byte => not log_line.is_time_char(byte)))
    close = first_set_bit(row.equal_to(']'))
    @opens[line] = u8(open)
    @closes[line] = u8(close)
    @at_opens[line] = front[open]
    @at_closes[line] = front.load_le32(close)
  }
}

// These have a bit for each of `mask_size` lines.
pub data Screening {
  candidates: u64,  // The source was found, and the text may be part of a trace.
  untagged: u64,    // There's plainly no source.
  unclear: u64,     // Only log_line.parse can tell, as when the time or the source is very long.
}

pub const mask_size = 64

// Screens as many lines from `first` on as a mask holds. Those with no bit set are ordinary output.
pub inline fn Lines.screen(self, _log: [u8], first: Size) -> Screening {
  require first < @count, first + mask_size <= max_count
  proved require @is_split(_log), every line in 0..@count { @has_front(_log, line) }
  claim every k in 0..mask_size {
    (is_candidate, is_unclear) = (has_bit(result.candidates, k), has_bit(result.unclear, k))
    if first + k < @count {
      raw = line_at(_log, @starts[first + k])
      (if is_candidate { @has_source(_log, first + k) })
        and (if is_candidate or is_unclear { @starts[first + k] + 1 < @starts[first + k + 1] })
        and (if is_traced(raw) { is_candidate or is_unclear })
        and (if has_bit(result.untagged, k) { not log_line.is_tagged(raw) })
    } else {
      not is_candidate and not is_unclear
    }
  }

  claim never panics

  var firsts = [u8(0); mask_size], seconds = [u8(0); mask_size]
  for k in 0..mask_size {
    text = text_front(@at_closes[first + k])
    firsts[k] = u8.wrap(text)
    seconds[k] = u8.wrap(text >> 8)
  }

  present = rows.first_bits(@count - first)
  opened = bitmask_x64(k => @at_opens[first + k] == '[')
  untagged = ~opened & bitmask_x64(k => @opens[first + k] < rows.size)
  closed = bitmask_x64(
    k => (@closes[first + k] > @opens[first + k] + 1) & (@closes[first + k] < rows.size)
  )
  in_line = bitmask_x64(k => @starts[first + k] + @closes[first + k] < @starts[first + k + 1])
  tagged = opened & closed & in_line
  likely = bitmask_x64(k => styles.may_have_form(firsts[k], seconds[k]))
  screening = Screening {
    candidates: present & tagged & likely,
    untagged: present & untagged,
    unclear: present & ~(tagged | untagged),
  }

  prove every k in 0..mask_size { has_bit(untagged, k) == @looks_untagged(first + k) }
  prove every k in 0..mask_size { has_bit(likely, k) == @looks_traced(first + k) }

  prove every line in 0..@count { @looks_as_it_is(_log, line) } by {
    looks_are_right(self, _log, line)
  }

  screening
}

// Takes the four bytes from a source's `]` on, and drops those that come before the text.
inline fn text_front(word: u32) -> u32 {
  if ((word >> 8) & 0xff) == ' ' { word >> 16 } else { word >> 8 }
}

// Where a line ends, without its LF or CR LF. It can't be empty.
pub inline fn Lines.end(self, log: [u8], line: Size) -> Int {
  proved require line < @count, @is_split(log), @starts[line] + 1 < @starts[line + 1]
  claim @starts[line] <= result < @starts[line + 1]
    and line_at(log, @starts[line]) == log[@starts[line]..result]
  claim meaning.ends_line(log, result)
  claim never panics

  next = @starts[line + 1]
  next - 1 - Int(log[next - 2] == '\r')
}

// Where the text of a line begins, if its source was found.
pub inline fn Lines.text_start(self, line: Size) -> Int {
  require line < max_count

  @starts[line] + @closes[line] + 1 + Int(((@at_closes[line] >> 8) & 0xff) == ' ')
}

// Each of the lines runs up to its first LF.
pub spec fn Lines.is_split(self, log: [u8]) -> Bool { are_lines(@starts, @count, log) }

// Whether a line's source and text were found where they are.
pub spec fn Lines.has_source(self, log: [u8], line: Int) -> Bool {
  require 0 <= line < max_count

  raw = line_at(log, @starts[line])
  log_line.is_tagged(raw)
    and log_line.source_open(raw) == @opens[line]
    and log_line.source_close(raw) == @closes[line]
    and @starts[line] + log_line.text_start(raw) == @text_start(line)
}

// Whether the lines from `first` up to `last` are no part of any trace.
pub spec fn Lines.are_untraced(self, log: [u8], first: Int, last: Int) -> Bool {
  every line in max(first, 0)..min(last, @count) { not is_traced(line_at(log, @starts[line])) }
}

// The traced lines of `log[..end]`, from this line on.
pub spec fn Lines.traced_from(self, log: [u8], line: Int, end: Int) -> [List<u8>] {
  meaning.traced_lines(log, @starts[line.clamp(0, @count)], end)
}
