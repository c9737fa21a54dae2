// Splits the log into lines, a couple of hundred at a time, and marks those that need a closer
// look.

import masks { bitmask_x64, clear_first_set_bit, first_set_bit }
import ./log_line
import ./rows
import ./styles

// This many ordinary lines stay in the processor's first cache from one step to the next.
pub const max_count = 256

type Count = Int where 0 <= it <= max_count

// A place in a line's first row. It's 64 if what was looked for isn't there.
type Offset = u8 where it <= rows.size

// `opens` and `closes` are where a line's source's brackets are, counted from its start.
pub type Lines {
  pub readonly count: Count = 0,
  pub readonly starts: [Size; max_count + 1] = [0; max_count + 1],  // also of the line after them
  pub readonly opens: [Offset; max_count] = [0; max_count],
  pub readonly closes: [Offset; max_count] = [0; max_count],

  // The byte at each of `opens`, and the four from each of `closes` on.
  at_opens: [u8; max_count] = [0; max_count],
  at_closes: [u32; max_count] = [0; max_count],
}

pub fn Lines.new() -> Lines { Lines {} }

// Takes the first lines of `log[start..end]`, which ends with an LF and is followed by padding.
pub simd fn Lines.split(edit self, log: [u8], start: Size, end: Size) {
  @starts[0] = start
  var count: Count = 0, at = start
  while at < end and count <= max_count - 2 * rows.size {
    pair = log[at..at + 2 * rows.size]
    @add_row(pair, 0, at, edit count)
    @add_row(pair, rows.size, at, edit count)
    at += pair.size
  }

  while @starts[count] > end { count -= 1 }
  @count = count
}

// Adds the lines that end in the row at `offset` of `piece`, which is at `at` in the log.
inline fn Lines.add_row(edit self, piece: [u8], offset: Size, at: Size, edit count: Count) {
  var endings = rows.at(piece, offset).equal_to('\n')
  found = endings.count_ones()

  // Few rows end more than two lines, and it's quicker to store two than to ask how many.
  for n in 1..=2 {
    @starts[count + n] = at + offset + first_set_bit(endings) + 1
    endings = clear_first_set_bit(endings)
  }

  if found > 2 {
    for n in 3..=found {
      @starts[count + n] = at + offset + first_set_bit(endings) + 1
      endings = clear_first_set_bit(endings)
    }
  }

  count += found
}

// Looks for each line's source in its first row.
pub simd fn Lines.find_sources(edit self, log: [u8]) {
  for line in 0..@count {
    start = @starts[line]
    front = log[start..start + rows.size + 4]
    row = rows.at(front, 0)
    open = first_set_bit(row.matching(byte => not log_line.is_time_char(byte)))
    close = first_set_bit(row.equal_to(']'))
    @opens[line] = u8(open)
    @closes[line] = u8(close)
    @at_opens[line] = front[open]
    @at_closes[line] = front.load_le32(close)
  }
}

// These have a bit for each line of a group.
pub data Kinds {
  candidates: u64,  // The source was found, and the text may be part of a trace.
  untagged: u64,    // There's plainly no source.
  unclear: u64,     // Only log_line.parse can tell, as when the time or the source is very long.
}

pub const group_size = 64

// Sorts the group of lines that begins with `first`. Those of no kind are ordinary output.
pub inline fn Lines.kinds(self, first: Size) -> Kinds {
  require first < @count, first + group_size <= max_count

  var firsts = [u8(0); group_size], seconds = [u8(0); group_size]
  for k in 0..group_size {
    word = @at_closes[first + k]
    text = if ((word >> 8) & 0xff) == ' ' { word >> 16 } else { word >> 8 }
    firsts[k] = u8.wrap(text)
    seconds[k] = u8.wrap(text >> 8)
  }

  present = rows.first_bits(@count - first)
  opened = bitmask_x64(k => @at_opens[first + k] == '[')
  untagged = ~opened & bitmask_x64(k => @opens[first + k] < rows.size)
  closed = bitmask_x64(
    k => (@closes[first + k] > @opens[first + k] + 1) & (@closes[first + k] < rows.size)
  )
  in_line = bitmask_x64(k => @starts[first + k] + @closes[first + k] < @starts[first + k + 1])
  tagged = opened & closed & in_line
  Kinds {
    candidates: present & tagged & bitmask_x64(k => styles.may_have_form(firsts[k], seconds[k])),
    untagged: present & untagged,
    unclear: present & ~(tagged | untagged),
  }
}

// Where a line ends, without its LF or CR LF. It can't be empty.
pub inline fn Lines.end(self, log: [u8], line: Size) -> Int {
  next = @starts[line + 1]
  next - 1 - Int(log[next - 2] == '\r')
}

// Where the text of a line begins, if its source was found.
pub inline fn Lines.text_start(self, line: Size) -> Int {
  @starts[line] + @closes[line] + 1 + Int(((@at_closes[line] >> 8) & 0xff) == ' ')
}
