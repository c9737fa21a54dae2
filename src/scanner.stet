// Picks out the lines that have the form of a trace's, a batch at a time. Each step is a short loop
// over the whole batch, which keeps branches that the data decides out of nearly all of them.

import masks { clear_first_set_bit, first_set_bit }
import ./fingerprint
import ./lines { Lines }
import ./log_line
import ./name_hashes { NameHashes, lane_count }
import ./quick_call { CallReader }
import ./quick_heading
import ./rows { each_bit }
import ./styles { Form }

// How far past the end of a line the scanner may look. What it finds there doesn't matter.
pub const padding = 256

// `bytes[start..end]` is whole lines, each of which ends with an LF. The padding comes after them.
// `offset` is the place of `bytes[0]`.
pub data Block { bytes: [u8], start: Size, end: Size, offset: Size = 0 }

// A reader leaves this out of the log's first block.
pub const byte_order_mark = "\u{feff}"

// A reader adds this to a last line that has no LF. A CR that was there stays part of the line.
pub const last_ending = "\r\n"

// The lines that may be part of a trace are called entries, and each array has an item for each.
// A line's time runs from its start to its source's `[`.
pub type Batch {
  pub readonly line_count: Size = 0,
  pub readonly untagged: Size = 0,  // how many of the lines name no source
  pub readonly count: Int where 0 <= it <= lane_count = 0,
  pub readonly numbers: [Int; lane_count] = [0; lane_count],  // counting from 1
  pub readonly starts: [Int; lane_count] = [0; lane_count],
  pub readonly source_starts: [Int; lane_count] = [0; lane_count],
  pub readonly source_sizes: [Int; lane_count] = [0; lane_count],
  pub readonly text_starts: [Int; lane_count] = [0; lane_count],
  pub readonly text_sizes: [Int; lane_count] = [0; lane_count],
  pub readonly forms: [Form?; lane_count] = [none; lane_count],  // none for ordinary output
  pub readonly names: NameHashes = NameHashes(),
  lines: Lines = Lines(),
  calls: CallReader = CallReader(),
}

pub fn Batch.new() -> Batch { Batch {} }

// Fills the batch with each part of the block in turn, and passes it to `handle`.
pub fn Batch.scan<E>(edit self, block: Block, handle: fn(Batch) fails E) fails E {
  var at = block.start
  while at < block.end {
    (@line_count, @untagged, @count) = (0, 0, 0)
    while at < block.end and @count + lines.max_count <= lane_count {
      @lines.split(block.bytes, at, block.end)
      @lines.find_sources(block.bytes)
      @add_entries(block.bytes)
      at = @lines.starts[@lines.count]
    }

    @read_texts(block.bytes)
    handle(self)
  }
}

simd fn Batch.add_entries(edit self, log: [u8]) {
  for first in 0..@lines.count by lines.group_size {
    kinds = @lines.kinds(first)
    @untagged += kinds.untagged.count_ones()
    if kinds.unclear != 0 {
      @add_entries_plainly(log, first, kinds.candidates | kinds.unclear)
      continue
    }

    var rest = kinds.candidates, entry = @count
    while rest != 0 {
      line = first + first_set_bit(rest)
      start = @lines.starts[line]
      @numbers[entry] = @line_count + line + 1
      @starts[entry] = start
      @source_starts[entry] = start + @lines.opens[line] + 1
      @source_sizes[entry] = Int(@lines.closes[line]) - @lines.opens[line] - 1
      text_start = @lines.text_start(line)
      @text_starts[entry] = text_start
      @text_sizes[entry] = @lines.end(log, line) - text_start
      entry += 1
      rest = clear_first_set_bit(rest)
    }

    @count = entry
  }

  @line_count += @lines.count
}

// `chosen` has a bit for each line of the group that begins with `first`.
fn Batch.add_entries_plainly(edit self, log: [u8], first: Size, chosen: u64) {
  each_bit(chosen, first, line => {
    (start, end) = (@lines.starts[line], @lines.end(log, line))
    parsed = log_line.parse(log[start..end]) else {
      @untagged += 1
      return
    }

    @numbers[@count] = @line_count + line + 1
    @starts[@count] = start
    @source_starts[@count] = start + parsed.time.size + 1
    @source_sizes[@count] = parsed.source.size
    @text_starts[@count] = end - parsed.text.size
    @text_sizes[@count] = parsed.text.size
    @count += 1
  })
}

// Gives each entry its form and the hash of its name, by the quickest way that's sure of them.
simd fn Batch.read_texts(edit self, log: [u8]) {
  @calls.read(log, @text_starts, @count, edit @forms, edit @names)

  var unread = [u64(0); lane_count / 64]
  for first in 0..@count by 64 {
    (long_calls, others) = @calls.unread(first, @count)
    each_bit(long_calls, first, entry => {
      if @calls.read_long(log, entry, @text_starts[entry], @text_end(entry))
          is some((start, size)) {
        @names.set(entry, log[start..], start, size)
      } else {
        unread[first / 64] |= u64(1) << (entry - first)
      }
    })

    each_bit(others, first, entry => {
      if quick_heading.read(log, @text_starts[entry], @text_end(entry)) is some(heading) {
        @forms[entry] = heading.form
        @names.set(entry, log[heading.name_start..], heading.name_start, heading.name_size)
      } else {
        unread[first / 64] |= u64(1) << (entry - first)
      }
    })
  }

  @names.finish(log, @count)
  for first in 0..@count by 64 {
    each_bit(unread[first / 64], first, entry => @read_text_plainly(log, entry))
  }
}

inline fn Batch.text_end(self, entry: Size) -> Int { @text_starts[entry] + @text_sizes[entry] }

fn Batch.read_text_plainly(edit self, log: [u8], entry: Size) {
  @forms[entry] = none
  token = styles.tokenize(log[@text_starts[entry]..@text_end(entry)]) else return
  @forms[entry] = token.form
  @names.set_hash(entry, fingerprint.hash_name(token.name))
}
