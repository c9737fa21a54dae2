// Picks out the lines that have the form of a trace's, a batch at a time. Each step is a short loop
// over the whole batch, which keeps branches that the data decides out of nearly all of them.

part proofs/scanner

import masks { clear_first_set_bit, first_set_bit }
import ./addresses
import ./fingerprint
import ./lines { Lines }
import ./log_line
import ./meaning { is_traced, line_at, says, traced_lines }
import ./name_hashes { NameHashes, lane_count }
import ./quick_call { CallReader }
import ./quick_heading
import ./rows
import ./styles { Form }

// How far past the end of a line the scanner may look. What it finds there doesn't matter.
pub const padding = 256

// `bytes[start..end]` is whole lines, each of which ends with an LF. The padding comes after them.
// `offset` is the place of `bytes[0]`.
pub data Block { bytes: [u8], start: Size, end: Size, offset: Size = 0 }
  where start <= end, end + padding <= bytes.size, start == end or bytes[end - 1] == '\n'

// A reader leaves this out of the log's first block.
pub const byte_order_mark = "\u{feff}"

// A reader adds this to a last line that has no LF. A CR that was there stays part of the line.
pub const last_ending = "\r\n"

// The lines that may be part of a trace are called entries, and each array has an item for each.
// A line's time runs from its start to its source's `[`.
pub type Batch {
  pub readonly line_count: Size = 0,
  pub readonly untagged: Size = 0,  // how many of the lines name no source
  pub readonly count: Int where 0 <= it <= lane_count = 0,
  pub readonly numbers: [Int; lane_count] = [0; lane_count],  // counting from 1
  pub readonly starts: [Int; lane_count] = [0; lane_count],
  pub readonly source_starts: [Int; lane_count] = [0; lane_count],
  pub readonly source_sizes: [Int; lane_count] = [0; lane_count],
  pub readonly text_starts: [Int; lane_count] = [0; lane_count],
  pub readonly text_sizes: [Int; lane_count] = [0; lane_count],
  pub readonly forms: [Form?; lane_count] = [none; lane_count],  // none for ordinary output
  pub readonly names: NameHashes = NameHashes(),
  lines: Lines = Lines(),
  calls: CallReader = CallReader(),
}

pub fn Batch.new() -> Batch { Batch {} }

// Takes as many lines from `start` on as there's room for, and returns where the rest begin.
pub fn Batch.fill(edit self, block: Block, start: Size) -> Size {
  spec log = block.bytes
  require block.start <= start < block.end
  claim start < result <= block.end

  // Each entry has the source, the form and the name's hash that the plain code finds in its line.
  claim @is_from(log)

  // No line of a trace is missed, repeated or put out of order.
  claim @traced(log, @count) + traced_lines(log, result, block.end)
    == traced_lines(log, start, block.end)

  // No log can crash the scanner, or keep it going for ever.
  claim never panics
  claim terminates

  end = @find_entries(block, start)
  @read_texts(block.bytes)
  end
}

fn Batch.find_entries(edit self, block: Block, start: Size) -> Size {
  spec log = block.bytes
  require block.start <= start < block.end
  claim start < result <= block.end and @are_located(log, @count)
  claim @traced(log, @count) + traced_lines(log, result, block.end)
    == traced_lines(log, start, block.end)
  claim never panics
  claim terminates

  (@line_count, @untagged, @count) = (0, 0, 0)
  var at = start
  while at < block.end and @count + lines.max_count <= lane_count {
    invariant start + @line_count <= at <= block.end and @count <= @line_count

    // What has been found and what's left make up the whole.
    invariant @traced(log, @count) + traced_lines(log, at, block.end)
      == traced_lines(log, start, block.end)
    decreases block.end - at

    @lines.split(block.bytes, at, block.end)
    proof lines.starts_rise(@lines.starts, @lines.count, log)
    @lines.find_sources(block.bytes)
    @add_entries(block.bytes, block.end)
    at = @lines.starts[@lines.count]
  }

  at
}

simd fn Batch.add_entries(edit self, log: [u8], end: Size) {
  proved require @can_add(log, end), every line in 0..@lines.count { @lines.has_front(log, line) }
  proved require @count + lines.max_count <= lane_count, @untagged <= 128 * @line_count
  proved require @are_located(log, @count)
  claim @are_located(log, @count) and @count <= old @count + @lines.count
  claim @traced(log, @count) + @lines.traced_from(log, @lines.count, end)
    == old (@traced(log, @count) + @lines.traced_from(log, 0, end))
  claim @line_count == old @line_count + @lines.count and @untagged <= 128 * @line_count
  claim never panics

  for first in 0..@lines.count by lines.mask_size {
    invariant @are_located(log, @count) and @count <= old @count + min(first, @lines.count)
    invariant @untagged <= old @untagged + 2 * first

    screening = @lines.screen(log, first)
    @untagged += screening.untagged.count_ones()
    if screening.unclear == 0 {
      @add_chosen(log, end, first, screening.candidates, are_found: true)
    } else {
      @add_chosen(log, end, first, screening.candidates | screening.unclear, are_found: false)
    }
  }

  @line_count += @lines.count
}

// `chosen` has a bit for each of the 64 lines from `first` on. Their sources are left to the plain
// code unless they all `are_found`.
inline fn Batch.add_chosen(
  edit self,
  log: [u8],
  _end: Size,
  first: Size,
  chosen: u64,
  are_found: Bool,
) {
  proved require @can_add(log, _end), @can_choose(log, first, chosen), @are_located(log, @count)
  proved require every k in 0..64 {
    if are_found and has_bit(chosen, k) { @lines.has_source(log, first + k) }
  }

  proved require @untagged + 64 <= 1 << 56
  claim @has_added(old self, log, _end, first, 64, @count) and @untagged <= old @untagged + 64
  claim never panics

  var rest = chosen, entry = @count
  spec var done = 0
  while rest != 0 {
    invariant 0 <= done <= 64
      and every k in 0..64 { has_bit(rest, k) == (has_bit(chosen, k) and k >= done) }
    invariant @has_added(old self, log, _end, first, done, entry)
      and @untagged <= old @untagged + done

    line = first + first_set_bit(rest)
    proof lines.passes_over(@lines, log, first + done, line, _end)
    proof lines.takes_line(@lines, log, line, _end)
    (start, end) = (@lines.starts[line], @lines.end(log, line))
    if are_found {
      source_size = Int(@lines.closes[line]) - @lines.opens[line] - 1
      @locate(
        log,
        entry,
        line,
        start + @lines.opens[line] + 1,
        source_size,
        @lines.text_start(line),
        end,
      )
      entry += 1
    } else if log_line.parse(log[start..end]) is some(parsed) {
      @locate(
        log,
        entry,
        line,
        start + parsed.time.size + 1,
        parsed.source.size,
        end - parsed.text.size,
        end,
      )
      entry += 1
    } else {
      @untagged += 1
    }

    spec done = line - first + 1
    rest = clear_first_set_bit(rest)
  }

  proof lines.passes_over(@lines, log, first + done, first + 64, _end)
  @count = entry
}

// Makes a line an entry.
inline fn Batch.locate(
  edit self,
  _log: [u8],
  entry: Size,
  line: Size,
  source_start: Int,
  source_size: Int,
  text_start: Int,
  end: Int,
) {
  spec start = old @lines.starts[line]
  spec raw = line_at(_log, start)
  proved require entry < lane_count, line < @lines.count, @are_located(_log, entry)
  proved require is_located(_log, start, source_start, source_size, text_start, end - text_start)
  claim @are_located(_log, entry + 1)
  claim @traced(_log, entry + 1)
    == old @traced(_log, entry) + if is_traced(raw) { [raw] } else { [] }
  claim never panics

  @numbers[entry] = @line_count + line + 1
  @starts[entry] = @lines.starts[line]
  @source_starts[entry] = source_start
  @source_sizes[entry] = source_size
  @text_starts[entry] = text_start
  @text_sizes[entry] = end - text_start
  prove @starts[..entry + 1] == old @starts[..entry] + [start]
}

// Gives each entry its form and the hash of its name, by the quickest way that's sure of them.
simd fn Batch.read_texts(edit self, log: [u8]) {
  proved require @are_located(log, @count)
  claim every entry in 0..@count { @is_read(log, entry) }
  claim never panics
  claim terminates

  prove every entry in 0..@count { @has_text(log, entry) } by { entry_has_text(self, log, entry) }
  @calls.read(log, @text_starts, @text_sizes, @count, edit @forms, edit @names)

  // These have a bit for each entry that's left to the plain code.
  var unread = [u64(0); lane_count / 64]
  for first in 0..@count by 64 {
    invariant every entry in 0..@count {
      @is_ready(log, entry, entry >= first or has_bit(unread[entry / 64], entry % 64))
    }

    invariant every entry in first..@count { @is_first_read(log, entry) }
    invariant every entry in 0..lane_count {
      if has_bit(unread[entry / 64], entry % 64) { entry < @count }
    }

    unread[first / 64] = @read_leftovers(log, first)
  }

  spec ready = self
  @names.finish(log, @count)
  prove every entry in 0..@count {
    has_bit(unread[entry / 64], entry % 64) or @is_read(log, entry)
  } by {
    prove ready.is_ready(log, entry, has_bit(unread[entry / 64], entry % 64))
  }

  for first in 0..@count by 64 {
    invariant every entry in 0..@count {
      @is_read(log, entry) or (entry >= first and has_bit(unread[entry / 64], entry % 64))
    }

    @read_plainly(log, first, unread[first / 64])
  }
}

// Tries again with what the call reader left of 64 entries. Returns a bit for each that's still
// left.
inline fn Batch.read_leftovers(edit self, log: [u8], first: Size) -> u64 {
  proved require first < @count, first + 64 <= lane_count
  proved require every entry in 0..@count { @has_text(log, entry) }
  proved require every entry in first..@count { @is_first_read(log, entry) }
  claim every k in 0..64 {
    if first + k < @count {
      @is_ready(log, first + k, has_bit(result, k))
    } else {
      not has_bit(result, k)
    }
  }

  claim every entry in 0..lane_count {
    first <= entry < first + 64 or @reads_like(old self, log, entry)
  }

  claim never panics
  claim terminates

  var unread: u64 = 0
  var (long_calls, others) = @calls.unread(first, @count)
  while long_calls != 0 {
    invariant @is_under_way(old self, log, first, long_calls, others, unread)
    decreases long_calls

    k = rows.take_first(edit long_calls)
    unread = with_bit(unread, k, not @read_long_call(log, first + k))
  }

  while others != 0 {
    invariant @is_under_way(old self, log, first, 0, others, unread)
    decreases others

    k = rows.take_first(edit others)
    unread = with_bit(unread, k, not @read_heading(log, first + k))
  }

  unread
}

inline fn with_bit(mask: u64, place: Int, is_set: Bool) -> u64 {
  require 0 <= place < 64
  claim every k in 0..64 {
    has_bit(result, k) == (has_bit(mask, k) or (is_set and k == place))
  }

  if is_set { mask | (u64(1) << place) } else { mask }
}

// This and the next return false if the entry is left to the plain code.
inline fn Batch.read_long_call(edit self, log: [u8], entry: Size) -> Bool {
  proved require @has_text(log, entry), @is_first_read(log, entry), @calls.is_call_at(entry)
  claim @is_ready(log, entry, not result)
  claim every other in 0..lane_count { other == entry or @reads_like(old self, log, other) }
  claim never panics
  claim terminates

  (start, size) =
    @calls.read_long(log, entry, @text_starts[entry], @text_end(entry)) else return false
  @names.set(log, entry, log[start..], start, size)
  true
}

inline fn Batch.read_heading(edit self, log: [u8], entry: Size) -> Bool {
  proved require @has_text(log, entry), @is_first_read(log, entry)
  claim @is_ready(log, entry, not result)
  claim every other in 0..lane_count { other == entry or @reads_like(old self, log, other) }
  claim never panics

  heading = quick_heading.read(log, @text_starts[entry], @text_end(entry)) else return false
  @forms[entry] = heading.form
  @names.set(log, entry, log[heading.name_start..], heading.name_start, heading.name_size)
  true
}

inline fn Batch.text_end(self, entry: Size) -> Int { @text_starts[entry] + @text_sizes[entry] }

// `chosen` has a bit for each of the 64 entries from `first` on.
fn Batch.read_plainly(edit self, log: [u8], first: Size, chosen: u64) {
  proved require first <= lane_count,
    every k in 0..64 {
      if has_bit(chosen, k) { @has_text(log, first + k) }
    }

  claim every entry in 0..@count {
    if has_bit(chosen, entry - first) or (old self).is_read(log, entry) { @is_read(log, entry) }
  }

  claim never panics
  claim terminates

  var rest = chosen
  while rest != 0 {
    invariant every k in 0..64 {
      if has_bit(rest, k) { has_bit(chosen, k) }
    }

    invariant every entry in 0..@count {
      if has_bit(chosen, entry - first) or (old self).is_read(log, entry) {
        has_bit(rest, entry - first) or @is_read(log, entry)
      }
    }

    decreases rest

    entry = first + rows.take_first(edit rest)
    token = styles.tokenize(log[@text_starts[entry]..@text_end(entry)])
    @forms[entry] = token?.form
    if token is some(found) { @names.set_hash(entry, fingerprint.hash_name(found.name)) }
  }
}

pub spec fn Batch.is_from(self, log: [u8]) -> Bool {
  every entry in 0..@count { @agrees_with_line(log, entry) }
}

pub spec fn Batch.agrees_with_line(self, log: [u8], entry: Int) -> Bool {
  require 0 <= entry < @count

  raw = line_at(log, @starts[entry])
  (source_start, source_size) = (@source_starts[entry], @source_sizes[entry])
  @numbers[entry] > 0
    and log_line.is_tagged(raw)
    and 0 <= @starts[entry]
    and source_start == @starts[entry] + log_line.source_open(raw) + 1
    and 0 <= source_start < source_start + source_size <= log.size - padding
    and log[source_start..source_start + source_size] == log_line.source_of(raw)
    and says(log_line.text_of(raw), @forms[entry], @names.hashes[entry])
}

// The lines of the first `count` entries, apart from those that are ordinary output.
pub spec fn Batch.traced(self, log: [u8], count: Int) -> [List<u8>] {
  @starts.first_items(max(count, 0)).map(start => line_at(log, start)).filter(raw => is_traced(raw))
}
