// Picks out the lines that have the form of a trace's, a batch at a time. Each step is a short loop
// over the whole batch, which keeps branches that the data decides out of all of them.

import masks { clear_first_set_bit, first_set_bit }
import ./fingerprint
import ./log_line
import ./name_hashes { NameHashes }
import ./quick_call { Call }
import ./rows
import ./styles { Form }

// How far past the end of a line the scanner may look. What it finds there doesn't matter.
pub const padding = 128

// `bytes[start..end]` is whole lines, each of which ends with an LF. The padding comes after them.
// `offset` is the place of `bytes[0]`.
pub data Block { bytes: [u8], start: Size, end: Size, offset: Size = 0 }

// A reader leaves this out of the log's first block.
pub const byte_order_mark = "\u{feff}"

// A reader adds this to a last line that has no LF. A CR that was there stays part of the line.
pub const last_ending = "\r\n"

// Where the parts of a line are in its block. The time runs from `start` to the source's `[`.
pub data Entry {
  form: Form? = none,  // none if it turned out to be ordinary output after all
  line: u16 = 0,       // how many lines of the batch come before it
  name_hash: u64 = 0,
  start: Size = 0,
  source_start: Size = 0,
  source_end: Size = 0,
  text_start: Size = 0,
  end: Size = 0,
}

// A batch of ordinary lines stays in the processor's first cache from one step to the next.
const max_lines = 320

type LineCount = Int where 0 <= it <= max_lines

// A line that needs a closer look. `open` and `close` are its source's brackets, counted from its
// start. `close` is 0 if the line has no source, or one that ends too far along to tell.
type Candidate { line: u16 = 0, open: u8 = 0, close: u8 = 0 }

pub type Batch {
  pub readonly line_count: LineCount = 0,
  pub readonly untagged: Int = 0,                      // how many of the lines name no source
  starts: [Size; max_lines + 1] = [0; max_lines + 1],  // of each line, and of the one after them
  candidate_count: LineCount = 0,
  candidates: [Candidate; max_lines] = [Candidate {}; max_lines],
  slots: [Entry; max_lines] = [Entry {}; max_lines],  // one for each candidate
  hashes: NameHashes<max_lines> = NameHashes(),       // likewise

  // The candidates, by how they'll be read.
  numbered: [u16; max_lines] = [0; max_lines],
  indented: [u16; max_lines] = [0; max_lines],
  others: [u16; max_lines] = [0; max_lines],
}

pub fn Batch.new() -> Batch { Batch {} }

pub fn Batch.entries(self) -> [Entry] { @slots[..@candidate_count] }

// Fills the batch with each part of the block in turn, and passes it to `handle`.
pub fn Batch.scan<E>(edit self, block: Block, handle: fn(Batch) fails E) fails E {
  var at = block.start
  while at < block.end {
    @find_lines(block.bytes, at, block.end)
    @find_candidates(block.bytes)
    @read_candidates(block.bytes)
    handle(self)
    at = @starts[@line_count]
  }
}

simd fn Batch.find_lines(edit self, bytes: [u8], start: Size, end: Size) {
  @starts[0] = start
  var count: LineCount = 0, at = start
  while at < end and count <= max_lines - 64 {
    var endings = rows.at(bytes, at).equal_to('\n')
    found = endings.count_ones()

    // Few rows end more than two lines, and it's quicker to store two than to ask how many.
    for n in 1..=2 {
      @starts[count + n] = at + first_set_bit(endings) + 1
      endings = clear_first_set_bit(endings)
    }

    for n in 3..=found {
      @starts[count + n] = at + first_set_bit(endings) + 1
      endings = clear_first_set_bit(endings)
    }

    count += found
    at += 64
  }

  while @starts[count] > end { count -= 1 }
  @line_count = count
}

// Passes over the lines that have a source, and whose text plainly isn't part of a trace.
simd fn Batch.find_candidates(edit self, bytes: [u8]) {
  var count: LineCount = 0
  for line in 0..@line_count {
    invariant count <= line

    start = @starts[line]
    front = bytes[start..start + 68]
    row = rows.at(front, 0)
    open = first_set_bit(row.matching(byte => not log_line.is_time_char(byte)))
    close = first_set_bit(row.matching(byte => (byte == ']') | (byte == '\n')))
    if front[open] != '[' or front[close] != ']' or close <= open + 1 {
      @candidates[count] = Candidate { line: u16(line) }
      count += 1
      continue
    }

    text = close + 1 + Int(front[close + 1] == ' ')
    @candidates[count] = Candidate { line: u16(line), open: u8(open), close: u8(close) }
    count += Int(styles.may_have_form(front[text], front[text + 1]))
  }

  @candidate_count = count
}

simd fn Batch.read_candidates(edit self, bytes: [u8]) {
  var numbered_count: Size = 0, indented_count: Size = 0, other_count: Size = 0
  for index in 0..@candidate_count {
    invariant numbered_count <= index, indented_count <= index, other_count <= index

    Candidate { line, open, close } = @candidates[index]
    (start, end) = (@starts[line], @end_of(bytes, line))
    text_start = start + close + 1 + Int(bytes[start + close + 1] == ' ')
    edit entry = @slots[index]
    entry.line = line
    entry.start = start
    entry.source_start = start + open + 1
    entry.source_end = start + close
    entry.text_start = text_start
    entry.end = end

    first = if close == 0 { 0 } else { bytes[text_start] }
    (is_numbered, is_indented) = (first == '#', (first == ' ') | (first == '\t'))
    @numbered[numbered_count] = u16(index)
    @indented[indented_count] = u16(index)
    @others[other_count] = u16(index)
    numbered_count += Int(is_numbered)
    indented_count += Int(is_indented)
    other_count += 1 - Int(is_numbered | is_indented)
  }

  for at in 0..numbered_count {
    index = @numbered[at]
    call = quick_call.read_numbered(bytes, @slots[index].text_start, @slots[index].end)
    @add_call(bytes, index, call, edit other_count)
  }

  for at in 0..indented_count {
    index = @indented[at]
    call = quick_call.read_indented(bytes, @slots[index].text_start, @slots[index].end)
    @add_call(bytes, index, call, edit other_count)
  }

  @hashes.finish(bytes, @candidate_count)
  for index in 0..@candidate_count { @slots[index].name_hash = @hashes.get(index) }

  @untagged = 0
  for at in 0..other_count { @read_plainly(bytes, @others[at]) }
}

// A call that couldn't be read quickly joins the others.
inline fn Batch.add_call(edit self, bytes: [u8], index: u16, call: Call?, edit other_count: Size) {
  if call is some(Call { form, start, end }) {
    @slots[index].form = form
    @hashes.add(index, bytes, start, end)
  } else {
    @others[other_count] = index
    other_count += 1
  }
}

// Where a line ends, without its LF or CR LF.
inline fn Batch.end_of(self, bytes: [u8], line: u16) -> Size {
  end = @starts[line + 1] - 1
  end - Int(end > @starts[line] and bytes[end - 1] == '\r')
}

fn Batch.read_plainly(edit self, bytes: [u8], index: Size) {
  number = @candidates[index].line
  (start, end) = (@starts[number], @end_of(bytes, number))
  @slots[index].form = none
  line = log_line.parse(bytes[start..end]) else {
    @untagged += 1
    return
  }

  token = styles.tokenize(line.text) else return
  source_start = start + line.time.size + 1
  @slots[index] = Entry {
    form: token.form,
    line: number,
    name_hash: fingerprint.hash_name(token.name),
    start,
    source_start,
    source_end: source_start + line.source.size,
    text_start: end - line.text.size,
    end,
  }
}
