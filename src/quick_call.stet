// Reads the usual calls with masks, for a whole batch at once. It only gives an answer that
// styles.tokenize and fingerprint.hash_name would, and leaves any other line to them.
//
// Steps that load what they need of each line alternate with ones that work on eight lines at a
// time. Each text has to be followed by its line's ending, and the scanner's padding.

part proofs/quick_call, proofs/long_call

import masks { bitmask_x64, clear_first_set_bit, first_set_bit }
import ./addresses as address_rules { has_no_0x, hash_as_written }
import ./brackets { bracket_depth }
import ./meaning { is_text, says }
import ./name_hashes { NameHashes, lane_count }
import ./rows { after_run, before_first }
import ./styles { Form }

type Lanes = [u64; lane_count]

// A place in a row. It's 64 if what was looked for isn't there.
type Offset = u64 where it <= rows.size
type Offsets = [Offset; lane_count]

// A StyleNumber is an index of this. It's as wide as the other lanes, unlike a Style.
const call_forms: [Form?; 3] = [:cinder_call, :basalt_call, :quill_call]
type StyleNumber = u64 where it < 3
const cinder: StyleNumber = 0
const basalt: StyleNumber = 1
const quill: StyleNumber = 2

pub type CallReader {
  // From the row where the text starts. The mark is the `at`, the `0x` or the `>`.
  first_bytes: Lanes = [0; lane_count],
  blanks: Lanes = [0; lane_count],
  digits: Lanes = [0; lane_count],  // This is used again for the name's row.
  style_numbers: [StyleNumber; lane_count] = [0; lane_count],
  mark_offsets: Offsets = [0; lane_count],
  name_offsets: Offsets = [0; lane_count],

  // From the row where the name starts. What's hashed leaves out an address at the name's end.
  marks: Lanes = [0; lane_count],
  breaks: Lanes = [0; lane_count],
  addresses: Lanes = [0; lane_count],
  hashed_sizes: Offsets = [0; lane_count],
  name_sizes: Offsets = [0; lane_count],

  // From where the name ends.
  edges: Lanes = [0; lane_count],
  endings: Lanes = [0; lane_count],
  is_call: Lanes = [0; lane_count],
  is_read: Lanes = [0; lane_count],
}

pub fn CallReader.new() -> CallReader { CallReader {} }

// Sets the form and the name of each text, but they mean nothing for one that `unread` then gives.
pub simd fn CallReader.read(
  edit self,
  log: [u8],
  starts: [Int; lane_count],
  _sizes: [Int; lane_count],
  count: Size,
  edit forms: [Form?; lane_count],
  edit names: NameHashes,
) {
  require count <= lane_count
  proved require every lane in 0..count { is_text(log, starts[lane], starts[lane] + _sizes[lane]) }
  claim every lane in 0..count {
    names.name_in(log, lane) is some(name)
      and if @is_call_at(lane) {
        @has_call(log, lane, starts[lane])
          and forms[lane] == @form_at(lane)
          and if @is_read_at(lane) {
            says(log[starts[lane]..starts[lane] + _sizes[lane]], forms[lane], hash_as_written(name))
          }
      }
  }

  claim never panics

  @find_name_starts(log, starts, count)
  @find_name_ends(log, starts, count)

  for lane in 0..count {
    invariant every done in 0..lane {
      name = starts[done] + @name_offsets[done]
      @has_edges(log, done, name)
        and forms[done] == @form_at(done)
        and names.name_in(log, done) == log[name..name + @hashed_sizes[done]]
    }

    start = starts[lane] + Int(@name_offsets[lane])
    (size, name_size) = (Int(@hashed_sizes[lane]), Int(@name_sizes[lane]))
    around = log[start - 1..start + 2 * rows.size]
    @edges[lane] = around.load_le16(size)
    @endings[lane] = around.load_le64(1 + name_size)
    forms[lane] = call_forms[Int(@style_numbers[lane])]
    names.set(log, lane, around[1..], start, size)
  }

  @check(count)
  prove every lane in 0..count {
    @is_right(log, lane, starts[lane], starts[lane] + _sizes[lane])
  } by {
    lane_is_right(self, log, lane, starts[lane], starts[lane] + _sizes[lane])
  }
}

inline fn CallReader.find_name_starts(
  edit self,
  log: [u8],
  starts: [Int; lane_count],
  count: Size,
) {
  proved require count <= lane_count, every lane in 0..count { has_room(log, starts[lane]) }
  claim every lane in 0..count { @has_start(log, lane, starts[lane]) }
  claim never panics

  for lane in 0..count {
    invariant every done in 0..lane {
      shows_start(log, starts[done], @first_bytes[done], @blanks[done], @digits[done])
    }

    row = rows.at(log, starts[lane])
    @first_bytes[lane] = log[starts[lane]]
    @blanks[lane] = row.matching(is_blank)
    @digits[lane] = row.matching(is_hex_digit)
  }

  each_lane(count, lane => {
    invariant every done in 0..min(lane, count) { @has_start(log, done, starts[done]) }

    proof if lane < count {
      name_start_is_found(log, starts[lane], @first_bytes[lane], @blanks[lane], @digits[lane])
    }

    (@style_numbers[lane], @mark_offsets[lane], @name_offsets[lane]) =
      find_name_start(@first_bytes[lane], @blanks[lane], @digits[lane])
  })
}

inline fn CallReader.find_name_ends(edit self, log: [u8], starts: [Int; lane_count], count: Size) {
  proved require count <= lane_count, every lane in 0..count { has_room(log, starts[lane]) }
  claim every lane in 0..count { @has_mark_of(log, lane, starts[lane]) }
  claim every lane in 0..count { @has_end(log, lane, starts[lane]) }
  claim never panics

  for lane in 0..count {
    invariant every done in 0..lane {
      @has_mark_of(log, done, starts[done])
        and shows_name(
          log,
          starts[done] + @name_offsets[done],
          @breaks[done],
          @addresses[done],
          @digits[done],
        )
    }

    start = starts[lane]
    text = log[start..start + 2 * rows.size + 1]
    name = Int(@name_offsets[lane])
    row = rows.at(text, name)
    @marks[lane] = text.load_le16(Int(@mark_offsets[lane]))
    @breaks[lane] = row.matching(is_break)
    @addresses[lane] = find_addresses(text, name)
    @digits[lane] = row.matching(is_hex_digit)
    prove shows_name(log, start + name, @breaks[lane], @addresses[lane], @digits[lane])
  }

  each_lane(count, lane => {
    invariant every done in 0..min(lane, count) { @has_end(log, done, starts[done]) }

    proof if lane < count {
      name_end_is_found(
        log,
        starts[lane] + @name_offsets[lane],
        @breaks[lane],
        @addresses[lane],
        @digits[lane],
      )
    }

    (@hashed_sizes[lane], @name_sizes[lane]) =
      find_name_end(@breaks[lane], @addresses[lane], @digits[lane])
  })
}

inline fn CallReader.check(edit self, count: Size) {
  proved require count <= lane_count
  claim every lane in 0..count { @is_checked(lane) }
  claim never panics

  each_lane(count, lane => {
    invariant every done in 0..min(lane, count) { @is_checked(done) }

    (is_call, is_read) = (@finds_call(lane), @finds_name(lane))
    @is_call[lane] = if is_call { 1 } else { 0 }
    @is_read[lane] = if is_read { 1 } else { 0 }
  })
}

// Of 64 lanes from `first` on, returns the calls whose names weren't read, and the other texts.
pub inline fn CallReader.unread(self, first: Size, count: Size) -> (u64, u64) {
  proved require first < count, first + 64 <= lane_count
  claim every k in 0..64 {
    lane = first + k
    has_bit(result.0, k) == (lane < count and @is_call_at(lane) and not @is_read_at(lane))
      and has_bit(result.1, k) == (lane < count and not @is_call_at(lane))
  }

  claim never panics

  present = rows.first_bits(count - first)
  calls = bitmask_x64(k => @is_call[first + k] != 0)
  (present & calls & bitmask_x64(k => @is_read[first + k] == 0), present & ~calls)
}

// The last vector may take in lanes past `count`, whose old contents do no harm.
inline fn each_lane(count: Size, step: fn(Int)) {
  for first in 0..count by 8 {
    for k in 0..8 { step(first + k) }
  }
}

inline fn offset_of(bit: u64) -> Offset { u64(bit.trailing_zeros()) }

// Moves one bit along the row as a pattern would. A mismatch drops the bit.
// Returns the style that the call may be in, and the offsets of its mark and its name.
inline fn find_name_start(
  first_byte: u64,
  blanks: u64,
  digits: u64,
) -> (StyleNumber, Offset, Offset) {
  is_numbered = first_byte == '#'
  mark = after_run(if is_numbered { after_run(2, digits) } else { 1 }, blanks)
  is_short = ((mark <<% 1) & blanks) != 0
  after_mark = if is_numbered {
    after_run(mark <<% 2, digits)
  } else if is_short {
    mark <<% 1
  } else {
    mark <<% 2
  }

  style = if is_numbered { basalt } else if is_short { quill } else { cinder }
  (style, offset_of(mark), offset_of(after_run(after_mark, blanks)))
}

// Most names are one word with no brackets, and at most an address after it. Returns the size of
// what's to be hashed, and of the whole name.
inline fn find_name_end(breaks: u64, addresses: u64, digits: u64) -> (Offset, Offset) {
  stops = breaks | addresses
  stop = stops & (0 -% stops)
  has_address = (stop & addresses) != 0
  hashed_end = if has_address { stop >> 1 } else { stop }
  name_end = if has_address { after_run(stop <<% 2, digits) } else { stop }
  (offset_of(hashed_end), offset_of(name_end))
}

inline fn CallReader.finds_call(self, lane: Size) -> Bool {
  require lane < lane_count

  is_mark(@marks[lane], @style_numbers[lane]) & (@name_offsets[lane] < rows.size)
}

inline fn is_mark(mark: u64, style: StyleNumber) -> Bool {
  if style == basalt {
    mark == word("0x")
  } else if style == cinder {
    mark == word("at")
  } else {
    (mark & 0xff) == '>'
  }
}

inline fn CallReader.finds_name(self, lane: Size) -> Bool {
  require lane < lane_count

  (hashed_size, name_size) = (@hashed_sizes[lane], @name_sizes[lane])
  is_in_row = (hashed_size > 0) & (hashed_size < rows.size) & (name_size < rows.size)
  needs_trimming = (@edges[lane] & 0xff) == ':'
  is_in_row
    & (not needs_trimming)
    & (not may_lack_symbol(@edges[lane] & 0xff, @style_numbers[lane]))
    & ends_name(@edges[lane], name_size != hashed_size, @endings[lane], @style_numbers[lane])
}

// `last` is the last byte that would be hashed.
inline fn may_lack_symbol(last: u64, style: StyleNumber) -> Bool {
  (style == basalt) & (last == '?')
}

// `edge` is the last byte that's hashed and the one after it, and `ending` is the eight bytes after
// the name. An address has to have a `+` or `@`, and a name without one mustn't need trimming.
inline fn ends_name(edge: u64, has_address: Bool, ending: u64, style: StyleNumber) -> Bool {
  (last, sign) = (edge & 0xff, edge >> 8)
  is_clean = if has_address { (sign == '+') | (sign == '@') } else { (last > ' ') & (last != ':') }
  ends_line = ((ending & 0xff) == '\n') | ((ending & 0xffff) == word("\r\n"))
  is_line_number = (ending & 0xff_ffff_ffff_ffff) == word(", line ")
  is_location = ((ending & 0xffff) == word(" (")) & (ending != word(" (anonym"))
  is_clean & (ends_line | if style == quill { is_line_number } else { is_location })
}

inline fn word(text: [u8]) -> u64 { text.load_le64_padded() }

inline fn is_blank(byte: u8) -> Bool { (byte == ' ') | (byte == '\t') }

inline fn is_hex_digit(byte: u8) -> Bool { (byte -% '0' < 10) | ((byte | 0x20) -% 'a' < 6) }

// The second test is for `,` and `<`.
inline fn is_break(byte: u8) -> Bool { (byte <= ' ') | ((byte | 0x10) == '<') }

// Where each `0x` begins.
inline fn find_addresses(log: [u8], start: Size) -> u64 { rows.pairs(log, start, '0', 'x') }

// Tries again with a call that `read` left, whose text is `log[start..end]`. Returns the start and
// the size of what's to be hashed.
pub inline fn CallReader.read_long(
  self,
  log: [u8],
  lane: Size,
  start: Size,
  end: Size,
) -> (Size, Size)? {
  proved require is_text(log, start, end), @has_call(log, lane, start)
  claim if result is some((name, size)) {
    name + size <= end
      and says(log[start..end], @form_at(lane), hash_as_written(log[name..name + size]))
  }

  claim never panics
  claim terminates

  (style, name) = (@style_numbers[lane], start + Int(@name_offsets[lane]))
  proof call_is_in_line(log, start, end, style, name)
  if style == basalt and log.load_le32(name) == word("?? (") {
    return read_library(log, start, end, name + 3)
  }

  stop = if style == quill {
    find_line_number(log, name, end)
  } else {
    try find_location(log, name, end)
  }

  has_address = log[stop] == '0'

  // The `x` counts as a digit here. Without an address, the run is empty.
  digits = rows.at(log, stop).matching(is_hex_digit)
  address_size = first_set_bit(~(digits | 2))
  hashed_end = stop - Int(has_address)
  if hashed_end <= name or address_size == 2 { return none }
  (edge, ending) = (log.load_le16(hashed_end - 1), log.load_le64(stop + address_size))
  if not ends_name(edge, has_address, ending, style) { return none }
  size = log[name..hashed_end].trim_end_chars(styles.name_padding).size
  if size == 0 or may_lack_symbol(log[name + size - 1], style) { return none }
  proof address_is_measured(log, stop, digits)
  proof name_is_read(log, start, end, style, name, stop, stop + address_size)
  (name, size)
}

// Reads the library that begins at `open`, after a `??`, if it has no address.
inline fn read_library(log: [u8], _start: Size, end: Size, open: Size) -> (Size, Size)? {
  proved require is_text(log, _start, end), is_call_up_to(log, _start, basalt, open - 3)
  proved require 3 <= open <= end + 3, appears_at(log, "?? (", open - 3)
  claim if result is some((name, size)) {
    name + size <= end
      and says(log[_start..end], :basalt_call, hash_as_written(log[name..name + size]))
  }

  claim never panics

  row = rows.at(log, open)
  close = open + first_set_bit(row.equal_to(')') | row.equal_to(' ') | find_addresses(log, open))
  if close >= end or log[close] != ')' { return none }
  proof library_is_read(log, _start, end, open, close)
  (open, close + 1 - open)
}

// Finds the first `0x` or likely `, line `, or else the end of the line.
inline fn find_line_number(log: [u8], start: Size, end: Size) -> Size {
  proved require is_text(log, start, end)
  claim goes_on(log, start, result, end, quill) and is_stop(log, result)
  claim never panics
  claim terminates

  var at = start
  loop {
    invariant start <= at <= line_feed(log, end) and has_no_0x(log, start, at)
    invariant every earlier in start..at { not is_likely_line_number(log, earlier) }
    decreases end + 1 - at

    likely = rows.pairs(log, at, ',', ' ') & rows.pairs(log, at + 2, 'l', 'i')
    stops = likely | find_addresses(log, at) | rows.at(log, at).equal_to('\n')
    prove every k in 0..64 {
      has_bit(stops, k)
        == (is_likely_line_number(log, at + k) or is_0x(log, at + k) or log[at + k] == '\n')
    }

    prove every earlier in at..at + first_set_bit(stops) {
      not is_likely_line_number(log, earlier) and not is_0x(log, earlier) and log[earlier] != '\n'
    }

    if stops != 0 { return min(at + first_set_bit(stops), end) }
    at += rows.size
  }
}

// Finds the first `0x`, LF or ` (` that isn't in angle brackets. It only counts the brackets, so it
// returns none if it would matter which of them are partners.
inline fn find_location(log: [u8], start: Size, end: Size) -> Size? {
  proved require is_text(log, start, end)
  claim if result is some(stop) {
    goes_on(log, start, stop, end, cinder) and is_stop(log, stop)
  }

  claim never panics
  claim terminates

  var at = start, depth = 0
  loop {
    invariant start <= at <= line_feed(log, end) and is_passed(log, start, at)
    invariant depth == bracket_depth(log, start, at)
    decreases end + 1 - at

    prove at <= end + 1
    row = rows.at(log, at)
    (opens, closes) = (row.equal_to('<'), row.equal_to('>'))
    locations = rows.pairs(log, at, ' ', '(')
    var stops = locations | find_addresses(log, at) | row.equal_to('\n')
    spec all_stops = stops
    prove every k in 0..64 { has_bit(locations, k) == is_location(log, at + k) }
    prove shows_stops(log, at, all_stops)
    prove shows_brackets(log, at, opens, closes)
    proof passes_to_stop(log, start, at, all_stops, 0, stops)
    while stops != 0 {
      invariant is_passed(log, start, at + first_set_bit(stops))
      invariant every k in 0..64 {
        has_bit(stops, k) == (has_bit(all_stops, k) and k >= first_set_bit(stops))
      }

      decreases stops

      earlier = before_first(stops)
      spec k = first_set_bit(stops)
      prove earlier == bits_before(k)
      proof brackets_are_counted(log, start, at, opens, closes, k)
      prove has_bit(all_stops, k) and at + k <= line_feed(log, end)
      if depth + (opens & earlier).count_ones() <= (closes & earlier).count_ones() {
        // Each ` (` that was passed over is in a pair, as the depth has fallen since. With no `>`
        // to come, the next one isn't.
        stop = min(at + first_set_bit(stops), end)
        proof passed_are_in_pairs(log, start, at + k, end)
        return if log[stop..end].has('>') { none } else { stop }
      }

      if (locations & (earlier + 1)) == 0 { return none }
      proof picks_one_bit(locations, k)
      prove is_location(log, at + k)
      stops = clear_first_set_bit(stops)
      proof passes_to_stop(log, start, at, all_stops, k + 1, stops)
    }

    proof brackets_are_counted(log, start, at, opens, closes, 64)
    depth += opens.count_ones() - closes.count_ones()
    at += rows.size
  }
}

pub spec fn CallReader.is_call_at(self, lane: Int) -> Bool { @is_call.get(lane) != 0 }

pub spec fn CallReader.is_read_at(self, lane: Int) -> Bool { @is_read.get(lane) != 0 }

pub spec fn CallReader.form_at(self, lane: Int) -> Form {
  call_form(@style_numbers.get(lane) else cinder)
}

// Whether the lane has the style of the call at `start`, and the offset of its name.
pub spec fn CallReader.has_call(self, log: [u8], lane: Int, start: Int) -> Bool {
  0 <= lane < lane_count
    and is_call_up_to(log, start, @style_numbers[lane], start + @name_offsets[lane])
}
