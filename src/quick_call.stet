// Reads the usual kinds of call with masks, and hardly a branch. It gives the answer that
// styles.tokenize and fingerprint.hash_name would, or else none, and then they're asked.
//
// Each function takes a line's text as `log[start..end]`, which has to be followed by the line's
// ending and the scanner's padding.

import masks { clear_first_set_bit, first_set_bit }
import ./rows { Row, before_first }
import ./styles { Form }

// `log[start..end]` is the name without the address at its end, if any. It has no other address.
pub data Call { form: Form, start: Size, end: Size }

// Reads a basalt call, given a text that starts with `#`.
pub inline fn read_numbered(log: [u8], start: Size, end: Size) -> Call? {
  row = rows.at(log, start)
  (digits, blanks) = (row.matching(is_hex_digit), row.matching(is_blank))
  address = after_run(after_run(2, digits), blanks)
  name = after_run(after_run(address <<% 2, digits), blanks)
  if name == 0 or log.load_le16(start + first_set_bit(address)) != '0' + 256 * 'x' { return none }
  read_name(log, start + first_set_bit(name), end, :basalt_call)
}

// Reads a cinder or a quill call, given a text that starts with a space or a tab.
pub inline fn read_indented(log: [u8], start: Size, end: Size) -> Call? {
  blanks = rows.at(log, start).matching(is_blank)
  mark = after_run(1, blanks)
  word = log.load_le16(start + first_set_bit(mark))
  is_cinder = word == 'a' + 256 * 't'
  name = after_run(mark <<% (1 + Int(is_cinder)), blanks)
  if name == 0 or not (is_cinder | (u8.wrap(word) == '>')) { return none }
  read_name(log, start + first_set_bit(name), end, indented_forms[Int(is_cinder)])
}

const indented_forms: [Form; 2] = [:quill_call, :cinder_call]

// Moves the one bit of `cursor` past a run of bits in `mask`. Returns 0 if no run starts there, or
// if it goes on to the end of the row.
inline fn after_run(cursor: u64, mask: u64) -> u64 { ((cursor & mask) +% mask) & ~mask }

inline fn is_blank(byte: u8) -> Bool { (byte == ' ') | (byte == '\t') }

inline fn is_hex_digit(byte: u8) -> Bool { (byte -% '0' < 10) | ((byte | 0x20) -% 'a' < 6) }

// Where each `0x` begins.
inline fn addresses(log: [u8], start: Size) -> u64 { rows.pairs(log, start, '0', 'x') }

inline fn read_name(log: [u8], start: Size, end: Size, form: Form) -> Call? {
  // Most names are one word with no brackets. The second test is for `,` and `<`.
  breaks = rows.at(log, start).matching(byte => (byte <= ' ') | ((byte | 0x10) == '<'))
  stops = breaks | addresses(log, start)
  if stops != 0 and end_name(log, start, start + first_set_bit(stops), end, form) is some(call) {
    return call
  }

  stop = if form == :quill_call {
    find_line_number(log, start)
  } else {
    try find_location(log, start, end)
  }

  end_name(log, start, min(stop, end), end, form)
}

// What may come last in what's hashed: a sign if an address follows, and else anything that
// wouldn't be trimmed. The index is whether an address follows.
const can_precede: [[Bool; 256]; 2] = [
  byte_table(byte => byte is not ' ' | '\t' | ':'),
  byte_table(byte => byte is '+' | '@'),
]

fn byte_table(test: fn(u8) -> Bool) -> [Bool; 256] {
  var answers = [false; 256]
  for byte in 0..256 { answers[byte] = test(u8(byte)) }
  answers
}

const location = " (".bytes.load_le64_padded()
const anonymous = " (anonym".bytes.load_le64_padded()
const line_number = ", line ".bytes.load_le64_padded()

// Returns the call if its name ends at `stop`, or after an address that's there.
inline fn end_name(log: [u8], start: Size, stop: Size, end: Size, form: Form) -> Call? {
  has_address = log[stop] == '0'

  // The `x` counts as a digit here. Without an address, the run is empty.
  address_size = first_set_bit(~(rows.at(log, stop).matching(is_hex_digit) | 2))
  name_end = stop + address_size
  follows = log.load_le64(name_end)
  is_quill = form == :quill_call
  ends_here = (name_end == end)
    | (is_quill & ((follows & 0xff_ffff_ffff_ffff) == line_number))
    | ((not is_quill) & ((follows & 0xffff) == location) & (follows != anonymous))

  hashed_end = stop - Int(has_address)
  if not ends_here or address_size == 2 or hashed_end <= start { return none }
  if not can_precede[Int(has_address)][log[stop - 1]] { return none }
  Call { form, start, end: hashed_end }
}

// Finds the first `0x`, LF or likely `, line `.
inline fn find_line_number(log: [u8], start: Size) -> Size {
  var at = start
  loop {
    likely = rows.pairs(log, at, ',', ' ') & rows.pairs(log, at + 2, 'l', 'i')
    stops = likely | addresses(log, at) | rows.at(log, at).equal_to('\n')
    if stops != 0 { return at + first_set_bit(stops) }
    at += rows.size
  }
}

// Finds the first `0x`, LF or ` (` that isn't in angle brackets. It only counts the brackets, so it
// returns none if it would matter which of them are partners.
inline fn find_location(log: [u8], start: Size, end: Size) -> Size? {
  var at = start, depth = 0
  loop {
    row = rows.at(log, at)
    (opens, closes) = (row.equal_to('<'), row.equal_to('>'))
    locations = rows.pairs(log, at, ' ', '(')
    var stops = locations | addresses(log, at) | row.equal_to('\n')
    while stops != 0 {
      earlier = before_first(stops)
      if depth + (opens & earlier).count_ones() <= (closes & earlier).count_ones() {
        // Each ` (` that was passed over is in a pair, as the depth has fallen since. With no `>`
        // to come, the next one isn't.
        stop = min(at + first_set_bit(stops), end)
        return if log[stop..end].has('>') { none } else { stop }
      }

      if (locations & (earlier + 1)) == 0 { return none }
      stops = clear_first_set_bit(stops)
    }

    depth += opens.count_ones() - closes.count_ones()
    at += rows.size
  }
}
