// The list of known crashes. An entry is a line of the form `FINGERPRINT STATUS NOTE`.

must only panic explicitly

import codec
import ./scanner { byte_order_mark }
import ./styles { blanks }

pub type Status = open | fixed | at_most(times: Int)

// `written` is the entry's line, from its status on.
pub data Entry { status: Status, written: List<u8> }

// The entries by their fingerprints, in the list's order.
pub type Known = Map<u64, Entry>

pub table Problem | message: LogLine {
  bad_fingerprint | "expected a fingerprint of 16 hex digits"
  bad_status      | "expected open, fixed or a number of up to nine digits after the fingerprint"
  repeated        | "this fingerprint is already listed"
}

pub data BadLine { number: Int, problem: Problem }

const fingerprint_digits = 16
const max_times_digits = 9

// Fails at the first line that's wrong.
pub fn parse(list: [u8]) -> Known {
  var known = Known()
  for index, raw in (list.strip_prefix(byte_order_mark) else list).split_inclusive('\n') {
    line = (raw.strip_suffix("\r\n") else raw.strip_suffix("\n") else raw).trim_chars(blanks)
    if line.is_empty() or line.starts_with("#") { continue }
    add_entry(edit known, line) catch problem { fail BadLine { number: index + 1, problem } }
  }

  known
}

fn add_entry(edit known: Known, line: [u8]) {
  digits = first_word(line)
  fingerprint = parse_fingerprint(digits) else fail Problem.bad_fingerprint
  written = line[digits.size..].trim_start_chars(blanks)
  status = parse_status(first_word(written)) else fail Problem.bad_status
  if known.put(fingerprint, Entry { status, written }) is not none { fail Problem.repeated }
}

fn first_word(text: [u8]) -> [u8] { text[..text.find_in(blanks) else text.size] }

fn parse_fingerprint(word: [u8]) -> u64? {
  if word.size != fingerprint_digits { return none }
  (try codec.from_hex(word)).be64(0)
}

fn parse_status(word: [u8]) -> Status? {
  if word == "open".bytes { return :open }
  if word == "fixed".bytes { return :fixed }
  if word.size > max_times_digits { return none }
  :at_most(try word.parse_digits(10))
}
