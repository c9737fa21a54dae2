// The envelope of a line in the shared log: `TIME [SOURCE] TEXT`.

must not panic

// A time is shown, and compared with the window byte by byte, but never parsed. So any mix of these
// will do. They leave out most letters, so that a bracket in the middle of an untagged line isn't
// taken for a source.
// The first test is for `+,-./`, the digits and `:`, which are neighbors in ASCII.
pub inline fn is_time_char(byte: u8) -> Bool {
  (byte -% '+' < 16) | (byte == ' ') | (byte == 'T') | (byte == 'Z')
}

const time_chars = ascii_set_where(is_time_char)

pub data Line { time: [u8], source: [u8], text: [u8] }

// Returns none for a line that names no source.
pub fn parse(raw: [u8]) -> Line? {
  claim (result is not none) == is_tagged(raw)
  claim if result is some(line) {
    line.time == raw[..source_open(raw)]
      and line.source == source_of(raw)
      and line.text == text_of(raw)
  }

  open = raw.skip(0, time_chars)
  tagged = try raw[open..].strip_prefix("[")
  (source, some(rest)) = tagged.cut(']') else return none
  if source.is_empty() { return none }

  // Only one space belongs to the envelope, since the styles care about indentation.
  Line { time: raw[..open], source, text: rest.strip_prefix(" ") else rest }
}

// Where the source's brackets are, if the line has them.
pub spec fn source_open(raw: [u8]) -> Int { raw.skip(0, time_chars) }
pub spec fn source_close(raw: [u8]) -> Int { raw.find_or_end(']') }

pub spec fn is_tagged(raw: [u8]) -> Bool {
  raw.get(source_open(raw)) == '[' and source_open(raw) + 1 < source_close(raw) < raw.size
}

pub spec fn text_start(raw: [u8]) -> Int {
  source_close(raw) + if raw.get(source_close(raw) + 1) == ' ' { 2 } else { 1 }
}

pub spec fn source_of(raw: [u8]) -> [u8] {
  if is_tagged(raw) { raw[source_open(raw) + 1..source_close(raw)] } else { [] }
}

pub spec fn text_of(raw: [u8]) -> [u8] {
  if is_tagged(raw) { raw[text_start(raw)..] } else { [] }
}
