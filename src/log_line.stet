// The envelope of a line in the shared log: `TIME [SOURCE] TEXT`.

must not panic

// A time is only ever shown, so any mix of these will do. They leave out most letters, so that a
// bracket in the middle of an untagged line isn't taken for a source.
// The first test is for `+,-./`, the digits and `:`, which are neighbors in ASCII.
pub inline fn is_time_char(byte: u8) -> Bool {
  (byte -% '+' < 16) | (byte == ' ') | (byte == 'T') | (byte == 'Z')
}

const time_chars = ascii_set_where(is_time_char)

pub data Line { time: [u8], source: [u8], text: [u8] }

// Returns none for a line that names no source.
pub fn parse(raw: [u8]) -> Line? {
  open = raw.skip(0, time_chars)
  tagged = try raw[open..].strip_prefix("[")
  (source, some(rest)) = tagged.cut(']') else return none
  if source.is_empty() { return none }

  // Only one space belongs to the envelope, since the styles care about indentation.
  Line { time: raw[..open], source, text: rest.strip_prefix(" ") else rest }
}
