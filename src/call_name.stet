// Where the name of a cinder or basalt call ends, since a name can have a ` (` of its own.

must not panic

const anonymous_namespace = " (anonymous namespace)"

// `text` runs from the start of the name to the end of the line.
pub fn find_end(text: [u8]) -> Size {
  // The name ends at the first place that can end it, or else with the line.
  claim result == text.size or can_end_name(text, result)
  claim every at in 0..result { not can_end_name(text, at) }

  text.find_bytes(" (") else text.size
}

spec fn can_end_name(text: [u8], at: Int) -> Bool {
  may_begin_location(text, at) and not is_in_pair(text, at, text.size)
}

spec fn may_begin_location(text: [u8], at: Int) -> Bool {
  0 <= at < text.size
    and text[at..].starts_with(" (")
    and not text[at..].starts_with(anonymous_namespace)
}

// Whether a `<` that's open at `at` has been closed by the time `limit` is reached.
spec fn is_in_pair(text: [u8], at: Int, limit: Int) -> Bool {
  any later in at..=limit { open_brackets(text, later) < open_brackets(text, at) }
}

// How many of the `<` before `at` are still open there.
spec fn open_brackets(text: [u8], at: Int) -> Int {
  claim result >= 0

  if at <= 0 or at > text.size { return 0 }
  before = open_brackets(text, at - 1)
  match text[at - 1] {
    '<' => before + 1
    '>' => max(before - 1, 0)
    else => before
  }
}
