// Where the name of a cinder or basalt call ends, since a name can have a ` (` of its own.

part proofs/call_name

must not panic

const anonymous_namespace = " (anonymous namespace)"
const brackets_and_space = ascii_set("<> ")

// `text` runs from the start of the name to the end of the line. It's read in one pass, so that no
// number of brackets can make a line slow.
pub fn find_end(text: [u8]) -> Size {
  // The name ends at the first place that can end it, or else with the line.
  claim result == text.size or can_end_name(text, result)
  claim every at in 0..result { not can_end_name(text, at) }
  claim result == first_end(text, 0)

  // A `<` may never find a partner, so a ` (` after one is kept as the end until a `>` encloses it.
  var end: Size = text.size, open_at_end = 0
  var at: Size = 0, open = 0
  while at < text.size {
    invariant open == open_brackets(text, at)
    invariant if end != text.size {
      end < at
        and may_begin_location(text, end)
        and open_at_end == open_brackets(text, end)
        and not is_in_pair(text, end, at)
    }

    invariant every earlier in 0..min(at, end) {
      not may_begin_location(text, earlier) or is_in_pair(text, earlier, at)
    }

    mark = at + text[at..].find_in_or_end(brackets_and_space)
    proof only_brackets_open_or_close(text, at, mark)
    if mark == text.size { break }
    at = mark + 1

    match text[mark] {
      '<' => open += 1
      '>' if open > 0 => {
        open -= 1
        if open < open_at_end { end = text.size }
      }
      ' ' if end == text.size and looks_like_location(text[mark..]) => {
        if open == 0 { return mark }
        end = mark
        open_at_end = open
      }
      else => {}
    }
  }

  end
}

fn looks_like_location(text: [u8]) -> Bool {
  text.starts_with(" (") and not text.starts_with(anonymous_namespace)
}

// The first place from `start` on that can end the name, or else the end of the line.
pub spec fn first_end(text: [u8], start: Int) -> Int {
  require 0 <= start <= text.size
  decreases text.size - start
  claim start <= result <= text.size and (result == text.size or can_end_name(text, result))
  claim every at in start..result { not can_end_name(text, at) }

  if start == text.size or can_end_name(text, start) { start } else { first_end(text, start + 1) }
}

pub spec fn can_end_name(text: [u8], at: Int) -> Bool {
  may_begin_location(text, at) and not is_in_pair(text, at, text.size)
}

pub spec fn may_begin_location(text: [u8], at: Int) -> Bool {
  0 <= at < text.size
    and text[at..].starts_with(" (")
    and not text[at..].starts_with(anonymous_namespace)
}

// Whether a `<` that's open at `at` has been closed by the time `limit` is reached.
pub spec fn is_in_pair(text: [u8], at: Int, limit: Int) -> Bool {
  any later in at..=limit { open_brackets(text, later) < open_brackets(text, at) }
}

// How many of the `<` before `at` are still open there.
spec fn open_brackets(text: [u8], at: Int) -> Int {
  claim result >= 0

  if at <= 0 or at > text.size { return 0 }
  before = open_brackets(text, at - 1)
  match text[at - 1] {
    '<' => before + 1
    '>' => max(before - 1, 0)
    else => before
  }
}
