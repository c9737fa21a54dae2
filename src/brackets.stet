// Where a name ends if angle brackets can hide its end, as in `Result<int, IoError>: disk full`.

part proofs/brackets

must not panic

// What ends a name, unless it's inside a pair of angle brackets.
pub type Divider =
  | blank     // a space or a tab
  | location  // a ` (` that doesn't begin an anonymous namespace

const anonymous_namespace = " (anonymous namespace)"
const brackets_and_blanks = ascii_set("<> \t")

// `text` runs from the start of the name to the end of the line. It's read in one pass, so that no
// number of brackets can make a line slow.
pub fn find_end(text: [u8], divider: Divider) -> Size {
  // The name ends at the first place that can end it, or else with the line.
  claim result == text.size or can_end_name(text, divider, result)
  claim every at in 0..result { not can_end_name(text, divider, at) }
  claim result == first_end(text, divider, 0)

  // A `<` may never find a partner, so a divider after one is kept until a `>` encloses it.
  var end: Size = text.size, open_at_end = 0
  var at: Size = 0, open = 0
  while at < text.size {
    invariant open == open_brackets(text, at)
    invariant if end != text.size {
      end < at
        and has_divider(text, divider, end)
        and open_at_end == open_brackets(text, end)
        and not is_in_pair(text, end, at)
    }

    invariant every earlier in 0..min(at, end) {
      not has_divider(text, divider, earlier) or is_in_pair(text, earlier, at)
    }

    mark = at + text[at..].find_in_or_end(brackets_and_blanks)
    proof only_brackets_open_or_close(text, at, mark)
    if mark == text.size { break }
    at = mark + 1

    match text[mark] {
      '<' => open += 1
      '>' if open > 0 => {
        open -= 1
        if open < open_at_end { end = text.size }
      }
      ' ' | '\t' if end == text.size and starts_with_divider(text[mark..], divider) => {
        if open == 0 { return mark }
        end = mark
        open_at_end = open
      }
      else => {}
    }
  }

  end
}

// `text` starts with a blank.
fn starts_with_divider(text: [u8], divider: Divider) -> Bool {
  divider == :blank or (text.starts_with(" (") and not text.starts_with(anonymous_namespace))
}

// The first place from `start` on that can end the name, or else the end of the line.
pub spec fn first_end(text: [u8], divider: Divider, start: Int) -> Int {
  require 0 <= start <= text.size
  decreases text.size - start
  claim start <= result <= text.size
    and (result == text.size or can_end_name(text, divider, result))
  claim every at in start..result { not can_end_name(text, divider, at) }

  if start == text.size or can_end_name(text, divider, start) {
    start
  } else {
    first_end(text, divider, start + 1)
  }
}

pub spec fn can_end_name(text: [u8], divider: Divider, at: Int) -> Bool {
  has_divider(text, divider, at) and not is_in_pair(text, at, text.size)
}

pub spec fn has_divider(text: [u8], divider: Divider, at: Int) -> Bool {
  0 <= at < text.size and match divider {
    :blank => text[at] is ' ' | '\t'
    :location => text[at..].starts_with(" (") and not text[at..].starts_with(anonymous_namespace)
  }
}

// Whether a `<` that's open at `at` has been closed by the time `limit` is reached.
pub spec fn is_in_pair(text: [u8], at: Int, limit: Int) -> Bool {
  any later in at..=limit { open_brackets(text, later) < open_brackets(text, at) }
}

// How many of the `<` before `at` are still open there.
spec fn open_brackets(text: [u8], at: Int) -> Int {
  claim result >= 0

  if at <= 0 or at > text.size { return 0 }
  before = open_brackets(text, at - 1)
  match text[at - 1] {
    '<' => before + 1
    '>' => max(before - 1, 0)
    else => before
  }
}
