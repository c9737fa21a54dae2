part of call_name

proof fn only_brackets_open_or_close(text: [u8], start: Int, end: Int) {
  require 0 <= start <= end <= text.size
  require every at in start..end { text[at] != '<' and text[at] != '>' }
  claim every at in start..=end { open_brackets(text, at) == open_brackets(text, start) }

  if start < end { only_brackets_open_or_close(text, start, end - 1) }
}

// How many more `<` than `>` there are in `log[start..end]`.
pub spec fn bracket_depth(log: [u8], start: Int, end: Int) -> Int {
  decreases end - start
  claim -max(end - start, 0) <= result <= max(end - start, 0)

  if end <= start { return 0 }
  bracket_depth(log, start, end - 1) + Int(log.get(end - 1) == '<') - Int(log.get(end - 1) == '>')
}

// A place in `log[start..end]` is in a pair if the depth there is above 0, and later isn't.
pub proof fn fall_closes_pair(log: [u8], start: Int, at: Int, later: Int, end: Int) {
  require 0 <= start <= at <= later <= end <= log.size
  require bracket_depth(log, start, at) > 0, bracket_depth(log, start, later) <= 0
  claim is_in_pair(log[start..end], at - start, end - start)

  text = log[start..end]
  depth_is_at_most_open(log, start, at, end)
  if not is_in_pair(text, at - start, end - start) {
    open_follows_depth(log, start, at, later, end)
  }

  prove if not is_in_pair(text, at - start, end - start) {
    open_brackets(text, later - start) >= open_brackets(text, at - start)
  }
}

proof fn depth_is_at_most_open(log: [u8], start: Int, at: Int, end: Int) {
  require 0 <= start <= at <= end <= log.size
  decreases at - start
  claim bracket_depth(log, start, at) <= open_brackets(log[start..end], at - start)

  if at > start { depth_is_at_most_open(log, start, at - 1, end) }
}

// While a `<` stays open, each `>` has a partner.
proof fn open_follows_depth(log: [u8], start: Int, at: Int, later: Int, end: Int) {
  require 0 <= start <= at <= later <= end <= log.size

  spec text = log[start..end]

  require open_brackets(text, at - start) > 0, not is_in_pair(text, at - start, end - start)
  decreases later - at

  claim open_brackets(text, later - start) - open_brackets(text, at - start)
    == bracket_depth(log, start, later) - bracket_depth(log, start, at)

  if later > at {
    open_follows_depth(log, start, at, later - 1, end)
    prove open_brackets(text, later - start) >= open_brackets(text, at - start)
  }
}

pub proof fn pair_has_both_brackets(text: [u8], at: Int) {
  require 0 <= at <= text.size
  require (every k in 0..at { text[k] != '<' }) or every k in at..text.size { text[k] != '>' }
  claim not is_in_pair(text, at, text.size)

  if every k in 0..at { text[k] != '<' } {
    prove every k in 0..=at { open_brackets(text, k) == 0 }
  } else {
    prove every k in at..=text.size { open_brackets(text, k) >= open_brackets(text, at) }
  }
}
