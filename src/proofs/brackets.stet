part of brackets

proof fn only_brackets_open_or_close(text: [u8], start: Int, end: Int) {
  require 0 <= start <= end <= text.size
  require every at in start..end { text[at] != '<' and text[at] != '>' }
  claim every at in start..=end { open_brackets(text, at) == open_brackets(text, start) }

  if start < end { only_brackets_open_or_close(text, start, end - 1) }
}

// How many more `<` than `>` there are in `log[start..end]`.
pub spec fn bracket_depth(log: [u8], start: Int, end: Int) -> Int {
  decreases end - start
  claim -max(end - start, 0) <= result <= max(end - start, 0)

  if end <= start { return 0 }
  bracket_depth(log, start, end - 1) + Int(log.get(end - 1) == '<') - Int(log.get(end - 1) == '>')
}

// A place in `log[start..end]` is in a pair if the depth there is above 0, and later isn't.
pub proof fn fall_closes_pair(log: [u8], start: Int, at: Int, later: Int, end: Int) {
  require 0 <= start <= at <= later <= end <= log.size
  require bracket_depth(log, start, at) > 0, bracket_depth(log, start, later) <= 0
  claim is_in_pair(log[start..end], at - start, end - start)
}

pub proof fn pair_has_both_brackets(text: [u8], at: Int) {
  require 0 <= at <= text.size
  require (every k in 0..at { text[k] != '<' }) or every k in at..text.size { text[k] != '>' }
  claim not is_in_pair(text, at, text.size)
}
