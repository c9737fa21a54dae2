part of styles

// No text has two forms, so the order of the table doesn't matter.
pub proof fn forms_exclude_each_other(text: [u8]) {
  claim every form: Form {
    if has_form(text, form) { form_of(text) == form }
  }

  prove every a: Form, b: Form {
    if has_form(text, a) and has_form(text, b) { a == b }
  } by {
    has_one_form(text, a, b)
  }
}

proof fn has_one_form(text: [u8], a: Form, b: Form) {
  require has_form(text, a), has_form(text, b)
  claim a == b

  first_bytes(text, b)
}

// What the first two bytes of a text with this form can be.
pub spec fn may_start(form: Form, first: u8, second: u8) -> Bool {
  match form.pattern.bytes[0] {
    '_' => blanks.has(first) and (blanks.has(second) or second == form.pattern.bytes[1])
    '#' => first == '#' and hex_digits.has(second)
    else => first == form.pattern.bytes[0] and second == form.pattern.bytes[1]
  }
}

pub proof fn first_bytes(text: [u8], form: Form) {
  require has_form(text, form)
  claim text.size >= 2 and may_start(form, text[0], text[1])
}

// A pattern has no line ending, so one that's found in the log is found in the line's own text.
pub proof fn stays_in_line(pattern: [u8], log: [u8], start: Int, at: Int, end: Int) {
  require 0 <= start <= at <= end < log.size, log[end] is '\r' | '\n'
  require every symbol in pattern { symbol >= ' ' }
  decreases pattern.size
  claim if pattern_end(pattern, log, at) is some(found) {
    found <= end and pattern_end(pattern, log[start..end], at - start) == found - start
  }

  if pattern.first() is some(symbol) {
    set = if symbol == '_' { blanks } else { hex_digits }
    next = if symbol is '_' | '%' {
      log.skip(at, set)
    } else if log[at] == symbol {
      at + 1
    } else {
      at
    }

    stays_in_line(pattern[1..], log, start, next, end)
  }
}

// The start of a pattern that has no `_` or `%` matches just itself.
pub proof fn words_match(pattern: [u8], size: Int, text: [u8], at: Int) {
  require 0 <= size <= pattern.size, 0 <= at, at + size <= text.size
  require every k in 0..size {
    pattern[k] != '_' and pattern[k] != '%' and text[at + k] == pattern[k]
  }

  decreases size
  claim pattern_end(pattern, text, at) == pattern_end(pattern[size..], text, at + size)

  if size > 0 { words_match(pattern[1..], size - 1, text, at + 1) }
}

// A form that's found at the start of a line's text is that text's form.
pub proof fn form_is_found(log: [u8], start: Int, end: Int, form: Form, found: Int) {
  require 0 <= start <= end < log.size, log[end] is '\r' | '\n'
  require pattern_end(form.pattern, log, start) == found
  require form.name_end is not none or not is_in_word(log[found])
  claim found <= end and form_of(log[start..end]) == form
  claim pattern_end(form.pattern, log[start..end], 0) == found - start

  stays_in_line(form.pattern, log, start, start, end)
  forms_exclude_each_other(log[start..end])
}
