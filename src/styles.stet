// The trace styles, as a table of the forms that their lines take. A new style needs a Style, its
// rows, and a NameEnd if its names end in a new way. Two other places have to be kept in step:
// - The audit's specs, `is_misplaced` and `has_words_at`, spell out each first line's words, as
//   plain.tests does. Those words have to be longer than the audit's `gap`.
// - quick_call.stet is a shortcut for the three forms of call that are here now.

part proofs/styles

must not panic

import ./addresses
import ./brackets

pub type Style = cinder | basalt | quill

pub type Role =
  | begin  // opens a trace
  | call   // names one call
  | cause  // divides the calls of one error from those of the next in its chain
  | end    // closes a trace

// What ends the name of a call or an error, if the line doesn't end first.
pub type NameEnd =
  | blank        // a space or a tab that isn't in angle brackets
  | line_number  // `, line `
  | location     // a ` (` that isn't part of the name
  | library      // the same, but a call with no symbol takes the library there as its name

// A line has a form if it starts with the form's pattern, in whole words. There `_` stands for one
// or more spaces or tabs, and `%` for one or more hex digits. The name of the call or the error
// comes next, and runs up to `name_end` or the end of the line. A form with no `name_end` has none.
pub table Form | style: Style | role: Role | pattern: Str          | name_end: NameEnd? {
  cinder_begin | :cinder      | :begin     | "!! Unhandled_"       | :blank
  cinder_call  | :cinder      | :call      | "_at_"                | :location
  cinder_cause | :cinder      | :cause     | "!! Caused by_"       | :blank
  cinder_end   | :cinder      | :end       | "!! End of trace"     | none
  basalt_begin | :basalt      | :begin     | "*** Fatal signal_"   | :blank
  basalt_call  | :basalt      | :call      | "#%_0x%_"             | :library
  basalt_cause | :basalt      | :cause     | "*** While handling_" | :blank
  basalt_end   | :basalt      | :end       | "*** Core dumped"     | none
  quill_begin  | :quill       | :begin     | "Script backtrace:"   | none
  quill_call   | :quill       | :call      | "_>_"                 | :line_number
  quill_cause  | :quill       | :cause     | "Script raised_"      | :blank
  quill_end    | :quill       | :end       | "Script stopped by_"  | :blank
}

// What a line of a trace says.
pub data Token { form: Form, name: [u8] }

pub const blanks = ascii_set(" \t")
pub const hex_digits = ascii_set("0123456789abcdefABCDEF")
pub const name_padding = ascii_set(" \t:")

// Most of a log isn't part of any trace, and its first two bytes are usually enough to show that.
// Forms whose patterns start alike share a bit. There's a table for each half of each byte, since
// tables this small can be read for many lines at once.
const first_low = forms_by_half(0, byte => byte & 15)
const first_high = forms_by_half(0, byte => byte >> 4)
const second_low = forms_by_half(1, byte => byte & 15)
const second_high = forms_by_half(1, byte => byte >> 4)

fn forms_by_half(place: Size, half: fn(u8) -> u8) -> [u8; 16] {
  var forms = [u8(0); 16], starts = List<[u8]>()
  for form in Form.all {
    start = form.pattern.bytes.first_items(1)
    starts.push_unique(start)
    bit = u8(1) << ((starts.find(start) else 0) % 8)
    for byte in 0..256 {
      if can_have(form.pattern, place, u8(byte)) { forms[half(u8(byte))] |= bit }
    }
  }

  forms
}

// A `_` or a `%` can also fill the places after its own.
fn can_have(pattern: [u8], place: Size, byte: u8) -> Bool {
  for at, symbol in pattern {
    can_reach = at == place or (at < place and symbol is '_' | '%')
    if can_reach and match_pattern([symbol], [byte]) is not none { return true }
  }

  pattern.size <= place
}

// Returns false if no text that starts with these bytes has a form.
pub inline fn may_have_form(first: u8, second: u8) -> Bool {
  claim every form: Form {
    if may_start(form, first, second) { result }
  }

  by_first = first_low[first & 15] & first_high[first >> 4]
  (by_first & second_low[second & 15] & second_high[second >> 4]) != 0
}

const forms_by_first_byte: List<List<Form>> =
  List.filled_by(256, byte => { Form.all.filter(form => can_have(form.pattern, 0, u8(byte))) })

// Returns none for ordinary output.
pub fn tokenize(text: [u8]) -> Token? {
  claim result?.form == form_of(text)
  claim if result is some(token) { token.name == name_of(text, token.form) }

  // A kind of error is never cut off inside angle brackets, and has no blank outside them, where
  // its message would begin.
  claim if result is some(Token { form, name }) and form.role != :call {
    rest = after_pattern(text, form)
    not brackets.is_in_pair(rest, name.size, rest.size) and every at in 0..name.size {
      if name[at] is ' ' | '\t' { brackets.is_in_pair(rest, at, rest.size) }
    }
  }

  // A basalt call that has no symbol is named by its library, and by nothing else on its line.
  claim if result is some(Token { form, name }) and form == :basalt_call {
    if library_of(after_pattern(text, form)) is some(library) {
      name == library.trim_end_chars(name_padding)
    }
  }

  // Ordinary output isn't taken for a trace's line because of the first letters of a longer word.
  claim if result is some(token) and pattern_end(token.form.pattern, text, 0) is some(end) {
    not text[end - 1].is_letter()
      or text.get(end) is not some('a'..='z' | 'A'..='Z' | '0'..='9' | '_')
  }

  proof forms_exclude_each_other(text)
  prove every form: Form {
    if has_form(text, form) { text.size > 0 and forms_by_first_byte[text[0]].has(form) }
  }

  for form in forms_by_first_byte[try text.first()] {
    rest = match_pattern(form.pattern, text) else continue
    if are_joined(text.get(text.size - rest.size - 1), rest.first()) { continue }
    name_end = form.name_end else return Token { form, name: rest[..0] }
    name = match name_end {
      :blank => rest[..brackets.find_end(rest, :blank)]
      :line_number => rest[..rest.find_bytes(", line ") else rest.size]
      :location => rest[..brackets.find_end(rest, :location)]
      :library => symbol_or_library(rest)
    }

    return Token { form, name: name.trim_end_chars(name_padding) }
  }

  none
}

fn symbol_or_library(rest: [u8]) -> [u8] {
  claim result == (library_of(rest) else rest[..brackets.first_end(rest, :location, 0)])

  end = brackets.find_end(rest, :location)
  if end == rest.size or is_symbol(rest[..end].trim_end_chars(name_padding)) { return rest[..end] }
  library = rest[end + 1..]
  library[..(library.find(')') else return library) + 1]
}

// A stripped build writes `??` or an address where the symbol would be.
fn is_symbol(name: [u8]) -> Bool {
  claim result == (addresses.left_of(name).size > 0 and addresses.left_of(name) != "??".bytes)

  // This is only a shortcut.
  if name.first() is some(first) and first.is_letter() { return true }

  joined = addresses.take_out(name)
  left = addresses.trim(joined)
  not left.is_empty() and left != "??".bytes
}

// Whether these two bytes are in one word, as the `e` and the `r` of `!! End of tracer` are.
fn are_joined(last: u8?, next: u8?) -> Bool {
  is_in_word(last else ' ') and is_in_word(next else ' ')
}

pub inline fn is_in_word(byte: u8) -> Bool { byte.is_letter() | byte.is_digit() | (byte == '_') }

// Returns what follows the pattern, if the text starts with it.
fn match_pattern(pattern: [u8], text: [u8]) -> [u8]? {
  from text
  claim if pattern_end(pattern, text, 0) is some(end) {
    result == text[end..]
  } else {
    result is none
  }

  var at: Size = 0
  for index, symbol in pattern {
    // The rest of the pattern ends where the whole does.
    invariant at <= text.size
      and pattern_end(pattern[index..], text, at) == pattern_end(pattern, text, 0)

    if at >= text.size { return none }
    next = match symbol {
      '_' => text.skip(at, blanks)
      '%' => text.skip(at, hex_digits)
      else => if text[at] == symbol { at + 1 } else { return none }
    }

    if next == at { return none }
    at = next
  }

  text[at..]
}

// Where the pattern ends, if the text has it from `at` on.
pub spec fn pattern_end(pattern: [u8], text: [u8], at: Int) -> Int? {
  require 0 <= at <= text.size
  decreases pattern.size
  claim if result is some(end) { at + pattern.size <= end <= text.size }
  claim if result is some(end) and pattern.last() == '_' {
    blanks.has(text[end - 1]) and (end == text.size or not blanks.has(text[end]))
  }

  symbol = pattern.first() else return at
  next = match symbol {
    '_' => text.skip(at, blanks)
    '%' => text.skip(at, hex_digits)
    else => if text.get(at) == symbol { at + 1 } else { at }
  }

  if next == at { none } else { pattern_end(pattern[1..], text, next) }
}

pub spec fn has_form(text: [u8], form: Form) -> Bool {
  pattern_end(form.pattern, text, 0) is some(end)
    and not are_joined(text.get(end - 1), text.get(end))
}

// This is none for ordinary output.
pub spec fn form_of(text: [u8]) -> Form? {
  opaque

  claim if result is some(form) { has_form(text, form) }
  claim every form: Form {
    if has_form(text, form) { result is not none }
  }

  Form.all.first_where(form => has_form(text, form))
}

spec fn after_pattern(text: [u8], form: Form) -> [u8] {
  text[pattern_end(form.pattern, text, 0) else text.size..]
}

// This is none unless the call has a ` (`, and no symbol before it.
pub spec fn library_of(rest: [u8]) -> [u8]? {
  end = brackets.first_end(rest, :location, 0)
  symbol = addresses.left_of(rest[..end].trim_end_chars(name_padding))
  if end == rest.size or (symbol.size > 0 and symbol != "??".bytes) { return none }
  library = rest[end + 1..]
  library[..min(library.find_or_end(')') + 1, library.size)]
}

pub spec fn name_of(text: [u8], form: Form) -> [u8] {
  rest = after_pattern(text, form)
  if form.name_end == :library and library_of(rest) is some(library) {
    return library.trim_end_chars(name_padding)
  }

  end = match form.name_end {
    none => 0
    some(:blank) => brackets.first_end(rest, :blank, 0)
    some(:line_number) => rest.find_bytes(", line ") else rest.size
    some(:location | :library) => brackets.first_end(rest, :location, 0)
  }

  rest[..end].trim_end_chars(name_padding)
}
