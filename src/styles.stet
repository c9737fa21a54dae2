// The trace styles, as a table of the forms that their lines take. A new style needs only new rows,
// and a NameEnd if its names end in a new way.

must not panic

import ./call_name

pub type Style = cinder | basalt | quill

pub type Role =
  | begin  // opens a trace
  | call   // names one call
  | cause  // divides the calls of one error from those of the next in its chain
  | end    // closes a trace

// What ends the name of a call or an error, if the line doesn't end first.
pub type NameEnd =
  | space
  | line_number  // `, line `
  | location     // a ` (` that isn't part of the name

// A line has a form if it starts with the form's pattern. There `_` stands for one or more spaces
// or tabs, and `%` for one or more hex digits. The name of the call or the error comes next, and
// runs up to `name_end` or the end of the line. A form with no `name_end` has no name.
pub table Form | style: Style | role: Role | pattern: Str          | name_end: NameEnd? {
  cinder_begin | :cinder      | :begin     | "!! Unhandled_"       | :space
  cinder_call  | :cinder      | :call      | "_at_"                | :location
  cinder_cause | :cinder      | :cause     | "!! Caused by_"       | :space
  cinder_end   | :cinder      | :end       | "!! End of trace"     | none
  basalt_begin | :basalt      | :begin     | "*** Fatal signal_"   | :space
  basalt_call  | :basalt      | :call      | "#%_0x%_"             | :location
  basalt_cause | :basalt      | :cause     | "*** While handling_" | :space
  basalt_end   | :basalt      | :end       | "*** Core dumped"     | none
  quill_begin  | :quill       | :begin     | "Script backtrace:"   | none
  quill_call   | :quill       | :call      | "_>_"                 | :line_number
  quill_cause  | :quill       | :cause     | "Script raised_"      | :space
  quill_end    | :quill       | :end       | "Script stopped by_"  | :space
}

// What a line of a trace says.
pub data Token { form: Form, name: [u8] }

const blanks = ascii_set(" \t")
pub const hex_digits = ascii_set("0123456789abcdefABCDEF")
const name_padding = ascii_set(" \t:")

// Most of a log isn't part of any trace, and its first two bytes are usually enough to show that.
// For each byte, these have a bit for each form that could have it in that place.
const forms_by_first_byte = forms_by_byte(0)
const forms_by_second_byte = forms_by_byte(1)

fn forms_by_byte(place: Size) -> [u32; 256] {
  var forms = [u32(0); 256]
  for byte in 0..256 {
    for form in Form.all {
      if can_have(form.pattern, place, u8(byte)) { forms[byte] |= u32(1) << Int(form) }
    }
  }

  forms
}

// A `_` or a `%` can also fill the places after its own.
fn can_have(pattern: [u8], place: Size, byte: u8) -> Bool {
  for at, symbol in pattern {
    can_reach = at == place or (at < place and symbol is '_' | '%')
    if can_reach and match_pattern([symbol], [byte]) is not none { return true }
  }

  pattern.size <= place
}

// Returns false if no text that starts with these bytes has a form.
pub inline fn may_have_form(first: u8, second: u8) -> Bool {
  (forms_by_first_byte[first] & forms_by_second_byte[second]) != 0
}

// Returns none for ordinary output.
pub fn tokenize(text: [u8]) -> Token? {
  possible = forms_by_first_byte[try text.first()]
  for form in Form.all {
    if (possible & (u32(1) << Int(form))) == 0 { continue }
    rest = match_pattern(form.pattern, text) else continue
    name_end = form.name_end else return Token { form, name: rest[..0] }
    name = match name_end {
      :space => rest.cut(' ').0
      :line_number => rest.cut_bytes(", line ").0
      :location => rest[..call_name.find_end(rest)]
    }

    return Token { form, name: name.trim_end_chars(name_padding) }
  }

  none
}

// Returns what follows the pattern, if the text starts with it.
fn match_pattern(pattern: [u8], text: [u8]) -> [u8]? {
  from text

  var at: Size = 0
  for symbol in pattern {
    if at >= text.size { return none }
    next = match symbol {
      '_' => text.skip(at, blanks)
      '%' => text.skip(at, hex_digits)
      else => at + Int(text[at] == symbol)
    }

    if next == at { return none }
    at = next
  }

  text[at..]
}
