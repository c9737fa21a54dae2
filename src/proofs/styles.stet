part of styles

// No text has two forms, so the order of the table doesn't matter.
pub proof fn forms_exclude_each_other(text: [u8]) {
  claim every form: Form {
    if has_form(text, form) { form_of(text) == form }
  }

  prove every a: Form, b: Form {
    if has_form(text, a) and has_form(text, b) { a == b }
  } by {
    has_one_form(text, a, b)
  }
}

proof fn has_one_form(text: [u8], a: Form, b: Form) {
  require has_form(text, a), has_form(text, b)
  claim a == b

  first_bytes(text, a)
  first_bytes(text, b)
  cases a, b
}

// What the first two bytes of a text with this form can be.
pub spec fn may_start(form: Form, first: u8, second: u8) -> Bool {
  match form.pattern.bytes[0] {
    '_' => blanks.has(first) and (blanks.has(second) or second == form.pattern.bytes[1])
    '#' => first == '#' and hex_digits.has(second)
    else => first == form.pattern.bytes[0] and second == form.pattern.bytes[1]
  }
}

pub proof fn first_bytes(text: [u8], form: Form) {
  require has_form(text, form)
  claim text.size >= 2 and may_start(form, text[0], text[1])

  cases form
  unfold pattern_end(form.pattern, text, 0) 3
}

proof fn listed_by_first_byte(form: Form, first: u8) {
  require any second: u8 { may_start(form, first, second) }
  claim forms_by_first_byte[first].has(form)

  cases form
}
