// What the log's own lines say, by the plain rules. This is only used in proofs.

import ./addresses
import ./fingerprint
import ./folding { Folded }
import ./log_line { is_tagged, text_of }
import ./scanner { padding }
import ./styles { Form, Role }

// The form of a line's text. It's none for ordinary output, and for a line with no source.
pub spec fn form_in(raw: [u8]) -> Form? {
  if is_tagged(raw) { styles.form_of(text_of(raw)) } else { none }
}

pub spec fn is_traced(raw: [u8]) -> Bool { form_in(raw) is not none }

pub spec fn has_role(raw: [u8], role: Role) -> Bool {
  form_in(raw) is some(form) and form.role == role
}

// What the fingerprint of a trace with these lines is the hash of.
pub spec fn folded(lines: [List<u8>]) -> Folded {
  raw = lines.last() else return Folded {}
  before = folded(lines[..lines.size - 1])
  form = form_in(raw) else return before
  name = addresses.hash_without_addresses(styles.name_of(text_of(raw), form))
  if form.role == :call {
    before.with_call(name)
  } else {
    before.with_heading(fingerprint.form_hash(form), name)
  }
}

// Whether a text has this form, and a name with this hash.
pub spec fn says(text: [u8], form: Form?, name_hash: u64) -> Bool {
  opaque

  form == styles.form_of(text)
    and if form is some(found) {
      name_hash == addresses.hash_without_addresses(styles.name_of(text, found))
    }
}

// Whether `log[start..next]` is one line, with its LF.
pub spec fn is_line(log: [u8], start: Int, next: Int) -> Bool {
  0 <= start < next <= log.size
    and log[next - 1] == '\n'
    and every at in start..next - 1 { log[at] != '\n' }
}

// Whether there's an LF or a CR LF at `at`.
pub spec fn ends_line(log: [u8], at: Int) -> Bool {
  if log.get(at) == '\r' {
    log.get(at + 1) == '\n'
  } else {
    log.get(at) == '\n' and log.get(at - 1) != '\r'
  }
}

// Whether `log[start..end]` runs to the end of a line that the scanner may look past.
pub spec fn is_text(log: [u8], start: Int, end: Int) -> Bool {
  0 < start <= end
    and end + padding < log.size
    and ends_line(log, end)
    and every at in start..end { log[at] != '\n' }
}

// Where the line after the one at `start` begins.
pub spec fn next_line(log: [u8], start: Int) -> Int {
  opaque

  claim result > start

  if 0 <= start <= log.size { start + log[start..].find_or_end('\n') + 1 } else { start + 1 }
}

// The line at `start`, without its LF or CR LF.
pub spec fn line_at(log: [u8], start: Int) -> [u8] {
  opaque

  claim if 0 <= start <= log.size {
    start + result.size <= log.size and result == log[start..start + result.size]
  }

  claim every byte in result { byte != '\n' }

  if not (0 <= start <= log.size) { return [] }
  line = log[start..].cut('\n').0
  if line.last() == '\r' { line[..line.size - 1] } else { line }
}

pub spec fn lines_of(log: [u8], start: Int, end: Int) -> [List<u8>] {
  decreases end - start

  if start >= end {
    []
  } else {
    [line_at(log, start)] + lines_of(log, next_line(log, start), end)
  }
}

// The lines of `log[start..end]` that have the form of a trace's.
pub spec fn traced_lines(log: [u8], start: Int, end: Int) -> [List<u8>] {
  decreases end - start

  if start >= end { return [] }
  rest = traced_lines(log, next_line(log, start), end)
  if is_traced(line_at(log, start)) { [line_at(log, start)] + rest } else { rest }
}

pub proof fn line_is_found(log: [u8], start: Int, next: Int) {
  require is_line(log, start, next)
  claim next_line(log, start) == next
  claim line_at(log, start)
    == log[start..next - 1 - Int(start <= next - 2 and log[next - 2] == '\r')]
}

pub proof fn line_is_folded(lines: [List<u8>], raw: [u8], form: Form, name_hash: u64) {
  require is_tagged(raw), says(text_of(raw), form, name_hash)
  claim form_in(raw) == form
  claim folded(lines + [raw])
    == if form.role == :call {
      folded(lines).with_call(name_hash)
    } else {
      folded(lines).with_heading(fingerprint.form_hash(form), name_hash)
    }
}
