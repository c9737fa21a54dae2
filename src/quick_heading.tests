import xxh
import ./plain
import ./scanner
import ./texts { each_text }

// Returns false if the text is left to the plain code, and otherwise expects the plain answer.
fn is_read(text: [u8]) -> Bool {
  log = concat(["[a] ", text, "\r\n: x", " ".repeat(scanner.padding)])
  heading = read(log, 4, 4 + text.size) else return false
  token = styles.tokenize(text) else panic("ordinary output was taken for a heading")
  name = log[heading.name_start..][..heading.name_size]
  expect heading.form == token.form and name == token.name
  expect name.is_empty() or xxh.xxh64(name) == plain.hash_name(name)
  true
}

test "the usual headings aren't left to the plain code" {
  for form in Form.all.filter(form => form.role != :call) {
    words = form.pattern.trim_suffix("_")
    expect is_read("{words} {each("Fault", "std::bad_alloc: at 0x10")}")
  }
}

test "a heading that's read quickly is read as the plain code would" {
  words = each(Form.all).pattern.trim_suffix("_")
  for size in 0..words.size { expect not is_read(words[..size] + "? Fault") }
  each_text([" ", "\t", ":", "\r", "0x1", "<", ">", "_", "f", "f".repeat(62)], 4, rest => {
    _ = is_read(words + rest)
  })
}
