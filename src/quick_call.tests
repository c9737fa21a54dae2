import random
import xxh
import ./plain
import ./random_logs
import ./scanner

// Returns false if the text is left to the plain code, and otherwise expects the plain answer.
fn is_read(text: [u8], next_line: Str = "") -> Bool {
  log = concat(["[a] ", text, "\r\n", next_line, " ".repeat(scanner.padding)])
  (start, end) = (4, 4 + text.size)
  attempt = match log[start] {
    '#' => read_numbered(log, start, end)
    ' ' | '\t' => read_indented(log, start, end)
    else => none
  }

  call = attempt else return false
  token = styles.tokenize(text) else panic("ordinary output was taken for a call")
  expect call.form == token.form
  expect xxh.xxh64(log[call.start..call.end]) == plain.hash_name(token.name)
  true
}

test "the usual calls aren't left to the plain code" {
  name = each("f", "a.b", "f(int, Id)", "Job<void (), Id>::run", "Map<{"Key, ".repeat(40)}Id>.get")
  address = each("", "+0x4C", "@0x7f3a12c4")
  expect is_read("  at {name}{address}{each("", " (a.cn:1)")}")
  expect is_read("#12  0x7f3a {name}{address} (a.so)")
  expect is_read("\t> {name}{address}, line 7")
}

test "a call that's read quickly is read as the plain code would" (seed: u64) {
  var rng = random.new(seed)
  for _ in 0..200 {
    name = random_logs.name(edit rng)
    _ = is_read(random_logs.call(edit rng, rng.below(3), name), next_line: name)
  }
}

const pieces: List<Text> = [
  "<",
  ">",
  " (",
  " ",
  ":",
  "+0x",
  "0x",
  "1",
  ", line ",
  " (anonymous namespace)",
]

test "so is every call of up to four pieces, in one row or across two" {
  front = each("  at ", "#0 0x4f ", "  > ") + each("", "f", "f".repeat(62))
  for length in 0..=4 {
    for choices in 0..pieces.size.pow(length) {
      var text = copy front
      for place in 0..length {
        text.add(pieces[choices / pieces.size.pow(place) % pieces.size])
      }

      _ = is_read(text)
    }
  }
}
