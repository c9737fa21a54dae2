import random
import ./plain
import ./random_logs
import ./scanner
import ./texts { each_text }

type Rig { reader: CallReader = CallReader(), names: NameHashes = NameHashes() }

// Returns false if the text is left to the plain code, and otherwise expects the plain answer.
fn Rig.reads(edit self, text: [u8], next_line: Str = "") -> Bool {
  log = concat(["[a] ", text, "\r\n", next_line, " ".repeat(scanner.padding)])
  var forms: [Form?; lane_count] = [none; lane_count]
  @reader.read(log, [4; lane_count], [text.size; lane_count], 1, edit forms, edit @names)
  (long_calls, others) = @reader.unread(0, 1)
  if others != 0 { return false }
  if long_calls != 0 {
    (start, size) = @reader.read_long(log, 0, 4, 4 + text.size) else return false
    @names.set(log, 0, log[start..], start, size)
  }

  @names.finish(log, 1)
  token = styles.tokenize(text) else panic("ordinary output was taken for a call")
  expect forms[0] == token.form and @names.hashes[0] == plain.hash_name(token.name)
  true
}

test "the usual calls aren't left to the plain code" {
  var rig = Rig {}
  name = each("f", "a.b", "f(int, Id)", "Job<void (), Id>::run", "Map<{"Key, ".repeat(40)}Id>.get")
  address = each("", "+0x4C", " +0x4C", ":+0x4C", "@0x7f3a12c4")
  expect rig.reads("  at {name}{address}{each("", " (a.cn:1)")}")
  expect rig.reads("#12  0x7f3a {name}{address} (a.so)")
  expect rig.reads("\t> {name}{address}, line 7")
}

test "a stripped build's usual calls aren't left to the plain code" {
  var rig = Rig {}
  expect rig.reads("#12 0x7f3a ?? (/usr/lib/a.so){each("", " (pid 7)")}")
}

test "a call that's read quickly is read as the plain code would" (seed: u64) {
  var rng = random.new(seed), rig = Rig {}
  for _ in 0..200 {
    name = random_logs.name(edit rng)
    _ = rig.reads(random_logs.call(edit rng, rng.below(3), name), next_line: name)
  }
}

const pieces: List<Str> = [
  "<",
  ">",
  " (",
  ")",
  " ",
  ":",
  "+0x",
  "+0x1",
  "0x",
  "1",
  ", line ",
  " (anonymous namespace)",
]

test "every call of up to four pieces, in one row or across two, is read as the plain code would" {
  var rig = Rig {}
  front = each("  at ", "#0 0x4f ", "  > ") + each("", "f", "??", "f".repeat(62))
  each_text(pieces, 4, rest => { _ = rig.reads(front + rest) })
}
