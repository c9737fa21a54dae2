// Each word is a call, except that one that starts with `!` is a cause.
fn of(words: Str) -> u64 {
  var fingerprint = Fingerprint()
  for word in words.words() {
    if word.strip_prefix("!") is some(kind) {
      fingerprint.add_heading(Token { form: :cinder_cause, name: kind })
    } else {
      _ = fingerprint.add_call(word)
    }
  }

  fingerprint.value()
}

fn is_same(first: Str, second: Str) -> Bool { of(first) == of(second) }

test "addresses are ignored wherever they are in a name" {
  expect is_same("step+0x4c", "step+0x1F00")
  expect is_same("step+0x4c", "step")
  expect is_same("lambda@0x7f3a.run", "lambda@0x1.run")
  expect is_same("jit_0xaa<0xbb>+0xcc", "jit_0x1<0x2>")
  expect is_same("0x7f3a", "0x11")
  expect is_same("!Fault@0x10", "!Fault@0x20")
}

test "what only looks like an address is kept" {
  expect not is_same("Grid10x10", "Grid10x20")
  expect not is_same("mat0x3", "mat0x4")
  expect not is_same("a.0x", "a.")
  expect not is_same("1x1", "1x2")
  expect not is_same("lambda@0x1.run", "lambda@0x1.walk")
  expect not is_same("left@0x1.run", "right@0x1.run")
}

test "a call that repeats itself counts once" (depth: u8) {
  expect is_same("a b c", "a b {"b+0x8 ".repeat(depth)} c")
}

test "the calls, their order and their causes all matter" {
  expect not is_same("a b", "b a")
  expect not is_same("a b", "ab")
  expect not is_same("a b a c", "a b c")
  expect not is_same("a b", "a !b")
  expect not is_same("a !X b", "a !Y b")
  expect not is_same("a !X b c", "a b !X c")
  expect not is_same("a !X a", "a !X")
  expect not is_same("a 0x1", "a")
}
