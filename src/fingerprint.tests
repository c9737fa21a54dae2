import ./plain
import ./texts { each_text }

// Each word is a call, except that one that starts with `!` is a cause.
fn of(words: Str) -> u64 {
  var fingerprint = Fingerprint()
  for word in words.words() {
    if word.strip_prefix("!") is some(kind) {
      fingerprint.add_heading(:cinder_cause, hash_name(kind))
    } else {
      _ = fingerprint.add_call(hash_name(word))
    }
  }

  fingerprint.value
}

fn is_same(first: Str, second: Str) -> Bool { of(first) == of(second) }

test "addresses are ignored wherever they are in a name" {
  expect is_same("step+0x4c", "step+0x1F00")
  expect is_same("step+0x4c", "step")
  expect is_same("lambda@0x7f3a.run", "lambda@0x1.run")
  expect is_same("jit_0xaa<0xbb>+0xcc", "jit_0x1<0x2>")
  expect is_same("0x7f3a", "0x11")
  expect is_same("!Fault@0x10", "!Fault@0x20")
}

test "a name is hashed as what's left of it" {
  (name, left) = each(
    ("lambda@0x7f3a.run", "lambda.run"),
    ("step \t+0x4c", "step"),
    ("operator++0x4c", "operator+"),
    ("operator+++0x4c", "operator++"),
    ("step + 0x4c", "step +"),
    ("step+ +0x1 @0x2+0x3", "step+"),
    ("0x1f \t0x2 :on_hit: :0x4", ":on_hit"),
    ("Door 0x7f00 open", "Door open"),
    // Addresses are only looked for in the name as it's written.
    ("0@0x1x5", "0x5"),
  )
  expect hash_name(name) == xxh.xxh64(left)
}

test "every name of up to six pieces has the plain version's hash" {
  each_text(["0x1", "0", "x", "+", "@", " ", "\t", ":"], 6, name => {
    expect hash_name(name) == plain.hash_name(name)
  })
}

test "what only looks like an address is kept" {
  expect not is_same("Grid10x10", "Grid10x20")
  expect not is_same("mat0x3", "mat0x4")
  expect not is_same("a.0x", "a.")
  expect not is_same("1x1", "1x2")
  expect not is_same("lambda@0x1.run", "lambda@0x1.walk")
  expect not is_same("left@0x1.run", "right@0x1.run")
}

test "a call that repeats itself counts once" (depth: u8) {
  expect is_same("a b c", "a b {"b+0x8 ".repeat(depth)} c")
}

fn calls(prefix: Str, count: Size) -> Text { List.filled_by(count, n => "{prefix}{n} ").join("") }

test "a cycle of up to eight calls counts once, however many calls come before it" {
  before = calls("before", each(0..40))
  for length in 2..=9 {
    cycle = calls("turn", length)
    for depth in [2, 3, 11] {
      is_folded = is_same("{before} {cycle} main", "{before} {cycle.repeat(depth)} main")
      expect is_folded == (length <= 8)
    }
  }
}

test "recursion inside a cycle is folded too" {
  before = calls("before", each(0..40))
  expect is_same("{before} a b c", "{before} a b b c a a b c c c")
  expect is_same("{before} a b c d e f g h i", "{before} a b c d e f g h a b c d e f g f g h i")
}

// README.md gives this limit.
test "a cycle that overlaps another repeat can split by depth" {
  expect not is_same("b a b a c", "b {"a b a c ".repeat(2)}")
  expect is_same("b {"a b a c ".repeat(2)}", "b {"a b a c ".repeat(each(3..6))}")
  expect not is_same("c a b a c a b", "c a b a c a b a b")
  expect is_same("c a b", "c a b a c a b a b")
}

test "a call still matters once it's too old to be folded" {
  deep = calls("f", 100)
  expect not is_same(deep, deep.replace("f{each(0..100)} ", "other "))
}

test "the calls, their order and their causes all matter" {
  expect not is_same("a b", "b a")
  expect not is_same("a b", "ab")
  expect not is_same("a b a c", "a b c")
  expect not is_same("a b a", "a b")
  expect not is_same("a b c a d c", "a b c")
  expect not is_same("a b !X a b", "a b !X")
  expect not is_same("a b", "a !b")
  expect not is_same("a !X b", "a !Y b")
  expect not is_same("a !X b c", "a b !X c")
  expect not is_same("a !X a", "a !X")
  expect not is_same("a 0x1", "a")
}

test "a call can be taken back out of the hash" (hash: u64, call: u64) {
  expect undo_absorb(absorb(hash, call), call) == hash
}
