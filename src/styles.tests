fn reading(text: [u8]) -> Text? {
  token = try tokenize(text)
  "{token.form.name} {token.name.utf8_lossy()}"
}

test reading {
  "!! Unhandled NullTarget: unit 4411"              => "cinder_begin NullTarget"
  "!! Unhandled std::bad_alloc:"                    => "cinder_begin std::bad_alloc"
  "  at Turret.aim (turret.cn:88)"                  => "cinder_call Turret.aim"
  "\tat Turret.aim  "                               => "cinder_call Turret.aim"
  "!! Caused by Timeout after 30s"                  => "cinder_cause Timeout"
  "!! Caused by Timeout\tafter 30s"                 => "cinder_cause Timeout"
  "!! End of trace"                                 => "cinder_end "
  "*** Fatal signal SIGSEGV at 0x18"                => "basalt_begin SIGSEGV"
  "#0  0x7f3a Map<int, Id>::operator()+0x4c (a.so)" => "basalt_call Map<int, Id>::operator()+0x4c"
  "*** While handling SIGFPE"                       => "basalt_cause SIGFPE"
  "*** Core dumped at 08:12:03"                     => "basalt_end "
  "Script backtrace: tick 9912"                     => "quill_begin "
  "  > quest.on_enter, line 12, 3 ms"               => "quill_call quest.on_enter"
  "Script raised NilIndex: no 'door'"               => "quill_cause NilIndex"
  "Script stopped by QuestFailed: gave up"          => "quill_end QuestFailed"
}

test "ordinary output that resembles a trace isn't taken for one" {
  text = each(
    "",
    "at 12:00 the match starts",
    "  attack landed",
    "> say hello",
    "#1 player is bob",
    "#1 0x bob",
    "Unhandled packet 7",
    "!! Unhandled",
    "bob says !! Unhandled Joke",
    "Script loaded",
  )
  expect reading(text) is none
}

test "the rule for a call's name has the limits that README.md gives" {
  expect reading("  at run(void (*)())::step (a.cn:1)") == "cinder_call run(void"
  expect reading("  at Bind<&Ptr::operator->, void (int)>::call (a.cn:1)")
    == "cinder_call Bind<&Ptr::operator->, void"
  expect reading("#0 0x4f Id::operator< (a.so) -> 08:12:01")
    == "basalt_call Id::operator< (a.so) -> 08:12:01"
}

test "a kind of error is one word, as README.md says" {
  expect reading("!! Unhandled Result<int, IoError>: x") == "cinder_begin Result<int,"
  expect reading("!! Unhandled Out of memory: x") == "cinder_begin Out"
}

// README.md's rule, word for word. Unlike the code and its claims, it finds the pairs themselves.
fn plain_call_name(text: Str) -> Str {
  var open = List<Int>(), pairs = List<(Int, Int)>()
  for at, byte in text.bytes {
    if byte == '<' { open.push(at) }
    if byte == '>' and open.pop() is some(start) { pairs.push((start, at)) }
  }

  for at in 0..text.size {
    is_outside = pairs.all(((start, end)) => at < start or end < at)
    is_namespace = text[at..].starts_with(" (anonymous namespace)")
    if text[at..].starts_with(" (") and is_outside and not is_namespace { return text[..at] }
  }

  text
}

const pieces: List<Text> = ["<", ">", " (", " ", "(anonymous namespace)", "(anonymous"]

test "a call's name ends where the rule says, in every line of up to six pieces" {
  for length in 0..=6 {
    for choices in 0..pieces.size.pow(length) {
      var text = "f"
      for place in 0..length {
        text.add(pieces[choices / pieces.size.pow(place) % pieces.size])
      }

      name = plain_call_name(text).trim_end()
      expect reading("  at {text}") == "cinder_call {name}"
      expect reading("#0 0x4f {text}") == "basalt_call {name}"
    }
  }
}
