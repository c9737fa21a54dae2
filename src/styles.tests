import ./texts { each_text }

fn reading(text: [u8]) -> Text? {
  token = try tokenize(text)
  "{token.form.name} {token.name.utf8_lossy()}"
}

test reading {
  "!! Unhandled NullTarget: unit 4411"              => "cinder_begin NullTarget"
  "!! Unhandled std::bad_alloc:"                    => "cinder_begin std::bad_alloc"
  "  at Turret.aim (turret.cn:88)"                  => "cinder_call Turret.aim"
  "\tat Turret.aim  "                               => "cinder_call Turret.aim"
  "!! Caused by Timeout after 30s"                  => "cinder_cause Timeout"
  "!! Caused by Timeout\tafter 30s"                 => "cinder_cause Timeout"
  "!! End of trace"                                 => "cinder_end "
  "*** Fatal signal SIGSEGV at 0x18"                => "basalt_begin SIGSEGV"
  "#0  0x7f3a Map<int, Id>::operator()+0x4c (a.so)" => "basalt_call Map<int, Id>::operator()+0x4c"
  "*** While handling SIGFPE"                       => "basalt_cause SIGFPE"
  "*** Core dumped at 08:12:03"                     => "basalt_end "
  "Script backtrace: tick 9912"                     => "quill_begin "
  "  > quest.on_enter, line 12, 3 ms"               => "quill_call quest.on_enter"
  "Script raised NilIndex: no 'door'"               => "quill_cause NilIndex"
  "Script stopped by QuestFailed: gave up"          => "quill_end QuestFailed"
}

test "ordinary output that resembles a trace isn't taken for one" {
  text = each(
    "",
    "at 12:00 the match starts",
    "  attack landed",
    "> say hello",
    "#1 player is bob",
    "#1 0x bob",
    "Unhandled packet 7",
    "!! Unhandled",
    "bob says !! Unhandled Joke",
    "Script loaded",
  )
  expect reading(text) is none
}

test "a form's last word ends at any byte but a letter, a digit or a `_`" {
  for byte in 0..256 {
    goes_on = u8(byte) is 'a'..='z' | 'A'..='Z' | '0'..='9' | '_'
    for words in ["!! End of trace", "*** Core dumped"] {
      expect (reading(concat([words, [u8(byte)]])) is none) == goes_on
    }

    expect reading(concat(["Script backtrace:", [u8(byte)]])) == "quill_begin "
  }
}

test "the rule for a call's name has the limits that README.md gives" {
  expect reading("  at run(void (*)())::step (a.cn:1)") == "cinder_call run(void"
  expect reading("  at Bind<&Ptr::operator->, void (int)>::call (a.cn:1)")
    == "cinder_call Bind<&Ptr::operator->, void"
  expect reading("#0 0x4f Id::operator< (a.so) -> 08:12:01")
    == "basalt_call Id::operator< (a.so) -> 08:12:01"
}

test "only a basalt call with no symbol and a ` (` is named by its library" {
  (written, name) = each(
    ("?? (a.so) (pid 7)", "(a.so)"),
    ("0x7f3a (a.so+0x4c) 08:12:01", "(a.so+0x4c)"),
    ("??: (a.so: ", "(a.so"),
    ("?? (Games (x86)/a.so)", "(Games (x86)"),
    ("?? (anonymous)", "(anonymous)"),
    ("?? (anonymous namespace) (a.so)", "?? (anonymous namespace)"),
    ("??", "??"),
    ("??\t(a.so)", "??\t(a.so)"),
    ("(a.so) 08:12:01", "(a.so) 08:12:01"),
  )
  expect reading("#0 0x4f {written}") == "basalt_call {name}"
  expect reading("  at ?? (a.cn:1)") == "cinder_call ??"
}

test "the rule for a kind of error has the limits that README.md gives" {
  expect reading("!! Unhandled Out of memory: x") == "cinder_begin Out"
  expect reading("!! Unhandled Bind<&Ptr::operator->, Id>: x")
    == "cinder_begin Bind<&Ptr::operator->,"
  expect reading("!! Unhandled BadOp<: 08:12:01 -> 3") == "cinder_begin BadOp<: 08:12:01 ->"
}

// README.md's rules, word for word. Unlike the code and its claims, it finds the pairs themselves.
fn plain_name(text: Str, ends_name: fn(Str) -> Bool) -> Str {
  var open = List<Int>(), pairs = List<(Int, Int)>()
  for at, byte in text.bytes {
    if byte == '<' { open.push(at) }
    if byte == '>' and open.pop() is some(start) { pairs.push((start, at)) }
  }

  for at in 0..text.size {
    is_outside = pairs.all(((start, end)) => at < start or end < at)
    if is_outside and ends_name(text[at..]) { return text[..at] }
  }

  text
}

fn is_location(rest: Str) -> Bool {
  rest.starts_with(" (") and not rest.starts_with(" (anonymous namespace)")
}

test "a call's name ends where the rule says, in every line of up to six pieces" {
  each_text(["<", ">", " (", " ", "(anonymous namespace)", "(anonymous"], 6, rest => {
    text = "f{rest}"
    name = plain_name(text, is_location).trim_end()
    expect reading("  at {text}") == "cinder_call {name}"
    expect reading("#0 0x4f {text}") == "basalt_call {name}"
  })
}

test "a kind of error ends where the rule says, in every line of up to six pieces" {
  form = each(Form.all.filter(form => form.name_end == :blank))
  each_text(["<", ">", " ", "\t", ":"], 6, rest => {
    text = rest.trim_start()
    kind = plain_name(text, left => left[0] is ' ' | '\t').trim_end_chars(":")
    expect reading(form.pattern.replace("_", " ") + text) == "{form.name} {kind}"
  })
}
