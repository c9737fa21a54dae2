fn reading(text: [u8]) -> Text? {
  token = try tokenize(text)
  "{token.form.name} {token.name.utf8_lossy()}"
}

test reading {
  "!! Unhandled NullTarget: unit 4411"              => "cinder_begin NullTarget"
  "!! Unhandled std::bad_alloc:"                    => "cinder_begin std::bad_alloc"
  "  at Turret.aim (turret.cn:88)"                  => "cinder_call Turret.aim"
  "\tat Turret.aim  "                               => "cinder_call Turret.aim"
  "!! Caused by Timeout after 30s"                  => "cinder_cause Timeout"
  "!! End of trace"                                 => "cinder_end "
  "*** Fatal signal SIGSEGV at 0x18"                => "basalt_begin SIGSEGV"
  "#0  0x7f3a Map<int, Id>::operator()+0x4c (a.so)" => "basalt_call Map<int, Id>::operator()+0x4c"
  "*** While handling SIGFPE"                       => "basalt_cause SIGFPE"
  "*** Core dumped at 08:12:03"                     => "basalt_end "
  "Script backtrace: tick 9912"                     => "quill_begin "
  "  > quest.on_enter, line 12, 3 ms"               => "quill_call quest.on_enter"
  "Script raised NilIndex: no 'door'"               => "quill_cause NilIndex"
  "Script stopped by QuestFailed: gave up"          => "quill_end QuestFailed"
}

test "ordinary output that resembles a trace isn't taken for one" {
  text = each(
    "",
    "at 12:00 the match starts",
    "  attack landed",
    "> say hello",
    "#1 player is bob",
    "#1 0x bob",
    "Unhandled packet 7",
    "!! Unhandled",
    "bob says !! Unhandled Joke",
    "Script loaded",
  )
  expect reading(text) is none
}
