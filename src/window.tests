fn is_inside(since: Str?, until: Str?, written: Str) -> Bool { parse(since, until).holds(written) }

test is_inside {
  "08:12", "08:13", "08:11:59"          => false
  "08:12", "08:13", "08:1"              => false
  "08:12", "08:13", "08:12"             => true
  "08:12", "08:13", "08:12:59"          => true
  "08:12", "08:13", "08:13"             => false
  "08:12", "08:13", "08:13:00"          => false
  "08:12", "08:13", "8:12"              => false
  "08:12", none, "9999"                 => true
  "08:12", none, "08"                   => false
  none, "08:13", "+"                    => true
  none, "08:13", "08:13"                => false
  none, none, "08:13"                   => true
  " 01/06 18:00 ", none, "01/06 18:00"  => true
  "01/06 18:00", none, "  01/06 18:00 " => true
  "01/06 18:00", none, "01/06  18:00"   => false
  none, "01/06 18:00", "01/06 "         => true
  none, "01/06 ", "01/06"               => false
}

test "a line with no time is inside" { expect is_inside("1", "2", each("", " ", "   ")) }

test "a time has to be one that a line could have" {
  wrong = each("", "  ", "yesterday", "\t1", "1\n", "2027-01-06t00", "1[", "１")
  expect parse(wrong, none) fails :bad_since
  expect parse("1", wrong) fails :bad_until
}

test "a window has to begin before it ends" {
  expect parse(each("2027-01-07", " 2027-01-07 ", "2027-01-07T00", "3"), "2027-01-07") fails :empty
  expect is_inside("2027-01-07", "2027-01-07T00", "2027-01-07")
}

fn rules_out(since: Str?, until: Str?, line: Str) -> Bool {
  parse(since, until).edges().rule_out(line.pad_end(32, 'x'))
}

test "a line's first bytes show that the usual times are outside" {
  expect rules_out("01/06 18:00", none, each("01/05 23:00 [a]", "01/06 17:59[a]", "01 [a]"))
  expect rules_out(each(none, "01/05"), "01/06", each("01/06 00:00 [a]", "01/07[a]", "2 [a]"))
}

test "a line's first bytes never rule out a time that's inside" {
  (stem, rest) = (each("", "1".repeat(30)), each("[a]", " [a]", "  [a]"))
  times = ["1", "2", "1 1", "1 2", "1  1", "11", "12", "1Z", "121"].map(time => stem + time)
  for edge in times {
    for time in times {
      line = time + rest
      expect not (rules_out(edge, none, line) and is_inside(edge, none, time))
      expect not (rules_out(none, edge, line) and is_inside(none, edge, time))
    }
  }
}
