fn is_inside(since: Str?, until: Str?, written: Str) -> Bool { parse(since, until).holds(written) }

test is_inside {
  "08:12", "08:13", "08:11:59"          => false
  "08:12", "08:13", "08:1"              => false
  "08:12", "08:13", "08:12"             => true
  "08:12", "08:13", "08:12:59"          => true
  "08:12", "08:13", "08:13"             => false
  "08:12", "08:13", "08:13:00"          => false
  "08:12", "08:13", "8:12"              => false
  "08:12", none, "9999"                 => true
  "08:12", none, "08"                   => false
  none, "08:13", "+"                    => true
  none, "08:13", "08:13"                => false
  none, none, "08:13"                   => true
  " 01/06 18:00 ", none, "01/06 18:00"  => true
  "01/06 18:00", none, "  01/06 18:00 " => true
  "01/06 18:00", none, "01/06  18:00"   => false
  none, "01/06 18:00", "01/06 "         => true
  none, "01/06 ", "01/06"               => false
}

test "a line with no time is inside" { expect is_inside("1", "2", each("", " ", "   ")) }

test "a time has to be one that a line could have" {
  wrong = each("", "  ", "yesterday", "\t1", "1\n", "2027-01-06t00", "1[", "１")
  expect parse(wrong, none) fails :bad_since
  expect parse("1", wrong) fails :bad_until
}

test "a window has to begin before it ends" {
  expect parse(each("2027-01-07", " 2027-01-07 ", "2027-01-07T00", "3"), "2027-01-07") fails :empty
  expect is_inside("2027-01-07", "2027-01-07T00", "2027-01-07")
}
