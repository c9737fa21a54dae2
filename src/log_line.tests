fn parts(raw: [u8]) -> Text? {
  line = try parse(raw)
  "{line.time.utf8_lossy()}|{line.source.utf8_lossy()}|{line.text.utf8_lossy()}"
}

test parts {
  "08:12:00.123 [eu-3] match started"  => "08:12:00.123 |eu-3|match started"
  "2027-01-07T08:12:00Z [eu 3]   at f" => "2027-01-07T08:12:00Z |eu 3|  at f"
  "[eu-3] no time"                     => "|eu-3|no time"
  "1 [eu-3] [us-1] said hello"         => "1 |eu-3|[us-1] said hello"
  "1 [eu-3]"                           => "1 |eu-3|"
  "  at items[3] (bag.cn:1)"           => none
  "1 [] no name"                       => none
  "1 [eu-3 never closed"               => none
  ""                                   => none
}

test "a time is made of digits, spaces and a few marks" {
  for byte in 0..256 {
    expect is_time_char(u8(byte)) == "0123456789-+:.,/TZ ".bytes.has(u8(byte))
  }
}
