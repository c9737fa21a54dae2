fn entries_of(list: [u8]) -> List<(u64, Status, Text)> {
  parse(list).map((fingerprint, entry) => (fingerprint, entry.status, entry.written.utf8_lossy()))
}

test "an entry is a fingerprint, a status and any note" {
  list = """
    # filed in January
    f941eca295105f8f open GAME-412 octree overflow
    58C1c248E8501D47\tfixed\t# GAME-377
    0000000000000000 \t 020  rare, so it can wait
    ffffffffffffffff 999999999
    """
  expect entries_of(list) == [
    (0xf941_eca2_9510_5f8f, :open, "open GAME-412 octree overflow"),
    (0x58c1_c248_e850_1d47, :fixed, "fixed\t# GAME-377"),
    (0, :at_most(20), "020  rare, so it can wait"),
    (0xffff_ffff_ffff_ffff, :at_most(999_999_999), "999999999"),
  ]
}

test "blanks around a line, a CR before its LF, a leading BOM and comments are ignored" {
  before = each("", "\u{feff}") + each("", "\n", " \t\r\n", "\t# 0000000000000001 fixed\n")
  after = each("", " \t") + each("", "\n", "\r\n", "\n\n#")
  expect entries_of("{before}{each("", " \t")}0000000000000001 open{after}") == [(1, :open, "open")]
  expect entries_of(before) == []
}

test "a note or a comment can have any bytes" {
  list = concat(["#", [u8(0xff), 0], "\n0000000000000001 0 ", [u8(0xff), 0], "\r\r\n"])
  expect entries_of(list) == [(1, :at_most(0), "0 \u{fffd}\u{0}\r")]
}

test "a fingerprint is exactly 16 hex digits" {
  digits = each(
    "000000000000001",
    "000000000000000001",
    "000000000000000g",
    "0x00000000000001",
    "+000000000000001",
    "0000000000000001:",
    "\u{feff}0000000000000001",
    "\r0000000000000001",
  )
  expect parse("\n{digits} open\n") fails BadLine { number: 2, problem: :bad_fingerprint }
}

test "a status is open, fixed, or one to nine digits" {
  status = each(
    "",
    "opened",
    "Open",
    "fixed,",
    "open#",
    "# open",
    "+1",
    "-1",
    "1,000",
    "1x",
    "0000000001",
    "open\r",
    "open\r \n",
    "open\u{b}note",
  )
  expect parse("0000000000000001 {status}") fails BadLine { number: 1, problem: :bad_status }
}

test "a second entry for a fingerprint is wrong, even if it says the same" {
  list = "00000000000000ab open\r\n# again\r\n00000000000000AB {each("open", "fixed")}\r\nnonsense"
  expect parse(list) fails BadLine { number: 3, problem: :repeated }
}
