// Makes logs that favor what real ones lack: odd spacing, brackets and addresses in every place,
// parts of every length, and damage.
import random { Rng }
import ./window { Window }

pub fn pick(edit rng: Rng, choices: [Str]) -> Text { "{choices[rng.below(choices.size)]}" }

// Returns the first choice most of the time.
fn usually(edit rng: Rng, choices: [Str]) -> Text {
  if rng.below(6) > 0 { "{choices[0]}" } else { pick(edit rng, choices) }
}

fn blanks(edit rng: Rng) -> Text {
  usually(edit rng, [" ", "  ", "\t", " \t ", "", " ".repeat(rng.below(70))])
}

const name_pieces =
  "<|>|<|>| (|)| |\t|:|,|, line |, lin| (anonymous namespace)| (anon|é|\r|]|+|@|0|x"

const address_pieces = "0x|0x1f|+0x4C|@0x7f3a|+0x|Grid10x10|<void (int)>"

pub fn name(edit rng: Rng) -> Text {
  if rng.below(8) == 0 {
    return pick(edit rng, ["??", "??", "??:", "?", ":", "0x7f3a"])
  }

  pieces = "{name_pieces}|{address_pieces}".split('|').list()
  var name = ""
  for _ in 0..=rng.below(8) {
    name.add(match rng.below(6) {
      0 | 1 | 2 => pick(edit rng, pieces)
      3 | 4 => "abcdefghijklmnop"[rng.below(16)..]
      else => "n".repeat(rng.below(70))
    })
  }

  name
}

// Styles are numbered in the order of README.md.
pub fn call(edit rng: Rng, style: Int, name: Str) -> Text {
  hex = usually(edit rng, ["7f3a", "0", "", "g", "F".repeat(rng.below(70))])
  offset = pick(edit rng, ["", "", "+0x{hex}", "@0x{hex}"])
  file =
    usually(edit rng, [" (a.cn:1)", "", " (", ": (a)", " (map<T>.cn)", " (a) -> 0x1", " (anon.c)"])
  line = usually(edit rng, [", line 7", "", ", line", " , line 0x1", ":, line 1, line 2"])
  (first, second) = (blanks(edit rng), blanks(edit rng))
  match style {
    0 => "{first}at{second}{name}{offset}{file}"
    1 => "#{usually(edit rng, ["12", "", "a", hex])}{first}0x{hex}{second}{name}{offset}{file}"
    else => "{first}>{second}{name}{offset}{line}"
  }
}

const headings: List<List<Text>> = [
  ["!! Unhandled", "!! Caused by", "!! End of trace"],
  ["*** Fatal signal", "*** While handling", "*** Core dumped"],
  ["Script backtrace:", "Script raised", "Script stopped by"],
]

fn heading(edit rng: Rng, style: Int, name: Str) -> Text {
  "{headings[style][rng.below(3)]}{blanks(edit rng)}{usually(edit rng, ["Fault: x", name])}"
}

pub fn log(seed: u64, line_count: Size) -> List<u8> {
  var rng = random.new(seed), log = List<u8>()
  prefix = pick(edit rng, ["", "eu-", "s".repeat(rng.below(70))])
  sources = List.filled_by(1 + rng.below(6), n => "{prefix}{n}{"\u{0}".repeat(rng.below(2))}")
  names =
    List.filled_by(1 + rng.below(12), _ => if rng.below(2) == 0 { name(edit rng) } else { "f" })
  time = pick(edit rng, ["", "08:12:00.340 ", "2027-01-07T08:12:00+01:00 "])
  call_weight = 1 << rng.below(8)

  if rng.below(8) == 0 { log.extend("\u{feff}") }
  for _ in 0..line_count {
    source = rng.below(sources.size)
    style = if rng.below(20) == 0 { rng.below(3) } else { source % 3 }
    name = names[rng.below(names.size)]
    text = match rng.below(5 + call_weight) {
      0 | 1 | 2 => heading(edit rng, style, name)
      3 | 4 => pick(edit rng, ["", " ", "#", "Spawned", "Script", "!!", "  attack", "hello [x] y"])
      else => call(edit rng, style, name)
    }

    log.extend(usually(edit rng, [time, " 1 ", "x", "1".repeat(rng.below(170))]))
    log.extend(usually(edit rng, ["[{sources[source]}] ", "[{sources[source]}]", "[] ", "[", ""]))
    log.extend(text)
    log.extend(usually(edit rng, ["\n", "\r\n", "\r\r\n", "\n\n"]))
  }

  for _ in 0..rng.below(4) {
    if not log.is_empty() { log[rng.below(log.size)] = u8(rng.below(256)) }
  }

  log.truncate(max(log.size - rng.below(4), 0))
  log
}

// Times that begin with 10 to 29. Many are the start of another, and some are very long.
fn time_at(edit rng: Rng, hour: Int) -> Text {
  "{10 + hour}{usually(edit rng, [":30", "", ":", " 30", ":30:00", ":30" + "0".repeat(rng.below(70))])}"
}

// A log whose clock runs forward, but some of whose lines have any time, or none of their own.
pub fn timed_log(seed: u64, line_count: Size) -> List<u8> {
  var rng = random.new(~seed), timed = List<u8>()
  lines = log(seed, line_count).split_inclusive('\n')
  steadiness = 1 << rng.below(7)
  for at, line in lines {
    if rng.below(12) > 0 {
      hour = if rng.below(steadiness) == 0 { rng.below(20) } else { 20 * at / lines.size }
      timed.extend("{usually(edit rng, ["", " ", "   "])}{time_at(edit rng, hour)}")
      timed.extend(usually(edit rng, [" ", "", "   "]))
    }

    timed.extend(line.trim_start_chars(time_chars))
  }

  timed
}

// A log with few traces or none. It often has few sources or times too, or none in a window.
pub fn quiet_log(seed: u64, max_lines: Size) -> List<u8> {
  var rng = random.new(seed ^ 2), log = List<u8>()
  line_count = rng.below(1 + rng.below(max_lines))
  (untagged, untimed, usual_hour) = (rng.below(4), rng.below(5), rng.below(20))
  for _ in 0..line_count {
    if rng.below(4) >= untimed {
      hour = if rng.below(line_count) == 0 { rng.below(20) } else { usual_hour }
      log.extend(blanks(edit rng).trim_prefix(" ") + time_at(edit rng, hour))
    }

    log.extend(usually(edit rng, [" ", "", "   "]))
    log.extend(if rng.below(4) < untagged { pick(edit rng, ["", "[] ", "[a "]) } else { "[a] " })
    if rng.below(line_count) == 0 {
      style = rng.below(3)
      log.extend(pick(edit rng, ["", " ", "chat: "]) + headings[style][0] + " X")
    } else {
      log.extend(pick(edit rng, ["", "hello", "  at f", "!".repeat(rng.below(150))]))
    }

    log.extend(usually(edit rng, ["\n", "\r\n"]))
  }

  log.truncate(max(log.size - rng.below(2), 0))
  log
}

const time_chars = ascii_set("0123456789-+:.,/TZ ")

pub fn window(seed: u64) -> Window {
  var rng = random.new(seed ^ 1)
  first = rng.below(19)
  since = time_at(edit rng, first).into_bytes()
  until = time_at(edit rng, first + 1 + rng.below(19 - first)).into_bytes()
  match rng.below(4) {
    0 => Window { since }
    1 => Window { until }
    else => Window { since, until }
  }
}
