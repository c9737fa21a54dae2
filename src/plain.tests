// A slow, plain version of the whole command, whose report the real one has to match byte for byte.
// It takes a line at a time, keeps every trace whole, and searches lists.
import printf
import random
import splitmix
import xxh
import ./audit { Audit, Misplaced }
import ./log_line
import ./styles { Form, Style }
import ./window { Window }

data Step { form: Form, hash: u64, text: List<u8> }
data Trace { source: List<u8>, time: List<u8>, first_line: Int, style: Style, steps: List<Step> }

data Crash {
  fingerprint: u64,
  is_whole: Bool,
  example: Trace,
  endings: List<Str>,
  sources: List<List<u8>>,
}

const whole = "whole"
const pool_limit = "cut short by the pool's limit"
const next_trace = "cut short by its source's next trace"
const end_of_log = "cut short by the end of the log"

pub fn report(log: [u8], capacity: Int, window: Window = Window {}) -> Text {
  (summary, crashes) = read(log, capacity, window)
  summary + crashes.map(crash => "\n{headline(crash)}\n{details(crash)}").join("")
}

// `rest` is what follows the fingerprint and its blanks. It begins with `status`.
pub data Entry { fingerprint: u64, status: Text, rest: Text }

// Lists some of the log's crashes, often with a number close to their count, and a few others.
pub fn random_entries(seed: u64, log: [u8], capacity: Int) -> List<Entry> {
  var rng = random.new(seed), entries = List<Entry>()
  (_, crashes) = read(log, capacity, Window {})
  counts = crashes.map(crash => (crash.fingerprint, crash.endings.size)) + [(0, 1), (1, 1), (2, 1)]
  listed_share = rng.below(5)
  for (fingerprint, count) in counts {
    if rng.below(4) >= listed_share { continue }
    statuses: List<Text> = ["open", "fixed", "{count - 1}", "{count}", "0{count + 1}"]
    notes: List<Text> = ["", " fixed", "\t#1 \u{1b}\u{9b}", " " + "é".repeat(rng.below(90)) + "."]
    status = statuses[rng.below(statuses.size)]
    entries.push(Entry { fingerprint, status, rest: status + notes[rng.below(notes.size)] })
  }

  rng.shuffle(edit entries)
  entries
}

pub fn list_of(entries: [Entry]) -> Text {
  entries.map(entry => "{entry.fingerprint.hex(16)} {entry.rest}\n").join("")
}

// The report with `--known`, and the exit code.
pub fn checked_report(
  log: [u8],
  capacity: Int,
  entries: [Entry],
  window: Window = Window {},
) -> (Text, u8) {
  (summary, crashes) = read(log, capacity, window)
  var counts = "", body = "", exit_code: u8 = 0
  misplaced = misplaced_lines(log, window)
  if misplaced.first() is some(number) {
    counts.add("skipped {misplaced.size.with_noun("misplaced first line")}, ")
    counts.add("starting at line {number}\n")
    exit_code = 1
  }

  for verdict in ["back", "new", "worse", "unsure", "known"] {
    section = crashes.filter(crash => verdict_of(crash, entries) == verdict)
    counts.add("{section.size.with_commas()} {verdict}, ")
    if section.size > 0 and verdict is "back" | "new" | "worse" { exit_code = 1 }
    for at, crash in section.sorted_by(crash => -shares(crash).size) {
      if verdict != "known" or at == 0 { body.add("\n") }
      body.add("{verdict}: {headline(crash)} on {shares(crash).size.with_noun("source")}")
      for entry in entries {
        if entry.fingerprint == crash.fingerprint { body.add(", listed as {quote(entry.rest)}") }
      }

      body.add("\n")
      if verdict != "known" {
        body.add("  from {describe_shares(shares(crash))}\n{details(crash)}")
      }
    }
  }

  not_seen = entries.filter(entry => {
    entry.status != "fixed" and crashes.all(crash => crash.fingerprint != entry.fingerprint)
  })

  if not_seen.size > 0 { body.add("\n") }
  for entry in not_seen {
    body.add("not seen: {entry.fingerprint.hex(16)}, listed as {quote(entry.rest)}\n")
  }

  ("{summary}{counts}{not_seen.size.with_commas()} not seen\n{body}", exit_code)
}

// If `--known` should exit with 2, returns the words that its message has.
pub fn refusal(log: [u8], window: Window) -> Str? {
  (_, crashes) = read(log, 1, window)
  if not crashes.is_empty() { return none }

  lines = lines_of(log)
  if 2 * lines.count(raw => log_line.parse(raw) is none) > lines.size { return "no source" }
  if audit_of(log, window).times == :all_outside { "window" } else { none }
}

pub fn audit_of(log: [u8], window: Window) -> Audit {
  var audit = Audit {}, times = List<List<u8>>()
  for raw in lines_of(log) {
    line = log_line.parse(raw) else continue
    if not line.time.trim().is_empty() { times.push(line.time.trim()) }
  }

  if times.size > 0 {
    audit.times = if times.all(time => is_outside(time, window)) {
      :all_outside
    } else {
      :some_inside
    }
  }

  numbers = misplaced_lines(log, window)
  audit.misplaced = numbers.first().map(first_line => Misplaced { count: numbers.size, first_line })
  audit
}

// Returns their numbers.
fn misplaced_lines(log: [u8], window: Window) -> List<Int> {
  var numbers = List<Int>()
  for index, raw in lines_of(log) {
    if log_line.parse(raw) is some(line) {
      if styles.tokenize(line.text) is not none or is_outside(line.time.trim(), window) { continue }
    }

    if ["!! Unhandled", "*** Fatal signal", "Script backtrace:"].any(words => raw.contains(words)) {
      numbers.push(index + 1)
    }
  }

  numbers
}

fn lines_of(log: [u8]) -> List<List<u8>> {
  var lines = List<List<u8>>()
  for index, written in log.split_inclusive('\n') {
    raw = if index == 0 { written.strip_prefix("\u{feff}") else written } else { written }
    lines.push(raw.strip_suffix("\r\n") else raw.strip_suffix("\n") else raw)
  }

  lines
}

fn verdict_of(crash: Crash, entries: [Entry]) -> Text {
  entry = entries.first_where(entry => entry.fingerprint == crash.fingerprint) else {
    return if crash.is_whole { "new" } else { "unsure" }
  }

  if entry.status == "fixed" { return "back" }
  if entry.status.to_int() is some(most) and crash.endings.size > most { "worse" } else { "known" }
}

// Each source's name and count, in the report's order.
fn shares(crash: Crash) -> List<(List<u8>, Int)> {
  var names = crash.sources.sorted()
  names.dedup()
  names
    .map(name => (name, crash.sources.count(other => other == name)))
    .sorted_by(share => -share.1)
}

fn describe_shares(shares: [(List<u8>, Int)]) -> Text {
  var parts =
    shares.first_items(3).map(((name, count)) => "[{printable(name)}] {count.with_commas()}")
  if shares.size > 3 { parts.push("and {(shares.size - 3).with_commas()} more") }
  parts.join(", ")
}

fn is_before(time: [u8], other: [u8]) -> Bool {
  for at in 0..min(time.size, other.size) {
    if time[at] != other[at] { return time[at] < other[at] }
  }

  time.size < other.size
}

fn is_outside(time: [u8], window: Window) -> Bool {
  is_early = window.since is some(since) and is_before(time, since)
  is_late = window.until is some(until) and not is_before(time, until)
  time.size > 0 and (is_early or is_late)
}

// Returns the summary, and the crashes in the order of a report without `--known`.
fn read(log: [u8], capacity: Int, window: Window) -> (Text, List<Crash>) {
  // `open` is in order of each one's latest line.
  var open = List<Trace>(), crashes = List<Crash>()
  var latest_first_lines = Map<List<u8>, Int>(), untagged = 0, stray = 0, outside = 0
  lines = lines_of(log)
  for index, raw in lines {
    line = log_line.parse(raw) else {
      untagged += 1
      continue
    }

    token = styles.tokenize(line.text) else continue
    form = token.form
    step = Step { form, hash: hash_name(token.name), text: line.text }
    own = open.find_where(trace => trace.source == line.source)
    is_inside = not is_outside(line.time.trim(), window)
    if form.role == :begin { latest_first_lines[line.source] = index + 1 }
    if form.role == :begin and is_inside {
      if own is some(at) { count(edit crashes, open.remove(at), next_trace) }
      if open.size == capacity { count(edit crashes, open.remove(0), pool_limit) }
      (source, time) = (line.source, line.time.trim())
      open.push(Trace { source, time, first_line: index + 1, style: form.style, steps: [step] })
    } else if own is some(at)
        and open[at].style == form.style
        and open[at].first_line == latest_first_lines[line.source] {
      var trace = open.remove(at)
      trace.steps.push(step)
      if form.role == :end { count(edit crashes, trace, whole) } else { open.push(trace) }
    } else if is_inside {
      stray += 1
    } else {
      outside += 1
    }
  }

  for trace in open { count(edit crashes, trace, end_of_log) }
  crashes.sort_by(crash => (not crash.is_whole, -crash.endings.size, crash.example.first_line))

  distinct = crashes.count(crash => crash.is_whole)
  finished = crashes.sum(crash => crash.endings.count(ending => ending == whole))
  incomplete = crashes.sum(crash => crash.endings.size) - finished
  var out = "{lines.size.with_noun("line")}: "
  out.add("{distinct.with_noun("distinct crash", "distinct crashes")} ")
  out.add("in {finished.with_noun("whole trace")}, {incomplete.with_noun("incomplete trace")}\n")
  if untagged > 0 {
    out.add("skipped {untagged.with_noun("line")} with no source\n")
  }

  if stray > 0 {
    out.add("skipped {stray.with_noun("trace line")} outside any open trace\n")
  }

  if outside > 0 {
    out.add("skipped {outside.with_noun("trace line")} outside the window\n")
  }

  (out, crashes)
}

fn count(edit crashes: List<Crash>, trace: Trace, ending: Literal) {
  (fingerprint, is_whole) = (fingerprint_of(trace.steps), ending == whole)
  for edit crash in crashes {
    if crash.fingerprint == fingerprint and crash.is_whole == is_whole {
      crash.endings.push(ending)
      crash.sources.push(trace.source)
      return
    }
  }

  crashes.push(Crash {
    fingerprint,
    is_whole,
    example: trace,
    endings: [ending],
    sources: [trace.source],
  })
}

fn fingerprint_of(steps: [Step]) -> u64 {
  // Only the words from `settled` on can still be folded.
  var words = List<u64>(), settled = 0
  for step in steps {
    if step.form.role != :call {
      words.extend([xxh.xxh64(step.form.name), step.hash])
      settled = words.size
    } else if words[settled..].last() != step.hash {
      if words.size - settled == 32 { settled += 8 }
      words.push(step.hash)
      for length in 2..=8 {
        turn = copy words.last_items(length)
        if turn.size == length and words[settled..].ends_with(turn + turn) {
          words.truncate(words.size - length)
          break
        }
      }
    }
  }

  var hash: u64 = 0
  for word in words { hash = splitmix.mix((hash +% splitmix.increment) ^ word) }
  hash
}

pub fn hash_name(name: [u8]) -> u64 {
  var is_kept = List.filled(name.size, true)
  for at in name.find_all_bytes("0x") {
    end = name.skip(at + 2, styles.hex_digits)
    before = name.get(at - 1) else ' '
    if end == at + 2 or before.is_letter() or before.is_digit() { continue }

    var start = if before is '+' | '@' { at - 1 } else { at }
    while name.get(start - 1) is some(' ' | '\t') { start -= 1 }
    for taken in start..end { is_kept[taken] = false }
  }

  var left = List<u8>()
  for at, byte in name {
    if is_kept[at] and not (left.is_empty() and byte is ' ' | '\t') { left.push(byte) }
  }

  while left.last() is some(' ' | '\t' | ':') { left.truncate(left.size - 1) }
  if left.is_empty() { 0 } else { xxh.xxh64(left) }
}

fn headline(crash: Crash) -> Text {
  label = if crash.is_whole { "crash" } else { "incomplete" }
  "{label} {crash.fingerprint.hex(16)} ({crash.example.style.name}), "
    + "seen {crash.endings.size.with_noun("time")}"
}

fn details(crash: Crash) -> Text {
  trace = crash.example
  var out = ""
  for why in [pool_limit, next_trace, end_of_log] {
    times = crash.endings.count(ending => ending == why)
    if times > 0 { out.add("  {times.with_commas()} {why}\n") }
  }

  out.add("  example from [{printable(trace.source)}], line {trace.first_line}")
  if not trace.time.is_empty() { out.add(", at {quote(trace.time)}") }
  out.add(":\n")

  var sections = List<List<Step>>()
  for step in trace.steps {
    if step.form.role != :call { sections.push([]) }
    sections[sections.size - 1].push(step)
  }

  for n, section in sections {
    if n < 2 or n >= sections.size - 2 {
      out.add("    {quote(section[0].text)}\n{describe_calls(section[1..])}")
    } else if n == 2 {
      out.add("    ... {(sections.size - 4).with_noun("more cause")}\n")
    }
  }

  out
}

fn describe_calls(calls: [Step]) -> Text {
  var out = ""
  runs = calls.chunks_by(call => call.hash)
  for n, run in runs {
    if n < 3 or n >= runs.size - 3 {
      times = if run.size > 1 { "  [{run.size.with_commas()} times]" } else { "" }
      out.add("    {quote(run[0].text)}{times}\n")
    } else if n == 3 {
      out.add(
        "      ... {runs[3..runs.size - 3].sum(omitted => omitted.size).with_noun("more call")}\n"
      )
    }
  }

  out
}

fn quote(text: [u8]) -> Text {
  if text.size > 160 { printable(text[..160].trim_partial_char()) + "..." } else { printable(text) }
}

fn printable(bytes: [u8]) -> Text {
  printf.replace_control_chars(bytes.utf8_lossy().replace("\t", "  "))
}
