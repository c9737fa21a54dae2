import random
import system { FakeDisk }
import ./extras { Evidence, NoExtras }
import ./known
import ./plain
import ./pool { Capacity }
import ./random_logs
import ./report
import ./triage
import ./window { Window }

with Fs, Disk, FileInfo, FileControl = FakeDisk.new()

fn report_of(log: [u8], capacity: Capacity, tuning: Tuning, window: Window = Window {}) -> Text {
  Fs.files["log"] = log
  var printed = List<u8>()
  report.render(
    read(io.open("log"), log.size, Setup { capacity, window }, tuning),
    piece => printed.extend(piece.text),
  )
  printed.utf8_lossy()
}

type SmallCapacity = Int where 1 <= it <= 8

// A test has four cores.
type CoreCount = Int where 1 <= it <= 4

fn random_tuning(seed: u64) -> Tuning {
  var rng = random.new(seed)
  Tuning {
    block_size: 1 + rng.below(1000),
    min_part_size: 1 + rng.below(500),
    max_part_size: rng.below(3000),
    max_deferred: rng.below(40),
  }
}

test "a log can be read in any parts and blocks, on any number of cores" (
  seed: u64,
  capacity: SmallCapacity,
  core_count: CoreCount,
) {
  cores.at_most(core_count)
  expect cores.count() == core_count
  log = random_logs.log(seed, 150)
  expect report_of(log, capacity, random_tuning(seed)) == plain.report(log, capacity)
}

test "a window holds the same traces in any parts" (
  seed: u64,
  capacity: SmallCapacity,
  core_count: CoreCount,
) {
  cores.at_most(core_count)
  (log, window) = (random_logs.timed_log(seed, 150), random_logs.window(seed))
  expect report_of(log, capacity, random_tuning(seed), window)
    == plain.report(log, capacity, window)
}

test "the counts by source are the same in any parts, whichever core finishes first" (
  seed: u64,
  capacity: SmallCapacity,
  core_count: CoreCount,
) {
  cores.at_most(core_count)
  log = random_logs.log(seed, 150)
  Fs.files["log"] = log
  (expected, _) = plain.checked_report(log, capacity, [])
  simulate(only: [], () => {
    findings = read<Evidence>(io.open("log"), log.size, Setup { capacity }, random_tuning(seed))
    nothing_known = known.parse("")
    var printed = List<u8>()
    report.render_triage(
      findings,
      triage.check(findings.groups, findings.extras.sources, nothing_known),
      piece => printed.extend(piece.text),
    )
    expect printed.utf8_lossy() == expected
  })
}

test "a quiet log's audit is the same in any parts" (seed: u64, core_count: CoreCount) {
  cores.at_most(core_count)
  (log, window) = (concat(["[a]\n", random_logs.quiet_log(seed, 100)]), random_logs.window(seed))
  Fs.files["log"] = log
  setup = Setup { capacity: each(1, 2), window }
  findings = read<Evidence>(io.open("log"), log.size, setup, random_tuning(seed))
  expect findings.extras.audit == plain.audit_of(log, window)
}

test "the cores can take their turns in any order" (seed: u64) {
  log = random_logs.log(seed, 60)
  expected = plain.report(log, 6)
  simulate(only: [], () => expect report_of(log, 6, random_tuning(seed)) == expected)
}

test "the parts are whole lines, on a machine of any size" (seed: u64) {
  log = random_logs.log(seed, 100)
  Fs.files["log"] = log
  parts = divide(
    io.open("log"),
    Span { start: 0, end: log.size },
    random_tuning(seed),
    each(1, 2, 7, 256),
  )
  expect parts.flat_map(part => log[part.start..part.end].list()) == log
  expect parts[1..].all(part => log[part.start - 1] == '\n')
}

// The log is padded so that the second part starts at `second`.
fn expect_plain_report(first: [Str], second: [Str], capacity: Capacity) {
  log = "{first.join("\n")}\n".pad_end(999) + "\n{second.join("\n")}"
  tuning = Tuning { min_part_size: 1000, max_part_size: 1000 }
  expect report_of(log, capacity, tuning) == plain.report(log, capacity)
}

test "the example is the first trace to end, whichever part it began in" {
  (a_ends, b_ends) = ("[a] !! End of trace", "[b] !! End of trace")
  expect_plain_report(["[a] !! Unhandled X"], ["[b] !! Unhandled X", a_ends, b_ends], 2)
  expect_plain_report(["[a] !! Unhandled X"], ["[b] !! Unhandled X", b_ends, a_ends], 2)
}

test "a trace from an earlier part can fill the pool" {
  second = ["[b] !! Unhandled B", "[c] !! Unhandled C", "[b] !! End of trace"]
  expect_plain_report(["[a] !! Unhandled A"], second, each(2, 3))
}

test "a trace that's open at the end of a part keeps its place in the pool's order" {
  // Either of `a` and `b` has waited longer, by its last line in either part.
  first = ["[a] !! Unhandled A", "[b] !! Unhandled B", each("[a]  at f", "[b]  at f")]
  lines = ["[a]  at g", "[b]  at g", "[a] !! Unhandled C", "[b] !! Unhandled C", "[x] hello"]
  second = [lines[each(0..5)], lines[each(0..5)]]
  log = [first.join("\n"), second.join("\n")].map(part => "{part}\n".pad_end(999) + "\n").join("")
    + "[c] !! Unhandled D\n"
  expect report_of(log, 2, Tuning { min_part_size: 1000, max_part_size: 1000 })
    == plain.report(log, 2)
}

test "a trace can cross the window's edge, or be stopped, wherever the parts meet" {
  choices = ["!! Unhandled Y", " at f", "!! End of trace"].flat_map(
    text => ["1 [a] {text}", "2 [a] {text}"].list()
  )
  lines: List<Text> = [
    "1 [a] !! Unhandled X",
    choices[each(0..6)],
    choices[each(0..6)],
    choices[each(0..6)],
  ]
  (log, window) =
    (lines.map(line => line.pad_end(29) + "\n").join(""), Window { until: copy "2".bytes })
  for size in [30, 60, 90] {
    expect report_of(log, 1, Tuning { min_part_size: size, max_part_size: size }, window)
      == plain.report(log, 1, window)
  }
}

test "a file that has become shorter can't be read" {
  Fs.files["log"] = "[a] !! Unhandled X\n"
  expect read<NoExtras>(io.open("log"), 100, Setup { capacity: 1 }) fails io.Error {
    reason: :busy,
    ..,
  }
}

test "a read that fails never gives a wrong report" (seed: u64) {
  log = random_logs.log(seed, 30)
  expected = plain.report(log, 3)
  simulate(() => {
    printed = report_of(log, 3, random_tuning(seed)) catch io.Error(_) { return }
    expect printed == expected
  })
}
