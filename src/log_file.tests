import random
import system { FakeDisk }
import ./plain
import ./random_logs
import ./report

with Fs, Disk, FileInfo, FileControl = FakeDisk.new()

fn report_of(log: [u8], capacity: Capacity, tuning: Tuning) -> Text {
  Fs.files["log"] = log
  var printed = List<u8>()
  report.render(read(io.open("log"), log.size, capacity, tuning), text => printed.extend(text))
  printed.utf8_lossy()
}

type SmallCapacity = Int where 1 <= it <= 8

test "a log can be read in any parts and blocks" (seed: u64, capacity: SmallCapacity) {
  var rng = random.new(seed)
  log = random_logs.log(seed, 150)
  tuning = Tuning {
    block_size: 1 + rng.below(1000),
    min_part_size: 1 + rng.below(500),
    max_part_size: rng.below(3000),
    max_deferred: rng.below(40),
  }

  expect report_of(log, capacity, tuning) == plain.report(log, capacity)
}

// The log is padded so that the second part starts at `second`.
fn expect_plain_report(first: [Str], second: [Str], capacity: Capacity) {
  log = "{first.join("\n")}\n".pad_end(999) + "\n{second.join("\n")}"
  tuning = Tuning { min_part_size: 1000, max_part_size: 1000 }
  expect report_of(log, capacity, tuning) == plain.report(log, capacity)
}

test "the example is the first trace to end, whichever part it began in" {
  (a_ends, b_ends) = ("[a] !! End of trace", "[b] !! End of trace")
  expect_plain_report(["[a] !! Unhandled X"], ["[b] !! Unhandled X", a_ends, b_ends], 2)
  expect_plain_report(["[a] !! Unhandled X"], ["[b] !! Unhandled X", b_ends, a_ends], 2)
}

test "a trace from an earlier part can fill the pool" {
  second = ["[b] !! Unhandled B", "[c] !! Unhandled C", "[b] !! End of trace"]
  expect_plain_report(["[a] !! Unhandled A"], second, each(2, 3))
}

test "a file that has become shorter can't be read" {
  Fs.files["log"] = "[a] !! Unhandled X\n"
  expect read(io.open("log"), 100, 1) fails io.Error { reason: :busy, .. }
}
