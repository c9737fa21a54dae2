// Compares the command on random logs with a plain version, and with itself.
import server/scenarios { CommandResult }
import ./main { run }
import ./main_refusals { mostly_untagged, none_inside }
import ./plain
import ./random_logs
import ./window { Window }

type SmallCapacity = Int where 1 <= it <= 7

fn options_for(capacity: Int, window: Window) -> Text {
  var options = "--pool {capacity}"
  if window.since is some(time) { options.add(" --since '{time.utf8_lossy()}'") }
  if window.until is some(time) { options.add(" --until '{time.utf8_lossy()}'") }
  options
}

fn expect_plainly_checked(seed: u64, log: [u8], capacity: Int, window: Window) {
  entries = plain.random_entries(seed, log, capacity)
  (stdout, exit_code) = plain.checked_report(log, capacity, entries, window)
  expected = match plain.refusal(log, window) {
    none => CommandResult { exit_code, stdout }
    some("window") => CommandResult { exit_code: 2, stderr: none_inside }
    some(_) => CommandResult { exit_code: 2, stderr: mostly_untagged }
  }

  expect run(log, options_for(capacity, window), known: plain.list_of(entries)) == expected
}

test "the report is that of a plain version" (seed: u64, capacity: SmallCapacity) with scenarios {
  log = random_logs.log(seed, 200)
  expect run(log, "--pool {capacity}") == CommandResult { stdout: plain.report(log, capacity) }
}

test "the report with a list is that of a plain version" (seed: u64, capacity: SmallCapacity)
    with scenarios {
  log = random_logs.log(seed, 200)
  expect_plainly_checked(seed, log, capacity, Window {})
}

test "the report for a window is that of a plain version" (seed: u64, capacity: SmallCapacity)
    with scenarios {
  (log, window) = (random_logs.timed_log(seed, 200), random_logs.window(seed))
  expect run(log, options_for(capacity, window))
    == CommandResult { stdout: plain.report(log, capacity, window) }
  expect_plainly_checked(seed, log, capacity, window)
}

test "a quiet log passes, needs attention or is refused as in a plain version" (seed: u64)
    with scenarios {
  window = each(Window {}, random_logs.window(seed))
  expect_plainly_checked(seed, random_logs.quiet_log(seed, 40), 2, window)
}

// No time comes before `+`, and none of these logs has one as late as `ZZZZ`.
test "a window that holds every line changes nothing" (seed: u64, capacity: SmallCapacity)
    with scenarios {
  log = random_logs.timed_log(seed, 200)
  expect run(log, "--pool {capacity} --since + --until ZZZZ") == run(log, "--pool {capacity}")
}
