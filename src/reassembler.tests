import ./extras { Evidence }
import ./stream { find }

// Describes each group as its first source and the endings of its traces.
fn outline(findings: Findings<Evidence>) -> List<Text> {
  findings.groups.map(group => {
    endings = Ending.all.filter(ending => group.count_of(ending) > 0)
    counts = endings.map(ending => "{group.count_of(ending)} {ending.name}")
    "{group.example.source}: {counts.join(", ")}"
  })
}

test "interleaved traces come out as they would alone" {
  first = ["[a] !! Unhandled X", "[a]  at f", "[a]  at g", "[a] !! End of trace"]
  second = ["[b] !! Unhandled X", "[b]  at h", "[b]  at g", "[b] !! End of trace"]
  mixed = find(List.filled_by(8, n => if n % 2 == 0 { first[n / 2] } else { second[n / 2] }))
  expect outline(mixed) == ["a: 1 whole", "b: 1 whole"]
  expect mixed.groups[0].fingerprint == find(first).groups[0].fingerprint
  expect mixed.groups[1].fingerprint == find(second).groups[0].fingerprint
}

test "addresses, times, depth and chatter don't split a group" {
  findings = find([
    "10:00 [a] *** Fatal signal SIGSEGV at 0x10",
    "10:00 [a] #0 0x1000 walk+0x1 (game)",
    "10:00 [a] player 7 joined",
    "10:00 [a] #1 0x2000 main+0x2 (game)",
    "10:00 [a] *** Core dumped at 10:00",
    "no source here",
    "11:30 [b] *** Fatal signal SIGSEGV at 0x99",
    "11:30 [b] #0 0x7100 walk+0x5 (game)",
    "11:30 [b] #1 0x7180 walk+0x9 (game)",
    "11:30 [b] #2 0x7200 main+0x2 (game)",
    "11:31 [b] *** Core dumped at 11:31",
  ])
  expect outline(findings) == ["a: 2 whole"]
  expect findings.lines == LineCounts { all: 11, untagged: 1, stray: 0 }
}

test "a full pool cuts short the trace that has waited longest, and skips its other lines" {
  findings = find(
    lines: [
      "[a] !! Unhandled A",
      "[b] !! Unhandled B",
      "[a]  at f",
      "[b] ordinary output doesn't keep a trace alive",
      "[c] !! Unhandled C",
      "[b]  at f",
      "[b] !! Caused by D",
      "[b] !! End of trace",
      "[a] !! End of trace",
      "[c] !! End of trace",
    ],
    capacity: 2,
  )
  expect outline(findings) == ["a: 1 whole", "c: 1 whole", "b: 1 pool_limit"]
  expect findings.lines.stray == 3
}

test "a trace that's never closed is incomplete, and isn't counted with whole ones" {
  findings = find(
    lines: [
      "[a] !! Unhandled X",
      "[a] !! Unhandled X",
      "[a] !! End of trace",
      "[b] !! Unhandled X",
    ],
    capacity: 1,
  )
  expect outline(findings) == ["a: 1 whole", "a: 1 next_trace, 1 end_of_log"]
}

test "a line in another style neither joins a trace nor closes it" {
  findings = find(["[a] !! Unhandled X", "[a]  > f, line 1", "[a] *** Core dumped"])
  expect outline(findings) == ["a: 1 end_of_log"] and findings.lines.stray == 2
  expect findings.groups[0].fingerprint == find(["[a] !! Unhandled X"]).groups[0].fingerprint
}

test "ordinary output that begins like a closing line doesn't close a trace" {
  findings = find(["[a] !! Unhandled X", "[a] !! End of tracer rounds", "[a]  at f"])
  expect outline(findings) == ["a: 1 end_of_log"] and findings.lines.stray == 0
}

test "a time after a kind of error and a tab doesn't split a group" {
  findings = find([
    "[a] !! Unhandled Timeout:\t08:12:01",
    "[a] !! End of trace",
    "[b] !! Unhandled Timeout:\t09:30:44",
    "[b] !! End of trace",
  ])
  expect outline(findings) == ["a: 2 whole"]
}

fn find_between(
  since: Str?,
  until: Str?,
  lines: [Str],
  capacity: pool.Capacity = 8,
) -> Findings<Evidence> {
  find(lines, capacity, window.parse(since, until))
}

test "a trace that begins inside the window is whole, whatever its other lines' times" {
  findings = find_between("2", "4", [
    "3 [a] !! Unhandled X",
    "3 [a]  at f",
    "3 [a] !! Caused by Y",
    "3 [a] !! End of trace",
    "3 [b] !! Unhandled X",
    "{each(1, 3, 4)} [b]  at f",
    "{each(1, 3, 4)} [b] !! Caused by Y",
    "{each(1, 3, 4)} [b] !! End of trace",
  ])
  expect outline(findings) == ["a: 2 whole"] and findings.lines == LineCounts { all: 8 }
}

test "a trace that begins outside the window isn't counted" {
  findings = find_between("2", none, [
    "1 [a] !! Unhandled X",
    "1 [a]  at f",
    "1 [a] ordinary output isn't counted either",
    "2 [a] !! End of trace",
  ])
  expect findings.groups.is_empty()
    and findings.lines == LineCounts { all: 4, stray: 1, outside: 2 }
}

test "a trace that begins outside the window lends no line to its source's last" {
  time = each("3", "4", "")
  findings = find_between(none, "4", [
    "3 [a] !! Unhandled X",
    "4 [a] !! Unhandled Y",
    "{time} [a]  at f",
    "{time} [a] !! End of trace",
  ])
  expect outline(findings) == ["a: 1 end_of_log"]
  expect findings.groups[0].fingerprint == find(["[a] !! Unhandled X"]).groups[0].fingerprint
}

test "a trace outside the window takes no slot, and frees none" {
  (first, outside) = ("3 [a] !! Unhandled X", each("4 [a] !! Unhandled Y", "4 [b] !! Unhandled Y"))
  expect outline(find_between(none, "4", [first, outside], 1)) == ["a: 1 end_of_log"]
  expect outline(find_between(none, "4", [first, outside, "3 [c] !! Unhandled X"], 1))
    == ["a: 1 pool_limit, 1 end_of_log"]
  expect outline(find_between(none, "4", [first, outside, first, "3 [a] !! End of trace"], 1))
    == ["a: 1 whole", "a: 1 next_trace"]
}
