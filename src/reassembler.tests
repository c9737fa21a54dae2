import ./stream { find }

// Describes each group as its first source and the endings of its traces.
fn outline(findings: Findings) -> List<Text> {
  findings.groups.map(group => {
    endings = Ending.all.filter(ending => group.count_of(ending) > 0)
    counts = endings.map(ending => "{group.count_of(ending)} {ending.name}")
    "{group.example.source}: {counts.join(", ")}"
  })
}

test "interleaved traces come out as they would alone" {
  first = ["[a] !! Unhandled X", "[a]  at f", "[a]  at g", "[a] !! End of trace"]
  second = ["[b] !! Unhandled X", "[b]  at h", "[b]  at g", "[b] !! End of trace"]
  mixed = find(List.filled_by(8, n => if n % 2 == 0 { first[n / 2] } else { second[n / 2] }))
  expect outline(mixed) == ["a: 1 whole", "b: 1 whole"]
  expect mixed.groups[0].fingerprint == find(first).groups[0].fingerprint
  expect mixed.groups[1].fingerprint == find(second).groups[0].fingerprint
}

test "addresses, times, depth and chatter don't split a group" {
  findings = find([
    "10:00 [a] *** Fatal signal SIGSEGV at 0x10",
    "10:00 [a] #0 0x1000 walk+0x1 (game)",
    "10:00 [a] player 7 joined",
    "10:00 [a] #1 0x2000 main+0x2 (game)",
    "10:00 [a] *** Core dumped at 10:00",
    "no source here",
    "11:30 [b] *** Fatal signal SIGSEGV at 0x99",
    "11:30 [b] #0 0x7100 walk+0x5 (game)",
    "11:30 [b] #1 0x7180 walk+0x9 (game)",
    "11:30 [b] #2 0x7200 main+0x2 (game)",
    "11:31 [b] *** Core dumped at 11:31",
  ])
  expect outline(findings) == ["a: 2 whole"]
  expect findings.lines == LineCounts { all: 11, untagged: 1, stray: 0 }
}

test "a full pool cuts short the trace that has waited longest, and skips its other lines" {
  findings = find(
    lines: [
      "[a] !! Unhandled A",
      "[b] !! Unhandled B",
      "[a]  at f",
      "[b] ordinary output doesn't keep a trace alive",
      "[c] !! Unhandled C",
      "[b]  at f",
      "[b] !! Caused by D",
      "[b] !! End of trace",
      "[a] !! End of trace",
      "[c] !! End of trace",
    ],
    capacity: 2,
  )
  expect outline(findings) == ["a: 1 whole", "c: 1 whole", "b: 1 pool_limit"]
  expect findings.lines.stray == 3
}

test "a trace that's never closed is incomplete, and isn't counted with whole ones" {
  findings = find(
    lines: [
      "[a] !! Unhandled X",
      "[a] !! Unhandled X",
      "[a] !! End of trace",
      "[b] !! Unhandled X",
    ],
    capacity: 1,
  )
  expect outline(findings) == ["a: 1 whole", "a: 1 next_trace, 1 end_of_log"]
}

test "a line in another style neither joins a trace nor closes it" {
  findings = find(["[a] !! Unhandled X", "[a]  > f, line 1", "[a] *** Core dumped"])
  expect outline(findings) == ["a: 1 end_of_log"] and findings.lines.stray == 2
  expect findings.groups[0].fingerprint == find(["[a] !! Unhandled X"]).groups[0].fingerprint
}

test "ordinary output that begins like a closing line doesn't close a trace" {
  findings = find(["[a] !! Unhandled X", "[a] !! End of tracer rounds", "[a]  at f"])
  expect outline(findings) == ["a: 1 end_of_log"] and findings.lines.stray == 0
}

test "a time after a kind of error and a tab doesn't split a group" {
  findings = find([
    "[a] !! Unhandled Timeout:\t08:12:01",
    "[a] !! End of trace",
    "[b] !! Unhandled Timeout:\t09:30:44",
    "[b] !! End of trace",
  ])
  expect outline(findings) == ["a: 2 whole"]
}
