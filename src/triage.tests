test verdict_for {
  none, true, 1          => :new
  none, false, 1         => :unsure
  :fixed, true, 1        => :back
  :fixed, false, 1       => :back
  :open, true, 1_000_000 => :known
  :open, false, 1        => :known
  :at_most(2), true, 2   => :known
  :at_most(2), true, 3   => :worse
  :at_most(2), false, 2  => :known
  :at_most(0), false, 1  => :worse
}

// Each crash is its fingerprint, whether it's whole, and a letter for each of its traces' sources.
// Returns the verdicts and fingerprints in the report's order, and whether they need attention.
fn outline(crashes: [(u64, Bool, Str)], list: Str) -> (Text, Bool) {
  var ranked = List<Group>(), sources = Tally()
  for (fingerprint, is_complete, letters) in crashes {
    var group = Group { fingerprint, is_complete, style: :cinder, first_line: 1, joined_at: 1 }
    group.counts[if is_complete { 0 } else { 1 }] = letters.size
    for letter in letters.bytes { sources.add(group.key(), [letter]) }
    ranked.push(group)
  }

  entries = known.parse(list.lines().map(line => "0".repeat(15) + line).join("\n"))
  triage = check(ranked, sources, entries)
  words = triage.judged.map(one => "{one.verdict.name} {one.group.fingerprint}")
    + triage.not_seen.map(one => "not seen {one.fingerprint}")
  (words.join(", "), triage.needs_attention())
}

test "groups go by verdict, then by their number of sources, and then as they were" {
  crashes: List<(u64, Bool, Str)> = [
    (1, true, "aaaaa"),
    (2, true, "abcd"),
    (3, true, "aab"),
    (4, true, "ab"),
    (5, true, "ab"),
    (6, true, "a"),
    (7, false, "abc"),
  ]
  expect outline(crashes, "2 open\n5 1\n6 fixed")
    == ("back 6, new 3, new 4, new 1, worse 5, unsure 7, known 2", true)
}

test "entries that match no group are not seen, in the list's order, unless they're fixed" {
  expect outline([(1, false, "a"), (2, false, "a")], "9 0\n1 open\n8 fixed\n3 open")
    == ("unsure 2, known 1, not seen 9, not seen 3", false)
}

test "any one crash that's back, new or worse needs attention" {
  expect outline([(1, true, "aa"), (2, true, "a")], "2 open\n" + each("1 fixed", "", "1 1")).1
}

test "a whole and an incomplete group with one fingerprint are each judged by their own count" {
  expect outline([(1, true, "aaa"), (1, false, "ab")], "1 2") == ("worse 1, known 1", true)
}
