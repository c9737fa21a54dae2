// What a fingerprint is the hash of. The two constants decide how fingerprint.stet folds calls, so
// changing either can change fingerprints. The rest is only used in proofs.

// The most calls that a cycle of mutual recursion can have, and still be folded.
pub const max_cycle = 8

// Finding a cycle takes two turns of it. The rest is slack, so that folding an inner cycle leaves
// enough calls to find an outer one.
pub const max_recent = 4 * max_cycle

// A trace's lines as words, without its repeats. Only the recent ones can still be folded.
pub spec data Folded { settled: List<u64> = [], recent: List<u64> = [] }

pub spec fn Folded.words(self) -> [u64] { @settled + @recent }

pub spec fn Folded.with_heading(self, form: u64, name: u64) -> Folded {
  Folded { settled: @words() + [form, name] }
}

pub spec fn Folded.with_call(self, call: u64) -> Folded {
  if @recent.last() == call { return self }
  retired = if @recent.size == max_recent { max_cycle } else { 0 }
  calls = @recent[retired..] + [call]
  Folded {
    settled: @settled + @recent[..retired],
    recent: calls[..calls.size - shortest_cycle(calls)],
  }
}

// The length of the shortest cycle that the calls end with two turns of, or else 0.
pub spec fn shortest_cycle(calls: [u64]) -> Int { shortest_cycle_from(calls, 2) }

spec fn shortest_cycle_from(calls: [u64], least: Int) -> Int {
  require least > 0
  decreases max_cycle + 1 - least
  claim result == 0 or (least <= result <= max_cycle and ends_twice(calls, result))
  claim every length in least..=max_cycle {
    if ends_twice(calls, length) { 0 < result <= length }
  }

  if least > max_cycle { return 0 }
  if ends_twice(calls, least) { least } else { shortest_cycle_from(calls, least + 1) }
}

pub spec fn ends_twice(calls: [u64], length: Int) -> Bool {
  turn = calls.size - length
  0 < length <= turn and calls[turn..] == calls[turn - length..turn]
}

// Making a call again, any number of times, changes nothing.
pub proof fn repeats_are_ignored(folded: Folded, call: u64) {
  claim folded.with_call(call).recent.last() == call
  claim folded.with_call(call).with_call(call) == folded.with_call(call)
}

// A call is added to the words, and all that's ever dropped is a copy of the words just before it.
pub proof fn only_repeats_are_dropped(folded: Folded, call: u64) {
  spec all = folded.words() + [call]
  spec kept = folded.with_call(call).words()
  claim kept.is_prefix_of(all)
  claim kept.size == all.size or ends_twice(all, all.size - kept.size)
}

// The call that completes a second turn of a cycle leaves the words as they were before that turn.
pub proof fn cycles_are_folded(folded: Folded, call: u64, length: Int) {
  spec calls = folded.recent + [call]

  require folded.recent.size <= max_recent, length <= max_cycle and ends_twice(calls, length)
  require every shorter in 1..length { not ends_twice(calls, shorter) }

  claim folded.with_call(call).words() == folded.settled + calls[..calls.size - length]

  seen = calls[if folded.recent.size == max_recent { max_cycle } else { 0 }..]
  prove every n in 1..=max_cycle { ends_twice(seen, n) == ends_twice(calls, n) }
  prove if length > 1 { shortest_cycle(seen) == length }
}
