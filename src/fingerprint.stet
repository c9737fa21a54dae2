// Hashes a trace as its lines go by, in a fixed amount of memory however deep it is.

part proofs/fingerprint

must not panic

import splitmix
import xxh
import ./addresses
import ./folding { Folded, ends_twice, max_cycle, shortest_cycle, max_recent }
import ./styles { Form }
import ./xxh64

type RecentCount = Int where 0 <= it <= max_recent

// The latest calls are also kept as they are, since they may yet turn out to be a repeat.
pub type Fingerprint {
  pub readonly value: u64 = 0,
  count: RecentCount = 0,
  recent: [u64; max_recent] = [0; max_recent],
  settled: ProofOnly<List<u64>> = proof_only([]),  // the words that came before those calls
}
  // The value is the hash of the folded trace. So once a turn of a cycle is folded away, the value
  // is what it was before that turn.
  claim @value == hash_words(@settled + @recent[..@count])

pub spec fn Fingerprint.folded(self) -> Folded {
  Folded { settled: @settled, recent: @recent[..@count] }
}

pub spec fn hash_words(words: [u64]) -> u64 {
  last = words.last() else return 0
  absorb(hash_words(words[..words.size - 1]), last)
}

const form_hashes: List<u64> = Form.all.map(form => xxh.xxh64(form.name))

pub spec fn form_hash(form: Form) -> u64 { form_hashes[Int(form)] }

pub fn Fingerprint.new() -> Fingerprint {
  claim result.folded() == Folded {}

  Fingerprint {}
}

// Takes the hash of a call's name. Returns true if the call only repeats the one before it.
pub inline fn Fingerprint.add_call(edit self, call: u64) -> Bool {
  claim @folded() == (old self).folded().with_call(call)
  claim result == ((old self).folded().recent.last() == call)

  // Together these say that making a call again, any number of times, changes nothing.
  claim @count > 0 and @recent[@count - 1] == call
  claim if old (@count > 0 and @recent[@count - 1] == call) { identical(self, old self) }

  // A call can only repeat or end a cycle if it's one of the last few.
  first = max(@count - max_cycle, 0)
  var is_recent = false
  for k in 0..max_cycle { is_recent |= @recent[first + k] == call }
  if is_recent and @count > 0 and @recent[@count - 1] == call { return true }

  if @count == max_recent { @retire_oldest() }
  @push(call)
  if is_recent { @fold_cycle() }
  false
}

inline fn Fingerprint.retire_oldest(edit self) {
  require @count == max_recent
  claim @settled == old (@settled + @recent[..max_cycle])
  claim @recent[..@count] == (old @recent)[max_cycle..]

  @settled = proof_only(@settled + @recent[..max_cycle])
  for k in 0..max_recent - max_cycle { @recent[k] = @recent[k + max_cycle] }
  @count -= max_cycle
}

inline fn Fingerprint.push(edit self, call: u64) {
  require @count < max_recent
  claim @settled == old @settled and @recent[..@count] == old @recent[..@count] + [call]

  @recent[@count] = call
  @count += 1
  @value = absorb(@value, call)
}

pub inline fn Fingerprint.prefetch(self) {
  @recent.prefetch(max(@count - max_cycle, 0))
  @recent.prefetch(@count)
}

// Adds a line that isn't a call. Recursion is never folded across one.
pub inline fn Fingerprint.add_heading(edit self, form: Form, name_hash: u64) {
  claim @folded() == (old self).folded().with_heading(form_hash(form), name_hash)

  spec words = @folded().words()
  @settled = proof_only(words + [form_hash(form)] + [name_hash])
  @value = absorb(absorb(@value, form_hashes[Int(form)]), name_hash)
  @count = 0
}

fn Fingerprint.fold_cycle(edit self) {
  spec calls = old @recent[..@count]
  claim @settled == old @settled
  claim @recent[..@count] == calls[..calls.size - shortest_cycle(calls)]

  turn = @count - repeated_length(@recent[..@count])
  for at in reverse turn..@count {
    invariant @value == hash_words(@settled + @recent[..at])

    proof hash_takes_word(@settled + @recent[..at], @recent[at])
    @value = undo_absorb(@value, @recent[at])
  }

  @count = turn
}

// If the calls end with two turns of a cycle, returns the length of one. Otherwise returns 0.
fn repeated_length(calls: [u64]) -> Size {
  // Only calls that repeat the ones just before them are ever folded away.
  claim 2 * result <= calls.size
  claim calls.last_items(result) == calls[..calls.size - result].last_items(result)
  claim result == shortest_cycle(calls)

  end = calls.size
  for length in 2..=min(max_cycle, end / 2) {
    turn = end - length

    // The first test is only a shortcut.
    if calls[end - 1] == calls[turn - 1] and calls[turn..] == calls[turn - length..turn] {
      return length
    }
  }

  0
}

inline fn absorb(hash: u64, word: u64) -> u64 { splitmix.mix((hash +% splitmix.increment) ^ word) }

// Takes the steps of `absorb` backward. The multipliers are the inverses of splitmix's.
fn undo_absorb(hash: u64, word: u64) -> u64 {
  second = (hash ^ (hash >> 31) ^ (hash >> 62)) *% 0x3196_42b2_d24d_8ec3
  first = (second ^ (second >> 27) ^ (second >> 54)) *% 0x96de_1b17_3f11_9089
  (first ^ (first >> 30) ^ (first >> 60) ^ word) -% splitmix.increment
}

// Hashes what's left of a name once its addresses are taken out.
pub fn hash_name(name: [u8]) -> u64 {
  claim result == addresses.hash_without_addresses(name)

  joined = addresses.take_out(name)
  left = addresses.trim(joined)
  if left.is_empty() { 0 } else { xxh64.hash(left, seed: 0) }
}
