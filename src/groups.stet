// The distinct crashes, and how often each was seen.

import ./excerpt { Excerpt, Place }
import ./styles { Style }
import ./trace { Trace }

pub type Ending =
  | whole       // its closing line was read
  | pool_limit  // its slot was needed for another source
  | next_trace  // its source began another trace
  | end_of_log

pub data Group {
  fingerprint: u64,
  is_complete: Bool,
  style: Style,
  first_line: Int,     // of the first trace to join the group
  example: Text = "",  // that trace, shortened, once it has been quoted
  counts: [Int; Ending.all.size] = [0; Ending.all.size],
}

pub fn Group.count(self) -> Int { @counts.sum() }

pub fn Group.count_of(self, ending: Ending) -> Int { @counts[Int(ending)] }

type Key = (u64, Bool)

// An example whose lines have yet to be fetched.
type Unquoted { key: Key, source: List<u8>, excerpt: Excerpt }

// Traces that were cut short are grouped apart from whole ones, since their missing lines could
// have been anything.
pub type Groups { by_key: Map<Key, Group> = Map(), unquoted: List<Unquoted> = [] }
  // No group mixes whole traces with incomplete ones, or is labeled as the wrong kind.
  claim every key, group in @by_key { key.1 == group.is_complete }
  claim every _, group in @by_key {
    every ending: Ending {
      if (ending == :whole) != group.is_complete { group.count_of(ending) == 0 }
    }
  }

pub fn Groups.new() -> Groups { Groups {} }

spec fn Groups.tally(self, hash: u64, ending: Ending) -> Int {
  if @by_key.get((hash, ending == :whole)) is some(group) { group.count_of(ending) } else { 0 }
}

pub fn Groups.record(edit self, trace: Trace, source: [u8], ending: Ending) {
  // The trace is counted once, in the group for its fingerprint, and no other count changes.
  claim every hash: u64, counted: Ending {
    @tally(hash, counted)
      == (old self).tally(hash, counted)
        + Int(hash == trace.fingerprint.value and counted == ending)
  }

  fingerprint = trace.fingerprint.value
  is_complete = ending == :whole
  key = (fingerprint, is_complete)
  edit group = @by_key.get_or_insert_by(key, () => {
    @unquoted.push(Unquoted { key, source, excerpt: trace.excerpt })
    Group { fingerprint, is_complete, style: trace.style, first_line: trace.first_line }
  })

  group.counts[Int(ending)] += 1
}

// Gives each new group its example. `fetch` gets the bytes at a place.
pub fn Groups.quote_examples<E>(edit self, fetch: fn(Place) -> List<u8> fails E) fails E {
  for Unquoted { key, source, excerpt } in replace(edit @unquoted, []) {
    edit group = @by_key.get(key) else panic("a group is never removed")
    group.example = excerpt.render(source, group.first_line, fetch)
  }
}

// Whole crashes come first, then the commonest, and then the earliest.
pub fn Groups.ranked(take self) -> List<Group> {
  var groups = List<Group>()
  for (_, group) in (take @by_key).into_list() { groups.push(group) }
  groups.sort_by(group => (not group.is_complete, -group.count(), group.first_line))
  groups
}
