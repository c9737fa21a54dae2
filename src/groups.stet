// The distinct crashes, and how often each was seen.

import ./excerpt { Example, Excerpt, Place }
import ./styles { Style }
import ./trace { Trace }

pub type Ending =
  | whole       // its closing line was read
  | pool_limit  // its slot was needed for another source
  | next_trace  // its source began another trace
  | end_of_log

pub data Group {
  fingerprint: u64,
  is_complete: Bool,
  style: Style,
  first_line: Int,                // of the first trace to join the group
  joined_at: Int,                 // the line at which it did
  example: Example = Example {},  // that trace, shortened, once it has been quoted
  counts: [Int; Ending.all.size] = [0; Ending.all.size],
}

pub fn Group.count(self) -> Int { @counts.sum() }

pub fn Group.count_of(self, ending: Ending) -> Int { @counts[Int(ending)] }

type Key = (u64, Bool)

// An example whose lines have yet to be fetched.
type Unquoted { key: Key, source: List<u8>, excerpt: Excerpt }

// Traces that were cut short are grouped apart from whole ones, since their missing lines could
// have been anything.
pub type Groups { by_key: Map<Key, Group> = Map(), unquoted: List<Unquoted> = [] }
  // No group mixes whole traces with incomplete ones, or is labeled as the wrong kind.
  claim every key, group in @by_key { key.1 == group.is_complete }
  claim every _, group in @by_key {
    every ending: Ending {
      if (ending == :whole) != group.is_complete { group.count_of(ending) == 0 }
    }
  }

pub fn Groups.new() -> Groups { Groups {} }

spec fn Groups.tally(self, hash: u64, ending: Ending) -> Int {
  if @by_key.get((hash, ending == :whole)) is some(group) { group.count_of(ending) } else { 0 }
}

pub fn Groups.record(edit self, trace: Trace, source: [u8], ending: Ending, line: Int) {
  // The trace is counted once, in the group for its fingerprint, and no other count changes.
  claim every hash: u64, counted: Ending {
    @tally(hash, counted)
      == (old self).tally(hash, counted)
        + Int(hash == trace.fingerprint.value and counted == ending)
  }

  fingerprint = trace.fingerprint.value
  is_complete = ending == :whole
  key = (fingerprint, is_complete)
  edit group = @by_key.get_or_insert_by(key, () => {
    @unquoted.push(Unquoted { key, source, excerpt: trace.excerpt })
    Group {
      fingerprint,
      is_complete,
      style: trace.style,
      first_line: trace.first_line,
      joined_at: line,
    }
  })

  group.counts[Int(ending)] += 1
}

// Gives each new group its example. `fetch` gets the bytes at a place.
pub fn Groups.quote_examples<E>(edit self, fetch: fn(Place) -> List<u8> fails E) fails E {
  for Unquoted { key, source, excerpt } in replace(edit @unquoted, []) {
    edit group = @by_key.get(key) else panic("a group is never removed")
    group.example = excerpt.render(source, fetch)
  }
}

pub fn Groups.unquoted_count(self) -> Size { @unquoted.size }

// Adds the groups of a later part of the log, which counts its lines from `lines_before`.
pub fn Groups.append<E>(
  edit self,
  take later: Groups,
  lines_before: Int,
  fetch: fn(Place) -> List<u8> fails E,
) fails E {
  // A trace that began before that part can have ended in it, either before or after one of its
  // own.
  @quote_examples(fetch)
  for unquoted in take later.unquoted {
    group = later.by_key.get(unquoted.key) else panic("a group is never removed")
    if @is_earliest(unquoted.key, lines_before + group.joined_at) { @unquoted.push(unquoted) }
  }

  for (key, added) in (take later.by_key).into_list() {
    var group = Group {
      ..added,
      first_line: lines_before + added.first_line,
      joined_at: lines_before + added.joined_at,
    }

    edit known = @by_key.get(key) else {
      @by_key[key] = group
      continue
    }

    if group.joined_at < known.joined_at { swap(edit known, edit group) }
    for ending in Ending.all { known.counts[Int(ending)] += group.count_of(ending) }
  }

  @quote_examples(fetch)
}

fn Groups.is_earliest(self, key: Key, line: Int) -> Bool {
  line < (@by_key.get(key) else return true).joined_at
}

// Whole crashes come first, then the commonest, and then the earliest.
pub fn Groups.ranked(take self) -> List<Group> {
  var groups = List<Group>()
  for (_, group) in (take @by_key).into_list() { groups.push(group) }
  groups.sort_by(group => (not group.is_complete, -group.count(), group.first_line))
  groups
}
