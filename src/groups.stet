// The distinct crashes, and how often each was seen.

import ./excerpt { Example, Excerpt, Place }
import ./styles { Style }
import ./trace { Trace }

pub type Ending =
  | whole       // its closing line was read
  | pool_limit  // its slot was needed for another source
  | next_trace  // its source began another trace
  | end_of_log

pub data Group {
  fingerprint: u64,
  is_complete: Bool,
  style: Style,
  first_line: Int,               // of the first trace to join the group
  joined_at: Int,                // the line at which it did
  example: Example = Example(),  // that trace, shortened, once it has been quoted
  counts: [Int; Ending.all.size] = [0; Ending.all.size],
}

pub fn Group.count(self) -> Int {
  claim result == @total()

  @counts.sum()
}

pub fn Group.count_of(self, ending: Ending) -> Int { @counts[Int(ending)] }

pub spec fn Group.total(self) -> Int { @counts.sum() }

pub type Key = (u64, Bool)

pub fn Group.key(self) -> Key { (@fingerprint, @is_complete) }

// An example whose lines have yet to be fetched.
type Unquoted { key: Key, source: List<u8>, excerpt: Excerpt }

// Traces that were cut short are grouped apart from whole ones, since their missing lines could
// have been anything.
pub type Groups { by_key: Map<Key, Group> = Map(), unquoted: List<Unquoted> = [] }
  // No group mixes whole traces with incomplete ones, or is labeled as the wrong kind.
  claim every key, group in @by_key { key == group.key() }
  claim every _, group in @by_key {
    every ending: Ending {
      if (ending == :whole) != group.is_complete { group.count_of(ending) == 0 }
    }
  }

pub fn Groups.new() -> Groups {
  claim result.total() == 0 and every key: Key { result.total_of(key) == 0 }

  Groups {}
}

// How many traces have been counted.
pub spec fn Groups.total(self) -> Int { @by_key.values().sum(group => group.total()) }

pub spec fn Groups.is_sum_of(self, first: Groups, second: Groups) -> Bool {
  @total() == first.total() + second.total()
    and (every key: Key { @total_of(key) == first.total_of(key) + second.total_of(key) })
    and every hash: u64, ending: Ending {
      @count_of(hash, ending) == first.count_of(hash, ending) + second.count_of(hash, ending)
    }
}

spec fn Groups.has_counts_of(self, other: Groups) -> Bool {
  @total() == other.total()
    and (every key: Key { @total_of(key) == other.total_of(key) })
    and every hash: u64, ending: Ending { @count_of(hash, ending) == other.count_of(hash, ending) }
}

pub spec fn Groups.total_of(self, key: Key) -> Int { @by_key.get(key)?.total() else 0 }

spec fn Groups.count_of(self, hash: u64, ending: Ending) -> Int {
  if @by_key.get((hash, ending == :whole)) is some(group) { group.count_of(ending) } else { 0 }
}

pub fn Groups.record(edit self, trace: Trace, source: [u8], ending: Ending, line: Int) {
  // All of a trace's lines are from one source, and it's whole exactly if one is a closing line.
  proved require trace.is_from(source), (ending == :whole) == trace.is_closed()

  // The trace is counted once, in the group for its fingerprint, and no other count changes.
  claim every hash: u64, counted: Ending {
    @count_of(hash, counted)
      == (old self).count_of(hash, counted)
        + Int(hash == trace.fingerprint.value and counted == ending)
  }

  claim @total() == (old self).total() + 1
  claim every key: Key {
    @total_of(key)
      == (old self).total_of(key) + Int(key == (trace.fingerprint.value, ending == :whole))
  }

  fingerprint = trace.fingerprint.value
  is_complete = ending == :whole
  key = (fingerprint, is_complete)
  edit group = @by_key.get_or_insert_by(key, () => {
    @unquoted.push(Unquoted { key, source, excerpt: trace.excerpt })
    Group {
      fingerprint,
      is_complete,
      style: trace.style,
      first_line: trace.first_line,
      joined_at: line,
    }
  })

  group.counts[Int(ending)] += 1
}

// Gives each new group its example. `fetch` gets the bytes at a place.
pub fn Groups.quote_examples<E>(edit self, fetch: fn(Place) -> List<u8> fails E) fails E {
  claim @has_counts_of(old self) and @unquoted_count() == 0

  for Unquoted { key, source, excerpt } in replace(edit @unquoted, []) {
    @set_example(key, excerpt.render(source, fetch))
  }
}

fn Groups.set_example(edit self, key: Key, take example: Example) {
  claim @has_counts_of(old self)

  edit group = @by_key.get(key) else panic("a group is never removed")
  group.example = example
}

pub fn Groups.unquoted_count(self) -> Size { @unquoted.size }

// Adds the groups of a later part of the log, which counts its lines from `lines_before`.
// The earlier examples have to have been quoted, or they could later overwrite that part's.
pub fn Groups.append(edit self, take later: Groups, lines_before: Int) {
  proved require @unquoted_count() == 0
  claim @is_sum_of(old self, old later)

  spec theirs = later.by_key

  // A trace that began before that part can have ended in it, either before or after one of its
  // own.
  for unquoted in take later.unquoted {
    group = later.by_key.get(unquoted.key) else panic("a group is never removed")
    if @is_earliest(unquoted.key, lines_before + group.joined_at) { @unquoted.push(unquoted) }
  }

  spec before = self
  entries = (take later.by_key).into_list()
  for at, (key, added) in take entries {
    spec done = theirs.entry_list()[..at]

    invariant @total() == before.total() + done.sum(entry => entry.value.total())
    invariant every hash: u64, ending: Ending {
      @count_of(hash, ending)
        == before.count_of(hash, ending)
          + if done.any(entry => entry.key == (hash, ending == :whole)) {
            (old later).count_of(hash, ending)
          } else {
            0
          }
    }

    invariant every counted: Key {
      @total_of(counted)
        == before.total_of(counted)
          + if done.any(entry => entry.key == counted) { (old later).total_of(counted) } else { 0 }
    }

    @merge(key, Group {
      ..added,
      first_line: lines_before + added.first_line,
      joined_at: lines_before + added.joined_at,
    })
  }
}

// Adds a group's counts, and takes its example if that ended first.
fn Groups.merge(edit self, key: Key, take group: Group) {
  proved require key == group.key()
  proved require every ending: Ending {
    if (ending == :whole) != key.1 { group.count_of(ending) == 0 }
  }

  claim @total() == (old self).total() + (old group).total()
  claim every other: Key {
    @total_of(other)
      == (old self).total_of(other) + if other == key { (old group).total() } else { 0 }
  }

  claim every hash: u64, ending: Ending {
    @count_of(hash, ending)
      == (old self).count_of(hash, ending)
        + if key == (hash, ending == :whole) { (old group).count_of(ending) } else { 0 }
  }

  edit known = @by_key.get(key) else {
    @by_key[key] = group
    return
  }

  if group.joined_at < known.joined_at { swap(edit known, edit group) }
  known.add_counts(group)
}

fn Group.add_counts(edit self, other: Group) {
  claim every at, count in @counts { count == (old @counts)[at] + other.counts[at] }
  claim @total() == (old self).total() + other.total()

  for at, count in other.counts { @counts[at] += count }
}

fn Groups.is_earliest(self, key: Key, line: Int) -> Bool {
  line < (@by_key.get(key) else return true).joined_at
}

// Whole crashes come first, then the commonest, and then the earliest.
pub fn Groups.ranked(take self) -> List<Group> {
  claim result.sum(group => group.total()) == (old self).total()
  claim every group in result { (old self).total_of(group.key()) == group.total() }

  var groups = List<Group>()
  for (_, group) in (take @by_key).into_list() { groups.push(group) }
  groups.sort_by(group => (not group.is_complete, -group.count(), group.first_line))
  groups
}
