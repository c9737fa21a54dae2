// How many of each group's traces came from each source.

import ./groups { Key }

// It's kept by source, so that a name is stored once however many groups it's in.
pub type Tally { by_source: Map<List<u8>, Map<Key, Int>> = Map() }
  claim every _, counts in @by_source {
    every _, count in counts { count > 0 }
  }

pub fn Tally.new() -> Tally {
  claim every key: Key { result.total(key) == 0 }
  claim every key: Key, source: List<u8> { result.count(key, source) == 0 }

  Tally {}
}

pub spec fn Tally.count(self, key: Key, source: [u8]) -> Int {
  if @by_source.get(source) is some(counts) { counts.get(key) else 0 } else { 0 }
}

// A group's counts from all sources together.
pub spec fn Tally.total(self, key: Key) -> Int {
  @by_source.values().sum(counts => counts.get(key) else 0)
}

pub spec fn Tally.is_one_more_than(self, earlier: Tally, key: Key, source: [u8]) -> Bool {
  every other: Key, name: List<u8> {
    @count(other, name) == earlier.count(other, name) + Int(other == key and name == source)
      and @total(other) == earlier.total(other) + Int(other == key)
  }
}

pub spec fn Tally.is_sum_of(self, first: Tally, second: Tally) -> Bool {
  every key: Key, source: List<u8> {
    @count(key, source) == first.count(key, source) + second.count(key, source)
      and @total(key) == first.total(key) + second.total(key)
  }
}

pub fn Tally.add(edit self, key: Key, source: [u8]) {
  claim @is_one_more_than(old self, key, source)

  @by_source.get_or_insert(source, Map()).get_or_insert(key, 0) += 1
}

pub fn Tally.add_all(edit self, other: Tally) {
  claim @is_sum_of(old self, other)

  for source, added in other.by_source {
    invariant every key: Key, name: List<u8> {
      @count(key, name)
        == (old self).count(key, name) + if _rest.has(name) { 0 } else { other.count(key, name) }
    }

    @add_from(source, added)
  }
}

fn Tally.add_from(edit self, source: [u8], added: Map<Key, Int>) {
  proved require every _, count in added { count > 0 }
  claim every key: Key {
    @total(key) == (old self).total(key) + (added.get(key) else 0)
  }

  claim every key: Key, name: List<u8> {
    @count(key, name)
      == (old self).count(key, name) + if name == source { added.get(key) else 0 } else { 0 }
  }

  add_counts(edit @by_source.get_or_insert(source, Map()), added)
}

fn add_counts(edit counts: Map<Key, Int>, added: Map<Key, Int>) {
  proved require every _, count in added { count > 0 }, every _, count in counts { count > 0 }
  claim every _, count in counts { count > 0 }
  claim every key: Key {
    (counts.get(key) else 0) == ((old counts).get(key) else 0) + (added.get(key) else 0)
  }

  for key, count in added { counts.get_or_insert(key, 0) += count }
}

pub data Share { source: [u8], count: Int }

// The sources that one group was seen on.
pub data Spread { source_count: Int = 0, busiest: List<Share> = [] }

const max_busiest = 3

pub fn Tally.spreads(self) -> Map<Key, Spread> {
  // Each count that's shown is that source's own, in that group.
  claim every key, spread in result {
    every share in spread.busiest { share.count == @count(key, share.source) }
  }

  var spreads = Map<Key, Spread>()
  for source, counts in @by_source {
    for key, count in counts {
      spreads.get_or_insert(key, Spread {}).add(Share { source, count })
    }
  }

  spreads
}

fn Spread.add(edit self, share: Share) {
  from share

  @source_count += 1
  place = @busiest.count(other => other.outranks(share))
  if place < max_busiest {
    @busiest.insert(place, share)
    @busiest.truncate(max_busiest)
  }
}

fn Share.outranks(self, other: Share) -> Bool { (-@count, @source) < (-other.count, other.source) }
