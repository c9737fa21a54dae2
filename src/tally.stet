// How many of each group's traces came from each source.

import ./groups { Key }

// It's kept by source, so that a name is stored once however many groups it's in.
pub type Tally { by_source: Map<List<u8>, Map<Key, Int>> = Map() }
  claim every _, counts in @by_source {
    every _, count in counts { count > 0 }
  }

pub fn Tally.new() -> Tally {
  claim every key: Key { result.total(key) == 0 }
  claim every key: Key, source: List<u8> { result.count(key, source) == 0 }

  Tally {}
}

pub spec fn Tally.count(self, key: Key, source: [u8]) -> Int {
  if @by_source.get(source) is some(counts) { counts.get(key) else 0 } else { 0 }
}

// A group's counts from all sources together.
pub spec fn Tally.total(self, key: Key) -> Int {
  @by_source.values().sum(counts => counts.get(key) else 0)
}

pub fn Tally.add(edit self, key: Key, source: [u8]) {
  claim every other: Key { @total(other) == (old self).total(other) + Int(other == key) }
  claim every other: Key, name: List<u8> {
    @count(other, name) == (old self).count(other, name) + Int(other == key and name == source)
  }

  @by_source.get_or_insert(source, Map()).get_or_insert(key, 0) += 1
}

pub fn Tally.add_all(edit self, other: Tally) {
  claim every key: Key { @total(key) == (old self).total(key) + other.total(key) }
  claim every key: Key, source: List<u8> {
    @count(key, source) == (old self).count(key, source) + other.count(key, source)
  }

  for source, added in other.by_source {
    edit counts = @by_source.get_or_insert(source, Map())
    for key, count in added { counts.get_or_insert(key, 0) += count }
  }
}

pub data Share { source: [u8], count: Int }

// The sources that one group was seen on.
pub data Spread { source_count: Int = 0, busiest: List<Share> = [] }

const max_busiest = 3

pub fn Tally.spreads(self) -> Map<Key, Spread> {
  var spreads = Map<Key, Spread>()
  for source, counts in @by_source {
    for key, count in counts {
      spreads.get_or_insert(key, Spread {}).add(Share { source, count })
    }
  }

  spreads
}

fn Spread.add(edit self, share: Share) {
  from share

  @source_count += 1
  place = @busiest.count(other => other.outranks(share))
  if place < max_busiest {
    @busiest.insert(place, share)
    @busiest.truncate(max_busiest)
  }
}

fn Share.outranks(self, other: Share) -> Bool { (-@count, @source) < (-other.count, other.source) }
