// A source's name, in forms that are quick to hash and compare.

import masks
import siphash

// A name of up to this many bytes is handled without a branch on its length.
const short_size = 32

// The name is `padded[..size]`. What follows it doesn't matter.
pub data Source { padded: [u8], size: Size } where padded.size >= short_size, padded.size >= size

pub inline fn Source.name(self) -> [u8] { @padded[..@size] }

// The first bytes of a name and of what follows it, which are all that a short one needs.
pub data Front { bytes: [u8; short_size], size: Int }

pub inline fn Front.at(log: [u8], start: Int, size: Int) -> Front {
  claim result.size == size and result.bytes == log[start..start + short_size]

  part = log[start..start + short_size]
  var bytes = [u8(0); short_size]
  for k in 0..short_size { bytes[k] = part[k] }
  Front { bytes, size }
}

pub inline fn Source.front(self) -> Front { Front.at(@padded, 0, @size) }

// A hash depends on a random key, so that no log can be written with names that all collide.
pub type HashKey { for_short: [u8; short_size], for_long: [u8; 16] }

pub fn HashKey.random() -> HashKey {
  var key = HashKey { for_short: [0; short_size], for_long: [0; 16] }
  key.for_short.copy_from(Random.bytes(key.for_short.size))
  key.for_long.copy_from(Random.bytes(key.for_long.size))
  key
}

pub inline fn Source.hash(self, key: HashKey) -> u32 {
  // What follows a name doesn't change its hash.
  claim result == hash_of(@name(), key)

  if @size > short_size {
    u32.wrap(siphash.siphash13(key.for_long, 0, @name()))
  } else {
    @front().hash(key)
  }
}

// For a short name, this is its hash.
pub inline fn Front.hash(self, key: HashKey) -> u32 {
  claim if 0 <= @size <= short_size { result == hash_of(@bytes[..@size], key) }

  size = i8(min(max(@size, 0), short_size))
  var name = [u8(0); short_size]
  for k in 0..short_size {
    name[k] = if i8(k) < size { @bytes[k] } else { 0 }
  }

  prove name == zero_padded_name(@bytes[..size])
  hash_short(name, key)
}

pub spec fn hash_of(name: [u8], key: HashKey) -> u32 {
  opaque

  if name.size > short_size {
    u32.wrap(siphash.siphash_with_prefix_spec(key.for_long, 0, name, 1, 3))
  } else {
    hash_short(zero_padded_name(name), key)
  }
}

spec fn zero_padded_name(name: [u8]) -> [u8; short_size] {
  claim every k in 0..short_size { result[k] == (name.get(k) else 0) }

  var padded = [u8(0); short_size]
  for k in 0..short_size { padded[k] = name.get(k) else 0 }
  padded
}

inline fn hash_short(name: [u8; short_size], key: HashKey) -> u32 {
  var sum: u64 = 0
  for k in 0..4 {
    word = name.load_le64(8 * k) ^ key.for_short.load_le64(8 * k)
    sum +%= (word & 0xffff_ffff) * (word >> 32)
  }

  u32((sum *% 0x9e37_79b1_85eb_ca87) >> 32)
}

// A copy of a name, which only needs memory of its own if it's long.
pub type Saved {
  front: [u8; short_size] = [0; short_size],
  size: Size = 0,
  long: Box<List<u8>>? = none,
}
  claim if @long is some(name) {
    name.value.size == @size > short_size
  } else {
    @size <= short_size
  }

pub spec fn Saved.name(self) -> [u8] {
  if @long is some(name) { name.value } else { @front[..min(@size, short_size)] }
}

pub fn Saved.new() -> Saved { Saved {} }

pub inline fn Saved.of(source: Source) -> Saved {
  claim result.name() == source.name()

  long = if source.size > short_size { Box.of(copy source.name()) } else { none }
  Saved { front: source.front().bytes, size: source.size, long }
}

pub inline fn Saved.source(self) -> Source {
  claim result.name() == @name()

  if @long is some(name) { return Source { padded: name.value, size: @size } }
  Source { padded: @front, size: @size }
}

pub inline fn Saved.matches(self, source: Source) -> Bool {
  claim result == (@name() == source.name())

  if source.size > short_size {
    @source().name() == source.name()
  } else {
    @matches_short(source.front())
  }
}

pub inline fn Saved.matches_short(self, other: Front) -> Bool {
  claim result == (0 <= other.size <= short_size and @name() == other.bytes[..other.size])

  differences = masks.bitmask_x32(k => @front[k] != other.bytes[k])
  @size == other.size and differences.trailing_zeros() >= other.size
}
