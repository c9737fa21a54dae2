// A source's name, in forms that are quick to hash and compare.

import masks
import xxh

// A name of up to this many bytes is handled without a branch on its length.
const short_size = 32

// The name is `padded[..size]`. What follows it doesn't matter.
pub data Source { padded: [u8], size: Size } where padded.size >= short_size, padded.size >= size

pub inline fn Source.name(self) -> [u8] { @padded[..@size] }

// Read from `short_size - n`, this masks all but `n` bytes.
const name_masks: List<u8> =
  List.filled_by(2 * short_size, at => if at < short_size { 0xff } else { 0 })

const multipliers: [u64; 4] = [
  0x9e37_79b1_85eb_ca87, 0xc2b2_ae3d_27d4_eb4f, 0x1656_67b1_9e37_79f9, 0x85eb_ca77_c2b2_ae63,
]

pub inline fn Source.hash(self) -> u32 {
  if @size > short_size { u32(xxh.xxh64(@name()) >> 32) } else { @short_hash() }
}

// This is the same as `hash` for a short name, and leaves out the end of a long one.
pub inline fn Source.short_hash(self) -> u32 {
  mask = name_masks[max(short_size - @size, 0)..][..short_size]
  var sum = u64(@size)
  for k in 0..4 {
    word = @padded.load_le64(8 * k) & mask.load_le64(8 * k)
    sum +%= word *% multipliers[k]
  }

  u32(((sum ^ (sum >> 32)) *% multipliers[0]) >> 32)
}

// A copy of a name, which only needs memory of its own if it's long.
pub type Saved {
  front: [u8; short_size] = [0; short_size],
  size: Size = 0,
  long: Box<List<u8>>? = none,
}

pub fn Saved.new() -> Saved { Saved {} }

pub inline fn Saved.of(source: Source) -> Saved {
  var front = [u8(0); short_size]
  for k in 0..short_size { front[k] = source.padded[k] }
  long = if source.size > short_size { Box.of(copy source.name()) } else { none }
  Saved { front, size: source.size, long }
}

pub inline fn Saved.source(self) -> Source {
  if @long is some(name) { return Source { padded: name.value, size: @size } }
  Source { padded: @front, size: @size }
}

pub inline fn Saved.matches(self, source: Source) -> Bool {
  claim result == (@source().name() == source.name())

  if source.size > short_size { @source().name() == source.name() } else { @matches_short(source) }
}

pub inline fn Saved.matches_short(self, source: Source) -> Bool {
  claim result == (source.size <= short_size and @source().name() == source.name())

  differences = masks.bitmask_x32(k => @front[k] != source.padded[k])
  @size == source.size and differences.trailing_zeros() >= source.size
}
