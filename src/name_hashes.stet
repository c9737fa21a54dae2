// XXH64 of many short names side by side, one in each lane of a vector. Hashing them in turn would
// branch on each one's length, which no processor can predict.

part proofs/name_hashes

import masks
import ./addresses { hash_as_written }
import ./rows
import ./xxh64 { add_byte, add_half_word, add_word, avalanche, hash_stripes, prime5, stripe_size }

// The most entries in a batch. The scanner only splits off more lines while there's room for all
// 256 of them (lines.max_count), so the other 64 let a quiet log gather that many entries before
// they're read. It has to be a multiple of 64, since a mask covers that many lanes.
pub const lane_count = 320

pub type NameHashes {
  pub readonly hashes: [u64; lane_count] = [0; lane_count],
  starts: [Size; lane_count] = [0; lane_count],
  sizes: [Size; lane_count] = [0; lane_count],

  // The words that follow the stripes, whether or not they're in the name, and the one that follows
  // those that are wholly in it.
  words: [[u64; lane_count]; 3] = [[0; lane_count]; 3],
  rests: [u64; lane_count] = [0; lane_count],
}

pub fn NameHashes.new() -> NameHashes { NameHashes {} }

// Puts a name in a lane. `name` is the log from `start` on, up to 32 bytes past the name's end.
pub inline fn NameHashes.set(
  edit self,
  _log: [u8],
  lane: Size,
  name: [u8],
  start: Size,
  size: Size,
) {
  proved require lane < lane_count, size + stripe_size <= name.size
  proved require start + name.size <= _log.size, name == _log[start..start + name.size]
  claim @name_in(_log, lane) == name[..size]
  claim every other in 0..lane_count {
    other == lane or @name_in(_log, other) == (old self).name_in(_log, other)
  }

  claim never panics

  tail = name[size & ~31..][..stripe_size]
  for k in 0..3 { @words[k][lane] = tail.load_le64(8 * k) }
  @rests[lane] = tail.load_le64(size & 24)
  @starts[lane] = start
  @sizes[lane] = size
}

// The name that was put in a lane, if it was from this log.
pub spec fn NameHashes.name_in(self, log: [u8], lane: Int) -> [u8]? {
  require 0 <= lane < lane_count

  if @lane(lane).is_from(log) { log[@starts[lane]..][..@sizes[lane]] } else { none }
}

// Replaces what `finish` left in a lane.
pub fn NameHashes.set_hash(edit self, lane: Size, hash: u64) {
  require lane < lane_count

  @hashes[lane] = hash
}

// Hashes the names in the first `count` lanes. As in a fingerprint, an empty one's hash is 0.
pub simd fn NameHashes.finish(edit self, log: [u8], count: Size) {
  require count <= lane_count
  proved require every lane in 0..count { @name_in(log, lane) is not none }
  claim every lane in 0..count {
    (old self).name_in(log, lane) is some(name) and @hashes[lane] == hash_as_written(name)
  }

  claim never panics

  for first in 0..count by 64 {
    invariant every lane in 0..min(first, count) { @has_stripes(log, lane) }

    var long =
      masks.bitmask_x64(k => @sizes[first + k] >= stripe_size) & rows.first_bits(count - first)
    prove every k in 0..64 {
      has_bit(long, k) == (@sizes[first + k] >= stripe_size and first + k < count)
    }

    while long != 0 {
      invariant every k in 0..64 {
        if has_bit(long, k) { first + k < count }
      }

      invariant every lane in 0..min(first + 64, count) {
        has_bit(long, lane - first) or @has_stripes(log, lane)
      }

      decreases long

      lane = first + rows.take_first(edit long)
      @hashes[lane] = hash_stripes(log[@starts[lane]..][..@sizes[lane]], 0)
    }
  }

  spec striped = self
  for first in 0..count by 32 {
    invariant every lane in 0..lane_count {
      @hashes[lane]
        == if lane < first { @lane(lane).hash(striped.hashes[lane]) } else { striped.hashes[lane] }
    }

    @finish_lanes(first)
  }

  prove every lane in 0..count {
    @hashes[lane] == hash_as_written(log[@starts[lane]..][..@sizes[lane]])
  } by {
    lane_has_hash(@lane(lane), log, striped.hashes[lane])
  }
}

// Each multiplication waits for the last, so four vectors are kept going at once.
inline fn NameHashes.finish_lanes(edit self, first: Size) {
  proved require first + 32 <= lane_count
  claim every lane in 0..lane_count {
    striped = (old @hashes)[lane]
    @hashes[lane] == if first <= lane < first + 32 { @lane(lane).hash(striped) } else { striped }
  }

  claim never panics

  var hashes = [u64(0); 32], sizes = [u64(0); 32], rests = [u64(0); 32]
  for k in 0..32 { sizes[k] = u64(@sizes[first + k]) }
  for k in 0..32 { rests[k] = @rests[first + k] }
  for k in 0..32 { hashes[k] = @hashes[first + k] }
  for k in 0..32 { hashes[k] = begin(hashes[k], sizes[k]) }

  for word in 0..3 {
    invariant every k in 0..32 {
      hashes[k] == @lane(first + k).after_words(@hashes[first + k], word)
    }

    for k in 0..32 {
      hashes[k] = word_step(hashes[k], sizes[k], word, @words[word][first + k])
    }
  }

  for k in 0..32 { hashes[k] = half_word_step(hashes[k], sizes[k], rests[k]) }
  for k in 0..32 { rests[k] = last_bytes(sizes[k], rests[k]) }

  for byte in 0..3 {
    invariant every k in 0..32 {
      hashes[k] == @lane(first + k).after_bytes(@hashes[first + k], byte)
    }

    for k in 0..32 { hashes[k] = byte_step(hashes[k], sizes[k], byte, rests[k]) }
  }

  for k in 0..32 {
    @hashes[first + k] = if sizes[k] == 0 { 0 } else { avalanche(hashes[k]) }
  }
}

// Every lane works each step out, and keeps it only if its name is long enough.
type StepNumber = Int where 0 <= it < 3

inline fn begin(striped: u64, size: u64) -> u64 {
  (if size < stripe_size { prime5 } else { striped }) +% size
}

inline fn word_step(hash: u64, size: u64, number: StepNumber, word: u64) -> u64 {
  mixed = add_word(hash, word)
  if (size & 24) > u64(8 * number) { mixed } else { hash }
}

inline fn half_word_step(hash: u64, size: u64, rest: u64) -> u64 {
  mixed = add_half_word(hash, rest & 0xffff_ffff)
  if (size & 4) != 0 { mixed } else { hash }
}

inline fn last_bytes(size: u64, rest: u64) -> u64 {
  if (size & 4) != 0 { rest >> 32 } else { rest }
}

inline fn byte_step(hash: u64, size: u64, number: StepNumber, bytes: u64) -> u64 {
  mixed = add_byte(hash, (bytes >> (8 * number)) & 0xff)
  if (size & 3) > u64(number) { mixed } else { hash }
}
