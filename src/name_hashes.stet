// XXH64 of many short names side by side, one in each lane of a vector. Hashing them in turn would
// branch on each one's length, which no processor can predict.

import masks
import ./rows

const prime1: u64 = 0x9e37_79b1_85eb_ca87
const prime2: u64 = 0xc2b2_ae3d_27d4_eb4f
const prime3: u64 = 0x1656_67b1_9e37_79f9
const prime4: u64 = 0x85eb_ca77_c2b2_ae63
const prime5: u64 = 0x27d4_eb2f_1656_67c5

// XXH64 takes stripes of this many bytes, and then the rest in words, a half word and bytes.
const stripe_size = 32

pub const lane_count = 320

pub type NameHashes {
  pub readonly hashes: [u64; lane_count] = [0; lane_count],
  starts: [Size; lane_count] = [0; lane_count],
  sizes: [Size; lane_count] = [0; lane_count],

  // The words that follow the stripes, whether or not they're in the name, and the one that follows
  // those that are wholly in it.
  words: [[u64; lane_count]; 3] = [[0; lane_count]; 3],
  rests: [u64; lane_count] = [0; lane_count],
}

pub fn NameHashes.new() -> NameHashes { NameHashes {} }

// Puts a name in a lane. `name` is the log from `start` on, up to 32 bytes past the name's end.
pub inline fn NameHashes.set(edit self, lane: Size, name: [u8], start: Size, size: Size) {
  tail = name[size & ~31..][..stripe_size]
  for k in 0..3 { @words[k][lane] = tail.load_le64(8 * k) }
  @rests[lane] = tail.load_le64(size & 24)
  @starts[lane] = start
  @sizes[lane] = size
}

// Replaces what `finish` left in a lane.
pub fn NameHashes.set_hash(edit self, lane: Size, hash: u64) { @hashes[lane] = hash }

// Hashes the names in the first `count` lanes. As in a fingerprint, an empty one's hash is 0.
pub simd fn NameHashes.finish(edit self, log: [u8], count: Size) {
  require count <= lane_count

  for first in 0..count by 64 {
    long = masks.bitmask_x64(k => @sizes[first + k] >= stripe_size) & rows.first_bits(count - first)
    rows.each_bit(long, first, lane => {
      @hashes[lane] = hash_stripes(log[@starts[lane]..][..@sizes[lane]])
    })
  }

  // Each multiplication waits for the last, so four vectors are kept going at once.
  for first in 0..count by 32 {
    var hashes = [u64(0); 32], sizes = [u64(0); 32], rests = [u64(0); 32]
    for k in 0..32 { sizes[k] = u64(@sizes[first + k]) }
    for k in 0..32 { rests[k] = @rests[first + k] }
    for k in 0..32 { hashes[k] = @hashes[first + k] }
    for k in 0..32 {
      hashes[k] = (if sizes[k] < stripe_size { prime5 } else { hashes[k] }) +% sizes[k]
    }

    for word in 0..3 {
      for k in 0..32 {
        mixed = (hashes[k] ^ round(0, @words[word][first + k])).rotate_left(27) *% prime1 +% prime4
        hashes[k] = if (sizes[k] & 24) > u64(8 * word) { mixed } else { hashes[k] }
      }
    }

    for k in 0..32 {
      mixed = (hashes[k] ^ ((rests[k] & 0xffff_ffff) *% prime1)).rotate_left(23) *% prime2 +% prime3
      hashes[k] = if (sizes[k] & 4) != 0 { mixed } else { hashes[k] }
      rests[k] = if (sizes[k] & 4) != 0 { rests[k] >> 32 } else { rests[k] }
    }

    for byte in 0..3 {
      for k in 0..32 {
        mixed =
          (hashes[k] ^ (((rests[k] >> (8 * byte)) & 0xff) *% prime5)).rotate_left(11) *% prime1
        hashes[k] = if (sizes[k] & 3) > u64(byte) { mixed } else { hashes[k] }
      }
    }

    for k in 0..32 {
      @hashes[first + k] = if sizes[k] == 0 { 0 } else { avalanche(hashes[k]) }
    }
  }
}

inline fn hash_stripes(name: [u8]) -> u64 {
  var a = prime1 +% prime2, b = prime2, c = u64(0), d = u64(0) -% prime1, at: Size = 0
  while at + stripe_size <= name.size {
    a = round(a, name.load_le64(at))
    b = round(b, name.load_le64(at + 8))
    c = round(c, name.load_le64(at + 16))
    d = round(d, name.load_le64(at + 24))
    at += stripe_size
  }

  sum = a.rotate_left(1) +% b.rotate_left(7) +% c.rotate_left(12) +% d.rotate_left(18)
  merge(merge(merge(merge(sum, a), b), c), d)
}

inline fn round(sum: u64, word: u64) -> u64 { (sum +% word *% prime2).rotate_left(31) *% prime1 }

inline fn merge(hash: u64, sum: u64) -> u64 { (hash ^ round(0, sum)) *% prime1 +% prime4 }

inline fn avalanche(hash: u64) -> u64 {
  once = (hash ^ (hash >> 33)) *% prime2
  twice = (once ^ (once >> 29)) *% prime3
  twice ^ (twice >> 32)
}
