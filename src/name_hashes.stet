// XXH64 of many short names side by side, one in each lane of a vector. Hashing them in turn would
// branch on each one's length, which no processor can predict.

const prime1: u64 = 0x9e37_79b1_85eb_ca87
const prime2: u64 = 0xc2b2_ae3d_27d4_eb4f
const prime3: u64 = 0x1656_67b1_9e37_79f9
const prime4: u64 = 0x85eb_ca77_c2b2_ae63
const prime5: u64 = 0x27d4_eb2f_1656_67c5

// XXH64 takes stripes of this many bytes, and then the rest in words, a half word and bytes.
const stripe_size = 32

type LongName { lane: u16 = 0, start: Size = 0 }

pub type NameHashes<n> {
  hashes: [u64; n] = [0; n],
  sizes: [u64; n] = [0; n],
  words: [[u64; n]; 3] = [[0; n]; 3],  // what follows the stripes, whether or not it's in the name
  rests: [u64; n] = [0; n],  // the word that follows the name's whole words
  long_names: [LongName; n] = [LongName {}; n],  // those that have a stripe
  long_count: Size = 0,
}

pub fn NameHashes.new<n>() -> NameHashes<n> { NameHashes {} }

// Puts `log[start..end]` in a lane that isn't in use. The log has to go on for 32 bytes after it.
pub inline fn NameHashes.add<n>(edit self, lane: u16, log: [u8], start: Size, end: Size) {
  size = end - start
  tail_start = end - (size & 31)
  tail = log[tail_start..tail_start + stripe_size]
  for k in 0..3 { @words[k][lane] = tail.load_le64(8 * k) }
  @rests[lane] = tail.load_le64(size & 24)
  @sizes[lane] = u64(size)
  @long_names[@long_count] = LongName { lane, start }
  @long_count += Int(size >= stripe_size)
}

// Hashes the names in the first `count` lanes, and makes all of them free again.
pub simd fn NameHashes.finish<n>(edit self, log: [u8], count: Size) {
  require count <= n

  for name in @long_names[..@long_count] {
    @hashes[name.lane] = hash_stripes(log[name.start..name.start + Int(@sizes[name.lane])])
  }

  @long_count = 0

  // Each multiplication waits for the last, so four vectors are kept going at once.
  for first in 0..count by 32 {
    var hashes = [u64(0); 32], sizes = [u64(0); 32], rests = [u64(0); 32]
    for k in 0..32 { sizes[k] = @sizes[first + k] }
    for k in 0..32 { rests[k] = @rests[first + k] }
    for k in 0..32 { hashes[k] = @hashes[first + k] }
    for k in 0..32 {
      hashes[k] = (if sizes[k] < stripe_size { prime5 } else { hashes[k] }) +% sizes[k]
    }

    for word in 0..3 {
      for k in 0..32 {
        mixed = (hashes[k] ^ round(0, @words[word][first + k])).rotate_left(27) *% prime1 +% prime4
        hashes[k] = if (sizes[k] & 24) > u64(8 * word) { mixed } else { hashes[k] }
      }
    }

    for k in 0..32 {
      mixed = (hashes[k] ^ ((rests[k] & 0xffff_ffff) *% prime1)).rotate_left(23) *% prime2 +% prime3
      hashes[k] = if (sizes[k] & 4) != 0 { mixed } else { hashes[k] }
      rests[k] = if (sizes[k] & 4) != 0 { rests[k] >> 32 } else { rests[k] }
    }

    for byte in 0..3 {
      for k in 0..32 {
        mixed =
          (hashes[k] ^ (((rests[k] >> (8 * byte)) & 0xff) *% prime5)).rotate_left(11) *% prime1
        hashes[k] = if (sizes[k] & 3) > u64(byte) { mixed } else { hashes[k] }
      }
    }

    for k in 0..32 { @hashes[first + k] = avalanche(hashes[k]) }
  }
}

pub inline fn NameHashes.get<n>(self, lane: Size) -> u64 { @hashes[lane] }

inline fn hash_stripes(name: [u8]) -> u64 {
  var a = prime1 +% prime2, b = prime2, c = u64(0), d = u64(0) -% prime1, at: Size = 0
  while at + stripe_size <= name.size {
    a = round(a, name.load_le64(at))
    b = round(b, name.load_le64(at + 8))
    c = round(c, name.load_le64(at + 16))
    d = round(d, name.load_le64(at + 24))
    at += stripe_size
  }

  sum = a.rotate_left(1) +% b.rotate_left(7) +% c.rotate_left(12) +% d.rotate_left(18)
  merge(merge(merge(merge(sum, a), b), c), d)
}

inline fn round(sum: u64, word: u64) -> u64 { (sum +% word *% prime2).rotate_left(31) *% prime1 }

inline fn merge(hash: u64, sum: u64) -> u64 { (hash ^ round(0, sum)) *% prime1 +% prime4 }

inline fn avalanche(hash: u64) -> u64 {
  once = (hash ^ (hash >> 33)) *% prime2
  twice = (once ^ (once >> 29)) *% prime3
  twice ^ (twice >> 32)
}
