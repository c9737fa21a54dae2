// XXH64, in steps that name_hashes.stet can take side by side. The library's version doesn't share
// its steps, so the two couldn't be proved to agree.

must not panic

const prime1: u64 = 0x9e37_79b1_85eb_ca87
const prime2: u64 = 0xc2b2_ae3d_27d4_eb4f
const prime3: u64 = 0x1656_67b1_9e37_79f9
const prime4: u64 = 0x85eb_ca77_c2b2_ae63
pub const prime5: u64 = 0x27d4_eb2f_1656_67c5

// It takes stripes of this many bytes, and then the rest in words, a half word and bytes.
pub const stripe_size = 32

pub fn hash(bytes: [u8], seed: u64) -> u64 {
  claim never panics
  claim terminates

  sum = if bytes.size < stripe_size { seed +% prime5 } else { hash_stripes(bytes, seed) }
  avalanche(add_last_bytes(add_last_words(sum +% u64(bytes.size), bytes), bytes))
}

pub fn add_last_words(start: u64, bytes: [u8]) -> u64 {
  var sum = start
  (at, size) = (bytes.size & ~31, bytes.size & 24)
  if size > 0 { sum = add_word(sum, bytes.load_le64(at)) }
  if size > 8 { sum = add_word(sum, bytes.load_le64(at + 8)) }
  if size > 16 { sum = add_word(sum, bytes.load_le64(at + 16)) }
  sum
}

pub fn add_last_bytes(start: u64, bytes: [u8]) -> u64 {
  var sum = start
  if (bytes.size & 4) != 0 { sum = add_half_word(sum, bytes.load_le32(bytes.size & ~7)) }
  (at, size) = (bytes.size & ~3, bytes.size & 3)
  if size > 0 { sum = add_byte(sum, bytes[at]) }
  if size > 1 { sum = add_byte(sum, bytes[at + 1]) }
  if size > 2 { sum = add_byte(sum, bytes[at + 2]) }
  sum
}

pub inline fn hash_stripes(bytes: [u8], seed: u64) -> u64 {
  claim never panics
  claim terminates

  var a = seed +% prime1 +% prime2, b = seed +% prime2, c = seed, d = seed -% prime1, at: Size = 0
  while at + stripe_size <= bytes.size {
    a = round(a, bytes.load_le64(at))
    b = round(b, bytes.load_le64(at + 8))
    c = round(c, bytes.load_le64(at + 16))
    d = round(d, bytes.load_le64(at + 24))
    at += stripe_size
  }

  sum = a.rotate_left(1) +% b.rotate_left(7) +% c.rotate_left(12) +% d.rotate_left(18)
  merge(merge(merge(merge(sum, a), b), c), d)
}

pub inline fn add_word(sum: u64, word: u64) -> u64 {
  (sum ^ round(0, word)).rotate_left(27) *% prime1 +% prime4
}

pub inline fn add_half_word(sum: u64, half: u64) -> u64 {
  (sum ^ (half *% prime1)).rotate_left(23) *% prime2 +% prime3
}

pub inline fn add_byte(sum: u64, byte: u64) -> u64 {
  (sum ^ (byte *% prime5)).rotate_left(11) *% prime1
}

pub inline fn avalanche(sum: u64) -> u64 {
  once = (sum ^ (sum >> 33)) *% prime2
  twice = (once ^ (once >> 29)) *% prime3
  twice ^ (twice >> 32)
}

inline fn round(sum: u64, word: u64) -> u64 { (sum +% word *% prime2).rotate_left(31) *% prime1 }

inline fn merge(sum: u64, part: u64) -> u64 { (sum ^ round(0, part)) *% prime1 +% prime4 }
