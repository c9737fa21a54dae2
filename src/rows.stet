// Sixty-four bytes of the log, to be tested all at once. A test gives a mask, with a bit for each.

import masks

pub const size = 64

pub type Row { pub readonly bytes: [u8; size] }

pub inline fn at(log: [u8], start: Int) -> Row {
  claim result.bytes == log[start..start + size]

  part = log[start..start + size]
  var bytes = [u8(0); size]
  for k in 0..size { bytes[k] = part[k] }
  Row { bytes }
}

pub inline fn Row.matching(self, test: fn(u8) -> Bool) -> u64 {
  masks.bitmask_x64(k => test(@bytes[k]))
}

pub inline fn Row.equal_to(self, wanted: u8) -> u64 {
  claim every k in 0..size { has_bit(result, k) == (@bytes[k] == wanted) }

  @matching(byte => byte == wanted)
}

// The bits that come before the first one of `mask`, or all of them if it has none.
pub inline fn before_first(mask: u64) -> u64 {
  claim every k in 0..64 { has_bit(result, k) == (k < masks.first_set_bit(mask)) }

  ~mask & (mask -% 1)
}

// The places in the row at `start` where these two bytes begin. The last is checked too.
pub inline fn pairs(log: [u8], start: Int, first: u8, second: u8) -> u64 {
  claim every k in 0..size {
    has_bit(result, k) == (log[start + k] == first and log[start + k + 1] == second)
  }

  (here, next) = (at(log, start), at(log, start + 1))
  masks.bitmask_x64(k => (here.bytes[k] == first) & (next.bytes[k] == second))
}

// Clears the first bit that's set, and returns its position.
pub inline fn take_first(edit mask: u64) -> Int {
  proved require mask != 0
  claim has_bit(old mask, result) and mask < old mask
  claim every k in 0..64 { has_bit(mask, k) == (has_bit(old mask, k) and k != result) }
  claim never panics

  first = masks.first_set_bit(mask)
  mask = masks.clear_first_set_bit(mask)
  first
}

// Moves the one bit of `cursor` past a run of bits in `mask`. Returns 0 if no run starts there, or
// if it goes on to the end of the row.
pub inline fn after_run(cursor: u64, mask: u64) -> u64 { ((cursor & mask) +% mask) & ~mask }

// A mask of the first `count` bits, or of all 64.
pub inline fn first_bits(count: Int) -> u64 {
  require count > 0
  claim every k in 0..64 { has_bit(result, k) == (k < count) }

  u64.max_value() >> max(64 - count, 0)
}
