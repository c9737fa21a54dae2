part of name_hashes

data Lane { start: Size, size: Size, words: [u64; 3], rest: u64 }

spec fn NameHashes.lane(self, lane: Int) -> Lane {
  require 0 <= lane < lane_count

  Lane {
    start: @starts[lane],
    size: @sizes[lane],
    words: [@words[0][lane], @words[1][lane], @words[2][lane]],
    rest: @rests[lane],
  }
}

spec fn Lane.is_from(self, log: [u8]) -> Bool {
  tail = @start + (@size & ~31)
  @start + @size + stripe_size <= log.size
    and @words[0] == log.load_le64(tail)
    and @words[1] == log.load_le64(tail + 8)
    and @words[2] == log.load_le64(tail + 16)
    and @rest == log.load_le64(tail + (@size & 24))
}

spec fn NameHashes.has_stripes(self, log: [u8], lane: Int) -> Bool {
  require 0 <= lane < lane_count

  (start, size) = (@starts[lane], @sizes[lane])
  size < stripe_size
    or (start + size <= log.size and @hashes[lane] == hash_stripes(log[start..][..size], 0))
}

spec fn Lane.after_words(self, striped: u64, count: Int) -> u64 {
  require 0 <= count <= 3
  decreases count

  if count == 0 { return begin(striped, u64(@size)) }
  word_step(@after_words(striped, count - 1), u64(@size), count - 1, @words[count - 1])
}

spec fn Lane.after_bytes(self, striped: u64, count: Int) -> u64 {
  require 0 <= count <= 3
  decreases count

  size = u64(@size)
  if count == 0 { return half_word_step(@after_words(striped, 3), size, @rest) }
  byte_step(@after_bytes(striped, count - 1), size, count - 1, last_bytes(size, @rest))
}

spec fn Lane.hash(self, striped: u64) -> u64 {
  if @size == 0 { 0 } else { avalanche(@after_bytes(striped, 3)) }
}

proof fn lane_has_hash(lane: Lane, log: [u8], striped: u64) {
  require lane.is_from(log), log.size <= 1 << 48

  spec name = log[lane.start..][..lane.size]

  require lane.size < stripe_size or striped == hash_stripes(name, 0)

  claim lane.hash(striped) == hash_as_written(name)

  words_agree(lane, log, striped)
  bytes_agree(lane, log, striped)
}

proof fn words_agree(lane: Lane, log: [u8], striped: u64) {
  require lane.is_from(log), log.size <= 1 << 48

  spec name = log[lane.start..][..lane.size]
  claim lane.after_words(striped, 3) == xxh64.add_last_words(begin(striped, u64(lane.size)), name)

  (at, size) = (lane.size & ~31, lane.size & 24)
  prove if size > 0 { lane.words[0] == name.load_le64(at) }
  prove if size > 8 { lane.words[1] == name.load_le64(at + 8) }
  prove if size > 16 { lane.words[2] == name.load_le64(at + 16) }
}

proof fn bytes_agree(lane: Lane, log: [u8], striped: u64) {
  require lane.is_from(log), log.size <= 1 << 48

  spec name = log[lane.start..][..lane.size]
  claim lane.after_bytes(striped, 3) == xxh64.add_last_bytes(lane.after_words(striped, 3), name)

  (at, size, half) = (lane.size & ~3, lane.size & 3, lane.size & 4)
  prove (lane.size & ~7) + half == at and at + size == lane.size
  prove if half != 0 { lane.rest & 0xffff_ffff == name.load_le32(lane.size & ~7) }
  bytes = last_bytes(u64(lane.size), lane.rest)
  prove if size > 0 { (bytes >> 0) & 0xff == name[at] }
  prove if size > 1 { (bytes >> 8) & 0xff == name[at + 1] }
  prove if size > 2 { (bytes >> 16) & 0xff == name[at + 2] }
  unfold lane.after_bytes(striped, 3) 4
}
