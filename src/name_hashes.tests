import random
import xxh

test "a name of any length gets its XXH64, whatever was in its lane" (seed: u64) {
  var rng = random.new(seed), hashes = NameHashes()
  log = rng.bytes(400)
  for count in [160, rng.below(160)] {
    var sizes = List.filled_by(count, size => size)
    rng.shuffle(edit sizes)
    for lane, size in sizes { hashes.set(log, lane, log[lane..], lane, size) }
    hashes.finish(log, count)
    for lane, size in sizes {
      expect hashes.hashes[lane] == if size == 0 { 0 } else { xxh.xxh64(log[lane..lane + size]) }
    }
  }
}
