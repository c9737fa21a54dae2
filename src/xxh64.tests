import random
import xxh

test "bytes of any length get the library's hash" (seed: u64) {
  var rng = random.new(seed)
  for size in 0..160 {
    bytes = rng.bytes(size)
    expect hash(bytes, seed) == xxh.xxh64(bytes, seed)
  }
}
