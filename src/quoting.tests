import random
import system { FakeDisk }

with Fs, Disk, FileInfo, FileControl = FakeDisk.new()

test "a place has the same bytes whether it's read alone or from a page" (seed: u64) {
  var rng = random.new(seed)
  log = rng.bytes(1 + rng.below(5 * page_size))
  Fs.files["log"] = log
  file = io.open("log")
  var quoter = Quoter { file, file_size: log.size, reads: single_reads - 10 }
  for _ in 0..100 {
    start = rng.below(log.size)
    place = Place(start, rng.below(log.size - start + 1))
    expect quoter.fetch(place) == log[start..][..place.size()]
  }
}

test "pages that share a slot aren't mixed up" {
  far = page_size * page_count
  Fs.files["log"] = concat(["near", List.filled(far - 4, u8(0)), "far."])
  file = io.open("log")
  var quoter = Quoter { file, file_size: far + 4, reads: single_reads }
  for _ in 0..2 {
    expect quoter.fetch(Place(0, 4)) == "near" and quoter.fetch(Place(far, 4)) == "far."
  }
}
