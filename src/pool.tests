import random
import ./source { padded }

type SmallCapacity = Int where 1 <= it <= 10

// A small pool has few buckets, so among a dozen names some always share one.
test "a pool agrees with a plain list in order of use" (capacity: SmallCapacity, seed: u64) {
  var pool = Pool(capacity), model = List<(Text, SlotId)>(), rng = random.new(seed)
  for line in 1..=200 {
    text = "s{rng.below(12)}"
    bytes = padded(text)
    source = Source { padded: bytes, size: text.size }
    if model.find_where(((name, _)) => name == text) is some(at) {
      (_, id) = model.remove(at)
      expect pool.find(source) == id and pool.source(id).name() == text.bytes
      if rng.below(2) == 0 {
        pool.release(id)
      } else {
        pool.mark_used(id, line)
        model.push((text, id))
      }
    } else {
      expect pool.find(source) is none
      acquired = pool.acquire(source, line)
      expect (acquired is none) == (model.size == capacity)
      if acquired is some(id) {
        expect id < capacity and model.all(((_, other)) => other != id)
        model.push((text, id))
      }
    }

    expect pool.lent_count == model.size
    expect pool.in_order_of_use() == model.map(((_, id)) => id)
    expect pool.least_recently_used() == model.first().map(((_, id)) => id)
  }
}

test "sources that share a bucket get slots of their own" {
  var pool = Pool(3)
  texts = List.filled_by(1000, n => padded("s{n}"))
  names = texts
    .map(text => Source { padded: text, size: 4 })
    .filter(name => bucket_with(name.hash(pool.key), 16) == 0)
  ids = names[..3].map(name => pool.acquire(name, 1) else panic("the pool has room"))
  released = each(0..3)
  pool.release(ids[released])
  for n in 0..3 {
    expect pool.find(names[n]) == if n == released { none } else { ids[n] }
  }
}

fn Pool.bucket_of(edit self, name: [u8]) -> Int {
  bytes = padded(name)
  id = @acquire(Source { padded: bytes, size: name.size }, 1) else panic("the pool has room")
  bucket = @buckets.find(id) else panic("a slot that's lent is in its bucket")
  @release(id)
  bucket
}

// Whoever writes a log can try names on a pool of their own first.
test "names that share a bucket in one pool are spread out in another" (seed: u64) {
  var tried = Pool(1), attacked = Pool(1), rng = random.new(seed)
  size = 4 + rng.below(60)
  names = List.filled_by(1000, _ => rng.bytes(size)).filter(name => tried.bucket_of(name) == 0)
  buckets = Set.of(names.map(name => attacked.bucket_of(name)))
  expect 2 * buckets.size > attacked.buckets.size
}
