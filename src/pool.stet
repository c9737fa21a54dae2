// A fixed number of slots, each lent to one source at a time. It finds a source's slot, and the
// slot that has gone longest without being used, in constant time.

import xxh

pub type Capacity = Int where 1 <= it <= 1_000_000
pub type SlotId = u32

// A slot that's lent is in two lists: its hash bucket's, and the ring of slots in order of use. One
// that's free is in the free list, which also goes through `next`.
type Slot { source: List<u8> = [], bucket: u32 = 0, next: SlotId?, older: SlotId, newer: SlotId }

pub type Pool {
  slots: List<Slot>,  // The last is never lent. It joins the newest end of the ring to the oldest.
  buckets: List<SlotId?>,
  first_free: SlotId?,
}

pub fn Pool.new(capacity: Capacity) -> Pool {
  Pool {
    slots: List.filled_by(capacity + 1, id => Slot {
      next: if id + 1 < capacity { u32(id + 1) } else { none },
      older: u32(id),
      newer: u32(id),
    }),
    // This is a power of two, and at least twice the capacity.
    buckets: List.filled(2 << capacity.bit_width(), none),
    first_free: 0,
  }
}

pub fn Pool.source(self, id: SlotId) -> [u8] { @slots[id].source }

// The source that each slot was last lent to.
pub spec fn Pool.sources(self) -> [List<u8>] { @slots.map(slot => slot.source) }

pub fn Pool.find(self, source: [u8]) -> SlotId? {
  claim if result is some(id) { @sources().get(id) == source }

  var id = try @buckets[@bucket_of(source)]
  while @slots[id].source != source { id = try @slots[id].next }
  id
}

// Lends a slot to a source that has none. Returns none if the pool is full.
pub fn Pool.acquire(edit self, source: [u8]) -> SlotId? {
  claim if result is none { @sources() == old @sources() }
  claim if result is some(id) {
    @sources().get(id) == source and every other in 0..(old @sources()).size {
      other == id or @sources().get(other) == (old @sources()).get(other)
    }
  }

  id = try @first_free
  bucket = @bucket_of(source)
  edit slot = @slots[id]
  @first_free = slot.next
  slot.source.clear()
  slot.source.extend(source)
  slot.bucket = bucket
  slot.next = replace(edit @buckets[bucket], id)
  @link_as_newest(id)
  id
}

pub fn Pool.release(edit self, id: SlotId) {
  claim @sources() == old @sources()

  @unlink(id)
  next = replace(edit @slots[id].next, @first_free)
  @first_free = id

  bucket = @slots[id].bucket
  var previous = @buckets[bucket] else panic("a slot that's lent is in its bucket")
  if previous == id {
    @buckets[bucket] = next
    return
  }

  while @slots[previous].next is some(other) and other != id { previous = other }
  @slots[previous].next = next
}

pub fn Pool.mark_used(edit self, id: SlotId) {
  claim @sources() == old @sources()

  @unlink(id)
  @link_as_newest(id)
}

// Returns none if no slot is lent.
pub fn Pool.least_recently_used(self) -> SlotId? {
  oldest = @slots[@ring_end()].newer
  if oldest == @ring_end() { none } else { oldest }
}

// The slots that are lent, starting with the one that has gone longest without being used.
pub fn Pool.in_order_of_use(self) -> List<SlotId> {
  var ids = List<SlotId>(), id = @slots[@ring_end()].newer
  while id != @ring_end() {
    ids.push(id)
    id = @slots[id].newer
  }

  ids
}

fn Pool.ring_end(self) -> SlotId { u32(@slots.size - 1) }

fn Pool.bucket_of(self, source: [u8]) -> u32 { u32(xxh.xxh64(source) & u64(@buckets.size - 1)) }

fn Pool.link_as_newest(edit self, id: SlotId) {
  end = @ring_end()
  newest = replace(edit @slots[end].older, id)
  @slots[newest].newer = id
  @slots[id].older = newest
  @slots[id].newer = end
}

fn Pool.unlink(edit self, id: SlotId) {
  (older, newer) = (@slots[id].older, @slots[id].newer)
  @slots[older].newer = newer
  @slots[newer].older = older
}
