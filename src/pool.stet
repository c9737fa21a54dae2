// Up to a fixed number of slots, each lent to one source at a time. It finds a source's slot, and
// the slot that has gone longest without being used. A slot takes no memory until it's needed.

import ./source { Front, Saved, Source }

const max_capacity = 1_000_000

pub type Capacity = Int where 1 <= it <= max_capacity
pub type SlotId = u32 where it < max_capacity

// A slot that's lent is in its hash bucket's list, and one that's free is in the free list. Both go
// through `next`. `last_used` is the number of a line, or 0 if the slot is free.
type Slot { source: Saved, next: SlotId? = none, last_used: Int = 0 }

type Use { line: Int, id: SlotId }

pub type Pool {
  pub readonly capacity: Capacity,
  pub readonly lent_count: Size = 0,
  slots: List<Slot> = [],
  buckets: List<SlotId?> = List.filled(16, none),  // a power of two, and at least 4 for each slot
  first_free: SlotId? = none,

  // The slots' last uses as they once were, oldest last. Keeping this up to date would slow every
  // line, and most pools never fill.
  past_uses: List<Use> = [],
}

// A list that grows leaves its old memory behind, and room that's reserved costs nothing until it's
// used. So a pool starts with room for this many slots.
pub const usual_capacity = 1024

pub fn Pool.new(capacity: Capacity) -> Pool {
  var pool = Pool { capacity }
  pool.slots.reserve_exact(usual_capacity)
  pool
}

pub inline fn Pool.source(self, id: SlotId) -> Source {
  claim @sources().get(id) == result.name()

  @slots[id].source.source()
}

// The source that each slot was last lent to.
pub spec fn Pool.sources(self) -> [List<u8>] { @slots.map(slot => slot.source.name()) }

pub inline fn Pool.find(self, source: Source) -> SlotId? {
  claim if result is some(id) { @sources().get(id) == source.name() }

  var id = try @buckets[@bucket_of(source)]
  while not @slots[id].source.matches(source) { id = try @slots[id].next }
  id
}

// Usually returns the source's slot, if it has one.
pub inline fn Pool.guess(self, source: Front) -> SlotId {
  @buckets[@bucket_with(source.hash())] else 0
}

pub inline fn Pool.prefetch(self, id: SlotId) { @slots.prefetch(id) }

// Checks a guess. It always returns false for a long name, which only `find` can look up.
pub inline fn Pool.is_surely_lent(self, id: SlotId, source: Front) -> Bool {
  claim if result {
    0 <= source.size <= source.bytes.size and @sources().get(id) == source.bytes[..source.size]
  }

  @slots.get(id) is some(slot) and slot.last_used > 0 and slot.source.matches_short(source)
}

// Lends a slot to a source that has none, which uses it at `line`. Returns none if the pool is
// full. New slots are numbered in order.
pub fn Pool.acquire(edit self, source: Source, line: Int) -> SlotId? {
  claim if result is none { @sources() == old @sources() }
  claim if result is some(id) {
    @sources().get(id) == source.name() and every other in 0..(old @sources()).size {
      other == id or @sources().get(other) == (old @sources()).get(other)
    }
  }

  if @first_free is none and @slots.size < @capacity { @add_slot() }
  id = try @first_free
  @first_free = @slots[id].next
  @slots[id] = Slot { source: Saved.of(source), last_used: line }
  @link(id)
  @lent_count += 1
  id
}

pub fn Pool.release(edit self, id: SlotId) {
  claim @sources() == old @sources()

  next = replace(edit @slots[id].next, @first_free)
  @first_free = id
  @slots[id].last_used = 0
  @lent_count -= 1

  bucket = @bucket_of(@source(id))
  var previous = @buckets[bucket] else panic("a slot that's lent is in its bucket")
  if previous == id {
    @buckets[bucket] = next
    return
  }

  while @slots[previous].next is some(other) and other != id { previous = other }
  @slots[previous].next = next
}

// Lines are numbered from 1, and have to come after any at which the pool was last found full.
pub inline fn Pool.mark_used(edit self, id: SlotId, line: Int) {
  claim @sources() == old @sources()

  @slots[id].last_used = line
}

// Returns none if no slot is lent.
pub fn Pool.least_recently_used(edit self) -> SlotId? {
  claim @sources() == old @sources()

  // A slot that has been used since the list was made is newer than all that haven't. So each item
  // of the list is dropped for a line of the log, and the sorts add up to little for each line.
  while @past_uses.last() is some(use) {
    if @slots[use.id].last_used == use.line { return use.id }
    _ = @past_uses.pop()
  }

  @past_uses = @uses()
  @past_uses.reverse()
  (try @past_uses.last()).id
}

pub fn Pool.last_used(self, id: SlotId) -> Int { @slots[id].last_used }

pub fn Pool.lent(self) -> List<SlotId> {
  var ids = List<SlotId>()
  for id, slot in @slots {
    if slot.last_used > 0 { ids.push(u32(id)) }
  }

  ids
}

// The slots that are lent, starting with the one that has gone longest without being used.
pub fn Pool.in_order_of_use(self) -> List<SlotId> { @uses().map(use => use.id) }

fn Pool.uses(self) -> List<Use> {
  var uses = @lent().map(id => Use { line: @last_used(id), id })
  uses.sort_by_int(use => use.line)
  uses
}

inline fn Pool.bucket_of(self, source: Source) -> Size { @bucket_with(source.hash()) }

inline fn Pool.bucket_with(self, hash: u32) -> Size { Int(hash) & (@buckets.size - 1) }

inline fn Pool.link(edit self, id: SlotId) {
  bucket = @bucket_of(@source(id))
  @slots[id].next = replace(edit @buckets[bucket], id)
}

// Every other slot has to be lent.
fn Pool.add_slot(edit self) {
  if 4 * @slots.size == @buckets.size {
    @buckets = List.filled(2 * @buckets.size, none)
    for id in 0..@slots.size { @link(u32(id)) }
  }

  @first_free = u32(@slots.size)
  @slots.push(Slot { source: Saved() })
}
