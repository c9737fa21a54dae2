// Up to a fixed number of slots, each lent to one source at a time. It finds a source's slot, and
// the slot that has gone longest without being used. A slot takes no memory until it's needed.

part proofs/pool

must only panic explicitly

import ./source { Front, HashKey, Saved, Source, hash_of }

const max_capacity = 1_000_000

pub type Capacity = Int where 1 <= it <= max_capacity
pub type SlotId = u32 where it < max_capacity

// A slot that's lent is in its hash bucket's list, and one that's free is in the free list. Both go
// through `next`. `last_used` is the number of a line, or 0 if the slot is free.
type Slot {
  source: Saved,
  next: SlotId? = none,
  last_used: Int = 0,
  link: ProofOnly<Link> = proof_only(unlinked()),
}

type Use { line: Int, id: SlotId }

pub type Pool {
  pub readonly capacity: Capacity,
  pub readonly lent_count: Size = 0,
  slots: List<Slot> = [],
  buckets: List<SlotId?> = List.filled(16, none),  // a power of two, and at least 4 for each slot
  key: HashKey,
  first_free: SlotId? = none,

  // The slots' last uses as they once were, oldest last. Keeping this up to date would slow every
  // line, and most pools never fill.
  past_uses: List<Use> = [],
}
  // No source has two slots.
  claim every id, slot in @slots {
    every other in 0..id {
      if slot.last_used > 0 and @slots[other].last_used > 0 {
        slot.source.name() != @slots[other].source.name()
      }
    }
  }
  claim @lent_count == @slots.count(slot => slot.last_used > 0) and @slots.size <= @capacity
  claim is_list(@slots, free_list, @first_free) and has_buckets(@slots, @buckets)
  claim every slot in @slots {
    slot.link.list
      == if slot.last_used > 0 {
        list_for(slot.source.name(), @key, @buckets.size)
      } else {
        free_list
      }
  }
  claim every use in @past_uses { use.id < @slots.size and use.line > 0 }

// A list that grows leaves its old memory behind, and room that's reserved costs nothing until it's
// used. So a pool starts with room for this many slots.
pub const usual_capacity = 1024

pub fn Pool.new(capacity: Capacity) -> Pool {
  claim result.capacity == capacity and result.slot_count() == 0

  var pool = Pool { capacity, key: HashKey.random() }
  pool.slots.reserve_exact(usual_capacity)
  pool
}

pub inline fn Pool.source(self, id: SlotId) -> Source {
  proved require id < @slot_count()
  claim result.name() == @name(id)

  @slots[id].source.source()
}

pub spec fn Pool.slot_count(self) -> Int { @slots.size }

// The source that a slot was last lent to.
pub spec fn Pool.name(self, id: Int) -> [u8] {
  if @slots.get(id) is some(slot) { slot.source.name() } else { [] }
}

// The line at which a slot was last used, which gives its place in the pool's order.
pub spec fn Pool.use(self, id: Int) -> Int {
  if @slots.get(id) is some(slot) { slot.last_used } else { 0 }
}

pub spec fn Pool.is_lent(self, id: Int) -> Bool { @use(id) > 0 }

pub spec fn Pool.has(self, name: [u8]) -> Bool {
  any id in 0..@slot_count() { @is_lent(id) and @name(id) == name }
}

pub spec fn Pool.lent_names(self) -> [List<u8>] { names_in(@slots) }

// Whether each slot that's lent was lent to the same source `before`.
pub spec fn Pool.is_within(self, before: Pool) -> Bool {
  @capacity == before.capacity and every id in 0..@slot_count() {
    if @is_lent(id) { before.is_lent(id) and @name(id) == before.name(id) }
  }
}

// The same, but for any that's lent to `newcomer`.
pub spec fn Pool.only_gained(self, before: Pool, newcomer: [u8]) -> Bool {
  every id in 0..@slot_count() {
    if @is_lent(id) {
      @name(id) == newcomer or (before.is_lent(id) and @name(id) == before.name(id))
    }
  }
}

// Whether no source has a slot in both.
pub spec fn Pool.is_apart_from(self, other: Pool) -> Bool {
  every id in 0..other.slot_count() {
    if other.is_lent(id) { not @has(other.name(id)) }
  }
}

// Whether every slot but `id` has the source and the last use that it had `before`.
pub spec fn Pool.only_changed(self, before: Pool, id: Int) -> Bool {
  @capacity == before.capacity
    and @slot_count() == max(before.slot_count(), id + 1)
    and every other in 0..@slot_count() {
      other == id or (@name(other) == before.name(other) and @use(other) == before.use(other))
    }
}

pub inline fn Pool.find(self, source: Source) -> SlotId? {
  claim if result is some(id) {
    @is_lent(id) and @name(id) == source.name()
  } else {
    not @has(source.name())
  }

  claim terminates

  spec list = list_for(source.name(), @key, @buckets.size)
  bucket = bucket_with(source.hash(@key), @buckets.size)
  prove is_list(@slots, list, @buckets[bucket])
  var id = try @buckets[bucket]
  while not @slots[id].source.matches(source) {
    invariant id < @slots.size and @slots[id].link.list == list
    invariant every slot in @slots {
      if slot.link.list == list and slot.link.rank > @slots[id].link.rank {
        slot.source.name() != source.name()
      }
    }

    decreases @slots[id].link.rank

    id = try @slots[id].next
  }

  id
}

// Usually returns the source's slot, if it has one.
pub inline fn Pool.guess(self, source: Front) -> SlotId {
  @buckets[bucket_with(source.hash(@key), @buckets.size)] else 0
}

pub inline fn Pool.prefetch(self, id: SlotId) { @slots.prefetch(id) }

// Checks a guess. It always returns false for a long name, which only `find` can look up.
pub inline fn Pool.is_surely_lent(self, id: SlotId, source: Front) -> Bool {
  claim if result {
    0 <= source.size <= source.bytes.size
      and @is_lent(id)
      and @name(id) == source.bytes[..source.size]
  }

  @slots.get(id) is some(slot) and slot.last_used > 0 and slot.source.matches_short(source)
}

// Lends a slot to a source that has none, which uses it at `line`. Returns none if the pool is
// full. New slots are numbered in order.
pub fn Pool.acquire(edit self, source: Source, line: Int) -> SlotId? {
  proved require line > 0, not @has(source.name())
  claim (result is none) == (old @lent_count == @capacity)
  claim if result is some(id) {
    id <= old @slot_count()
      and not (old self).is_lent(id)
      and @only_changed(old self, id)
      and @name(id) == source.name()
      and @use(id) == line
      and @lent_count == old @lent_count + 1
  } else {
    identical(self, old self)
  }

  proof count_range(@slots, slot => slot.last_used <= 0)
  prove (@first_free is none) == (@lent_count == @slots.size)
  if @first_free is none and @slots.size < @capacity { @add_slot() }
  id = try @first_free
  spec before = self
  @first_free = @slots[id].next
  @slots[id] = Slot { source: Saved.of(source), last_used: line }
  proof head_is_removed(before.slots, @slots, free_list, id)
  proof buckets_are_kept(before.slots, @slots, @buckets)
  spec unlinked_slots = @slots
  link(edit @slots, edit @buckets, @key, id)
  proof list_is_kept(unlinked_slots, @slots, free_list, @first_free)
  @lent_count += 1
  prove @slots == before.slots.with_item_at(id, @slots[id])
  id
}

pub fn Pool.release(edit self, id: SlotId) {
  proved require @is_lent(id)
  claim @only_changed(old self, id) and @name(id) == (old self).name(id) and not @is_lent(id)
  claim @lent_count == old @lent_count - 1
  claim terminates

  unlink(edit @slots, edit @buckets, @key, id)
  push(edit @slots, edit @first_free, proof_only(free_list), id)
  @slots[id].last_used = 0
  @lent_count -= 1
}

// Lines are numbered from 1, and have to come after any at which the pool was last found full.
pub inline fn Pool.mark_used(edit self, id: SlotId, line: Int) {
  proved require @is_lent(id), line > 0
  claim @only_changed(old self, id) and @name(id) == (old self).name(id) and @use(id) == line

  @slots[id].last_used = line
  proof buckets_are_kept(old @slots, @slots, @buckets)
  proof list_is_kept(old @slots, @slots, free_list, @first_free)
}

// Returns none if no slot is lent.
pub fn Pool.least_recently_used(edit self) -> SlotId? {
  claim @only_changed(old self, -1)
  claim if result is some(id) { @is_lent(id) } else { @lent_count == 0 }

  // A slot that has been used since the list was made is newer than all that haven't. So each item
  // of the list is dropped for a line of the log, and the sorts add up to little for each line.
  while @past_uses.last() is some(use) {
    if @slots[use.id].last_used == use.line { return use.id }
    _ = @past_uses.pop()
  }

  @past_uses = @in_order_of_use().map(id => Use { line: @last_used(id), id })
  @past_uses.reverse()
  (try @past_uses.last()).id
}

pub fn Pool.last_used(self, id: SlotId) -> Int {
  proved require id < @slot_count()
  claim result == @use(id)

  @slots[id].last_used
}

pub fn Pool.lent(self) -> List<SlotId> {
  claim @are_lent(result)
  claim every id in 0..@slot_count() {
    if @is_lent(id) {
      any lent in result { lent == id }
    }
  }

  var ids = List<SlotId>()
  for id, slot in @slots {
    invariant ids.size == @slots[..id].count(earlier => earlier.last_used > 0)
    invariant ids.all_distinct(lent => lent) and every lent in ids { lent < id and @is_lent(lent) }

    if slot.last_used > 0 { ids.push(u32(id)) }
  }

  ids
}

// The slots that are lent, starting with the one that has gone longest without being used.
pub fn Pool.in_order_of_use(self) -> List<SlotId> {
  claim @are_lent(result)

  var ids = @lent()
  ids.sort_by_int(id => @last_used(id))
  ids
}

// Whether these are all the slots that are lent, once each.
pub spec fn Pool.are_lent(self, ids: [SlotId]) -> Bool {
  ids.size == @lent_count and ids.all_distinct(id => id) and every id in ids { @is_lent(id) }
}

inline fn bucket_with(hash: u32, bucket_count: Size) -> Size {
  require bucket_count > 0
  claim result < bucket_count

  Int(hash) & (bucket_count - 1)
}

// Every other slot has to be lent.
fn Pool.add_slot(edit self) {
  proved require @first_free is none, @slots.size < @capacity
  claim @first_free == old @slots.size
    and not @is_lent(old @slots.size)
    and @only_changed(old self, old @slots.size)

  if 4 * @slots.size == @buckets.size { double_buckets(edit @slots, edit @buckets, @key) }
  @slots.push(Slot { source: Saved() })
  push(edit @slots, edit @first_free, proof_only(free_list), u32(@slots.size - 1))
}

fn double_buckets(edit slots: List<Slot>, edit buckets: List<SlotId?>, key: HashKey) {
  proved require buckets.size > 0, slots.size <= max_capacity
  proved require every slot in slots { slot.link.list < 2 * buckets.size }
  claim has_buckets(slots, buckets) and are_same_loans(slots, old slots)
  claim every slot in slots {
    slot.link.list == list_for(slot.source.name(), key, buckets.size)
  }

  buckets = List.filled(2 * buckets.size, none)
  for id in 0..slots.size {
    // The slots that are still to move are in the old buckets' lists, which have lower numbers.
    invariant every at in id..slots.size { slots[at].link.list < buckets.size }

    link(edit slots, edit buckets, key, u32(id))
  }
}

// Puts a slot in its source's bucket.
inline fn link(edit slots: List<Slot>, edit buckets: List<SlotId?>, key: HashKey, id: SlotId) {
  proved require has_buckets(slots, buckets), id < slots.size, slots[id].link.list < buckets.size
  claim has_buckets(slots, buckets) and buckets.size == old buckets.size
  claim only_moved(slots, old slots, id, list_for((old slots)[id].source.name(), key, buckets.size))

  bucket = bucket_with(slots[id].source.source().hash(key), buckets.size)
  push(edit slots, edit buckets[bucket], proof_only(buckets.size + bucket), id)
}

// Puts a slot at the front of the list that begins with `first`.
inline fn push(edit slots: List<Slot>, edit first: SlotId?, list: ProofOnly<Int>, id: SlotId) {
  proved require is_list(slots, list, first), id < slots.size, slots[id].link.list != list
  claim is_list(slots, list, first) and first == id and only_moved(slots, old slots, id, list)

  slots[id].link =
    proof_only(Link { list, rank: if first is some(head) { slots[head].link.rank + 1 } else { 0 } })
  slots[id].next = replace(edit first, id)
}

// Takes a slot out of its source's bucket.
inline fn unlink(edit slots: List<Slot>, edit buckets: List<SlotId?>, key: HashKey, id: SlotId) {
  proved require has_buckets(slots, buckets), id < slots.size
  proved require slots[id].link.list == list_for(slots[id].source.name(), key, buckets.size)
  claim has_buckets(slots, buckets)
    and buckets.size == old buckets.size
    and are_same_loans(slots, old slots)
  claim slots[id].link.list == unlinked().list
  claim every other, slot in slots {
    other == id
      or (slot.link == (old slots)[other].link
        and (slot.link.list >= buckets.size or slot.next == (old slots)[other].next))
  }

  claim terminates

  bucket = bucket_with(slots[id].source.source().hash(key), buckets.size)
  remove(edit slots, edit buckets[bucket], id)
}

// Takes a slot out of the list that begins with `first`.
inline fn remove(edit slots: List<Slot>, edit first: SlotId?, id: SlotId) {
  spec list = (old slots)[id].link.list
  proved require id < slots.size, list >= 0, is_list(slots, list, first)
  claim is_list(slots, list, first)
    and are_same_loans(slots, old slots)
    and slots[id].link.list == unlinked().list
  claim every other, slot in slots {
    other == id
      or (slot.link == (old slots)[other].link
        and (slot.link.list == list or slot.next == (old slots)[other].next))
  }

  claim never panics
  claim terminates

  var previous = first else panic("a slot that's lent is in its bucket")
  if previous == id {
    first = slots[id].next
  } else {
    while slots[previous].next is some(other) and other != id {
      invariant previous < slots.size
        and slots[previous].link.list == list
        and slots[previous].link.rank > slots[id].link.rank
      decreases slots[previous].link.rank

      previous = other
    }

    slots[previous].next = slots[id].next
  }

  slots[id].link = proof_only(unlinked())
}
