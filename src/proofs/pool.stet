part of pool

// Which list a slot is in. Each list is in order of falling rank.
spec data Link { list: Int, rank: Int }

const free_list = 0

spec fn unlinked() -> Link { Link { list: -1, rank: 0 } }

// The buckets' lists are numbered from the count of buckets, so that a larger table's are all new.
spec fn list_for(name: [u8], key: HashKey, bucket_count: Int) -> Int {
  if 0 < bucket_count <= 1 << 48 {
    bucket_count + bucket_with(hash_of(name, key), bucket_count)
  } else {
    -1
  }
}

// Whether following `next` from `first` visits each slot of a list, and no other.
spec fn is_list(slots: [Slot], list: Int, first: SlotId?) -> Bool {
  (if first is some(id) { id < slots.size and slots[id].link.list == list })
    and every id, slot in slots {
      if slot.link.list == list {
        slot.link.rank >= 0
          and first is some(head)
          and slot.link.rank <= slots[head].link.rank
          and (if slot.next is some(next) {
            next < slots.size
              and slots[next].link.list == list
              and slots[next].link.rank < slot.link.rank
          })
          and every other, later in slots {
            if other != id and later.link.list == list and later.link.rank <= slot.link.rank {
              slot.next is some(next) and later.link.rank <= slots[next].link.rank
            }
          }
      }
    }
}

spec fn has_buckets(slots: [Slot], buckets: [SlotId?]) -> Bool {
  buckets.size > 0
    and every bucket, first in buckets { is_list(slots, buckets.size + bucket, first) }
}

// Whether the slots have the same sources and last uses.
spec fn are_same_loans(slots: [Slot], before: [Slot]) -> Bool {
  slots.size == before.size and every id, slot in slots {
    slot.source.name() == before[id].source.name() and slot.last_used == before[id].last_used
  }
}

spec fn only_moved(slots: [Slot], before: [Slot], id: Int, list: Int) -> Bool {
  0 <= id < slots.size
    and are_same_loans(slots, before)
    and slots[id].link.list == list
    and slots == before.with_item_at(id, slots[id])
}

// Whether a slot has the same links in both, or is in `list` in neither.
spec fn is_alike_in(list: Int, before: [Slot], after: [Slot], id: Int) -> Bool {
  require 0 <= id < after.size

  if id >= before.size { return after[id].link.list != list }
  (before[id].link.list != list and after[id].link.list != list)
    or (before[id].link == after[id].link and before[id].next == after[id].next)
}

proof fn list_is_kept(before: [Slot], after: [Slot], list: Int, first: SlotId?) {
  require is_list(before, list, first), before.size <= after.size
  require every id in 0..after.size { is_alike_in(list, before, after, id) }
  claim is_list(after, list, first)
}

proof fn buckets_are_kept(before: [Slot], after: [Slot], buckets: [SlotId?]) {
  require has_buckets(before, buckets), before.size <= after.size
  require every id, slot in after {
    (slot.link.list <= free_list and (id >= before.size or before[id].link.list <= free_list))
      or (id < before.size and before[id].link == slot.link and before[id].next == slot.next)
  }

  claim has_buckets(after, buckets)
}

proof fn head_is_removed(before: [Slot], after: [Slot], list: Int, id: SlotId) {
  require is_list(before, list, id), after.size == before.size
  require after == before.with_item_at(id, after[id]), after[id].link.list != list
  claim is_list(after, list, before[id].next)
}

spec fn names_in(slots: [Slot]) -> [List<u8>] {
  claim result.size == slots.count(slot => slot.last_used > 0)
  claim every slot in slots {
    if slot.last_used > 0 { result.has(slot.source.name()) }
  }

  claim every name in result {
    any slot in slots { slot.last_used > 0 and slot.source.name() == name }
  }

  last = slots.last() else return []
  before = names_in(slots[..slots.size - 1])
  if last.last_used > 0 { before + [last.source.name()] } else { before }
}

pub proof fn lent_names_are_distinct(pool: Pool) {
  spec names = pool.lent_names()
  claim names.size == pool.lent_count and names.all_distinct(name => name)
  claim every name in names { pool.has(name) }
  claim every id in 0..pool.slot_count() {
    if pool.is_lent(id) { names.has(pool.name(id)) }
  }

  first_names_are_distinct(pool, pool.slots.size)
}

proof fn first_names_are_distinct(pool: Pool, count: Int) {
  require 0 <= count <= pool.slots.size
  decreases count
  claim names_in(pool.slots[..count]).all_distinct(name => name)

  if count > 0 {
    first_names_are_distinct(pool, count - 1)
    prove if pool.is_lent(count - 1) {
      not names_in(pool.slots[..count - 1]).has(pool.name(count - 1))
    }
  }
}
