// Reassembles a stretch of the log without knowing what came before it, so that several can be read
// at once.
//
// Once a source has begun a trace in the part, what came before no longer matters to it, as long as
// the pool never fills. Its lines up to then are put aside, until the earlier parts have been read.

import ./excerpt { Place }
import ./pool { Capacity, Pool, SlotId }
import ./reassembler { Reassembler }
import ./scanner { Batch, Block }
import ./styles { Form }
import ./trace { Step }

// A line that may belong to a trace from an earlier part, or cut one short.
// It has a Step's fields, which pack better here than inside one.
type Deferred { name_hash: u64, line: Int, text: Place, source: SlotId, form: Form }

pub type Part {
  reassembler: Reassembler,
  sources: Pool,               // all that have written a line of a trace
  has_begun: List<Bool> = [],  // for each of those
  deferred: List<Deferred>,
  max_deferred: Size,
}

// The part has more sources than the pool has slots, or too many lines to put aside. It has to be
// read after the ones before it.
pub data TooTangled {}

pub fn Part.new(capacity: Capacity, max_deferred: Size) -> Part {
  // Each source may be partway through a trace of some dozens of lines.
  var deferred = List<Deferred>()
  deferred.reserve_exact(32 * pool.usual_capacity)
  Part { reassembler: Reassembler(capacity), sources: Pool(capacity), deferred, max_deferred }
}

pub fn Part.add_batch(edit self, block: Block, batch: Batch) {
  @reassembler.add_batch(block, batch, (source, step) => {
    id = @sources.find(source) else @sources.acquire(source, step.line) else fail TooTangled {}
    if id == @has_begun.size { @has_begun.push(false) }
    if @has_begun[id] { return true }

    if @deferred.size == @max_deferred { fail TooTangled {} }
    Step { form, name_hash, line, text } = step
    @deferred.push(Deferred { name_hash, line, text, source: id, form })
    @has_begun[id] = form.role == :begin
    @has_begun[id]
  })
}

// Most of a part's crashes were seen in an earlier one, so their examples are best left unquoted.
// But past this many, they take too much memory, and too long for the one core that joins parts.
const max_unquoted = 16_384

pub fn Part.limit_unquoted<E>(edit self, fetch: fn(Place) -> List<u8> fails E) fails E {
  if @reassembler.unquoted_count() > max_unquoted { @reassembler.quote_examples(fetch) }
}

// Whether the pool would have had a slot for every trace, if `earlier` had read on through the
// part.
pub fn Part.can_follow(self, earlier: Reassembler) -> Bool {
  var slots_needed = earlier.open_count()
  for id in 0..@has_begun.size {
    slots_needed += Int(@has_begun[id] and not earlier.is_open(@sources.source(u32(id))))
  }

  slots_needed <= @sources.capacity
}

// Leaves `earlier` as it would be if it had read on through the part, which has to be able to
// follow it.
pub fn Part.join<E>(take self, edit earlier: Reassembler, fetch: fn(Place) -> List<u8> fails E)
    fails E {
  for Deferred { name_hash, line, text, source, form } in @deferred {
    earlier.add_deferred(@sources.source(source), Step { form, name_hash, line, text })
  }

  earlier.append(take @reassembler, fetch)
}
