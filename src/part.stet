// Reassembles a stretch of the log without knowing what came before it, so that several can be read
// at once.
//
// Once a source has begun a trace in the part, what came before no longer matters to it, as long as
// the pool never fills. Its lines up to then are put aside, until the earlier parts have been read.
// A trace that begins outside the window only stops an earlier one, which keeps its slot.

part proofs/part

must only panic explicitly

import ./backlog { Backlog }
import ./excerpt { Place }
import ./extras { Extras }
import ./pool { Pool }
import ./reassembler { Reassembler }
import ./scanner { Batch, Block }
import ./setup { Setup }

pub type Part<X: Extras> { reassembler: Reassembler<X>, backlog: Backlog }
  claim @reassembler.is_settled_in(@backlog)

pub spec fn Part.trace_count(self) -> Int { @reassembler.trace_count() }

pub fn Part.new(setup: Setup, max_deferred: Size) -> Part<X> {
  claim result.trace_count() == 0

  Part { reassembler: Reassembler(setup), backlog: Backlog(setup.capacity, max_deferred) }
}

pub fn Part.add_block(edit self, block: Block, edit batch: Batch) {
  claim if succeeds {
    @trace_count()
      == (old self).trace_count() + reassembler.traces_begun(block, @reassembler.window)
  }

  @reassembler.add_block_after(edit @backlog, block, edit batch)
}

// Most of a part's crashes were seen in an earlier one, so their examples are best left unquoted.
// But past this many, they take too much memory, and too long for the one core that joins parts.
const max_unquoted = 16_384

pub fn Part.limit_unquoted<X, E>(edit self, fetch: fn(Place) -> List<u8> fails E) fails E {
  claim @trace_count() == (old self).trace_count()

  if @reassembler.unquoted_count() > max_unquoted { @reassembler.quote_examples(fetch) }
}

// Whether the pool would have had a slot for every trace, if `earlier` had read on through the
// part.
pub fn Part.can_follow(self, earlier: Reassembler<X>) -> Bool {
  claim result == @has_room_after(earlier)

  var slots_needed = earlier.pool.lent_count
  for id in 0..@backlog.begun.size {
    invariant slots_needed == earlier.pool.lent_count + @newcomers(earlier.pool, id).size

    slots_needed += Int(
      @backlog.begun[id] == :inside and earlier.pool.find(@backlog.sources.source(u32(id))) is none
    )
  }

  slots_needed <= earlier.pool.capacity
}

pub spec fn Part.has_room_after(self, earlier: Reassembler<X>) -> Bool {
  earlier.pool.lent_count + @newcomers(earlier.pool, @backlog.begun.size).size
    <= earlier.pool.capacity
}

// Those of the first `count` sources that have begun a trace here, and have no slot in `earlier`.
spec fn Part.newcomers(self, earlier: Pool, count: Int) -> [List<u8>] {
  decreases count
  claim every id in 0..count {
    name = @backlog.sources.name(id)
    if @backlog.begun.get(id) == :inside and not earlier.has(name) { result.has(name) }
  }

  if count <= 0 { return [] }
  (before, name) = (@newcomers(earlier, count - 1), @backlog.sources.name(count - 1))
  if @backlog.begun.get(count - 1) == :inside and not earlier.has(name) {
    before + [name]
  } else {
    before
  }
}

// Leaves `earlier` as it would be if it had read on through the part.
pub fn Part.join<X, E>(
  take self,
  edit earlier: Reassembler<X>,
  fetch: fn(Place) -> List<u8> fails E,
) fails E {
  proved require @has_room_after(earlier)

  // No trace is lost or counted twice.
  claim if succeeds {
    earlier.trace_count() == (old earlier).trace_count() + (old self).trace_count()
  }

  for at, deferred in @backlog.deferred {
    invariant earlier.trace_count() == (old earlier).trace_count()
      and earlier.pool.is_within(old earlier.pool)
    invariant every line in @backlog.deferred[..at] {
      if line.form.role == :begin and line.is_inside {
        not earlier.pool.has(@backlog.sources.name(line.source))
      }
    }

    earlier.add_deferred(@backlog.sources.source(deferred.source), deferred.step())
  }

  proof open_traces_fit(self, old earlier.pool, earlier.pool)
  earlier.append(take @reassembler, fetch)
}
