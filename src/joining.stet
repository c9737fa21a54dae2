// Adds the next part of the log, which another reassembler has read, to what came before it.

part of reassembler

// Takes a line that the next part of the log couldn't place, before that part is appended. If it
// starts a trace, the part already has that.
pub fn Reassembler.add_deferred(edit self, source: Source, deferred: Step) {
  proved require source.name() == deferred.source()
  claim @trace_count() == (old self).trace_count() and @pool.is_within(old @pool)
  claim if deferred.starts_trace() { not @pool.has(source.name()) }
  claim before Groups.record(_, _, _, ending, _) {
    (ending == :whole) == (deferred.form.role == :end)
  }

  @add(source, @pool.find(source), deferred.renumbered(@lines.all))
}

// Takes over all that was found in the next part of the log.
pub fn Reassembler.append<X, E>(
  edit self,
  take next: Reassembler<X>,
  fetch: fn(Place) -> List<u8> fails E,
) fails E {
  spec later = old next
  proved require @pool.is_apart_from(next.pool),
    @pool.lent_count + next.pool.lent_count <= @pool.capacity

  // The counts add up.
  claim if succeeds {
    @ledger.groups.is_sum_of(old @ledger.groups, later.ledger.groups)
      and @pool.lent_count == old @pool.lent_count + later.pool.lent_count
  }

  claim if succeeds {
    @lines.all == old @lines.all + later.lines.all
      and @lines.untagged == old @lines.untagged + later.lines.untagged
      and @lines.stray == old @lines.stray + later.lines.stray
      and @lines.outside == old @lines.outside + later.lines.outside
  }

  // Each open trace keeps its source, its lines and its place in the pool's order.
  claim every id in 0..old @traces.size {
    if (old @pool).is_lent(id) { @holds(id, old self, id, 0) }
  }

  claim every theirs in 0..later.traces.size {
    if later.pool.is_lent(theirs) {
      any id in 0..@traces.size { @holds(id, later, theirs, old @lines.all) }
    }
  }

  open = next.pool.lent()
  for at, theirs in open {
    invariant @traces.size == @pool.slot_count() and every id, trace in @traces {
      if @pool.is_lent(id) { trace.is_open_for(@pool.name(id)) }
    }

    invariant every id in 0..old @traces.size {
      if (old @pool).is_lent(id) { @holds(id, old self, id, 0) }
    }

    invariant every done in 0..at {
      any id in 0..@traces.size { @holds(id, later, open[done], @lines.all) }
    }

    invariant every left in at..open.size { not @pool.has(later.pool.name(open[left])) }

    _ = @adopt(next, theirs)
  }

  @ledger.append(take next.ledger, @lines.all, fetch)
  @lines.all += next.lines.all
  @lines.untagged += next.lines.untagged
  @lines.stray += next.lines.stray
  @lines.outside += next.lines.outside
}

// Takes over one of the next part's open traces.
fn Reassembler.adopt(edit self, next: Reassembler<X>, theirs: SlotId) -> SlotId {
  proved require next.pool.is_lent(theirs), not @pool.has(next.pool.name(theirs))

  // So the pool has room.
  proved require @pool.lent_count < @pool.capacity
  claim Pool.acquire never returned none
  claim @holds(result, next, theirs, @lines.all) and @pool.lent_count == old @pool.lent_count + 1
  claim @pool.only_changed(old @pool, result) and not (old @pool).is_lent(result)
  claim every id, trace in old @traces { id == result or identical(@traces[id], trace) }

  last_used = @lines.all + next.pool.last_used(theirs)
  id = @pool.acquire(next.pool.source(theirs), last_used) else panic("the pool has room")
  if id == @traces.size { @traces.push(Trace()) }
  @traces[id] = next.traces[theirs]
  @traces[id].renumber(@lines.all)
  id
}

// Whether a slot has the open trace that `other` has in `theirs`, `shift` lines further on.
pub spec fn Reassembler.holds(
  self,
  id: Int,
  other: Reassembler<X>,
  theirs: Int,
  shift: Int,
) -> Bool {
  @traces.get(id) is some(trace)
    and other.traces.get(theirs) is some(original)
    and @pool.name(id) == other.pool.name(theirs)
    and @pool.use(id) == other.pool.use(theirs) + shift
    and trace.first_line == original.first_line + shift
    and trace.style == original.style
    and trace.is_stopped() == original.is_stopped()
    and trace.lines() == original.lines()
}
