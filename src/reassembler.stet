// Hands each line of the log to its source's recognizer, and collects the traces that come out.

import ./excerpt { Place }
import ./groups { Ending, Group, Groups }
import ./pool { Capacity, Pool, SlotId }
import ./scanner { Batch, Block }
import ./source { Source }
import ./trace { State, Step, Trace, next_action }

pub data LineCounts {
  all: Int = 0,
  untagged: Int = 0,  // named no source
  stray: Int = 0,     // had the form of a trace's line, but belonged to no open trace
}

pub data Findings { groups: List<Group>, lines: LineCounts }

// A source is active, and has a slot, only while it's in the middle of a trace.
pub type Reassembler {
  pool: Pool,
  traces: List<Trace> = [],  // one for each slot
  groups: Groups = Groups(),
  pub readonly lines: LineCounts = LineCounts {},
}
  // Lines from different sources never end up in one trace.
  claim every id, trace in @traces {
    every writer in trace.writers { @pool.sources().get(id) == writer }
  }

pub fn Reassembler.new(capacity: Capacity) -> Reassembler { Reassembler { pool: Pool(capacity) } }

pub fn Reassembler.slot_count(self) -> Size { @traces.size }

pub simd fn Reassembler.add_batch(edit self, block: Block, batch: Batch) {
  for entry in batch.entries() {
    step = Step {
      form: entry.form else continue,
      name_hash: entry.name_hash,
      line: @lines.all + entry.line + 1,
      text: Place(entry.text_start, entry.end - entry.text_start),
    }

    source = Source {
      padded: block.bytes[entry.source_start..],
      size: entry.source_end - entry.source_start,
    }

    slot = @pool.find(source)

    // This is what `add` would do with nearly every line.
    if slot is some(id) and step.form.role == :call and step.form.style == @traces[id].style {
      @traces[id].add_call(source.name(), step)
      @pool.mark_used(id, step.line)
      continue
    }

    time = block.bytes[entry.start..entry.source_start - 1].trim_start()
    @add(source, slot, step, Place(entry.source_start - 1 - time.size, time.trim_end().size))
  }

  @lines.all += batch.line_count
  @lines.untagged += batch.untagged
}

fn Reassembler.add(edit self, source: Source, slot: SlotId?, step: Step, time: Place) {
  // A trace is counted as whole on a closing line, and as incomplete on any other.
  claim before Groups.record(_, _, _, ending) { (ending == :whole) == (step.form.role == :end) }

  state: State = if slot is some(id) { @traces[id].state_for(step.form.style) } else { :idle }
  match (next_action(state, step.form.role), slot) {
    (:skip, _) => @lines.stray += 1
    (:start, _) => @start(source, step, time)
    (:restart, some(id)) => {
      @close(id, :next_trace)
      @start(source, step, time)
    }
    (:extend, some(id)) => {
      @traces[id].add(source.name(), step)
      @pool.mark_used(id, step.line)
    }
    (:finish, some(id)) => {
      @traces[id].add(source.name(), step)
      @close(id, :whole)
    }
    (_, none) => panic("an idle source can only start a trace")
  }
}

// Gives each new group its example. `fetch` gets the bytes at a place.
pub fn Reassembler.quote_examples<E>(edit self, fetch: fn(Place) -> List<u8> fails E) fails E {
  @groups.quote_examples(fetch)
}

// Replaces each place that an open trace has noted with the one that `move` returns for it.
pub fn Reassembler.move_places(edit self, move: fn(Place) -> Place) {
  for id in @pool.in_order_of_use() { @traces[id].move_places(move) }
}

pub fn Reassembler.finish<E>(take self, fetch: fn(Place) -> List<u8> fails E) -> Findings fails E {
  claim before Groups.record(_, _, _, ending) { ending == :end_of_log }

  for id in @pool.in_order_of_use() {
    @close(id, :end_of_log)
    @groups.quote_examples(fetch)
  }

  Findings { lines: @lines, groups: (take @groups).ranked() }
}

fn Reassembler.start(edit self, source: Source, first: Step, time: Place) {
  // No trace loses its slot without being marked as cut short by the pool's limit.
  claim before Pool.release(_, _) { Groups.record(ending: :pool_limit) returned _ }

  id = @pool.acquire(source, first.line) else {
    @close(@pool.least_recently_used() else panic("a full pool has lent a slot"), :pool_limit)
    @pool.acquire(source, first.line) else panic("a slot was just released")
  }

  if id == @traces.size { @traces.push(Trace()) }
  @traces[id].reset(source.name(), first, time)
}

fn Reassembler.close(edit self, id: SlotId, ending: Ending) {
  claim @pool.sources() == old @pool.sources() and identical(@traces, old @traces)

  @groups.record(@traces[id], @pool.source(id).name(), ending)
  @pool.release(id)
}
