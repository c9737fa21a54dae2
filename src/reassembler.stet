// Hands each line of the log to its source's recognizer, and collects the traces that come out.

import ./groups { Ending, Group, Groups }
import ./log_line { Line }
import ./pool { Capacity, Pool, SlotId }
import ./scanner { Batch }
import ./styles { Form }
import ./trace { State, Trace, next_action }

pub data LineCounts {
  all: Int = 0,
  untagged: Int = 0,  // named no source
  stray: Int = 0,     // had the form of a trace's line, but belonged to no open trace
}

pub data Findings { groups: List<Group>, lines: LineCounts }

// A source is active, and has a slot, only while it's in the middle of a trace.
pub type Reassembler {
  pool: Pool,
  traces: List<Trace>,  // one for each slot
  groups: Groups = Groups(),
  lines: LineCounts = LineCounts {},
}
  // Lines from different sources never end up in one trace.
  claim every id, trace in @traces {
    every writer in trace.writers { @pool.sources().get(id) == writer }
  }

pub fn Reassembler.new(capacity: Capacity) -> Reassembler {
  Reassembler { pool: Pool(capacity), traces: List.filled(capacity, Trace()) }
}

pub fn Reassembler.add_batch(edit self, bytes: [u8], batch: Batch) {
  for entry in batch.entries() {
    form = entry.form else continue
    line = Line {
      time: bytes[entry.start..entry.source_start - 1],
      source: bytes[entry.source_start..entry.source_end],
      text: bytes[entry.text_start..entry.end],
    }

    @add(line, @lines.all + entry.line + 1, form, entry.name_hash)
  }

  @lines.all += batch.line_count
  @lines.untagged += batch.untagged
}

fn Reassembler.add(edit self, line: Line, number: Int, form: Form, name_hash: u64) {
  // A trace is counted as whole on a closing line, and as incomplete on any other.
  claim before Groups.record(_, _, _, ending) { (ending == :whole) == (form.role == :end) }

  slot = @pool.find(line.source)
  state: State = if slot is some(id) { @traces[id].state_for(form.style) } else { :idle }
  match (next_action(state, form.role), slot) {
    (:skip, _) => @lines.stray += 1
    (:start, _) => @start(line, number, form, name_hash)
    (:restart, some(id)) => {
      @close(id, :next_trace)
      @start(line, number, form, name_hash)
    }
    (:extend, some(id)) => {
      @traces[id].add(line, form, name_hash)
      @pool.mark_used(id)
    }
    (:finish, some(id)) => {
      @traces[id].add(line, form, name_hash)
      @close(id, :whole)
    }
    (_, none) => panic("an idle source can only start a trace")
  }
}

pub fn Reassembler.finish(take self) -> Findings {
  claim before Groups.record(_, _, _, ending) { ending == :end_of_log }

  while @pool.least_recently_used() is some(id) { @close(id, :end_of_log) }
  Findings { lines: @lines, groups: (take @groups).ranked() }
}

fn Reassembler.start(edit self, line: Line, number: Int, form: Form, name_hash: u64) {
  // No trace loses its slot without being marked as cut short by the pool's limit.
  claim before Pool.release(_, _) { Groups.record(ending: :pool_limit) returned _ }

  id = @pool.acquire(line.source) else {
    @close(@pool.least_recently_used() else panic("a full pool has lent a slot"), :pool_limit)
    @pool.acquire(line.source) else panic("a slot was just released")
  }

  @traces[id].reset(form.style, first_line: number, time: line.time)
  @traces[id].add(line, form, name_hash)
}

fn Reassembler.close(edit self, id: SlotId, ending: Ending) {
  claim @pool.sources() == old @pool.sources() and identical(@traces, old @traces)

  @groups.record(@traces[id], @pool.source(id), ending)
  @pool.release(id)
}
