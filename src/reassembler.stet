// Hands each line of the log to its source's recognizer, and collects the traces that come out.

import ./groups { Ending, Group, Groups }
import ./log_line { Line }
import ./pool { Capacity, Pool, SlotId }
import ./styles { Token }
import ./trace { State, Trace, next_action }

pub data LineCounts {
  all: Int = 0,
  untagged: Int = 0,  // named no source
  stray: Int = 0,     // had the form of a trace's line, but belonged to no open trace
}

pub data Findings { groups: List<Group>, lines: LineCounts }

// A source is active, and has a slot, only while it's in the middle of a trace.
pub type Reassembler {
  pool: Pool,
  traces: List<Trace>,  // one for each slot
  groups: Groups = Groups(),
  lines: LineCounts = LineCounts {},
}
  // Lines from different sources never end up in one trace.
  claim every id, trace in @traces {
    every writer in trace.writers { @pool.sources().get(id) == writer }
  }

pub fn Reassembler.new(capacity: Capacity) -> Reassembler {
  Reassembler { pool: Pool(capacity), traces: List.filled(capacity, Trace()) }
}

pub fn Reassembler.add_line(edit self, raw: [u8]) {
  // A trace is counted as whole on a closing line, and as incomplete on any other.
  claim before Groups.record(_, _, _, ending) { (ending == :whole) == is_closing_line(raw) }

  @lines.all += 1
  line = log_line.parse(raw) else {
    @lines.untagged += 1
    return
  }

  token = styles.tokenize(line.text) else return
  slot = @pool.find(line.source)
  state: State = if slot is some(id) { @traces[id].state_for(token.form.style) } else { :idle }
  match (next_action(state, token.form.role), slot) {
    (:skip, _) => @lines.stray += 1
    (:start, _) => @start(line, token)
    (:restart, some(id)) => {
      @close(id, :next_trace)
      @start(line, token)
    }
    (:extend, some(id)) => {
      @traces[id].add(line, token)
      @pool.mark_used(id)
    }
    (:finish, some(id)) => {
      @traces[id].add(line, token)
      @close(id, :whole)
    }
    (_, none) => panic("an idle source can only start a trace")
  }
}

spec fn is_closing_line(raw: [u8]) -> Bool {
  log_line.parse(raw) is some(line)
    and styles.tokenize(line.text) is some(token)
    and token.form.role == :end
}

pub fn Reassembler.finish(take self) -> Findings {
  claim before Groups.record(_, _, _, ending) { ending == :end_of_log }

  while @pool.least_recently_used() is some(id) { @close(id, :end_of_log) }
  Findings { lines: @lines, groups: (take @groups).ranked() }
}

fn Reassembler.start(edit self, line: Line, token: Token) {
  // No trace loses its slot without being marked as cut short by the pool's limit.
  claim before Pool.release(_, _) { Groups.record(ending: :pool_limit) returned _ }

  id = @pool.acquire(line.source) else {
    @close(@pool.least_recently_used() else panic("a full pool has lent a slot"), :pool_limit)
    @pool.acquire(line.source) else panic("a slot was just released")
  }

  @traces[id].reset(token.form.style, first_line: @lines.all, time: line.time)
  @traces[id].add(line, token)
}

fn Reassembler.close(edit self, id: SlotId, ending: Ending) {
  claim @pool.sources() == old @pool.sources() and identical(@traces, old @traces)

  @groups.record(@traces[id], @pool.source(id), ending)
  @pool.release(id)
}
