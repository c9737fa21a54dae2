// Hands each line of the log to its source's recognizer, and collects the traces that come out.

import ./excerpt { Place }
import ./groups { Ending, Group, Groups }
import ./name_hashes { lane_count }
import ./pool { Capacity, Pool, SlotId }
import ./scanner { Batch, Block }
import ./source { Front, Source }
import ./trace { State, Step, Trace, next_action }

pub data LineCounts {
  all: Int = 0,
  untagged: Int = 0,  // named no source
  stray: Int = 0,     // had the form of a trace's line, but belonged to no open trace
}

pub data Findings { groups: List<Group>, lines: LineCounts }

// A source is active, and has a slot, only while it's in the middle of a trace.
pub type Reassembler {
  pool: Pool,
  traces: List<Trace> = [],                         // one for each slot
  guesses: [SlotId; lane_count] = [0; lane_count],  // one for each entry of the latest batch
  groups: Groups = Groups(),
  pub readonly lines: LineCounts = LineCounts {},
}
  // Lines from different sources never end up in one trace.
  claim every id, trace in @traces {
    every writer in trace.writers { @pool.name(id) == writer }
  }

pub fn Reassembler.new(capacity: Capacity) -> Reassembler {
  var traces = List<Trace>()
  traces.reserve_exact(pool.usual_capacity)
  Reassembler { pool: Pool(capacity), traces }
}

pub fn Reassembler.slot_count(self) -> Size { @traces.size }

pub fn Reassembler.open_count(self) -> Size { @pool.lent_count }

pub fn Reassembler.is_open(self, source: Source) -> Bool { @pool.find(source) is not none }

pub fn Reassembler.unquoted_count(self) -> Size { @groups.unquoted_count() }

// `is_idle` is asked about each line whose source has no open trace here. If the source may have
// one in an earlier part of the log, it can return false to have the line left out.
pub fn Reassembler.add_batch<E>(
  edit self,
  block: Block,
  batch: Batch,
  is_idle: fn(Source, Step) -> Bool fails E,
) fails E {
  @guess_slots(block, batch)
  var next: Size = 0
  loop {
    entry = @add_calls(block, batch, next)
    if entry == batch.count { break }
    next = entry + 1

    (source, step) = (source_of(block, batch, entry), @step_of(block, batch, entry) else continue)
    slot = @pool.find(source)
    if slot is none and not is_idle(source, step) { continue }
    time = if step.form.role == :begin { time_of(block, batch, entry) } else { Place(0, 0) }
    @add(source, slot, step, time)
  }

  @lines.all += batch.line_count
  @lines.untagged += batch.untagged
}

// Looking up a whole batch first lets the processor wait for many slots' memory at once.
simd fn Reassembler.guess_slots(edit self, block: Block, batch: Batch) {
  for entry in 0..batch.count { @guesses[entry] = @pool.guess(front_of(block, batch, entry)) }

  for id in @guesses[..batch.count] {
    @pool.prefetch(id)
    if @traces.get(id) is some(trace) { trace.prefetch() }
  }
}

// Does what `add` would with the entries from `first` on, for as long as each is a call that
// extends the trace in its guessed slot. Returns the one that it stopped at.
simd fn Reassembler.add_calls(edit self, block: Block, batch: Batch, first: Size) -> Size {
  for entry in first..batch.count {
    step = @step_of(block, batch, entry) else return entry
    (id, source) = (@guesses[entry], front_of(block, batch, entry))
    if not @pool.is_surely_lent(id, source) or @traces[id].call_form != step.form { return entry }
    @traces[id].add_call(proof_only(source.bytes[..source.size].list()), step)
    @pool.mark_used(id, step.line)
  }

  batch.count
}

inline fn front_of(block: Block, batch: Batch, entry: Size) -> Front {
  Front.at(block.bytes, batch.source_starts[entry], batch.source_sizes[entry])
}

inline fn source_of(block: Block, batch: Batch, entry: Size) -> Source {
  Source { padded: block.bytes[batch.source_starts[entry]..], size: batch.source_sizes[entry] }
}

inline fn Reassembler.step_of(self, block: Block, batch: Batch, entry: Size) -> Step? {
  Step {
    form: try batch.forms[entry],
    name_hash: batch.names.hashes[entry],
    line: @lines.all + batch.numbers[entry],
    text: Place(block.offset + batch.text_starts[entry], batch.text_sizes[entry]),
  }
}

fn time_of(block: Block, batch: Batch, entry: Size) -> Place {
  end = batch.source_starts[entry] - 1
  time = block.bytes[batch.starts[entry]..end].trim_start()
  Place(block.offset + end - time.size, time.trim_end().size)
}

fn Reassembler.add(edit self, source: Source, slot: SlotId?, step: Step, time: Place) {
  proved require if slot is some(id) { @pool.name(id) == source.name() }

  // A trace is counted as whole on a closing line, and as incomplete on any other.
  claim before Groups.record(_, _, _, ending, _) { (ending == :whole) == (step.form.role == :end) }

  state: State = if slot is some(id) { @traces[id].state_for(step.form.style) } else { :idle }
  match (next_action(state, step.form.role), slot) {
    (:skip, _) => @lines.stray += 1
    (:start, _) => @start(source, step, time)
    (:restart, some(id)) => {
      @close(id, :next_trace, step.line)
      @start(source, step, time)
    }
    (:extend, some(id)) => {
      @traces[id].add(source.name(), step)
      @pool.mark_used(id, step.line)
    }
    (:finish, some(id)) => {
      @traces[id].add(source.name(), step)
      @close(id, :whole, step.line)
    }
    (_, none) => panic("an idle source can only start a trace")
  }
}

// Takes a line that the next part of the log couldn't place, before that part is appended.
pub fn Reassembler.add_deferred(edit self, source: Source, deferred: Step) {
  claim before Groups.record(_, _, _, ending, _) {
    (ending == :whole) == (deferred.form.role == :end)
  }

  step = Step { ..deferred, line: @lines.all + deferred.line }
  slot = @pool.find(source)
  if step.form.role != :begin { return @add(source, slot, step, time: Place(0, 0)) }

  // The part has the new trace.
  if slot is some(id) { @close(id, :next_trace, step.line) }
}

// Takes over all that was found in the next part of the log. The sources of its open traces can't
// have one here, and the pool has to have room for them.
pub fn Reassembler.append<E>(
  edit self,
  take next: Reassembler,
  fetch: fn(Place) -> List<u8> fails E,
) fails E {
  for theirs in next.pool.lent() {
    last_used = @lines.all + next.pool.last_used(theirs)
    id = @pool.acquire(next.pool.source(theirs), last_used) else panic("the pool has room")
    if id == @traces.size { @traces.push(Trace()) }
    @traces[id] = next.traces[theirs]
    @traces[id].renumber(@lines.all)
  }

  @groups.append(take next.groups, @lines.all, fetch)
  @lines.all += next.lines.all
  @lines.untagged += next.lines.untagged
  @lines.stray += next.lines.stray
}

// Gives each new group its example. `fetch` gets the bytes at a place.
pub fn Reassembler.quote_examples<E>(edit self, fetch: fn(Place) -> List<u8> fails E) fails E {
  @groups.quote_examples(fetch)
}

// Replaces each place that an open trace has noted with the one that `move` returns for it.
pub fn Reassembler.move_places(edit self, move: fn(Place) -> Place) {
  for id in @pool.lent() { @traces[id].move_places(move) }
}

pub fn Reassembler.finish<E>(take self, fetch: fn(Place) -> List<u8> fails E) -> Findings fails E {
  claim before Groups.record(_, _, _, ending, _) { ending == :end_of_log }

  for id in @pool.in_order_of_use() {
    @close(id, :end_of_log, @lines.all + 1)
    @groups.quote_examples(fetch)
  }

  Findings { lines: @lines, groups: (take @groups).ranked() }
}

fn Reassembler.start(edit self, source: Source, first: Step, time: Place) {
  // No trace loses its slot without being marked as cut short by the pool's limit.
  claim before Pool.release(_, _) { Groups.record(ending: :pool_limit) returned _ }

  id = @pool.acquire(source, first.line) else {
    @close(
      @pool.least_recently_used() else panic("a full pool has lent a slot"),
      :pool_limit,
      first.line,
    )
    @pool.acquire(source, first.line) else panic("a slot was just released")
  }

  if id == @traces.size { @traces.push(Trace()) }
  @traces[id].reset(source.name(), first, time)
}

fn Reassembler.close(edit self, id: SlotId, ending: Ending, line: Int) {
  claim identical(@traces, old @traces)

  @groups.record(@traces[id], @pool.source(id).name(), ending, line)
  @pool.release(id)
}
