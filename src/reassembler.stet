// Hands each line of the log to its source's recognizer, and collects the traces that come out.

part joining

import ./entries { front_of, reading_of, source_of, step_of, time_of }
import ./excerpt { Place }
import ./extras { Extras }
import ./findings { Findings, LineCounts }
import ./groups { Ending, Groups }
import ./ledger { Ledger }
import ./log_line
import ./meaning { line_at, traced_lines }
import ./name_hashes { lane_count }
import ./past { NoPast, Past }
import ./pool { Pool, SlotId }
import ./scanner { Batch, Block }
import ./setup { Setup }
import ./source { Source }
import ./trace { State, Step, Trace, next_action }
import ./window { Window }

// A source is active, and has a slot, only while it's in the middle of a trace.
pub type Reassembler<X: Extras> {
  pub readonly window: Window,
  pub readonly pool: Pool,
  traces: List<Trace> = [],                         // one for each slot
  guesses: [SlotId; lane_count] = [0; lane_count],  // one for each entry of the latest batch
  pub readonly ledger: Ledger<X>,
  pub readonly lines: LineCounts = LineCounts {},
}
  // Lines from different sources never end up in one trace, and none that's open has been closed.
  claim @traces.size == @pool.slot_count() and every id, trace in @traces {
    if @pool.is_lent(id) { trace.is_open_for(@pool.name(id)) }
  }
  claim @lines.all >= 0

// The traces that have been counted, and those that are still open.
pub spec fn Reassembler.trace_count(self) -> Int { @ledger.groups.total() + @pool.lent_count }

pub spec fn Reassembler.is_settled_in(self, past: any Past) -> Bool {
  every id in 0..@pool.slot_count() {
    if @pool.is_lent(id) { past.is_settled(@pool.name(id)) }
  }
}

pub fn Reassembler.new(setup: Setup) -> Reassembler<X> {
  claim result.trace_count() == 0 and result.pool.slot_count() == 0

  Setup { capacity, window } = setup
  var traces = List<Trace>()
  traces.reserve_exact(pool.usual_capacity)
  Reassembler { window, pool: Pool(capacity), traces, ledger: Ledger() }
}

pub fn Reassembler.slot_count(self) -> Size { @traces.size }

pub fn Reassembler.unquoted_count(self) -> Size { @ledger.groups.unquoted_count() }

// `batch` is only room to work in.
pub fn Reassembler.add_block(edit self, block: Block, edit batch: Batch) {
  claim @trace_count() == (old self).trace_count() + traces_begun(block, @window)

  var past = NoPast {}
  @add_block_after(edit past, block, edit batch)
}

pub fn Reassembler.add_block_after<X, P: Past>(
  edit self,
  edit past: P,
  block: Block,
  edit batch: Batch,
) fails P.Failure {
  spec log = block.bytes
  proved require @is_settled_in(past)
  claim @is_settled_in(past)

  // Each first line inside the window makes one more trace, and nothing else changes their number.
  claim if succeeds {
    @trace_count() == (old self).trace_count() + traces_begun(block, @window)
  }

  @ledger.gather_extras(block, @window, @lines.all)

  var at = block.start
  while at < block.end {
    invariant @trace_count() + first_lines(traced_lines(log, at, block.end), @window)
      == (old self).trace_count() + traces_begun(block, @window)

    at = batch.fill(block, at)
    @add_batch(edit past, block, batch)
  }
}

// How many of a block's lines are the first of a trace, and inside the window.
pub spec fn traces_begun(block: Block, window: Window) -> Int {
  first_lines(traced_lines(block.bytes, block.start, block.end), window)
}

spec fn first_lines(lines: [List<u8>], window: Window) -> Int {
  lines.count(raw => meaning.has_role(raw, :begin) and window.has_line(raw))
}

fn Reassembler.add_batch<X, P: Past>(edit self, edit past: P, block: Block, batch: Batch)
    fails P.Failure {
  spec log = block.bytes
  proved require batch.is_from(log), @is_settled_in(past)
  claim @is_settled_in(past)
  claim if succeeds {
    @trace_count()
      == (old self).trace_count() + first_lines(batch.traced(log, batch.count), @window)
  }

  @guess_slots(block, batch)
  var next: Size = 0
  loop {
    invariant next <= batch.count and @is_settled_in(past)
    invariant @trace_count()
      == (old self).trace_count() + first_lines(batch.traced(log, next), @window)

    entry = @add_calls(block, batch, next)
    if entry == batch.count { break }
    next = entry + 1

    proof scanner.one_more_entry(batch, log, entry)
    source = source_of(block, batch, entry)
    step = step_of(block, batch, entry, @lines.all, @window) else continue
    slot = @pool.find(source)
    if slot is none and not past.is_idle(source, step) { continue }
    @add(source, slot, step)
    if step.starts_trace() { @start(source, step, time_of(block, batch, entry)) }
  }

  @lines.all += batch.line_count
  @lines.untagged += batch.untagged
}

// Looking up a whole batch first lets the processor wait for many slots' memory at once.
simd fn Reassembler.guess_slots(edit self, block: Block, batch: Batch) {
  for entry in 0..batch.count { @guesses[entry] = @pool.guess(front_of(block, batch, entry)) }

  for id in @guesses[..batch.count] {
    @pool.prefetch(id)
    if @traces.get(id) is some(trace) { trace.prefetch() }
  }
}

// Does what `add` would with the entries from `first` on, for as long as each is a call that
// extends the trace in its guessed slot. Returns the one that it stopped at. Such a call is added
// whatever its time, so this saves comparing that with the window.
simd fn Reassembler.add_calls(edit self, block: Block, batch: Batch, first: Size) -> Size {
  spec log = block.bytes
  proved require batch.is_from(log), first <= batch.count
  claim first <= result <= batch.count
    and @pool.is_within(old @pool)
    and @trace_count() == (old self).trace_count()
  claim first_lines(batch.traced(log, result), @window)
    == first_lines(batch.traced(log, first), @window)

  // None of those calls is dropped.
  claim every entry in first..result { @has_in_guessed_slot(log, batch, entry) }

  for entry in first..batch.count {
    invariant @pool.is_within(old @pool) and @pool.lent_count == old @pool.lent_count
    invariant @traces.size == @pool.slot_count() and every id, trace in @traces {
      if @pool.is_lent(id) { trace.is_open_for(@pool.name(id)) }
    }

    invariant first_lines(batch.traced(log, entry), @window)
      == first_lines(batch.traced(log, first), @window)
    invariant every done in first..entry { @has_in_guessed_slot(log, batch, done) }

    call = reading_of(block, batch, entry, @lines.all) else return entry
    (id, source) = (@guesses[entry], front_of(block, batch, entry))
    if not @pool.is_surely_lent(id, source) or @traces[id].call_form != call.form { return entry }
    prove batch.agrees_with_line(log, entry) and log_line.source_of(call.text.raw) == @pool.name(id)
    proof scanner.one_more_entry(batch, log, entry)
    @traces[id].add_call(call.name_hash, call.text)
    @pool.mark_used(id, call.line)
  }

  batch.count
}

spec fn Reassembler.has_in_guessed_slot(self, log: [u8], batch: Batch, entry: Int) -> Bool {
  0 <= entry < batch.count
    and @traces.get(@guesses[entry]) is some(trace)
    and trace.lines().has(line_at(log, batch.starts[entry]))
}

// Hands a line to its source's open trace, or else counts it as skipped. For a line that starts a
// trace, this only clears the way for `start`.
inline fn Reassembler.add(edit self, source: Source, slot: SlotId?, step: Step) {
  proved require source.name() == step.source()
  proved require if slot is some(id) {
    @pool.is_lent(id) and @pool.name(id) == source.name()
  } else {
    not @pool.has(source.name())
  }

  // A trace is counted as whole on a closing line, and as incomplete on any other.
  claim before Groups.record(_, _, _, ending, _) { (ending == :whole) == (step.form.role == :end) }
  claim @trace_count() == (old self).trace_count() and @pool.is_within(old @pool)

  // A line in its open trace's style is added to it at any time, unless that has been stopped. Only
  // a closing line ends it.
  claim if slot is some(id)
      and step.form.role != :begin
      and step.form.style == old @traces[id].style
      and not old @traces[id].is_stopped() {
    @traces[id].lines() == old @traces[id].lines() + [step.text.raw]
      and @pool.is_lent(id) == (step.form.role != :end)
  }

  // Any other line outside the window is counted as that, and changes no group, slot or trace's
  // lines.
  claim if not step.is_inside
      and (step.form.role == :begin
        or not (slot is some(id)
          and step.form.style == old @traces[id].style
          and not old @traces[id].is_stopped())) {
    identical(@ledger, old @ledger)
      and identical(@pool, old @pool)
      and @lines.outside == old @lines.outside + 1
      and @lines.stray == old @lines.stray
      and every id, trace in @traces { trace.lines() == old @traces[id].lines() }
  }

  // So that no trace is finished by the next one's lines, a first line there stops it.
  claim if slot is some(id) and step.form.role == :begin and not step.is_inside {
    @traces[id].is_stopped()
  }

  claim if step.starts_trace() { not @pool.has(source.name()) }

  state: State = if slot is some(id) { @traces[id].state_for(step.form.style) } else { :idle }
  match (next_action(state, step.form.role, step.is_inside), slot) {
    (:nothing, _) => {}
    (:skip, _) => @lines.stray += 1
    (:pass_over, _) => @lines.outside += 1
    (:stop, some(id)) => {
      @traces[id].stop()
      @lines.outside += 1
    }
    (:cut_short, some(id)) => @cut_short(id, :next_trace, step.line)
    (:extend, some(id)) => {
      @traces[id].add(step)
      @pool.mark_used(id, step.line)
    }
    (:finish, some(id)) => {
      @traces[id].add(step)
      @ledger.record(@traces[id], source.name(), :whole, step.line)
      @pool.release(id)
    }
    (_, none) => panic("an idle source has no trace to act on")
  }
}

// Gives each new group its example. `fetch` gets the bytes at a place.
pub fn Reassembler.quote_examples<X, E>(edit self, fetch: fn(Place) -> List<u8> fails E) fails E {
  claim @trace_count() == (old self).trace_count()

  @ledger.quote_examples(fetch)
}

// Replaces each place that an open trace has noted with the one that `move` returns for it.
pub fn Reassembler.move_places(edit self, move: fn(Place) -> Place) {
  for id in @pool.lent() { @traces[id].move_places(move) }
}

pub fn Reassembler.finish<X, E>(take self, fetch: fn(Place) -> List<u8> fails E) -> Findings<X>
    fails E {
  claim before Groups.record(_, _, _, ending, _) { ending == :end_of_log }

  // Every trace is in the findings, once.
  claim if succeeds {
    result.groups.sum(group => group.total()) == (old self).trace_count()
  }

  // Each group's counts by source add up to its count.
  claim if succeeds and result.extras.tally() is some(tally) {
    every group in result.groups { tally.total(group.key()) == group.total() }
  }

  open = @pool.in_order_of_use()
  for at, id in open {
    invariant @trace_count() == (old self).trace_count() and @pool.lent_count == open.size - at
    invariant every left in at..open.size { @pool.is_lent(open[left]) }

    @cut_short(id, :end_of_log, @lines.all + 1)
    @ledger.quote_examples(fetch)
  }

  (groups, extras) = (take @ledger).close()
  Findings { groups, lines: @lines, extras }
}

fn Reassembler.start(edit self, source: Source, first: Step, time: Place) {
  proved require source.name() == first.source(), not @pool.has(source.name())
  proved require first.form.role == :begin, time.is_in([first.text.raw])

  // No trace loses its slot without being marked as cut short by the pool's limit.
  claim before Pool.release(_, _) { Groups.record(ending: :pool_limit) returned _ }
  claim before Groups.record(_, _, _, ending, _) { ending == :pool_limit }

  // That only happens if every slot is lent.
  claim before Pool.release(_, _) { old @pool.lent_count == old @pool.capacity }
  claim @trace_count() == (old self).trace_count() + 1
    and @pool.only_gained(old @pool, source.name())

  id = @pool.acquire(source, first.line) else {
    @cut_short(
      @pool.least_recently_used() else panic("a full pool has lent a slot"),
      :pool_limit,
      first.line,
    )
    @pool.acquire(source, first.line) else panic("a slot was just released")
  }

  if id == @traces.size { @traces.push(Trace()) }
  @traces[id].reset(first, time)
}

fn Reassembler.cut_short(edit self, id: SlotId, ending: Ending, line: Int) {
  proved require @pool.is_lent(id), ending != :whole
  claim identical(@traces, old @traces)
    and @pool.only_changed(old @pool, id)
    and not @pool.is_lent(id)
  claim @trace_count() == (old self).trace_count() and @pool.lent_count == old @pool.lent_count - 1

  @ledger.record(@traces[id], @pool.source(id).name(), ending, line)
  @pool.release(id)
}
