// The traces that have been counted, and the run's extras, which have to agree with them.

import ./excerpt { Place }
import ./extras { Extras }
import ./groups { Ending, Group, Groups, Key }
import ./scanner { Block }
import ./trace { Trace }
import ./window { Window }

pub type Ledger<X: Extras> { pub readonly groups: Groups, extras: X }
  // A group's counts by source add up to its count.
  claim if @extras.tally() is some(tally) {
    every key: Key { tally.total(key) == @groups.total_of(key) }
  }

pub fn Ledger.new() -> Ledger<X> {
  claim result.groups.total() == 0

  Ledger { groups: Groups(), extras: X.empty() }
}

pub fn Ledger.gather_extras(edit self, block: Block, window: Window, lines_before: Int) {
  @extras.add_block(block, window, lines_before)
}

pub fn Ledger.record(edit self, trace: Trace, source: [u8], ending: Ending, line: Int) {
  proved require trace.is_from(source), (ending == :whole) == trace.is_closed()
  claim @groups.total() == old @groups.total() + 1

  // If sources are counted, the trace is counted once in its group for its own source.
  claim if (old @extras).tally() is some(earlier) {
    @extras.tally() is some(now)
      and now.is_one_more_than(earlier, (trace.fingerprint.value, ending == :whole), source)
  }

  @groups.record(trace, source, ending, line)
  @extras.add_trace((trace.fingerprint.value, ending == :whole), source)
}

// Gives each new group its example. `fetch` gets the bytes at a place.
pub fn Ledger.quote_examples<X, E>(edit self, fetch: fn(Place) -> List<u8> fails E) fails E {
  claim @groups.total() == old @groups.total()

  @groups.quote_examples(fetch)
}

// Adds what a later part of the log counted. That part counts its lines from `lines_before`.
pub fn Ledger.append<X, E>(
  edit self,
  take later: Ledger<X>,
  lines_before: Int,
  fetch: fn(Place) -> List<u8> fails E,
) fails E {
  claim if succeeds { @groups.is_sum_of(old @groups, (old later).groups) }
  claim if succeeds and (old @extras).tally() is some(first) {
    (old later).extras.tally() is some(second)
      and @extras.tally() is some(both)
      and both.is_sum_of(first, second)
  }

  @groups.quote_examples(fetch)
  @groups.append(take later.groups, lines_before)
  @extras.append(later.extras, lines_before)
  @groups.quote_examples(fetch)
}

// Returns the groups in the report's order, and the extras.
pub fn Ledger.close(take self) -> (List<Group>, X) {
  claim result.0.sum(group => group.total()) == old @groups.total()
  claim identical(result.1, old @extras)
  claim if result.1.tally() is some(tally) {
    every group in result.0 { tally.total(group.key()) == group.total() }
  }

  ((take @groups).ranked(), take @extras)
}
