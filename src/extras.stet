// What a run gathers from the log besides its groups. That takes time and memory, so only a run
// with `--known` gathers anything. The choice is a type, so that a log's parts can't differ on it.

import ./audit { Audit }
import ./groups { Key }
import ./scanner { Block }
import ./tally { Tally }
import ./window { Window }

pub trait Extras: Owned + Copy {
  // This is none if traces aren't counted by source.
  spec tally(self) -> Tally?

  empty() -> Self uses nothing
    claim if result.tally() is some(tally) {
      every key: Key { tally.total(key) == 0 }
    }

  add_block(edit self, block: Block, window: Window, lines_before: Int) uses nothing
    claim identical(@tally(), (old self).tally())

  // The trace is counted once, for its own source in its own group.
  add_trace(edit self, key: Key, source: [u8]) uses nothing
    claim if (old self).tally() is some(earlier) {
      @tally() is some(now) and now.is_one_more_than(earlier, key, source)
    } else {
      @tally() is none
    }

  // Takes over what was gathered from the next part of the log.
  append(edit self, next: Self, lines_before: Int) uses nothing
    claim if (old self).tally() is some(first) {
      next.tally() is some(second) and @tally() is some(both) and both.is_sum_of(first, second)
    } else {
      @tally() is none
    }
}

pub data NoExtras {}

pub NoExtras is Extras {
  spec fn tally(self) -> Tally? { none }
  fn empty() -> NoExtras { NoExtras {} }
  fn add_block(edit self, _block: Block, _window: Window, _lines_before: Int) {}
  fn add_trace(edit self, _key: Key, _source: [u8]) {}
  fn append(edit self, _next: NoExtras, _lines_before: Int) {}
}

// What it takes to check a log against the list of known crashes.
pub data Evidence { sources: Tally, audit: Audit }

pub Evidence is Extras {
  spec fn tally(self) -> Tally? { @sources }
  fn empty() -> Evidence { Evidence { sources: Tally(), audit: Audit {} } }

  fn add_block(edit self, block: Block, window: Window, lines_before: Int) {
    @audit.add_block(block, window, lines_before)
  }

  fn add_trace(edit self, key: Key, source: [u8]) { @sources.add(key, source) }

  fn append(edit self, next: Evidence, lines_before: Int) {
    @sources.add_all(next.sources)
    @audit.append(next.audit, lines_before)
  }
}
