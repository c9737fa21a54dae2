// The lines that a part of the log puts aside: those of each source up to its first trace there.
// With a window, it also puts aside each source's earliest first line inside that.

must only panic explicitly

import ./excerpt { Place }
import ./log_line
import ./past { Past }
import ./pool { Capacity, Pool, SlotId }
import ./source { Source }
import ./styles { Form }
import ./trace { Step }

// A line that may belong to a trace from an earlier part, or cut one short.
// It has a Step's fields, which pack better here than inside one.
pub type Deferred {
  name_hash: u64,
  line: Int,
  text: Place,
  pub readonly source: SlotId,
  pub readonly form: Form,
  pub readonly is_inside: Bool,  // the window
}
  claim trace.is_step(@form, @name_hash, @line, @text.raw)

pub inline fn Deferred.step(self) -> Step { Step(@form, @name_hash, @line, @text, @is_inside) }

// What a source has begun so far in the part, which decides the lines that it puts aside.
pub type Begun =
  | nothing       // so any line may be for a trace from an earlier part
  | only_outside  // which has stopped that trace, but one inside the window can still cut it short
  | inside        // so that trace is over

pub type Backlog {
  pub readonly sources: Pool,            // all that have written a line of a trace
  pub readonly begun: List<Begun> = [],  // for each of those
  pub readonly deferred: List<Deferred>,
  max_deferred: Size,
}
  claim @begun.size == @sources.slot_count() and every id in 0..@begun.size { @sources.is_lent(id) }

  // Each line is kept with its own source.
  claim every line in @deferred {
    line.source < @begun.size and @sources.name(line.source) == log_line.source_of(line.text.raw)
  }

  // A source's first trace will cut short any that it has in an earlier part.
  claim every id, begun in @begun {
    if begun == :inside {
      any line in @deferred {
        line.source == id and line.form.role == :begin and line.is_inside
      }
    }
  }

  // One that begins outside the window will stop the earlier one.
  claim every id, begun in @begun {
    if begun == :only_outside {
      any line in @deferred { line.source == id and line.form.role == :begin }
    }
  }

// The part has more sources than the pool has slots, or too many lines to put aside. It has to be
// read after the ones before it.
pub data TooTangled {}

pub fn Backlog.new(capacity: Capacity, max_deferred: Size) -> Backlog {
  // Each source may be partway through a trace of some dozens of lines.
  var deferred = List<Deferred>()
  deferred.reserve_exact(32 * pool.usual_capacity)
  Backlog { sources: Pool(capacity), deferred, max_deferred }
}

pub spec fn Backlog.knows(self, name: [u8]) -> Bool {
  any id, begun in @begun { begun == :inside and @sources.name(id) == name }
}

// Takes a line whose source has no open trace in the part. Returns true if the part has to deal
// with it, since it starts a trace or can do nothing to one from an earlier part.
inline fn Backlog.take_line(edit self, source: Source, step: Step) -> Bool {
  proved require source.name() == step.source()
  claim every id, begun in old @begun {
    if begun == :inside {
      @begun.get(id) == :inside and @sources.name(id) == (old @sources).name(id)
    }
  }

  claim if succeeds {
    if step.starts_trace() { result and @knows(source.name()) }
  }

  // No line is kept from an earlier part's trace, unless a first line has come between them.
  claim if succeeds and result {
    any line in @deferred {
      @sources.name(line.source) == source.name() and line.form.role == :begin
    }
  }

  id = @sources.find(source) else @sources.acquire(source, step.line) else fail TooTangled {}
  if id == @begun.size { @begun.push(:nothing) }

  starts = step.starts_trace()
  if @begun[id] == :inside or (@begun[id] == :only_outside and not starts) { return true }

  if @deferred.size == @max_deferred { fail TooTangled {} }
  Step { form, name_hash, line, text, is_inside } = step
  @deferred.push(Deferred { name_hash, line, text, source: id, form, is_inside })
  if form.role == :begin {
    @begun[id] = if is_inside { :inside } else { :only_outside }
  }

  starts
}

pub Backlog is Past {
  spec fn is_settled(self, name: [u8]) -> Bool { @knows(name) }
  inline fn is_idle(edit self, source: Source, step: Step) -> Bool fails TooTangled {
    @take_line(source, step)
  }
}
