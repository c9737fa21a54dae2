part of scanner

// Whether each of the first `count` entries says where its own line's source and text are.
spec fn Batch.are_located(self, log: [u8], count: Int) -> Bool {
  0 <= count <= lane_count and every entry in 0..count {
    @numbers[entry] > 0
      and is_located(
        log,
        @starts[entry],
        @source_starts[entry],
        @source_sizes[entry],
        @text_starts[entry],
        @text_sizes[entry],
      )
  }
}

spec fn is_located(
  log: [u8],
  start: Int,
  source_start: Int,
  source_size: Int,
  text_start: Int,
  text_size: Int,
) -> Bool {
  raw = line_at(log, start)
  end = start + raw.size
  0 <= start
    and end + padding < log.size
    and meaning.ends_line(log, end)
    and log_line.is_tagged(raw)
    and source_start == start + log_line.source_open(raw) + 1
    and source_start + source_size == start + log_line.source_close(raw)
    and text_start == start + log_line.text_start(raw)
    and text_start + text_size == end
}

// The latest lines are in `log[..end]`, which is followed by padding.
spec fn Batch.can_add(self, log: [u8], end: Int) -> Bool {
  @lines.is_split(log)
    and @line_count + @lines.count <= @lines.starts[@lines.count] <= end <= log.size - padding
}

// `chosen` has every one of its 64 lines that's part of a trace, and none that's empty.
spec fn Batch.can_choose(self, log: [u8], first: Int, chosen: u64) -> Bool {
  0 <= first < @lines.count
    and @count + min(64, @lines.count - first) <= lane_count
    and every k in 0..64 {
      line = first + k
      if has_bit(chosen, k) {
        line < @lines.count and @lines.starts[line] + 1 < @lines.starts[line + 1]
      } else {
        line >= @lines.count or not is_traced(line_at(log, @lines.starts[line]))
      }
    }
}

// Since `before`, `done` lines from `first` on have been dealt with, and there are `count` entries.
spec fn Batch.has_added(
  self,
  before: Batch,
  log: [u8],
  end: Int,
  first: Int,
  done: Int,
  count: Int,
) -> Bool {
  @are_located(log, count)
    and count <= before.count + min(done, @lines.count - first)
    and @traced(log, count) + @lines.traced_from(log, first + done, end)
      == before.traced(log, before.count) + @lines.traced_from(log, first, end)
}

spec fn Batch.has_text(self, log: [u8], entry: Int) -> Bool {
  0 <= entry < @count
    and meaning.is_text(log, @text_starts[entry], @text_starts[entry] + @text_sizes[entry])
}

spec fn Batch.text(self, log: [u8], entry: Int) -> [u8] {
  require @has_text(log, entry)

  log[@text_starts[entry]..@text_starts[entry] + @text_sizes[entry]]
}

proof fn entry_has_text(batch: Batch, log: [u8], entry: Int) {
  require batch.are_located(log, batch.count), 0 <= entry < batch.count

  spec raw = line_at(log, batch.starts[entry])
  claim batch.has_text(log, entry) and batch.text(log, entry) == log_line.text_of(raw)
}

// Whether an entry will be read once the names are hashed, unless it `is_left` to the plain code.
spec fn Batch.is_ready(self, log: [u8], entry: Int, is_left: Bool) -> Bool {
  @has_text(log, entry)
    and @names.name_in(log, entry) is some(name)
    and (is_left or says(@text(log, entry), @forms[entry], addresses.hash_as_written(name)))
}

// What the call reader leaves for an entry.
spec fn Batch.is_first_read(self, log: [u8], entry: Int) -> Bool {
  @is_ready(log, entry, not (@calls.is_call_at(entry) and @calls.is_read_at(entry)))
    and if @calls.is_call_at(entry) {
      @calls.has_call(log, entry, @text_starts[entry]) and @forms[entry] == @calls.form_at(entry)
    }
}

spec fn Batch.reads_like(self, other: Batch, log: [u8], entry: Int) -> Bool {
  0 <= entry < lane_count
    and @forms[entry] == other.forms[entry]
    and @names.name_in(log, entry) == other.names.name_in(log, entry)
}

// Whether an entry has the form that its text has, and the hash of its name.
spec fn Batch.is_read(self, log: [u8], entry: Int) -> Bool {
  @has_text(log, entry) and says(@text(log, entry), @forms[entry], @names.hashes[entry])
}

// Since `before`, the 64 entries from `first` on have been tried but for `long_calls` and `others`.
spec fn Batch.is_under_way(
  self,
  before: Batch,
  log: [u8],
  first: Int,
  long_calls: u64,
  others: u64,
  unread: u64,
) -> Bool {
  (every entry in 0..lane_count {
    first <= entry < first + 64 or @reads_like(before, log, entry)
  })
    and every k in 0..64 {
      entry = first + k
      if has_bit(long_calls, k) or has_bit(others, k) {
        @is_first_read(log, entry)
          and has_bit(long_calls, k) == @calls.is_call_at(entry)
          and has_bit(long_calls, k) != has_bit(others, k)
      } else if entry < @count {
        @is_ready(log, entry, has_bit(unread, k))
      } else {
        not has_bit(unread, k)
      }
    }
}

pub proof fn one_more_entry(batch: Batch, log: [u8], entry: Int) {
  require 0 <= entry < batch.count

  spec raw = line_at(log, batch.starts[entry])
  claim batch.traced(log, entry + 1)
    == batch.traced(log, entry) + if is_traced(raw) { [raw] } else { [] }
}
