part of scanner

// The latest lines are in `log[..end]`, which is followed by padding.
spec fn Batch.can_add(self, log: [u8], end: Int) -> Bool {
  @lines.is_split(log)
    and @line_count + @lines.count <= @lines.starts[@lines.count] <= end <= log.size - padding
}

// `chosen` has every line of the group that's part of a trace, and none that's empty.
spec fn Batch.can_choose(self, log: [u8], first: Int, chosen: u64) -> Bool {
  0 <= first < @lines.count
    and @count + min(64, @lines.count - first) <= lane_count
    and every k in 0..64 {
      line = first + k
      if has_bit(chosen, k) {
        line < @lines.count and @lines.starts[line] + 1 < @lines.starts[line + 1]
      } else {
        line >= @lines.count or not is_traced(line_at(log, @lines.starts[line]))
      }
    }
}

// Since `before`, `done` lines from `first` on have been dealt with, and there are `count` entries.
spec fn Batch.has_added(
  self,
  before: Batch,
  log: [u8],
  end: Int,
  first: Int,
  done: Int,
  count: Int,
) -> Bool {
  @are_located(log, count)
    and count <= before.count + min(done, @lines.count - first)
    and @traced(log, count) + @lines.traced_from(log, first + done, end)
      == before.traced(log, before.count) + @lines.traced_from(log, first, end)
}
