// Reads a log that's in a file, a part on each core. A place is an offset in the file.

import cores
import io
import ./backlog { TooTangled }
import ./extras { Extras }
import ./findings { Findings }
import ./part { Part }
import ./quoting { Quoter, read_exactly }
import ./reassembler { Reassembler }
import ./scanner { Batch, Block, byte_order_mark, padding }
import ./setup { Setup }

// No choice of these changes the answer.
pub data Tuning {
  block_size: Size where it > 0 = 128 << 10,
  min_part_size: Size where it > 0 = 16 << 20,
  max_part_size: Size = 512 << 20,
  max_deferred: Size = 1 << 18,
}

// Whole lines of the file.
data Span { start: Size, end: Size }

// Reads the first `size` bytes, which have to be more than a byte order mark.
pub fn read<X: Extras>(
  file: io.File,
  size: Size,
  setup: Setup,
  tuning: Tuning = Tuning {},
) -> Findings<X> {
  mark = read_exactly(file, 0, byte_order_mark.size)
  start = if mark == byte_order_mark.bytes { mark.size } else { 0 }
  reassembler = cores.fold(
    divide(file, Span { start, end: size }, tuning, cores.count()),
    :in_order,
    Reassembler<X>(setup),
    span => (span, read_part<X>(file, span, setup, tuning)),
    (edit earlier, take outcome) => {
      var quoter = Quoter(file, size)
      match take outcome {
        (_, some(part)) if part.can_follow(earlier) =>
          part.join(edit earlier, place => quoter.fetch(place))
        (span, _) => each_block(file, span, tuning, (block, edit batch) => {
          earlier.add_block(block, edit batch)
          earlier.quote_examples(place => quoter.fetch(place))
        })
      }
    },
  )

  var quoter = Quoter(file, size)
  reassembler.finish(place => quoter.fetch(place))
}

// The parts shrink toward the end, so that the cores finish together. The first few are staggered,
// so that parts mostly finish in order, and few have to be kept until their turn to be joined.
fn divide(file: io.File, whole: Span, tuning: Tuning, core_count: Size) -> List<Span> {
  require whole.start <= whole.end, core_count > 0

  // On any number of cores, each byte is in exactly one part.
  claim if succeeds {
    (result.last()?.end else whole.start) == whole.end and follow_on(result, whole.start)
  }

  var parts = List<Span>(), start = whole.start
  while start < whole.end {
    share = min((whole.end - start) / (core_count + 2), tuning.max_part_size)
    size = max(share * min(parts.size + 1, core_count) / core_count, tuning.min_part_size)
    end = end_of_line(file, start + size - 1, whole.end)
    parts.push(Span { start, end })
    start = end
  }

  parts
}

spec fn follow_on(parts: [Span], start: Int) -> Bool {
  every at, part in parts {
    part.start < part.end and part.start == if at == 0 { start } else { parts[at - 1].end }
  }
}

// Returns the offset after the first LF from `start` on, or else `limit`.
fn end_of_line(file: io.File, start: Size, limit: Size) -> Size {
  claim if succeeds { result == limit or start < result <= limit }

  for at in start..limit by 4096 {
    if read_exactly(file, at, min(4096, limit - at)).find('\n') is some(found) {
      return at + found + 1
    }
  }

  limit
}

fn read_part<X: Extras>(file: io.File, span: Span, setup: Setup, tuning: Tuning) -> Part<X>? {
  var part = Part<X>(setup, tuning.max_deferred), quoter = Quoter(file, span.end)
  each_block(file, span, tuning, (block, edit batch) => {
    part.add_block(block, edit batch)
    part.limit_unquoted(place => quoter.fetch(place))
  }) catch TooTangled(_) {
    return none
  }

  part
}

// Passes each block to `handle`, with a batch to scan it in.
fn each_block<E>(
  file: io.File,
  span: Span,
  tuning: Tuning,
  handle: fn(Block, edit Batch) fails E | io.Error,
) fails E | io.Error {
  var batch = Batch(), bytes = List<u8>(), offset = span.start, block_size = tuning.block_size
  while offset < span.end {
    size = min(block_size, span.end - offset)
    bytes.grow_to(size + scanner.last_ending.size + padding, 0)
    if file.read_at(offset, edit bytes[..size]) < size { fail file.error(:busy) }

    // A line that the block cuts off is read again, at the start of the next.
    var end = size + scanner.last_ending.size
    if bytes[..size].find_last('\n') is some(last) {
      end = last + 1
    } else if offset + size == span.end {
      bytes[size..end].copy_from(scanner.last_ending)
    } else {
      block_size *= 2
      continue
    }

    handle(Block { bytes, start: 0, end, offset }, edit batch)
    offset += end
    block_size = tuning.block_size
  }
}
