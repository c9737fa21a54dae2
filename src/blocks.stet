// Divides the log into blocks of whole lines, for the scanner.

import io
import ./scanner { Block, padding }

const byte_order_mark = "\u{feff}"

// `bytes[..used]` has been passed on, and `bytes[used..filled]` is the start of a line.
type Buffer { bytes: List<u8> = [], used: Size = 0, filled: Size = 0, is_at_start: Bool = true }

pub fn each(take input: io.Reader, handle: fn(Block)) {
  var buffer = Buffer {}
  while input.fill(1) > 0 {
    size = input.buffered().size
    buffer.add(input.buffered(), handle)
    input.skip(size)
    buffer.discard_used()
  }

  // A CR at the very end is part of the last line, so that line gets an ending with its own.
  if buffer.filled > buffer.used { buffer.add("\r\n", handle) }
}

fn Buffer.add(edit self, piece: [u8], handle: fn(Block)) {
  start = @filled
  @filled += piece.size
  @bytes.grow_to(@filled + padding, 0)
  @bytes[start..@filled].copy_from(piece)

  end = start + (piece.find_last('\n') else return) + 1
  if replace(edit @is_at_start, false) and @bytes[..end].starts_with(byte_order_mark) {
    @used = byte_order_mark.size
  }

  handle(Block { bytes: @bytes, start: @used, end })
  @used = end
}

fn Buffer.discard_used(edit self) {
  if @used == 0 { return }
  @bytes.copy_items(@used, 0, @filled - @used)
  @filled -= @used
  @used = 0
}
