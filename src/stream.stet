// Reads a log that can only be read once, in order, such as a pipe.

import cores
import io
import ./excerpt { Place }
import ./extras { Extras }
import ./findings { Findings }
import ./reassembler { Reassembler }
import ./scanner { Batch, Block, byte_order_mark, padding }
import ./setup { Setup }

// A place is an index of `bytes`, which holds the lines that have been read until they take up too
// much room. Then only those that an open trace may yet quote are kept.
type Stream<X: Extras> {
  reassembler: Reassembler<X>,
  batch: Batch = Batch(),
  bytes: List<u8> = [],
  scanned: Size = 0,  // `bytes[scanned..filled]` is the start of a line
  filled: Size = 0,
  kept: Size = 0,  // how much the last clearing out left
}

const piece_size = 256 << 10

pub fn read<X: Extras>(take input: io.Reader, setup: Setup) -> Findings<X> {
  var stream = Stream { reassembler: Reassembler<X>(setup) }

  // A short log isn't worth starting cores for.
  while input.position() < 4 * piece_size {
    stream.add_and_tidy(next_piece(edit input) else return stream.finish())
  }

  // One core waits for the next piece while another works on the last.
  cores.at_most(2)
  (whole, _) = cores.fold_stream(
    input,
    next_piece,
    :in_order,
    stream,
    piece => piece,
    (edit earlier, take piece) => earlier.add_and_tidy(piece),
  )

  whole.finish()
}

fn next_piece(edit input: io.Reader) -> List<u8>? {
  var piece = List<u8>()
  while piece.size < piece_size and input.fill(1) > 0 {
    piece.extend(input.buffered())
    input.skip(input.buffered().size)
  }

  if piece.is_empty() { none } else { piece }
}

// A clearing out copies all that's kept and visits every slot, so it waits until enough of the log
// has been read to pay for both. That's five new bytes for each that was kept, and about a line for
// each slot. No choice of these changes the answer. Larger ones save time, and take more memory.
const min_limit = 64 << 10
const growth_factor = 6
const bytes_per_slot = 64

fn Stream.add_and_tidy(edit self, piece: [u8]) {
  @add(piece)

  limit = min_limit + growth_factor * @kept + bytes_per_slot * @reassembler.slot_count()
  if @scanned > limit { @clear_out() }
}

fn Stream.add(edit self, piece: [u8]) {
  piece_start = @filled
  @filled += piece.size
  @bytes.grow_to(@filled + padding, 0)
  @bytes[piece_start..@filled].copy_from(piece)

  end = piece_start + (piece.find_last('\n') else return) + 1
  has_mark = @reassembler.lines.all == 0 and @bytes[..end].starts_with(byte_order_mark)
  start = if has_mark { byte_order_mark.size } else { @scanned }
  @reassembler.add_block(Block { bytes: @bytes, start, end }, edit @batch)
  @reassembler.quote_examples(place => copy at(@bytes, place))
  @scanned = end
}

fn Stream.clear_out(edit self) {
  var kept = List<u8>()
  @reassembler.move_places(place => {
    moved = Place(kept.size, place.size())
    kept.extend(at(@bytes, place))
    moved
  })

  @kept = kept.size
  kept.extend(@bytes[@scanned..@filled])
  @bytes.grow_to(kept.size, 0)
  @bytes[..kept.size].copy_from(kept)
  (@scanned, @filled) = (@kept, kept.size)
}

fn Stream.finish(take self) -> Findings<X> {
  if @filled > @scanned { @add(scanner.last_ending) }
  (take @reassembler).finish(place => copy at(@bytes, place))
}

fn at(bytes: [u8], place: Place) -> [u8] { bytes[place.start()..place.start() + place.size()] }
