// Turns an entry of the scanner's arrays into the values that the pool and a trace take.

import ./excerpt { Place }
import ./log_line
import ./meaning { line_at }
import ./scanner { Batch, Block }
import ./source { Front, Source }
import ./styles { Form }
import ./trace { Step, is_step }
import ./window { Window }

pub inline fn front_of(block: Block, batch: Batch, entry: Size) -> Front {
  Front.at(block.bytes, batch.source_starts[entry], batch.source_sizes[entry])
}

pub inline fn source_of(block: Block, batch: Batch, entry: Size) -> Source {
  proved require entry < batch.count, batch.is_from(block.bytes)
  claim result.name() == log_line.source_of(line_at(block.bytes, batch.starts[entry]))

  Source { padded: block.bytes[batch.source_starts[entry]..], size: batch.source_sizes[entry] }
}

// What a line says, whatever its time.
pub data Reading { form: Form, name_hash: u64, line: Int, text: Place }

// Returns none for ordinary output.
pub inline fn reading_of(block: Block, batch: Batch, entry: Size, lines_before: Int) -> Reading? {
  spec raw = line_at(block.bytes, batch.starts[entry])
  proved require entry < batch.count, batch.is_from(block.bytes), lines_before >= 0
  claim if result is some(Reading { form, name_hash, line, text }) {
    text.raw == raw and is_step(form, name_hash, line, raw)
  } else {
    not meaning.is_traced(raw)
  }

  form = try batch.forms[entry]
  line = lines_before + batch.numbers[entry]
  text =
    Place(block.offset + batch.text_starts[entry], batch.text_sizes[entry]).in_line(proof_only(raw))
  Reading { form, name_hash: batch.names.hashes[entry], line, text }
}

// The entry's reading, and whether it's inside the window.
pub inline fn step_of(
  block: Block,
  batch: Batch,
  entry: Size,
  lines_before: Int,
  window: Window,
) -> Step? {
  spec raw = line_at(block.bytes, batch.starts[entry])
  proved require entry < batch.count, batch.is_from(block.bytes), lines_before >= 0
  claim if result is some(step) {
    step.text.raw == raw and step.is_inside == window.has_line(raw)
  } else {
    not meaning.is_traced(raw)
  }

  Reading { form, name_hash, line, text } = try reading_of(block, batch, entry, lines_before)
  Step(form, name_hash, line, text, is_inside: window.holds(written_time(block, batch, entry)))
}

inline fn written_time(block: Block, batch: Batch, entry: Size) -> [u8] {
  spec raw = line_at(block.bytes, batch.starts[entry])
  proved require entry < batch.count, batch.is_from(block.bytes)
  claim result == raw[..log_line.source_open(raw)]

  block.bytes[batch.starts[entry]..batch.source_starts[entry] - 1]
}

// Where the line's time is, without the spaces around it.
pub fn time_of(block: Block, batch: Batch, entry: Size) -> Place {
  proved require entry < batch.count, batch.is_from(block.bytes)
  claim result.raw == line_at(block.bytes, batch.starts[entry])

  end = batch.source_starts[entry] - 1
  time = written_time(block, batch, entry).trim_start()
  Place(block.offset + end - time.size, time.trim_end().size)
    .in_line(proof_only(line_at(block.bytes, batch.starts[entry])))
}
