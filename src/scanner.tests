import ./plain
import ./random_logs

type Reading = untagged | ordinary | traced(Form, u64, List<u8>, List<u8>, List<u8>)

fn plain_reading(raw: [u8]) -> Reading {
  line = log_line.parse(raw.strip_suffix("\r") else raw) else return :untagged
  token = styles.tokenize(line.text) else return :ordinary
  :traced(token.form, plain.hash_name(token.name), line.time, line.source, line.text)
}

// Each filler is something that a look past the end of the last line could be misled by.
fn expect_plain_readings(log: [u8], filler: Str) {
  lines = log.split('\n').list()
  bytes = concat(["\n[]", log, "\n", filler.repeat(padding).bytes[..padding]])
  var batch = Batch(), done = 0
  block = Block { bytes, start: 3, end: bytes.size - padding }
  var at = block.start
  while at < block.end {
    at = batch.fill(block, at)
    expected = lines[done..done + batch.line_count].map(plain_reading)
    expect batch.untagged == expected.count(reading => reading == :untagged)

    var found = expected.map(reading => if reading == :untagged { reading } else { :ordinary })
    for entry in 0..batch.count {
      form = batch.forms[entry] else continue
      found[batch.numbers[entry] - 1] = :traced(
        form,
        batch.names.hashes[entry],
        bytes[batch.starts[entry]..batch.source_starts[entry] - 1],
        bytes[batch.source_starts[entry]..][..batch.source_sizes[entry]],
        bytes[batch.text_starts[entry]..][..batch.text_sizes[entry]],
      )
    }

    expect found == expected
    done += batch.line_count
  }

  expect done == lines.size
}

test "each line is read as it would be alone" (seed: u64) {
  expect_plain_readings(random_logs.log(seed, 400), each("\n", "] ", " (>", "0x1"))
}

test "a batch can be filled by short lines" {
  expect_plain_readings(each("\n", "x\n", "[a] at f\n", "[a]\t> f\n").repeat(1000), "\n")
}

// Random logs are so busy that a batch is full after one round of splitting.
test "lines keep their numbers among much ordinary output" {
  gap = each("[a] hello\n", "no source\n").repeat(each(3, 70, 600))
  expect_plain_readings(
    "{gap}[a] !! Unhandled X\n{gap}[a]  at f\n".repeat(1 + 20_000 / gap.size),
    "\n",
  )
}

test "a source can end anywhere in a line" {
  for time in 0..70 {
    lines = List.filled_by(70, size => "{"1".repeat(time)}[{"s".repeat(size)}]  at f")
    expect_plain_readings(lines.join("\n"), "]")
  }
}
