import random
import ./extras { Evidence, NoExtras }
import ./plain
import ./pool { Capacity }
import ./random_logs
import ./report
import ./window { Window }

pub fn find(
  lines: [Str],
  capacity: Capacity = 8,
  window: Window = Window {},
) -> Findings<Evidence> {
  var stream = Stream { reassembler: Reassembler<Evidence>(Setup { capacity, window }) }
  stream.add(lines.map(line => "{line}\n").join(""))
  stream.finish()
}

type SmallCapacity = Int where 1 <= it <= 7

test "a log can arrive in any pieces, and be cleared out after any" (
  seed: u64,
  capacity: SmallCapacity,
) {
  (log, window) = each(
    (random_logs.log(seed, 150), Window {}),
    (random_logs.timed_log(seed, 150), random_logs.window(seed)),
  )
  var stream = Stream { reassembler: Reassembler<NoExtras>(Setup { capacity, window }) }
  var rng = random.new(seed)
  for piece in log.chunks(1 + rng.below(1 << rng.below(11))) {
    stream.add(piece)
    if rng.below(3) == 0 { stream.clear_out() }
  }

  var printed = List<u8>()
  report.render(stream.finish(), piece => printed.extend(piece.text))
  expect printed.utf8_lossy() == plain.report(log, capacity, window)
}
