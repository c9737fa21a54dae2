test "the three busiest sources come first, and ties go by the bytes of their names" {
  whole: Key = (7, true)
  incomplete: Key = (7, false)
  var tally = Tally()
  for source in ["é", "us-9", "us-10", "us-1", "Us-9", "us-9"] { tally.add(whole, source) }
  tally.add(incomplete, "us-10")

  spreads = tally.spreads()
  busiest = spreads[whole].busiest.map(share => "{share.source.utf8_lossy()} {share.count}")
  expect spreads[whole].source_count == 5 and busiest == ["us-9 2", "Us-9 1", "us-1 1"]
  expect spreads[incomplete]
    == Spread { source_count: 1, busiest: [Share { source: "us-10", count: 1 }] }
}
