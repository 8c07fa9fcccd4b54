import ./helpers { sighting }

test "a bottle that's scanned again is counted once, by all of its scans" {
  good = Bottle.of([sighting(0, 7), sighting(1, 7)])
  var tally = Tally.new()
  expect not tally.add_scan("a", Bottle.of([]))
  expect tally.counts() == Counts { unreadable: 1 }

  expect tally.add_scan("a", good)
  expect not tally.add_scan("a", good)
  expect tally.add_scan("b", good)
  expect tally.counts() == Counts { by_lot: Map.of_pairs([(7, 2)]) }

  expect not tally.add_scan("a", Bottle.of([sighting(0, 8)]))
  expect tally.counts() == Counts { by_lot: Map.of_pairs([(7, 1)]), for_inspection: 1 }
}

// With so few names, rows and lots, generated scans often share one.
type Few = Int where 0 <= it <= 2
data Scan { name: Few, readings: List<(Few, Few)> }

fn counts_after(scans: [Scan]) -> Counts {
  var tally = Tally.new()
  for scan in scans {
    _ = tally.add_scan(
      "{scan.name}",
      Bottle.of(scan.readings.map(((row, lot)) => sighting(row, lot))),
    )
  }

  tally.counts()
}

test "repeating the scans, or changing their order, changes no count" (scans: List<Scan>) {
  expect counts_after(scans + scans) == counts_after(scans)
  expect counts_after(scans.reversed()) == counts_after(scans)
}
