import ./helpers { sighting }

test "a bottle that's scanned again is counted once, by all of its scans" {
  good = Bottle.of([sighting(0, 7), sighting(1, 7)])
  var tally = Tally.new()
  expect tally.add_scan("a", Bottle.of([])) is none
  expect tally.counts() == Counts { unreadable: 1 }

  expect tally.add_scan("a", good) == 0
  expect tally.add_scan("a", good) is none
  expect tally.add_scan("b", good) == 1
  expect tally.counts() == Counts { by_lot: Map.of_pairs([(7, 2)]) }

  expect tally.add_scan("a", Bottle.of([sighting(0, 8)])) is none
  expect tally.counts() == Counts { by_lot: Map.of_pairs([(7, 1)]), for_inspection: 1 }
}

// With so few names, rows and lots, generated scans often share one.
type Few = Int where 0 <= it <= 2
data Scan { name: Few, readings: List<(Few, Few)> }

fn counts_after(scans: [Scan]) -> Counts {
  var tally = Tally.new()
  for scan in scans {
    _ = tally.add_scan(
      "{scan.name}",
      Bottle.of(scan.readings.map(((row, lot)) => sighting(row, lot))),
    )
  }

  tally.counts()
}

test "repeating the scans, or changing their order, changes no count" (scans: List<Scan>) {
  expect counts_after(scans + scans) == counts_after(scans)
  expect counts_after(scans.reversed()) == counts_after(scans)
}

test "the counts are those of a plain record for each name" (scans: List<(u8, Few, Few)>) {
  var tally = Tally.new(), model = Map<Text, Bottle>(), counts = Counts {}
  for (serial, lot, lost_rows) in scans {
    name = "B{serial % 16}"
    shown = Bottle.of([sighting(0, lot), sighting(1, lot)][lost_rows..])
    edit record = model.get_or_insert(name, Bottle.of([]))
    was_agreed = record.verdict() is :agreed(_)
    record.add(shown)
    is_newly_agreed = not was_agreed and record.verdict() is :agreed(_)
    expect tally.add_scan(name, shown) == if is_newly_agreed { model.position(name) } else { none }
  }

  for _, record in model {
    match record.verdict() {
      :agreed(lot) => counts.by_lot.increment(lot)
      :no_valid_row | :one_valid_row => counts.unreadable += 1
      :conflict => counts.for_inspection += 1
    }
  }

  expect tally.counts() == counts
}
