import ./helpers { sighting }

test "one smudged row doesn't change a bottle's spread" {
  expect spread_of([sighting(0, 7, 30), sighting(1, 7, 600), sighting(2, 7, 10)]) == 30
  expect spread_of([sighting(0, 7, 30), sighting(1, 7, 10)]) == 20
}

test "the spread is the middle of the sorted spreads" (spreads: List<Spread>, count: u8) {
  some_twice = copy (spreads + [0] + spreads).first_items(1 + count % 12)
  sorted = some_twice.sorted()
  expect spread_of(some_twice.map(spread => sighting(0, 7, spread)))
    == (sorted[(sorted.size - 1) / 2] + sorted[sorted.size / 2]) / 2
}
