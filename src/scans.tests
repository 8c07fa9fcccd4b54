import ./helpers { sighting }

test "one smudged row doesn't change a bottle's spread" {
  expect spread_of([sighting(0, 7, 30), sighting(1, 7, 600), sighting(2, 7, 10)]) == 30
  expect spread_of([sighting(0, 7, 30), sighting(1, 7, 10)]) == 20
}
