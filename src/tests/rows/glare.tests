// Glare may hide a code, but mustn't make it read as another lot.
import random
import /src/camera { View }
import /src/symbology { Lot }
import ./fixtures { lots_in }

test "glare may hide a code, but never turns it into another" (lot: Lot, seed: u64) {
  var row = camera.scan_label(lot, View {}), rng = random.new(seed)
  camera.add_glare(edit row, center: rng.below(row.size), radius: rng.between(1, 20))
  expect lots_in(row).all(found => found == lot)
}

test "glare between two symbols doesn't turn lot 14 into lot 10" {
  var row = camera.scan_label(14, View {}), rng = random.new(17)
  camera.add_glare(edit row, center: rng.below(row.size), radius: rng.between(1, 20))
  expect lots_in(row) == []
}

test "two glints on gray ink don't turn lot 270106 into lot 270036" {
  var row = camera.scan_label(270_106, View { ink: 105.0, backdrop: 5 })
  camera.add_glare(edit row, center: 322, radius: 10)
  camera.add_glare(edit row, center: 346, radius: 9)
  expect lots_in(row) == []
}
