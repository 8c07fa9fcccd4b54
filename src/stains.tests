import random
import ./camera { View }
import ./tests/rows/fixtures { BoldLabel, with_noise }

test turns_in {
  [9], 3                          => [0]
  [9, 20, 17, 21, 5, 8, 4, 30], 3 => [3, 6, 7]
  [9, 20, 16, 21], 3              => [1, 2, 3]
}

test "the vector code counts the turns that there are" (pixels: List<(u8, u8)>, noise: u8) {
  row = pixels.flat_map(((width, level)) => List.filled(1 + width % 9, level)).repeat(3) + [0; 64]
  for shown in [row, row.reversed()] {
    expect screening.count_turns(shown, noise) + 1 == turns_in(shown, noise).size
  }
}

// It tries many ways to read a row, so in noise one of them could pass the usual checks by chance.
test "the search through stains asks for closer spans if the noise is strong" (seed: u64) {
  var rng = random.new(seed), asked = List<Tolerance>()
  row = camera.scan_label(270_106, View { paper: 50.0, ink: 15.0, backdrop: 50 })
  _ = codes_in(with_noise(row, noise: 6, edit rng), 255, (_, tolerance) => {
    asked.push(tolerance)
    none
  })

  expect not asked.is_empty() and asked.all(tolerance => tolerance is :strict)
}

test "the search through stains gives no code that glare crosses, whatever its checks say" (
  label: BoldLabel,
  seed: u64,
) {
  var rng = random.new(seed), row = camera.scan_label(label.lot, label.view())
  anything = Reading.of(symbology.message_for(7), 0)
  expect not codes_in(row, 255, (_, _) => anything).is_empty()

  for _ in 0..rng.between(1, 3) {
    center = row.size / 2 + rng.between(-20, 20) * label.pitch
    camera.add_glare(edit row, center, radius: rng.between(1, 3 * label.pitch / 2))
  }

  expect codes_in(row, 255, (_, _) => anything).is_empty()
}
