import random
import ./camera
import ./helpers { row_of }

test "a margin and glass hold no stripes, and wide bars do, wherever they start" {
  expect not is_worth_more_looks(row_of([(60, 220), (250, 5), (250, 17), (250, 5)]))

  bars = row_of([(64, 140), (64, 220), (64, 140), (64, 220)])
  expect is_worth_more_looks(List.filled(each(1..=64), u8(220)) + bars)
}

test "noisy glass holds no stripes, though dim bars of no more contrast do" (seed: u64) {
  var glass = List.filled(1000, u8(20)), rng = random.new(seed)
  camera.add_noise(edit glass, edit rng)
  expect not is_worth_more_looks(glass)
  expect is_worth_more_looks(row_of([(6, 14), (12, 26)]).repeat(15))
}

test "strong noise passes only the looks' test, and faint shading only the slow searches'" {
  var rng = random.new(1)
  noise = rng.bytes(1000)
  expect is_worth_more_looks(noise) and not is_worth_slow_search(noise)

  shading = List.filled_by(1000, x => u8(x / 30))
  expect is_worth_slow_search(shading) and not is_worth_more_looks(shading)
}
