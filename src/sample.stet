// A simulated bottling line, for trying the reader without a scanner.
import random
import ./camera { View }
import ./pgm
import ./trend { Percent }

const rows_per_scan = 8
const first_lot = 270_106
const lot_count = 3

pub data Line {
  bottles: Size = 300,   // how many bottles to scan
  spread: Percent = 20,  // the spread that the ink grows to, in percent
  seed: u64 = 1,         // the same seed gives the same scans
}

// `number` counts from 1. Every 100th label is under glare, and one in 300 shows a strip of
// another lot's label.
fn Line.scan(self, number: Size, edit rng: random.Rng) -> List<u8> {
  lot = first_lot + (number - 1) * lot_count / @bottles
  view = View {
    wrap_degrees: 90.0 + 20.0 * rng.float(),
    turn_degrees: 10.0 * rng.float() - 5.0,
    spread: F64(@spread) / 100.0 * F64(number) / F64(@bottles),
  }

  label = camera.scan_label(lot, view)
  is_upside_down = rng.chance(0.5)
  (oil_center, oil_radius) = (rng.below(view.width), rng.between(60, 200))

  header = pgm.Header { bottle: "B{number.zero_pad(4)}", width: view.width, height: rows_per_scan }
  var bytes = header.text().into_bytes()
  for index in 0..rows_per_scan {
    var row = if number % 300 == 150 and index == 0 {
      camera.scan_label(lot - 1, view)
    } else {
      copy label
    }

    camera.add_oil(edit row, oil_center, oil_radius)
    if number % 100 == 0 { camera.add_glare(edit row, view.width / 2, radius: 40) }
    if rng.chance(0.2) {
      camera.add_glare(edit row, rng.below(view.width), rng.between(1, 20))
    }

    camera.add_noise(edit row, edit rng)
    if is_upside_down { row.reverse() }
    bytes.append(row)
  }

  bytes
}

pub fn Line.write<E>(self, add: fn([u8]) fails E) {
  var rng = random.new(@seed)
  for number in 1..=@bottles { add(@scan(number, edit rng)) }
}
