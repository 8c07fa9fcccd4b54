// Writes a season's scans to standard output, as a load to time `lotcode read` on. It's 2.6 GB.
import io
import random
import /src/camera { View }
import /src/pgm
import /src/symbology { Lot }

const bottles = 400_000
const bottles_per_lot = 1300
const rows_per_scan = 8

type Label { lot: Lot, view: View, is_hidden: Bool, shows_two_lots: Bool }

fn any_label(number: Size, edit rng: random.Rng) -> Label {
  is_large = rng.chance(0.1)
  is_pale = rng.chance(0.1)
  view = View {
    width: if is_large { 2048 } else { 640 },
    pitch: (if is_large { 16.0 } else { 6.0 }) * (0.95 + 0.1 * rng.float()),
    wrap_degrees: 70.0 + 40.0 * rng.float(),
    turn_degrees: 10.0 * rng.float() - 5.0,
    spread: 0.2 * F64(number) / F64(bottles),
    ink: if is_pale { 115.0 + 25.0 * rng.float() } else { 15.0 + 80.0 * rng.float() },
    margin: F64(symbology.printed_margin),
  }

  lot = 270_106 + number / bottles_per_lot
  Label { lot, view, is_hidden: rng.chance(0.01), shows_two_lots: rng.chance(0.003) }
}

fn Label.scan(self, name: Str, edit rng: random.Rng) -> List<u8> {
  width = @view.width
  clean = camera.scan_label(@lot, @view)
  is_upside_down = rng.chance(0.5)
  (oil_center, oil_radius) = (rng.below(width), rng.between(60, 200))

  var bytes = pgm.Header { bottle: name, width, height: rows_per_scan }.text().into_bytes()
  for index in 0..rows_per_scan {
    var row = if @shows_two_lots and index < 3 {
      camera.scan_label(@lot - 1, @view)
    } else if rng.chance(0.06) {
      camera.scan_label(@lot, View { ..@view, ink: @view.paper })  // This row misses the bars.
    } else {
      copy clean
    }

    camera.add_oil(edit row, oil_center, oil_radius)
    if @is_hidden or rng.chance(0.06) {
      center = rng.between(width / 4, 3 * width / 4)
      camera.add_glare(edit row, center, radius: rng.between(width / 40, width / 16))
    }

    camera.add_noise(edit row, edit rng)
    if is_upside_down { row.reverse() }
    bytes.append(row)
  }

  bytes
}

fn main() {
  var rng = random.new(1)
  for number in 1..=bottles {
    label = any_label(number, edit rng)
    for _ in 0..if rng.chance(0.03) { 2 } else { 1 } {
      io.write_stdout(label.scan("B{number.zero_pad(6)}", edit rng))
    }
  }
}
