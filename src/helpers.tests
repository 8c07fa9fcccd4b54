// What the tests of several modules build their inputs from.
import random
import ./camera { View }
import ./codes { Reading, Spread }
import ./decode { Sighting }
import ./edges { Edge }
import ./symbology { Lot, Message }

pub fn sighting(row: Size, lot: Lot, spread: Spread = 0) -> Sighting {
  reading = Reading.of(symbology.message_for(lot), spread) else panic("a lot's message is valid")
  Sighting { row, reading }
}

// The edges around runs of these widths, of which the first is light.
pub fn edges_around(widths: [Size]) -> List<Edge> {
  List.filled_by(widths.size + 1, i => Edge(2 * widths[..i].sum() + i % 2))
}

// A flat code with sharp edges, and its margins. Its bars are `extra` pixels too wide.
pub fn flat_code(
  message: Message,
  pitch: Size = 4,
  ink: u8 = 35,
  extra: Int = 0,
  paper: u8 = 110,
) -> List<u8> {
  var row = List.filled(95 * pitch, paper), at = 10 * pitch
  for index, modules in symbology.modules_for(message) {
    end = at + modules * pitch
    if index % 2 == 0 { row[at - extra / 2..end + extra / 2].fill(ink) }
    at = end
  }

  row
}

pub fn flat_label(lot: Lot, pitch: Size = 4, ink: u8 = 35, extra: Int = 0) -> List<u8> {
  flat_code(symbology.message_for(lot), pitch, ink, extra)
}

// A flat label at one pixel a module, which is 95 pixels wide.
pub fn tiny_label(lot: Lot) -> List<u8> {
  flat_code(symbology.message_for(lot), pitch: 1, ink: 20, paper: 200)
}

// A flat label for each lot, and a blank row for each none.
pub fn flat_rows(lots: [Lot?]) -> List<List<u8>> {
  lots.map(shown => shown.map(lot => flat_label(lot)) else List.filled(380, u8(110)))
}

// The same, as the camera sees them on a bottle.
pub fn curved_rows(lots: [Lot?], spread: F64 = 0.0) -> List<List<u8>> {
  view = View { spread }
  lots.map(shown => {
    shown.map(lot => camera.scan_label(lot, view)) else List.filled(view.width, u8(200))
  })
}

// A scan of these rows, under any name, even one that's refused. `white` is its top brightness.
pub fn scan_of(name: Str, rows: [List<u8>], white: u8 = 255) -> List<u8> {
  concat(["P5\n# bottle {name}\n{rows[0].size} {rows.size}\n{white}\n", rows.join("")])
}

// Each doubling is as likely as the next, up to 256 KB.
pub fn any_size(edit rng: random.Rng) -> Size { rng.below(1 << rng.between(0, 18)) }

// Each stretch is a width and a brightness.
pub fn row_of(stretches: [(u8, u8)]) -> List<u8> {
  stretches.flat_map(((width, brightness)) => List.filled(width, brightness))
}
