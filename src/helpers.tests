import ./codes { Reading, Spread }
import ./decode { Sighting }
import ./edges { Edge }
import ./symbology { Lot }

pub fn sighting(row: Size, lot: Lot, spread: Spread = 0) -> Sighting {
  reading = Reading.of(symbology.message_for(lot), spread) else panic("a lot's message is valid")
  Sighting { row, reading }
}

// The edges around runs of these widths, of which the first is light.
pub fn edges_around(widths: [Size]) -> List<Edge> {
  List.filled_by(widths.size + 1, i => Edge(2 * widths[..i].sum() + i % 2))
}

// A flat label at one pixel a module, which is 95 pixels wide.
pub fn label(lot: symbology.Lot) -> List<u8> {
  var row = List.filled(10, u8(200))
  for index, width in symbology.modules_for(symbology.message_for(lot)) + [10] {
    row.grow_by(width, if index % 2 == 0 { 20 } else { 200 })
  }

  row
}
