import ./codes { Reading, Spread }
import ./decode { Sighting }
import ./edges { Edge }
import ./symbology { Lot }

pub fn sighting(row: Size, lot: Lot, spread: Spread = 0) -> Sighting {
  reading = Reading.of(symbology.message_for(lot), spread) else panic("a lot's message is valid")
  Sighting { row, reading }
}

// The edges around runs of these widths, of which the first is light.
pub fn edges_around(widths: [Size]) -> List<Edge> {
  List.filled_by(widths.size + 1, i => Edge(2 * widths[..i].sum() + i % 2))
}
