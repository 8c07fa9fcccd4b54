import ./bottle { Sighting }
import ./decode { Reading, Spread }
import ./symbology { Lot }

pub fn sighting(row: Size, lot: Lot, spread: Spread = 0) -> Sighting {
  reading = Reading.of(symbology.message_for(lot), spread) else panic("a lot's message is valid")
  Sighting { row, reading }
}
