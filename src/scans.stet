// Reads one scan, and boils it down to what the counts and the trend need.
import io
import ./bottle { Bottle }
import ./codes { Spread }
import ./decode { Decoder, Sighting }
import ./pgm

// There's a spread if any row had a valid code.
pub data Scan { name: Text, shown: Bottle, spread: Spread? }

// The median, so that a smudge on one row doesn't count.
fn spread_of(scan: [Sighting]) -> Spread? {
  if scan.is_empty() { return none }

  spreads = scan.map(each => each.reading.spread).sorted()
  (spreads[(spreads.size - 1) / 2] + spreads[spreads.size / 2]) / 2
}

// Working space, to keep from scan to scan.
pub type Scanner { decoder: Decoder = Decoder.new(), sightings: List<Sighting> = [] }

pub fn Scanner.new() -> Scanner { Scanner {} }

// Returns none if the input has no more scans.
pub fn Scanner.read(edit self, edit input: io.Reader) -> Scan? {
  header = try pgm.read_header(edit input)
  @sightings.clear()
  pgm.read_rows(edit input, header, codes.lanes, (first_row, pixels) => {
    @decoder.read_rows(pixels, header.width, first_row, edit @sightings)
  })

  Scan { name: header.bottle, shown: Bottle.of(@sightings), spread: spread_of(@sightings) }
}
