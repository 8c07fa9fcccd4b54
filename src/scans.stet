// Reads one scan, and boils it down to what the counts and the trend need.
import io
import ./bottle { Bottle }
import ./codes { Spread }
import ./decode { Decoder, Sighting }
import ./pgm { Header }

// There's a spread if any row had a valid code.
pub data Scan { name: Text, shown: Bottle, spread: Spread? }

type Accepted { lot: u32, spread: i16 }

// Scans on their way from one core to another, in a fifth of a list's memory. One that's enough to
// accept its bottle has a line in `names`. Any other is a none in `accepted`, and is kept whole.
pub type Scans { names: Text = "", accepted: List<Accepted?> = [], others: List<Scan> = [] }

pub fn Scans.new() -> Scans { Scans {} }

pub fn Scans.size(self) -> Size { @accepted.size }

pub fn Scans.push(edit self, take scan: Scan) {
  if scan.shown.verdict() is :accepted(lot) and scan.spread is some(spread) {
    @names.add("{scan.name}\n")  // A name comes from a comment, so it's only one line.
    @accepted.push(Accepted { lot: u32(lot), spread: i16(spread) })
  } else {
    @accepted.push(none)
    @others.push(scan)
  }
}

// Passes each scan's name, what it shows and its spread to `visit`, in order.
pub fn Scans.each(self, visit: fn(Str, Bottle, Spread?)) {
  var names: Str = @names, others: [Scan] = @others
  for item in @accepted {
    if item is some(scan) {
      size = names.find_or_end('\n')
      visit(names[..size], Bottle.accepted_as(scan.lot), scan.spread)
      names = names[size + 1..]
    } else {
      visit(others[0].name, others[0].shown, others[0].spread)
      others = others[1..]
    }
  }
}

const few = 8

// Counts how many spreads come before each, since a sort's branches would mispredict.
simd fn median_of_few(scan: [Sighting]) -> Spread {
  require 1 <= scan.size <= few

  // A key's low bits break ties.
  var ranks = [i32(0); few], keys = [i32.max_value(); few], sorted = [Spread(0); few + 1]
  for index, each in scan {
    key = i32(each.reading.spread * few + index)
    for k in 0..few {
      keys[k] = if i32(k) == i32(index) { key } else { keys[k] }
    }
  }

  for j in 0..few {
    for k in 0..few {
      ranks[k] = ranks[k] +% if keys[j] < keys[k] { 1 } else { 0 }
    }
  }

  for index, each in scan { sorted[ranks[index]] = each.reading.spread }
  (sorted[(scan.size - 1) / 2] + sorted[scan.size / 2]) / 2
}

// The median, so that a smudge on one row doesn't count.
fn spread_of(scan: [Sighting]) -> Spread? {
  if scan.is_empty() { return none }
  if scan.size <= few { return median_of_few(scan) }

  spreads = scan.map(each => each.reading.spread).sorted()
  (spreads[(spreads.size - 1) / 2] + spreads[spreads.size / 2]) / 2
}

// Working space, to keep from scan to scan.
pub type Scanner { decoder: Decoder = Decoder.new(), sightings: List<Sighting> = [] }

pub fn Scanner.new() -> Scanner { Scanner {} }

// Very wide rows are decoded one at a time, to save memory.
fn rows_at_once(header: Header) -> Size {
  if header.width > 8192 { 1 } else { codes.lanes }
}

fn Scanner.finish(edit self, take name: Text) -> Scan {
  scan = Scan { name, shown: Bottle.of(@sightings), spread: spread_of(@sightings) }
  @sightings.clear()
  scan
}

// Returns none if the input has no more scans.
pub fn Scanner.read(edit self, edit input: io.Reader) -> Scan? {
  header = try pgm.read_header(edit input)
  @read_rows(edit input, header)
}

pub fn Scanner.read_rows(edit self, edit input: any pgm.Source, header: Header) -> Scan {
  pgm.read_rows(edit input, header, rows_at_once(header), (first_row, pixels) => {
    @decoder.read_rows(pixels, header.width, first_row, edit @sightings)
  })

  @finish(header.bottle)
}

pub fn Scanner.read_pixels(edit self, header: Header, pixels: [u8]) -> Scan {
  step = rows_at_once(header)
  for index, rows in pixels.chunks(step * header.width) {
    @decoder.read_rows(rows, header.width, index * step, edit @sightings)
  }

  @finish(header.bottle)
}
