// Reads one scan, and boils it down to what the counts and the trend need.
import io
import ./bottle { Bottle }
import ./codes { Spread }
import ./decode { Decoder, Sighting }
import ./pgm { Header }

// There's a spread if any row had a valid code.
pub data Scan { name: Text, shown: Bottle, spread: Spread? }

type Agreed { lot: u32, spread: i16 }

// Scans on their way from one core to another, in a fifth of a list's memory. One whose rows agree
// has a line in `names`. Any other is a none in `agreed`, and is kept whole.
pub type Scans {
  names: Text = "",
  agreed: List<Agreed?> = [],
  others: List<Scan> = [],
  pub readonly all: ProofOnly<List<Scan>> = proof_only([]),
}
  claim packs(@all, @names, @agreed, @others)

spec fn is_packed(scan: Scan) -> Bool {
  bottle.verdict_on(scan.shown.history) is :agreed(_)
    and scan.spread is not none
    and not scan.name.bytes.has('\n')
}

spec fn line_for(scan: Scan) -> [u8] {
  if is_packed(scan) { scan.name.bytes + ['\n'] } else { [] }
}

spec fn stands_for(item: Agreed?, scan: Scan) -> Bool {
  short = item else return not is_packed(scan)
  is_packed(scan)
    and bottle.verdict_on(scan.shown.history) is :agreed(lot)
    and lot == short.lot
    and scan.spread is some(spread)
    and spread == short.spread
}

spec fn packs(all: [Scan], names: [u8], agreed: [Agreed?], others: [Scan]) -> Bool {
  names == all.flat_map(scan => line_for(scan))
    and identical(others, all.filter(scan => not is_packed(scan)))
    and agreed.size == all.size
    and every i, scan in all { stands_for(agreed[i], scan) }
}

pub fn Scans.new() -> Scans {
  claim result.all.is_empty()

  Scans {}
}

pub fn Scans.size(self) -> Size {
  claim result == @all.size

  @agreed.size
}

pub fn Scans.push(edit self, take scan: Scan) {
  claim identical(@all, old @all + [scan])

  @all = proof_only(@all + [scan])
  if scan.shown.verdict() is :agreed(lot)
      and scan.spread is some(spread)
      and not scan.name.has('\n') {
    @names.add("{scan.name}\n")
    @agreed.push(Agreed { lot: u32(lot), spread: i16(spread) })
  } else {
    @agreed.push(none)
    @others.push(scan)
  }
}

// A Scan that borrows its name.
pub data Unpacked { name: Str, shown: Bottle, spread: Spread? }

pub type Unpacker {
  names: Str,
  agreed: [Agreed?],
  others: [Scan],
  pub readonly left: ProofOnly<List<Scan>>,
}
  claim packs(@left, @names, @agreed, @others)

pub fn Scans.unpack(self) -> Unpacker {
  claim identical(result.left, @all)

  Unpacker { names: @names, agreed: @agreed, others: @others, left: @all }
}

pub inline fn Unpacker.next(edit self) -> Unpacked? {
  // The scans come back in order, each with the name, the readings and the spread that it had.
  claim (result is none) == (old @left).is_empty()
  claim if result is some(scan) {
    put_in = (old @left)[0]
    scan.name == put_in.name
      and identical(scan.shown.history, put_in.shown.history)
      and scan.spread == put_in.spread
      and identical(@left, (old @left)[1..])
  }

  if @agreed.is_empty() { return none }

  spec first = @left[0]
  prove identical(@left, [first] + @left[1..])
  item = @agreed[0]
  (@agreed, @left) = (@agreed[1..], proof_only(@left[1..]))
  short = item else {
    whole = @others[0]
    @others = @others[1..]
    return Unpacked { name: whole.name, shown: whole.shown, spread: whole.spread }
  }

  name = @names[..@names.find_or_end('\n')]
  @names = @names[name.size + 1..]
  shown = Bottle.agreed_on(short.lot, proof_only(first.shown.history))
  Unpacked { name, shown, spread: short.spread }
}

const few = 8

// Counts how many spreads come before each, since a sort's branches would mispredict.
simd fn median_of_few(scan: [Sighting]) -> Spread {
  require 1 <= scan.size <= few

  // A key's low bits break ties.
  var ranks = [i32(0); few], keys = [i32.max_value(); few], sorted = [Spread(0); few + 1]
  for index, each in scan {
    key = i32(each.reading.spread * few + index)
    for k in 0..few {
      keys[k] = if i32(k) == i32(index) { key } else { keys[k] }
    }
  }

  for j in 0..few {
    for k in 0..few {
      ranks[k] = ranks[k] +% if keys[j] < keys[k] { 1 } else { 0 }
    }
  }

  for index, each in scan { sorted[ranks[index]] = each.reading.spread }
  (sorted[(scan.size - 1) / 2] + sorted[scan.size / 2]) / 2
}

// The median, so that a smudge on one row doesn't count.
fn spread_of(scan: [Sighting]) -> Spread? {
  if scan.is_empty() { return none }
  if scan.size <= few { return median_of_few(scan) }

  spreads = scan.map(each => each.reading.spread).sorted()
  (spreads[(spreads.size - 1) / 2] + spreads[spreads.size / 2]) / 2
}

// Working space, to keep from scan to scan.
pub type Scanner { decoder: Decoder = Decoder.new(), sightings: List<Sighting> = [] }

pub fn Scanner.new() -> Scanner { Scanner {} }

// Very wide rows are decoded one at a time, to save memory.
fn rows_at_once(header: Header) -> Size {
  if header.width > 8192 { 1 } else { codes.lanes }
}

fn Scanner.finish(edit self, take name: Text) -> Scan {
  scan = Scan { name, shown: Bottle.of(@sightings), spread: spread_of(@sightings) }
  @sightings.clear()
  scan
}

// Returns none if the input has no more scans.
pub fn Scanner.read(edit self, edit input: io.Reader) -> Scan? {
  header = try pgm.read_header(edit input)
  @read_rows(edit input, header)
}

pub fn Scanner.read_rows(edit self, edit input: any pgm.Source, header: Header) -> Scan {
  pgm.read_rows(edit input, header, rows_at_once(header), (first_row, pixels) => {
    @decoder.read_rows(pixels, header.width, first_row, edit @sightings, header.white)
  })

  @finish(header.bottle)
}

pub fn Scanner.read_pixels(edit self, header: Header, pixels: [u8]) -> Scan {
  step = rows_at_once(header)
  for index, rows in pixels.chunks(step * header.width) {
    @decoder.read_rows(rows, header.width, index * step, edit @sightings, header.white)
  }

  @finish(header.bottle)
}
