// Reads the lot codes in a scan's rows. There are four ways, and each gets only what the ones
// before it have left:
//
// 1. The looks read nearly every label, and are the fastest.
// 2. They try a wide stretch again at half the size, in case it's too soft or noisy.
// 3. The search through stains goes a pixel at a time.
// 4. A dim label may be lost beside something bright, so dim parts go back to 1 by themselves.
import masks
import ./codes { Checker, Code, Reading }
import ./gaps
import ./halves { Original, smallest_blurred }
import ./looks { Looker }
import ./runs { Stretch }
import ./screening
import ./stains
import ./symbology { runs_per_code, smallest_code }

// A valid reading, and the row of its scan that it came from.
pub data Sighting { row: Size, reading: Reading }

// Working space, which carries no results from one call to the next. Keep it from scan to scan, so
// that reading one seldom allocates.
pub type Decoder {
  looker: Looker = Looker.new(),
  checker: Checker = Checker.new(),
  unread: List<Stretch> = [],
  found: List<Code> = [],
}

pub fn Decoder.new() -> Decoder { Decoder {} }

// Adds every valid code in some rows, whichever way it faces. A bottle that was labeled twice may
// show two in a row. It's fastest with `codes.lanes` rows at a time. `white` is the top brightness.
pub fn Decoder.read_rows(
  edit self,
  pixels: [u8],
  width: Size,
  first_row: Size,
  edit sightings: List<Sighting>,
  white: u8 = 255,
) {
  if width < runs_per_code { return }

  original = Original.new(pixels)
  @found.clear()
  for from in 0..pixels.size by width { @unread.push(Stretch { from, to: from + width }) }

  // Each round's stretches are half as bright as the last one's, so there are only a few rounds.
  while not @unread.is_empty() {
    @looker.read(pixels, original, edit @unread, edit @found)

    var dim_parts = List<Stretch>()
    for stretch in @unread {
      halved = read_halved(pixels, original, stretch, edit @looker)
      for gap in gaps.beside(halved, stretch) {
        stained = read_through_stains(pixels, gap, white, edit @checker)
        for rest in gaps.beside(stained, gap) { add_dim_parts(pixels, rest, edit dim_parts) }
        @found.append(stained)
      }

      @found.append(halved)
    }

    @unread.clear()
    @unread.append(dim_parts)
  }

  for code in @found {
    sightings.push(Sighting { row: first_row + code.from / width, reading: code.reading })
  }
}

// Tries a wide stretch at half the size, and then what's left of it at half of that, and so on.
// Returns the codes in order, with their offsets in the pixels as they were scanned.
fn read_halved(
  pixels: [u8],
  original: Original,
  stretch: Stretch,
  edit looker: Looker,
) -> List<Code> {
  if stretch.to - stretch.from < smallest_blurred { return [] }

  halved = halves.halve(pixels[stretch.from..stretch.to])
  scanned = original.halved_from(stretch.from)
  var unread: List<Stretch> = [Stretch { from: 0, to: halved.size }], found = List<Code>()
  looker.read(halved, scanned, edit unread, edit found)
  for edit code in found { code = scanned.as_scanned(code) }
  for rest in unread {
    found.append(read_halved(halved, scanned, rest, edit looker))
  }

  found.sort_by(code => code.from)
  found
}

// Returns the codes in order.
fn read_through_stains(
  pixels: [u8],
  stretch: Stretch,
  white: u8,
  edit checker: Checker,
) -> List<Code> {
  own = pixels[stretch.from..stretch.to]
  if not screening.is_worth_slow_search(own) { return [] }

  found = stains.codes_in(own, white, (edges, tolerance) => checker.read_alone(edges, tolerance))
  found.map(code => code.moved_by(stretch.from))
}

// Noise is judged by a stretch's brightest pixel, which may be nothing to do with a label in it. So
// each part that's under half as bright is worth reading by itself.
simd fn add_dim_parts(pixels: [u8], stretch: Stretch, edit parts: List<Stretch>) {
  own = pixels[stretch.from..stretch.to]
  brightest = screening.brightest_level(own)
  bright = brightest - brightest / 2

  // A part is wider than a block, so only each block's first and last bright pixels can end one.
  var from: Size = 0
  for next in 0..own.size by runs.lanes {
    at = min(next, own.size - runs.lanes)
    block = own[at..][..runs.lanes]
    are_bright = masks.bitmask_x64(k => block[k] >= bright) & (u64.max_value() <<% (next - at))
    if are_bright == 0 { continue }

    add_part(pixels, stretch, from, at + masks.first_set_bit(are_bright), edit parts)
    from = at + runs.lanes - are_bright.leading_zeros()
  }

  add_part(pixels, stretch, from, own.size, edit parts)
}

inline fn add_part(pixels: [u8], of: Stretch, from: Size, to: Size, edit parts: List<Stretch>) {
  part = Stretch { from: of.from + from, to: of.from + to }
  if to - from >= smallest_code and screening.is_worth_slow_search(pixels[part.from..part.to]) {
    parts.push(part)
  }
}
