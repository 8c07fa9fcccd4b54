// Reads the lot codes in a scan's rows, by trying each look on what the earlier ones left. What
// they all leave is tried again at half the size, where soft edges are sharper and noise is less.
// What's left after that may be under a stain, or be a dim label beside something bright.
import masks
import ./codes { Candidate, Checker, Code, Reading }
import ./edges { EdgeList, Listed }
import ./fringe { Fringes }
import ./gaps
import ./runs { Look, Stretch, Survey }
import ./screening
import ./stains
import ./starts { edges_per_code }
import ./symbology { runs_per_code, smallest_code }

// A valid reading, and the row of its scan that it came from.
pub data Sighting { row: Size, reading: Reading }

// A smaller code's bars don't survive enough blur to need the blurred look, or halving.
const smallest_blurred = 4 * smallest_code

// A label is only too dim for the other looks if all of it is darker than mid gray.
inline fn has_dim_stretch(pixels: [u8]) -> Bool {
  size = smallest_code / 2
  for at in 0..=pixels.size - size by size {
    part = pixels[at..at + size]
    if masks.bitmask_x64(k => part[k] | part[k + size / 2] >= 128) == 0 { return true }
  }

  false
}

// This saves time on rows that can't hold the kind of label that a look is for.
inline fn is_worth_trying(look: Look, pixels: [u8]) -> Bool {
  match look {
    :bold | :sharp | :soft => pixels.size >= runs_per_code
    :dim => has_dim_stretch(pixels)
    :blurred => pixels.size >= smallest_blurred
  }
}

// The mean of each pair of pixels. Rounding them all one way would thin or widen a dim label's
// bars.
simd fn halve(pixels: [u8]) -> List<u8> {
  List.filled_by(
    pixels.size / 2,
    x => u8((u16(pixels[2 * x]) + pixels[2 * x + 1] + u16(x & 1)) >> 1),
  )
}

// The pixels as they were scanned. Those that are being read begin at `start`, and each is made of
// `scale` of them.
type Original { pixels: [u8], start: Size, scale: Size }

fn Original.offset_of(self, x: Size) -> Size { @start + x * @scale }

fn Original.as_scanned(self, code: Code) -> Code {
  Code { ..code, from: @offset_of(code.from), to: @offset_of(code.to) }
}

// Halving mustn't leave a code too few pixels to measure. Nor may it smooth over a sudden edge, as
// glare's is, which would give damage one more chance to read as another lot.
fn Original.survives_halving(self, code: Code) -> Bool {
  if code.to - code.from < smallest_code { return false }

  own = @pixels[@offset_of(code.from)..@offset_of(code.to)]
  var low = own[0], high = own[0], steepest = 0
  for x in 1..own.size {
    (low, high) = (min(low, own[x]), max(high, own[x]))
    steepest = max(steepest, (Int(own[x]) - own[x - 1]).abs())
  }

  2 * steepest <= high - low
}

// Working space. Keep it from scan to scan, so that reading one seldom allocates.
pub type Decoder {
  survey: Survey = Survey.new(),
  list: EdgeList = EdgeList.new(),
  checker: Checker = Checker.new(),
  waiting: List<Stretch> = [],  // for the next look
  trying: List<Stretch> = [],   // with this look
  left: List<Stretch> = [],     // by all the looks
  candidates: List<Candidate> = [],
  found: List<Code> = [],
  taken: List<Code> = [],  // by the codes that were read at a smaller size
}

pub fn Decoder.new() -> Decoder { Decoder {} }

spec fn Decoder.is_unblurred(self, pixels: [u8]) -> Bool {
  @survey.are_unblurred(pixels, @waiting) and @survey.are_unblurred(pixels, @trying)
}

// Moves the waiting stretches that are worth this look to `trying`.
inline fn Decoder.choose(edit self, pixels: [u8], look: Look) {
  proved require @survey.are_unblurred(pixels, @waiting)
  claim @is_unblurred(pixels)

  var kept: Size = 0
  @trying.clear()
  for index in 0..@waiting.size {
    stretch = @waiting[index]
    if is_worth_trying(look, pixels[stretch.from..stretch.to]) {
      @trying.push(stretch)
    } else {
      @waiting[kept] = stretch
      kept += 1
    }
  }

  @waiting.truncate(kept)
}

simd fn Decoder.find_candidates(edit self) {
  @candidates.clear()
  for Listed { stretch, first, end } in @list.listed {
    starts.each_start(@list.edges[first..end], (at, is_backward) => {
      @candidates.push(Candidate { stretch, at: first + at, is_backward })
    })
  }
}

// Rounding alone can spoil a code that's about as small as they come, so it gets a second try.
fn read_finely(fringes: Fringes, edit checker: Checker) -> Reading? {
  (from, to) = starts.symbols_between(fringes.edges, fringes.is_backward)
  if (to - from - smallest_code).abs() > smallest_code / 4 { return none }

  checker.read_alone(fringes.finer_edges(), :strict, fringes.is_backward)
}

inline fn Decoder.read_candidates(edit self, original: Original, edit read: List<Code>) {
  @found.clear()
  for group in @candidates.chunks(codes.lanes) {
    measures = codes.measure(@list.edges, group)
    for lane, Candidate { stretch, at, is_backward } in group {
      (place, edges) = (@trying[stretch], @list.edges[at..at + edges_per_code])
      fringes = Fringes { edges, is_backward, levels: @survey.levels_of(place), first: place.from }
      reading = if @checker.reading_in(measures, lane) is some(rounded) {
        rounded.widened(fringes.spread())
      } else {
        read_finely(fringes, edit @checker) else continue
      }

      (from, to) = starts.symbols_between(edges, is_backward)
      code = Code { reading, from, to }
      if original.scale > 1 {
        if not original.survives_halving(code) { continue }

        @taken.push(original.as_scanned(code))
      }

      read.push(original.as_scanned(code))
      @found.push(code)
    }
  }
}

// Most gaps are just a margin and some glass, which aren't worth more looks.
inline fn leave_gap(pixels: [u8], gap: Stretch, edit survey: Survey, edit waiting: List<Stretch>) {
  claim if (old survey).are_unblurred(pixels, old waiting) { survey.are_unblurred(pixels, waiting) }
  claim every other: Stretch {
    if (old survey).is_unblurred(pixels, other) { survey.is_unblurred(pixels, other) }
  }

  if screening.is_worth_more_looks(pixels[gap.from..gap.to]) {
    waiting.push(gap)
    survey.add(pixels, edit waiting.last_items(1))
  }
}

// The later looks get each stretch that had no code. They also get the gaps beside the codes, since
// a second label may be in other ink.
inline fn Decoder.leave_the_rest(edit self, pixels: [u8]) {
  spec was_unblurred = (old self).is_unblurred(pixels)
  claim if was_unblurred { @survey.are_unblurred(pixels, @waiting) }

  var end: Size = 0
  for stretch in @trying {
    invariant if was_unblurred { @is_unblurred(pixels) }

    first = end
    while end < @found.size and stretch.from <= @found[end].from < stretch.to { end += 1 }
    if end == first {
      @waiting.push(stretch)
      continue
    }

    if end > first + 1 { @found[first..end].sort_by(code => code.from) }
    for gap in gaps.beside(@found[first..end], stretch) {
      leave_gap(pixels, gap, edit @survey, edit @waiting)
    }
  }
}

// Reads the codes in the waiting stretches, and leaves waiting whatever may hold more.
simd fn Decoder.try_looks(edit self, pixels: [u8], original: Original, edit read: List<Code>) {
  @survey.clear()
  @survey.add(pixels, edit @waiting)
  for tried, look in Look.all {
    // Blurring spoils a stretch for the other looks, so it has to come last.
    invariant tried == Look.all.size or @survey.are_unblurred(pixels, @waiting)

    @choose(pixels, look)
    if @trying.is_empty() { continue }

    if look is :blurred {
      for index, stretch in @trying {
        invariant @trying[..index].all(each => @survey.is_ready(pixels, each, look))

        @survey.blur(pixels, stretch)
      }
    }

    @list.find(@survey, @trying, look, fewest: runs_per_code + 1, pixels: proof_only(pixels))
    @find_candidates()
    @read_candidates(original, edit read)
    @leave_the_rest(pixels)
  }
}

// Tries a wide stretch at half the size, and then what's left of it at half of that, and so on.
fn Decoder.try_halves(
  edit self,
  pixels: [u8],
  stretch: Stretch,
  original: Original,
  edit read: List<Code>,
) {
  if stretch.to - stretch.from < smallest_blurred { return }

  halved = halve(pixels[stretch.from..stretch.to])
  scanned = Original {
    ..original,
    start: original.offset_of(stretch.from),
    scale: 2 * original.scale,
  }

  @waiting.clear()
  @waiting.push(Stretch { from: 0, to: halved.size })
  @try_looks(halved, scanned, edit read)
  for left in copy @waiting { @try_halves(halved, left, scanned, edit read) }
}

// Returns the codes that it reads, in order.
fn Decoder.try_stains(edit self, pixels: [u8], stretch: Stretch, white: u8) -> List<Code> {
  own = pixels[stretch.from..stretch.to]
  if not screening.is_worth_slow_search(own) { return [] }

  found = stains.codes_in(own, white, (edges, tolerance) => @checker.read_alone(edges, tolerance))
  found.map(code => code.moved_by(stretch.from))
}

// Noise is judged by a stretch's brightest pixel, which may be nothing to do with a label in it. So
// each part that's under half as bright is worth reading by itself.
simd fn add_dim_parts(pixels: [u8], stretch: Stretch, edit parts: List<Stretch>) {
  own = pixels[stretch.from..stretch.to]
  brightest = screening.brightest_level(own)
  bright = brightest - brightest / 2

  // A part is wider than a block, so only each block's first and last bright pixels can end one.
  var from: Size = 0
  for next in 0..own.size by runs.lanes {
    at = min(next, own.size - runs.lanes)
    block = own[at..][..runs.lanes]
    are_bright = masks.bitmask_x64(k => block[k] >= bright) & (u64.max_value() <<% (next - at))
    if are_bright == 0 { continue }

    add_part(pixels, stretch, from, at + masks.first_set_bit(are_bright), edit parts)
    from = at + runs.lanes - are_bright.leading_zeros()
  }

  add_part(pixels, stretch, from, own.size, edit parts)
}

inline fn add_part(pixels: [u8], of: Stretch, from: Size, to: Size, edit parts: List<Stretch>) {
  part = Stretch { from: of.from + from, to: of.from + to }
  if to - from >= smallest_code and screening.is_worth_slow_search(pixels[part.from..part.to]) {
    parts.push(part)
  }
}

// Reads the waiting stretches in every way, and leaves waiting the dim parts of what's left.
fn Decoder.read_waiting(edit self, pixels: [u8], white: u8, edit read: List<Code>) {
  original = Original { pixels, start: 0, scale: 1 }
  @try_looks(pixels, original, edit read)
  swap(edit @waiting, edit @left)
  var dim_parts = List<Stretch>()
  for index in 0..@left.size {
    stretch = @left[index]
    @try_halves(pixels, stretch, original, edit read)
    when_halved = replace(edit @taken, []).sorted_by(code => code.from)
    for unread in gaps.beside(when_halved, stretch) {
      stained = @try_stains(pixels, unread, white)
      for gap in gaps.beside(stained, unread) { add_dim_parts(pixels, gap, edit dim_parts) }
      read.append(stained)
    }
  }

  @waiting.clear()
  @waiting.append(dim_parts)
}

// Adds every valid code in some rows, whichever way it faces. A bottle that was labeled twice may
// show two in a row. It's fastest with `codes.lanes` rows at a time. `white` is the top brightness.
pub fn Decoder.read_rows(
  edit self,
  pixels: [u8],
  width: Size,
  first_row: Size,
  edit sightings: List<Sighting>,
  white: u8 = 255,
) {
  if width < runs_per_code { return }

  @waiting.clear()
  for from in 0..pixels.size by width { @waiting.push(Stretch { from, to: from + width }) }

  // Each round's stretches are half as bright as the last one's, so there are only a few.
  var read = List<Code>()
  while not @waiting.is_empty() { @read_waiting(pixels, white, edit read) }
  for code in read {
    sightings.push(Sighting { row: first_row + code.from / width, reading: code.reading })
  }
}
