// Reads the lot codes in a scan's rows, by trying each look on what the earlier ones left. What
// they all leave is tried again at half the size, where soft edges are sharper and noise is less.
import masks
import ./codes { Candidate, Checker, Reading }
import ./edges { EdgeList, Listed }
import ./fringe { Fringes }
import ./runs { Look, Stretch, Survey }
import ./starts { edges_per_code }
import ./symbology { runs_per_code }

// A valid reading, and the row of its scan that it came from.
pub data Sighting { row: Size, reading: Reading }

// Where a valid code's symbols are. Its end bar isn't measured, and may run on over another label.
type Found { stretch: Size, from: Size, to: Size }

// The pixels that a code takes at 4 to a module, when it wraps as far as it may.
const smallest_code = 256

// A smaller code's bars don't survive enough blur to need the blurred look, or halving.
const smallest_blurred = 4 * smallest_code

// A label is only too dim for the other looks if all of it is darker than mid gray.
inline fn has_dim_stretch(pixels: [u8]) -> Bool {
  size = smallest_code / 2
  for at in 0..=pixels.size - size by size {
    part = pixels[at..at + size]
    if masks.bitmask_x64(k => part[k] | part[k + size / 2] >= 128) == 0 { return true }
  }

  false
}

// This saves time on rows that can't hold the kind of label that a look is for.
inline fn is_worth_trying(look: Look, pixels: [u8]) -> Bool {
  match look {
    :bold | :sharp | :soft => pixels.size >= runs_per_code
    :dim => has_dim_stretch(pixels)
    :blurred => pixels.size >= smallest_blurred
  }
}

// The mean of each pair of pixels.
simd fn halve(pixels: [u8]) -> List<u8> {
  List.filled_by(pixels.size / 2, x => u8((u16(pixels[2 * x]) + pixels[2 * x + 1] + 1) >> 1))
}

// The pixels as they were scanned, and how many of them make one of those that are being read.
type Original { pixels: [u8], scale: Size }

fn Original.between(self, from: Size, to: Size) -> [u8] { @pixels[from * @scale..to * @scale] }

// Halving mustn't leave a code too few pixels to measure. Nor may it smooth over a sudden edge, as
// glare's is, which would give damage one more chance to read as another lot.
fn Original.survives_halving(self, code: Found) -> Bool {
  if code.to - code.from < smallest_code { return false }

  own = @between(code.from, code.to)
  var low = own[0], high = own[0], steepest = 0
  for x in 1..own.size {
    (low, high) = (min(low, own[x]), max(high, own[x]))
    steepest = max(steepest, (Int(own[x]) - own[x - 1]).abs())
  }

  2 * steepest <= high - low
}

// Working space. Keep it from scan to scan, so that reading one seldom allocates.
pub type Decoder {
  survey: Survey = Survey.new(),
  list: EdgeList = EdgeList.new(),
  checker: Checker = Checker.new(),
  waiting: List<Stretch> = [],  // for the next look
  trying: List<Stretch> = [],   // with this look
  candidates: List<Candidate> = [],
  found: List<Found> = [],
}

pub fn Decoder.new() -> Decoder { Decoder {} }

spec fn Decoder.is_unblurred(self, pixels: [u8]) -> Bool {
  @survey.are_unblurred(pixels, @waiting) and @survey.are_unblurred(pixels, @trying)
}

// Moves the waiting stretches that are worth this look to `trying`.
inline fn Decoder.choose(edit self, pixels: [u8], look: Look) {
  proved require @survey.are_unblurred(pixels, @waiting)
  claim @is_unblurred(pixels)

  var kept: Size = 0
  @trying.clear()
  for index in 0..@waiting.size {
    stretch = @waiting[index]
    if is_worth_trying(look, pixels[stretch.from..stretch.to]) {
      @trying.push(stretch)
    } else {
      @waiting[kept] = stretch
      kept += 1
    }
  }

  @waiting.truncate(kept)
}

simd fn Decoder.find_candidates(edit self) {
  @candidates.clear()
  for Listed { stretch, first, end } in @list.listed {
    starts.each_start(@list.edges[first..end], (at, is_backward) => {
      @candidates.push(Candidate { stretch, at: first + at, is_backward })
    })
  }
}

// Rounding alone can spoil a code that's about as small as they come, so it gets a second try.
fn read_finely(fringes: Fringes, edit checker: Checker) -> Reading? {
  (from, to) = starts.symbols_between(fringes.edges, fringes.is_backward)
  if (to - from - smallest_code).abs() > smallest_code / 4 { return none }

  alone = Candidate { stretch: 0, at: 0, is_backward: fringes.is_backward }
  checker.reading_in(codes.measure(fringes.finer_edges(), [alone], are_fine: true), 0)
}

inline fn Decoder.read_candidates(edit self, original: Original, edit sightings: List<Sighting>) {
  @found.clear()
  for group in @candidates.chunks(codes.lanes) {
    measures = codes.measure(@list.edges, group)
    for lane, Candidate { stretch, at, is_backward } in group {
      (place, edges) = (@trying[stretch], @list.edges[at..at + edges_per_code])
      fringes = Fringes { edges, is_backward, levels: @survey.levels_of(place), first: place.from }
      reading = if @checker.reading_in(measures, lane) is some(rounded) {
        rounded.widened(fringes.spread())
      } else {
        read_finely(fringes, edit @checker) else continue
      }

      (from, to) = starts.symbols_between(edges, is_backward)
      code = Found { stretch, from, to }
      if original.scale > 1 and not original.survives_halving(code) { continue }

      sightings.push(Sighting { row: place.row, reading })
      @found.push(code)
    }
  }
}

// Most gaps are just a margin and some glass, which aren't worth more looks.
inline fn leave_gap(pixels: [u8], gap: Stretch, edit survey: Survey, edit waiting: List<Stretch>) {
  claim if (old survey).are_unblurred(pixels, old waiting) { survey.are_unblurred(pixels, waiting) }
  claim every other: Stretch {
    if (old survey).is_unblurred(pixels, other) { survey.is_unblurred(pixels, other) }
  }

  if gap.to - gap.from >= smallest_code
      and runs.may_hold_stripes(pixels[gap.from..gap.to], smallest_code) {
    waiting.push(gap)
    survey.add(pixels, edit waiting.last_items(1))
  }
}

// The later looks get each stretch that had no code. They also get the gaps beside the codes, since
// a second label may be in other ink.
inline fn Decoder.leave_the_rest(edit self, pixels: [u8]) {
  spec was_unblurred = (old self).is_unblurred(pixels)
  claim if was_unblurred { @survey.are_unblurred(pixels, @waiting) }

  var end: Size = 0
  for index, stretch in @trying {
    invariant if was_unblurred { @is_unblurred(pixels) }

    first = end
    while end < @found.size and @found[end].stretch == index { end += 1 }
    if end == first {
      @waiting.push(stretch)
      continue
    }

    if end > first + 1 { @found[first..end].sort_by(code => code.from) }
    var at = stretch.from
    for code in @found[first..end] {
      leave_gap(pixels, Stretch { ..stretch, from: at, to: code.from }, edit @survey, edit @waiting)
      at = code.to
    }

    leave_gap(pixels, Stretch { ..stretch, from: at }, edit @survey, edit @waiting)
  }
}

// Reads the codes in the waiting stretches, and leaves waiting whatever may hold more.
simd fn Decoder.try_looks(
  edit self,
  pixels: [u8],
  original: Original,
  edit sightings: List<Sighting>,
) {
  @survey.clear()
  @survey.add(pixels, edit @waiting)
  for tried, look in Look.all {
    // Blurring spoils a stretch for the other looks, so it has to come last.
    invariant tried == Look.all.size or @survey.are_unblurred(pixels, @waiting)

    @choose(pixels, look)
    if @trying.is_empty() { continue }

    if look is :blurred {
      for index, stretch in @trying {
        invariant @trying[..index].all(each => @survey.is_ready(pixels, each, look))

        @survey.blur(pixels, stretch)
      }
    }

    @list.find(@survey, @trying, look, fewest: runs_per_code + 1, pixels: proof_only(pixels))
    @find_candidates()
    @read_candidates(original, edit sightings)
    @leave_the_rest(pixels)
  }
}

fn Decoder.read_waiting(
  edit self,
  pixels: [u8],
  original: Original,
  edit sightings: List<Sighting>,
) {
  @try_looks(pixels, original, edit sightings)
  for left in @waiting.filter(stretch => stretch.to - stretch.from >= smallest_blurred) {
    halved = halve(pixels[left.from..left.to])
    scanned = Original { pixels: original.between(left.from, left.to), scale: 2 * original.scale }
    @waiting.clear()
    @waiting.push(Stretch { row: left.row, from: 0, to: halved.size })
    @read_waiting(halved, scanned, edit sightings)
  }
}

// Adds every valid code in some rows, whichever way it faces. A bottle that was labeled twice may
// show two in a row. It's fastest with `codes.lanes` rows at a time.
pub fn Decoder.read_rows(
  edit self,
  pixels: [u8],
  width: Size,
  first_row: Size,
  edit sightings: List<Sighting>,
) {
  if width < runs_per_code { return }

  @waiting.clear()
  for from in 0..pixels.size by width {
    @waiting.push(Stretch { row: first_row + @waiting.size, from, to: from + width })
  }

  @read_waiting(pixels, Original { pixels, scale: 1 }, edit sightings)
}
