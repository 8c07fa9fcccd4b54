// Reads codes from the runs that the vector code finds, by trying each look on what the earlier
// ones left.
import masks
import ./codes { Candidate, Checker, Code, Reading }
import ./edges { EdgeList, Listed }
import ./fringe { Fringes }
import ./gaps
import ./halves { Original, smallest_blurred }
import ./runs { Look, Stretch, Survey }
import ./screening
import ./starts { edges_per_code }
import ./symbology { runs_per_code, smallest_code }

// A label is only too dim for the other looks if all of it is darker than mid gray.
inline fn has_dim_stretch(pixels: [u8]) -> Bool {
  size = smallest_code / 2
  for at in 0..=pixels.size - size by size {
    part = pixels[at..at + size]
    if masks.bitmask_x64(k => part[k] | part[k + size / 2] >= 128) == 0 { return true }
  }

  false
}

// This saves time on rows that can't hold the kind of label that a look is for.
inline fn is_worth_trying(look: Look, pixels: [u8]) -> Bool {
  match look {
    :bold | :sharp | :soft => pixels.size >= runs_per_code
    :dim => has_dim_stretch(pixels)
    :blurred => pixels.size >= smallest_blurred
  }
}

// Working space, which carries no results from one call of `read` to the next.
pub type Looker {
  survey: Survey = Survey.new(),
  trying: List<Stretch> = [],  // with the current look
  list: EdgeList = EdgeList.new(),
  candidates: List<Candidate> = [],
  checker: Checker = Checker.new(),
}

pub fn Looker.new() -> Looker { Looker {} }

spec fn Looker.is_unblurred(self, pixels: [u8], unread: [Stretch]) -> Bool {
  @survey.are_unblurred(pixels, unread) and @survey.are_unblurred(pixels, @trying)
}

// Moves the stretches that are worth this look from `unread` to `trying`.
inline fn Looker.choose(edit self, pixels: [u8], look: Look, edit unread: List<Stretch>) {
  proved require @survey.are_unblurred(pixels, unread)
  claim @is_unblurred(pixels, unread)

  var kept: Size = 0
  @trying.clear()
  for index in 0..unread.size {
    stretch = unread[index]
    if is_worth_trying(look, pixels[stretch.from..stretch.to]) {
      @trying.push(stretch)
    } else {
      unread[kept] = stretch
      kept += 1
    }
  }

  unread.truncate(kept)
}

simd fn Looker.find_candidates(edit self) {
  @candidates.clear()
  for Listed { stretch, first, end } in @list.listed {
    starts.each_start(@list.edges[first..end], (at, is_backward) => {
      @candidates.push(Candidate { stretch, at: first + at, is_backward })
    })
  }
}

// Rounding alone can spoil a code that's about as small as they come, so it gets a second try.
fn read_finely(fringes: Fringes, edit checker: Checker) -> Reading? {
  (from, to) = starts.symbols_between(fringes.edges, fringes.is_backward)
  if (to - from - smallest_code).abs() > smallest_code / 4 { return none }

  checker.read_alone(fringes.finer_edges(), :strict, fringes.is_backward)
}

// Adds the valid codes among the candidates to `found`, a stretch at a time.
inline fn Looker.read_candidates(edit self, original: Original, edit found: List<Code>) {
  for group in @candidates.chunks(codes.lanes) {
    measures = codes.measure(@list.edges, group)
    for lane, Candidate { stretch, at, is_backward } in group {
      (place, edges) = (@trying[stretch], @list.edges[at..at + edges_per_code])
      fringes = Fringes { edges, is_backward, levels: @survey.levels_of(place), first: place.from }
      reading = if @checker.reading_in(measures, lane) is some(rounded) {
        rounded.widened(fringes.spread())
      } else {
        read_finely(fringes, edit @checker) else continue
      }

      (from, to) = starts.symbols_between(edges, is_backward)
      code = Code { reading, from, to }
      if original.allows(code) { found.push(code) }
    }
  }
}

inline fn leave_gap(pixels: [u8], gap: Stretch, edit survey: Survey, edit unread: List<Stretch>) {
  claim if (old survey).are_unblurred(pixels, old unread) { survey.are_unblurred(pixels, unread) }
  claim every other: Stretch {
    if (old survey).is_unblurred(pixels, other) { survey.is_unblurred(pixels, other) }
  }

  if screening.is_worth_more_looks(pixels[gap.from..gap.to]) {
    unread.push(gap)
    survey.add(pixels, edit unread.last_items(1))
  }
}

// The later looks get each stretch that had none of this look's codes, which are `found`. They also
// get the gaps beside those codes, since a second label may be in other ink.
inline fn Looker.leave_the_rest(
  edit self,
  pixels: [u8],
  edit found: [Code],
  edit unread: List<Stretch>,
) {
  spec was_unblurred = (old self).is_unblurred(pixels, old unread)
  claim if was_unblurred { @survey.are_unblurred(pixels, unread) }

  var end: Size = 0
  for stretch in @trying {
    invariant if was_unblurred { @is_unblurred(pixels, unread) }

    first = end
    while end < found.size and stretch.from <= found[end].from < stretch.to { end += 1 }
    if end == first {
      unread.push(stretch)
      continue
    }

    if end > first + 1 { found[first..end].sort_by(code => code.from) }
    for gap in gaps.beside(found[first..end], stretch) {
      leave_gap(pixels, gap, edit @survey, edit unread)
    }
  }
}

// Adds the codes in the `unread` stretches to `found`, and leaves in `unread` whatever may hold
// more. If the pixels have been halved, `original` says from what.
pub simd fn Looker.read(
  edit self,
  pixels: [u8],
  original: Original,
  edit unread: List<Stretch>,
  edit found: List<Code>,
) {
  @survey.clear()
  @survey.add(pixels, edit unread)
  for tried, look in Look.all {
    // Blurring spoils a stretch for the other looks, so it has to come last.
    invariant tried == Look.all.size or @survey.are_unblurred(pixels, unread)

    @choose(pixels, look, edit unread)
    if @trying.is_empty() { continue }

    if look is :blurred {
      for index, stretch in @trying {
        invariant @trying[..index].all(each => @survey.is_ready(pixels, each, look))

        @survey.blur(pixels, stretch)
      }
    }

    @list.find(@survey, @trying, look, fewest: runs_per_code + 1, pixels: proof_only(pixels))
    @find_candidates()
    earlier = found.size
    @read_candidates(original, edit found)
    @leave_the_rest(pixels, edit found[earlier..], edit unread)
  }
}
