// Why the vectors' windows are the plain scan's.
part of runs

spec fn Extremes.lane_is(self, k: Int, pixels: [u8], from: Int, to: Int) -> Bool {
  0 <= k < lanes
    and @low[k] == darkest(pixels, from, to)
    and @high[k] == brightest(pixels, from, to)
}

// Each lane has the extremes of `size` pixels, and the first lane's start at `from`.
spec fn Extremes.are_of(self, pixels: [u8], from: Int, size: Int) -> Bool {
  every k in 0..lanes { @lane_is(k, pixels, from + k, from + k + size) }
}

spec fn Slider.is_before(self, pixels: [u8], at: Int) -> Bool {
  every k in lanes - 10..lanes {
    end = at - lanes + k + 13
    @of_5.lane_is(k, pixels, end - 5, end)
      and @of_9.lane_is(k, pixels, end - 9, end)
      and @of_17.lane_is(k, pixels, end - 17, end)
  }
}

spec fn WideStrips.are_of(self, padded: [u8], count: Int) -> Bool {
  count <= min(@lows.size, @highs.size) and every x in 0..count {
    @lows[x] == darkest(padded, lanes + x - 12, lanes + x + 13)
      and @highs[x] == brightest(padded, lanes + x - 12, lanes + x + 13)
  }
}

spec fn is_padded(row: [u8], padded: [u8]) -> Bool {
  padded.size >= row.size + 2 * lanes
    and every x in 0..row.size + 2 * lanes { padded[x] == plain_scan.pixel(row, x - lanes) }
}

// The window from..to is made of from..first_end and second..to.
spec fn is_made_of(pixels: [u8], from: Int, second: Int, first_end: Int, to: Int) -> Bool {
  darkest(pixels, from, to) == min(darkest(pixels, from, first_end), darkest(pixels, second, to))
    and brightest(pixels, from, to)
      == max(brightest(pixels, from, first_end), brightest(pixels, second, to))
}

proof fn windows_join(pixels: [u8], from: Int, second: Int, first_end: Int, to: Int) {
  require from <= second <= first_end <= to
  decreases to - from
  claim is_made_of(pixels, from, second, first_end, to)

  if from < to {
    windows_join(pixels, from, min(second, to - 1), min(first_end, to - 1), to - 1)
  }
}

proof fn windows_grow(pixels: [u8], at: Int) {
  claim every k in 0..lanes {
    end = at + k + 13
    is_made_of(pixels, end - 9, end - 5, end - 4, end)
      and is_made_of(pixels, end - 17, end - 9, end - 8, end)
      and is_made_of(pixels, end - 25, end - 17, end - 8, end)
  } by {
    windows_join(pixels, at + k + 4, at + k + 8, at + k + 9, at + k + 13)   // 9 from two of 5
    windows_join(pixels, at + k - 4, at + k + 4, at + k + 5, at + k + 13)   // 17 from two of 9
    windows_join(pixels, at + k - 12, at + k - 4, at + k + 5, at + k + 13)  // 25 from two of 17
  }
}

proof fn five_strips(pixels: [u8], at: Int, size: Size) {
  claim every x in at..at + lanes {
    is_made_of(pixels, x, x + size, x + size, x + 2 * size)
      and is_made_of(pixels, x, x + 2 * size, x + 2 * size, x + 3 * size)
      and is_made_of(pixels, x, x + 3 * size, x + 3 * size, x + 4 * size)
      and is_made_of(pixels, x, x + 4 * size, x + 4 * size, x + 5 * size)
  } by {
    windows_join(pixels, x, x + size, x + size, x + 2 * size)
  }
}

proof fn same_window(a: [u8], in_a: Int, b: [u8], in_b: Int, size: Int) {
  require every x in in_a..in_a + size {
    plain_scan.pixel(a, x) == plain_scan.pixel(b, x - in_a + in_b)
  }

  decreases size
  claim darkest(a, in_a, in_a + size) == darkest(b, in_b, in_b + size)
  claim brightest(a, in_a, in_a + size) == brightest(b, in_b, in_b + size)

  if size > 0 { same_window(a, in_a, b, in_b, size - 1) }
}

proof fn lanes_join(a: Extremes, b: Extremes, both: Extremes, count: Int) {
  require 0 <= count <= lanes
  require every k in 0..lanes {
    both.low[k] == min(a.low[k], b.low[k]) and both.high[k] == max(a.high[k], b.high[k])
  }

  claim darkest(both.low, 0, count) == min(darkest(a.low, 0, count), darkest(b.low, 0, count))
  claim brightest(both.high, 0, count)
    == max(brightest(a.high, 0, count), brightest(b.high, 0, count))

  if count > 0 { lanes_join(a, b, both, count - 1) }
}

proof fn halves_fold(folded: Block, at: Size, whole: Block, from: Size, half: Size) {
  require half > 0, at + half <= lanes, from + 2 * half <= lanes
  require every k in at..at + half {
    folded[k] == min(whole[k - at + from], whole[k - at + from + half])
  }

  claim darkest(folded, at, at + half) == darkest(whole, from, from + 2 * half)

  windows_join(whole, from, from + half, from + half, from + 2 * half)
  prove every n in 0..half + 1 {
    darkest(folded, at, at + n)
      == min(darkest(whole, from, from + n), darkest(whole, from + half, from + half + n))
  }
}

proof fn flipping_swaps_extremes(block: Block, flipped: Block, count: Int) {
  require 0 <= count <= lanes, every k in 0..lanes { flipped[k] == 255 - block[k] }
  claim darkest(flipped, 0, count) == 255 - brightest(block, 0, count)

  if count > 0 { flipping_swaps_extremes(block, flipped, count - 1) }
}

spec fn are_masks_of(
  below: u64,
  passing: u64,
  padded: [u8],
  at: Int,
  look: Look,
  faint: Int,
) -> Bool {
  every k in 0..lanes {
    has_bit(below, k) == is_below(padded, at + k, look)
      and has_bit(passing, k) == passes(padded, at + k, look, faint)
  }
}

spec fn Judgment.is_of(self, padded: [u8], at: Int, faint: Int) -> Bool {
  opaque

  are_masks_of(@below, @bold, padded, at, :bold, faint)
    and are_masks_of(@below, @sharp, padded, at, :sharp, faint)
    and are_masks_of(@below, @dim, padded, at, :dim, faint)
    and are_masks_of(@below, @soft, padded, at, :soft, faint)
}

spec fn Judgments.at(self, b: Int) -> Judgment {
  require 0 <= b < @below.size

  Judgment { below: @below[b], bold: @bold[b], sharp: @sharp[b], dim: @dim[b], soft: @soft[b] }
}

spec fn Judgments.passing(self, look: Look) -> [u64] {
  match look {
    :bold => @bold
    :sharp => @sharp
    :dim => @dim
    :soft => @soft
    :blurred => @blurred
  }
}

spec fn Judgments.are_of(self, pixels: [u8], stretch: Stretch) -> Bool {
  opaque

  every look: Look {
    look is :blurred or stretch.has_masks(pixels, look, @below, @passing(look))
  }
}

spec fn Judgments.differs_only_in(self, was: Judgments, from: Int, to: Int) -> Bool {
  @below.size >= was.below.size
    and every b in 0..was.below.size { from <= b < to or @at(b) == was.at(b) }
}

proof fn Judgments.keeps_other_stretches(
  self,
  was: Judgments,
  from: Int,
  to: Int,
  pixels: [u8],
  other: Stretch,
) {
  require @differs_only_in(was, from, to), other.end_block() <= from
  claim if was.are_of(pixels, other) { @are_of(pixels, other) }
}

// The stretches' blocks follow one another, from `first` to `end`.
spec fn are_in_turn(stretches: [Stretch], first: Int, end: Int) -> Bool {
  first <= end
    and end
      == (if stretches.is_empty() { first } else { stretches[stretches.size - 1].end_block() })
    and every i, stretch in stretches {
      stretch.from < stretch.to
        and first <= stretch.first_block
        and stretch.end_block() <= end
        and stretch.first_block == (if i == 0 { first } else { stretches[i - 1].end_block() })
        and every earlier in 0..i { stretches[earlier].end_block() <= stretch.first_block }
    }
}

// Where `pad_all` puts the stretch that has this index.
spec fn Stretch.copy_at(self, index: Int, first: Int) -> Int {
  (@first_block - first + 2 * index) * lanes
}

spec fn Stretch.is_copied(self, pixels: [u8], padded: [u8], at: Int, faint: Int) -> Bool {
  end = at + (@end_block() - @first_block + 2) * lanes
  @from < @to <= pixels.size
    and 0 <= at
    and end <= padded.size
    and is_padded(pixels[@from..@to], padded[at..end])
    and faint == faint_in(pixels[@from..@to])
}

proof fn pixel_needs_no_padding(row: [u8], padded: [u8], spare: Size, x: Int, look: Look) {
  require spare <= padded.size, is_padded(row, padded[spare..]), 0 <= x < row.size

  spec at = spare + lanes + x
  claim is_below(padded, at, look) == is_below(row, x, look)
  claim passes(padded, at, look, faint_in(row)) == passes(row, x, look, faint_in(row))

  same_window(padded, at - 2, row, x - 2, 5)
  same_window(padded, at - 12, row, x - 12, 25)
  same_window(padded, at - 62, row, x - 62, 125)
}

proof fn block_needs_no_padding(
  below: u64,
  passing: u64,
  row: [u8],
  padded: [u8],
  spare: Size,
  at: Int,
  look: Look,
) {
  require spare <= padded.size, is_padded(row, padded[spare..]), at >= 0
  require are_masks_of(below, passing, padded, spare + lanes + at, look, faint_in(row))
  claim is_block_of(below, passing, row, at, look)

  prove every k in 0..min(lanes, row.size - at) {
    has_bit(below, k) == is_below(row, at + k, look)
      and has_bit(passing, k) == passes(row, at + k, look, faint_in(row))
  } by {
    pixel_needs_no_padding(row, padded, spare, at + k, look)
  }
}

proof fn Judgments.padding_changes_nothing(self, pixels: [u8], stretch: Stretch, padded: [u8]) {
  require stretch.from < stretch.to <= pixels.size, stretch.end_block() <= @below.size

  spec row = pixels[stretch.from..stretch.to]
  spec first = stretch.first_block

  require is_padded(row, padded)
  require every b in first..stretch.end_block() {
    @at(b).is_of(padded, (b - first + 1) * lanes, faint_in(row))
  }

  claim @are_of(pixels, stretch)

  prove every look: Look {
    if look is not :blurred { stretch.has_masks(pixels, look, @below, @passing(look)) }
  } by {
    prove every b in first..stretch.end_block() {
      is_block_of(@below[b], @passing(look)[b], row, (b - first) * lanes, look)
    } by {
      block_needs_no_padding(
        @below[b],
        @passing(look)[b],
        row,
        padded,
        0,
        (b - first) * lanes,
        look,
      )
    }
  }
}
