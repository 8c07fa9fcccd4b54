// Finds where light and dark runs may end in rows of brightness bytes, 64 pixels at a time.
//
// Oil and the bottle's curve darken parts of a label, and ink may be any gray, so no one brightness
// parts ink from paper. Runs end only at edges, where the row crosses halfway between the darkest
// and brightest pixels in a window around it. That's where blur leaves an edge, whatever the ink.
// A window is five strips. A strip is 5 pixels, or 25 for the blurred look.
part proofs/runs

import masks
import ./plain_scan { brightest, darkest, faint_in, is_below, passes }

pub const lanes = 64
pub type Block = [u8; lanes]

// Noise and oil cross their windows' halfway marks too, and no one test tells all of them from all
// ink. So each look has its own test of which crossings are edges. Try them in this order.
pub type Look =
  | bold     // The window's darkest is under half its brightest, as with ink and not oil.
  | sharp    // A fifth of the light goes within a strip, which is too sudden for smooth oil.
  | dim      // The same, for a label so dark that its edges are as small as usual noise.
  | soft     // A fifth of the light goes within the window.
  | blurred  // The same, for edges that are too wide for the other looks' windows.

// The most that noise is taken to change a strip by, on most labels and on a dim one.
pub const usual_noise: u8 = 16
pub const dim_noise: u8 = 3

// Part or all of a row, as offsets in the pixels of several rows. A survey sets `first_block`.
pub data Stretch { from: Size, to: Size, first_block: Size = 0 }

// The darkest and brightest pixels near each of a block's.
pub data Extremes { low: Block, high: Block }

pub inline fn block_of(level: fn(masks.Lane64) -> u8) -> Block {
  claim every k in 0..lanes { result[k] == level(k) }

  var block: Block = [0; lanes]
  for k in 0..lanes { block[k] = level(k) }
  block
}

// The block that starts `by` lanes into `first`, and carries on into `second`.
pub inline fn shifted(first: Block, second: Block, by: masks.Lane64) -> Block {
  block_of(k => if k + by < lanes { first[(k + by) % lanes] } else { second[(k + by) % lanes] })
}

pub inline fn Extremes.shifted(self, next: Extremes, by: masks.Lane64) -> Extremes {
  claim every k in 0..lanes {
    if k + by < lanes {
      result.low[k] == @low[k + by] and result.high[k] == @high[k + by]
    } else {
      result.low[k] == next.low[k + by - lanes] and result.high[k] == next.high[k + by - lanes]
    }
  }

  Extremes { low: shifted(@low, next.low, by), high: shifted(@high, next.high, by) }
}

pub inline fn Extremes.join(self, other: Extremes) -> Extremes {
  claim every k in 0..lanes {
    result.low[k] == min(@low[k], other.low[k]) and result.high[k] == max(@high[k], other.high[k])
  }

  Extremes {
    low: block_of(k => min(@low[k], other.low[k])),
    high: block_of(k => max(@high[k], other.high[k])),
  }
}

inline fn Extremes.contrast(self) -> Block {
  claim every k in 0..lanes { result[k] == max(@high[k] - @low[k], 0) }

  block_of(k => @high[k] - min(@low[k], @high[k]))
}

// Flipping the highs lets one search find the darkest and the brightest of all the lanes.
pub inline fn Extremes.overall_contrast(self) -> u8 {
  claim result == brightest(@high, 0, lanes) - darkest(@low, 0, lanes)

  flipped = block_of(k => ~@high[k])
  left = block_of(k => if k < 32 { @low[k] } else { flipped[k] })
  right = shifted(@low, flipped, 32)
  var least = block_of(k => min(left[k], right[k]))
  proof {
    halves_fold(least, 0, @low, 0, 32)
    halves_fold(least, 32, flipped, 0, 32)
    flipping_swaps_extremes(@high, flipped, lanes)
  }

  least = lesser_of_pairs(lesser_of_pairs(lesser_of_pairs(least, 16), 8), 4)
  least = lesser_of_pairs(lesser_of_pairs(least, 2), 1)
  ~least[32] - least[0]
}

inline fn lesser_of_pairs(block: Block, apart: masks.Lane64) -> Block {
  proved require apart is 1 | 2 | 4 | 8 | 16
  claim darkest(result, 0, apart) == darkest(block, 0, 2 * apart)
  claim darkest(result, 32, 32 + apart) == darkest(block, 32, 32 + 2 * apart)

  other = block_of(k => block[k ^ apart])
  lesser = block_of(k => min(block[k], other[k]))

  proof halves_fold(lesser, 0, block, 0, apart)
  proof halves_fold(lesser, 32, block, 32, apart)
  lesser
}

pub inline fn pixels_at(pixels: [u8], at: Size) -> Extremes {
  require at + lanes <= pixels.size
  claim result.are_of(pixels, at, 1)

  block = block_of(k => pixels[at + k])
  Extremes { low: block, high: block }
}

// The extremes of the 5 pixels that start at each of a block's.
inline fn fives_at(pixels: [u8], at: Size) -> Extremes {
  require at + lanes + 4 <= pixels.size
  claim result.are_of(pixels, at, 5)

  pixels_at(pixels, at)
    .join(pixels_at(pixels, at + 1))
    .join(pixels_at(pixels, at + 2).join(pixels_at(pixels, at + 3)))
    .join(pixels_at(pixels, at + 4))
}

// Slides along a row. It has the extremes of the 5, 9 and 17 pixels that end 12 after each of a
// block's. Vectors shift fastest by multiples of 4 bytes, so 25 are built up from those.
type Slider { of_5: Extremes, of_9: Extremes, of_17: Extremes }

// Gets ready for the block that starts at `at`.
inline fn Slider.before(pixels: [u8], at: Size) -> Slider {
  claim result.is_before(pixels, at)

  of_5 = fives_at(pixels, at - lanes + 8)

  // Only the last lanes will be used, so it doesn't matter what's shifted into the first.
  of_9 = of_5.join(of_5.shifted(of_5, lanes - 4))
  proof windows_grow(pixels, at - lanes)
  Slider { of_5, of_9, of_17: of_9.join(of_9.shifted(of_9, lanes - 8)) }
}

// Moves on a block, to `at`. Returns the extremes of the 5 and the 25 pixels around each of its
// own.
inline fn Slider.advance(edit self, pixels: [u8], at: Size) -> (Extremes, Extremes) {
  proved require @is_before(pixels, at)
  claim @is_before(pixels, at + lanes)
  claim result.0.are_of(pixels, at - 2, 5) and result.1.are_of(pixels, at - 12, 25)

  proof windows_grow(pixels, at)
  of_5 = fives_at(pixels, at + 8)
  of_9 = of_5.join(@of_5.shifted(of_5, lanes - 4))
  prove of_9.are_of(pixels, at + 4, 9)
  of_17 = of_9.join(@of_9.shifted(of_9, lanes - 8))
  prove of_17.are_of(pixels, at - 4, 17)
  around = (@of_5.shifted(of_5, lanes - 10), of_17.join(@of_17.shifted(of_17, lanes - 8)))
  self = Slider { of_5, of_9, of_17 }
  around
}

// Vectors can't divide, and five times 51 is all that a byte holds.
inline fn is_a_fifth_or_more(part: u8, whole: u8) -> Bool {
  claim result == (5 * part >= whole)

  5 * min(part, 51) >= whole
}

// Whether a fifth of the light goes, which is a quarter of what's left.
inline fn loses_a_fifth(contrast: u8, low: u8) -> Bool {
  claim result == (4 * contrast >= low)

  double = contrast.saturating_add(contrast)
  double.saturating_add(double) >= low
}

// For each block, a bit for each of its pixels.
type Masks = List<u64>

// The pixels that are under their windows' halfway marks, and those that pass each look's test.
type Judgment { below: u64, bold: u64, sharp: u64, dim: u64, soft: u64 }

inline fn Judgment.masks(self) -> (u64, u64, u64, u64, u64) { (@below, @bold, @sharp, @dim, @soft) }

inline fn Extremes.halfway(self) -> Block {
  claim every k in 0..lanes { result[k] == (@low[k] + @high[k] + 1) / 2 }

  block_of(k => u8((u16(@low[k]) + u16(@high[k]) + 1) >> 1))
}

// A pixel's level is twice how far it's over its window's halfway mark, which needs no rounding. It
// wraps if the pixel is under the mark, so reading it takes knowing which side the pixel is on.
inline fn write_levels(padded: [u8], at: Size, window: Extremes, edit levels: [u8]) {
  require at + lanes <= padded.size, lanes <= levels.size

  block = block_of(k => (padded[at + k] -% window.low[k]) -% (window.high[k] -% padded[at + k]))
  for k in 0..lanes { levels[k] = block[k] }
}

inline fn below_halfway(pixels: Block, window: Extremes) -> u64 {
  claim every k in 0..lanes {
    has_bit(result, k) == (2 * pixels[k] < window.low[k] + window.high[k])
  }

  halfway = window.halfway()
  masks.bitmask_x64(k => pixels[k] < halfway[k])
}

// A slope that fills the window is halfway all along, so it doesn't show where an edge is.
inline fn is_steep(slope: u8, contrast: u8) -> Bool { is_a_fifth_or_more(slope, contrast) }

// Judges a block for every look but the blurred one. `strip` is each window's middle strip, and a
// pixel's slope is the contrast there.
inline fn judge(padded: [u8], at: Size, strip: Extremes, window: Extremes, faint: u8) -> Judgment {
  require at + lanes <= padded.size
  proved require strip.are_of(padded, at - 2, 5) and window.are_of(padded, at - 12, 25)
  claim result.is_of(padded, at, faint)

  pixels = block_of(k => padded[at + k])
  (contrast, slope) = (window.contrast(), strip.contrast())
  bold = masks.bitmask_x64(k => {
    is_steep(slope[k], contrast[k]) & (contrast[k] > faint) & (contrast[k] > window.low[k])
  })

  soft = masks.bitmask_x64(k => {
    is_steep(slope[k], contrast[k])
      & (contrast[k] > faint)
      & loses_a_fifth(contrast[k], window.low[k])
  })

  sharp = masks.bitmask_x64(k => {
    is_steep(slope[k], contrast[k])
      & is_a_fifth_or_more(slope[k], strip.high[k])
      & (slope[k] > usual_noise)
  })

  dim = masks.bitmask_x64(k => {
    is_steep(slope[k], contrast[k])
      & is_a_fifth_or_more(slope[k], strip.high[k])
      & (slope[k] > dim_noise)
  })

  below = below_halfway(pixels, window)
  prove every k in 0..lanes {
    every look: Look {
      look is :blurred or has_bit(below, k) == is_below(padded, at + k, look)
    }
  }

  Judgment { below, bold, sharp, dim, soft }
}

// Returns the pixels that are below, and those that pass.
inline fn judge_blurred(
  padded: [u8],
  at: Size,
  strip: Extremes,
  window: Extremes,
  faint: u8,
) -> (u64, u64) {
  proved require strip.are_of(padded, at - 12, 25) and window.are_of(padded, at - 62, 125)
  claim are_masks_of(result.0, result.1, padded, at, :blurred, faint)

  pixels = padded[at - 2..][..lanes + 4]
  (contrast, slope) = (window.contrast(), strip.contrast())
  blurred = masks.bitmask_x64(k => {
    // So wide a window would misplace an edge that's sudden, as glare's is.
    change = max(pixels[k], pixels[k + 4]) - min(pixels[k], pixels[k + 4])
    is_steep(slope[k], contrast[k])
      & (contrast[k] > faint)
      & loses_a_fifth(contrast[k], window.low[k])
      & (change <= slope[k] / 2)
  })

  (below_halfway(block_of(k => pixels[k + 2]), window), blurred)
}

pub inline fn contrast_in(row: [u8]) -> u8 {
  claim result == brightest(row, 0, row.size) - darkest(row, 0, row.size)

  var low: u8 = 255, high: u8 = 0
  for x, pixel in row {
    invariant low == darkest(row, 0, x) and high == brightest(row, 0, x)

    low = min(low, pixel)
    high = max(high, pixel)
  }

  high - low
}

// Copies a row, and repeats each end pixel for a block, which changes no window's extremes. Returns
// the most that a window's contrast can be and still be faint, which is taken for noise or shading.
inline fn pad(row: [u8], edit padded: [u8]) -> u8 {
  require not row.is_empty(), padded.size >= row.size + 2 * lanes
  claim is_padded(row, padded)
  claim result == faint_in(row)

  (first, last) = (row[0], row[row.size - 1])
  for k in 0..lanes { padded[k] = first }
  for k in 0..lanes { padded[lanes + row.size + k] = last }
  if row.size < lanes {
    padded[lanes..lanes + row.size].copy_from(row)
    return contrast_in(row) / 4
  }

  tail = row.size - lanes
  var all = pixels_at(row, tail)
  proof same_window(all.low, 0, row, tail, lanes)
  proof same_window(all.high, 0, row, tail, lanes)
  for k in 0..lanes { padded[lanes + tail + k] = all.low[k] }
  for at in 0..tail by lanes {
    invariant every x in 0..row.size + 2 * lanes {
      if x < lanes + at or x >= lanes + tail { padded[x] == plain_scan.pixel(row, x - lanes) }
    }

    invariant darkest(all.low, 0, lanes) == min(darkest(row, 0, at), darkest(row, tail, row.size))
    invariant brightest(all.high, 0, lanes)
      == max(brightest(row, 0, at), brightest(row, tail, row.size))

    block = pixels_at(row, at)
    for k in 0..lanes { padded[lanes + at + k] = block.low[k] }
    proof {
      same_window(block.low, 0, row, at, lanes)
      same_window(block.high, 0, row, at, lanes)
      windows_join(row, 0, at, at, at + lanes)
      lanes_join(all, block, all.join(block), lanes)
      if at + lanes >= tail { windows_join(row, 0, tail, at + lanes, row.size) }
    }

    all = all.join(block)
  }

  prove darkest(all.low, 0, lanes) == darkest(row, 0, row.size)
  prove brightest(all.high, 0, lanes) == brightest(row, 0, row.size)
  all.overall_contrast() / 4
}

type Judgments {
  below: Masks = [],
  bold: Masks = [],
  sharp: Masks = [],
  dim: Masks = [],
  soft: Masks = [],
  blurred: Masks = [],
}
  claim @bold.size == @below.size and @sharp.size == @below.size and @dim.size == @below.size
  claim @soft.size == @below.size and @blurred.size == @below.size

inline fn Judgments.judge_row(
  edit self,
  first: Size,
  blocks: Size,
  padded: [u8],
  faint: u8,
  edit levels: [u8],
) {
  require blocks > 0, padded.size >= (blocks + 2) * lanes, levels.size >= blocks * lanes
  claim first + blocks <= @below.size and @differs_only_in(old self, first, first + blocks)
  claim every b in first..first + blocks { @at(b).is_of(padded, (b - first + 1) * lanes, faint) }

  edit below = @below[first..][..blocks]
  edit bold = @bold[first..][..blocks]
  edit sharp = @sharp[first..][..blocks]
  edit dim = @dim[first..][..blocks]
  edit soft = @soft[first..][..blocks]

  // The slider runs a block ahead, so that judging doesn't have to wait for it.
  var slider = Slider.before(padded, lanes)
  var (strip, window) = slider.advance(padded, lanes)
  for i in 0..blocks - 1 {
    // `strip` and `window` are this block's, and the slider is ready for the next.
    invariant slider.is_before(padded, (i + 2) * lanes)
      and strip.are_of(padded, (i + 1) * lanes - 2, 5)
      and window.are_of(padded, (i + 1) * lanes - 12, 25)

    at = (i + 1) * lanes
    next = slider.advance(padded, at + lanes)
    block = judge(padded, at, strip, window, faint)
    (below[i], bold[i], sharp[i], dim[i], soft[i]) = block.masks()
    write_levels(padded, at, window, edit levels[i * lanes..])
    (strip, window) = next
  }

  last = blocks - 1
  (below[last], bold[last], sharp[last], dim[last], soft[last]) =
    judge(padded, blocks * lanes, strip, window, faint).masks()
  write_levels(padded, blocks * lanes, window, edit levels[last * lanes..])
}

// The extremes of the 25 pixels around each of a padded row's, which are the blurred look's strips.
type WideStrips { lows: List<u8> = [], highs: List<u8> = [] }

inline fn WideStrips.at(self, at: Size) -> Extremes {
  claim at + lanes <= min(@lows.size, @highs.size)
  claim every k in 0..lanes {
    result.low[k] == @lows[at + k] and result.high[k] == @highs[at + k]
  }

  Extremes { low: pixels_at(@lows, at).low, high: pixels_at(@highs, at).high }
}

// `padded` has a spare block before its padding, for the slider to start on.
inline fn WideStrips.judge_row(
  edit self,
  padded: [u8],
  faint: u8,
  edit below: [u64],
  edit passing: [u64],
  edit levels: [u8],
) {
  require passing.size == below.size
  claim every b in 0..below.size {
    are_masks_of(below[b], passing[b], padded, (b + 2) * lanes, :blurred, faint)
  }

  size = (below.size + 2) * lanes
  @lows.grow_to(size, 0)
  @highs.grow_to(size, 0)
  var slider = Slider.before(padded, lanes)
  for at in 0..size by lanes {
    (_, strip) = slider.advance(padded, lanes + at)
    @lows[at..at + lanes].copy_from(strip.low)
    @highs[at..at + lanes].copy_from(strip.high)
  }

  prove @are_of(padded, size)
  for index in 0..below.size {
    // Each block that's done has the masks of the blurred row.
    invariant every b in 0..index {
      are_masks_of(below[b], passing[b], padded, (b + 2) * lanes, :blurred, faint)
    }

    at = (index + 1) * lanes
    proof five_strips(padded, lanes + at - 62, 25)
    strip = @at(at)
    window = @at(at - 50).join(@at(at - 25)).join(strip).join(@at(at + 25)).join(@at(at + 50))
    (below[index], passing[index]) = judge_blurred(padded, lanes + at, strip, window, faint)
    write_levels(padded, lanes + at, window, edit levels[index * lanes..])
  }
}

// A reader may load this many masks at once, from any of a stretch's.
pub const spare_blocks = 8

// Judges the pixels of several stretches. Its lists only grow, so keep it for the next rows. Bits
// past the end of a stretch mean nothing.
pub type Survey {
  padded: List<u8> = [],
  faint: List<u8> = [],
  wide: WideStrips = WideStrips {},
  pub readonly blocks: Size = 0,
  judged: Judgments = Judgments {},
  levels: List<u8> = [],
  added: ProofOnly<List<Stretch>> = proof_only([]),
}
  // Each stretch has blocks of its own.
  claim every stretch in @added {
    stretch.from < stretch.to and stretch.end_block() <= min(@blocks, @judged.below.size)
  }
  claim every a in @added {
    every b in @added {
      a == b or a.end_block() <= b.first_block or b.end_block() <= a.first_block
    }
  }

// A stretch's masks say what the plain scan does of each of its pixels.
pub spec fn Stretch.has_masks(
  self,
  pixels: [u8],
  look: Look,
  below: [u64],
  passing: [u64],
) -> Bool {
  @from < @to <= pixels.size
    and @end_block() <= min(below.size, passing.size)
    and every b in @first_block..@end_block() {
      is_block_of(below[b], passing[b], pixels[@from..@to], (b - @first_block) * lanes, look)
    }
}

pub spec fn is_block_of(below: u64, passing: u64, row: [u8], at: Int, look: Look) -> Bool {
  opaque

  every k in 0..min(lanes, row.size - at) {
    has_bit(below, k) == is_below(row, at + k, look)
      and has_bit(passing, k) == passes(row, at + k, look, faint_in(row))
  }
}

pub spec fn Survey.has(self, stretch: Stretch) -> Bool { @added.has(stretch) }

pub spec fn Survey.is_ready(self, pixels: [u8], stretch: Stretch, look: Look) -> Bool {
  @has(stretch) and stretch.has_masks(pixels, look, @judged.below, @judged.passing(look))
}

// It's ready for every look but the blurred one.
pub spec fn Survey.is_unblurred(self, pixels: [u8], stretch: Stretch) -> Bool {
  @has(stretch) and @judged.are_of(pixels, stretch)
}

pub spec fn Survey.are_unblurred(self, pixels: [u8], stretches: [Stretch]) -> Bool {
  every stretch in stretches { @is_unblurred(pixels, stretch) }
}

pub fn Survey.new() -> Survey { Survey {} }

pub fn Survey.clear(edit self) { (@blocks, @added) = (0, proof_only([])) }

// The pixels that are below, and those that pass the look's test.
pub fn Survey.masks_for(self, look: Look) -> ([u64], [u64]) {
  claim result.0 == @judged.below and result.1 == @judged.passing(look)

  passing: [u64] = match look {
    :bold => @judged.bold
    :sharp => @judged.sharp
    :dim => @judged.dim
    :soft => @judged.soft
    :blurred => @judged.blurred
  }

  (@judged.below, passing)
}

// The levels of a stretch's pixels, for the looks that it's ready for.
pub fn Survey.levels_of(self, stretch: Stretch) -> [u8] {
  @levels[stretch.first_block * lanes..][..stretch.to - stretch.from]
}

fn Judgments.grow_to(edit self, blocks: Size) {
  claim @below.size >= blocks and @differs_only_in(old self, 0, 0)

  @below.grow_to(blocks, 0)
  @bold.grow_to(blocks, 0)
  @sharp.grow_to(blocks, 0)
  @dim.grow_to(blocks, 0)
  @soft.grow_to(blocks, 0)
  @blurred.grow_to(blocks, 0)
}

pub spec fn Stretch.end_block(self) -> Int { @first_block + (@to - @from + lanes - 1) / lanes }

pub inline fn Stretch.blocks(self) -> Size {
  claim result == @end_block() - @first_block

  Size(@to - @from).ceil_div(lanes)
}

// Pads the stretches one after another, and gives them the blocks from `first` on. Returns where
// those end.
inline fn pad_all(
  pixels: [u8],
  edit stretches: [Stretch],
  first: Size,
  edit padded: List<u8>,
  edit faint: List<u8>,
) -> Size {
  claim are_in_turn(stretches, first, result) and faint.size >= stretches.size
  claim every i, stretch in stretches {
    stretch.is_copied(pixels, padded, stretch.copy_at(i, first), faint[i])
  }

  faint.grow_to(stretches.size, 0)
  var at: Size = 0, next = first
  for index in 0..stretches.size {
    invariant are_in_turn(stretches[..index], first, next)
      and at == (next - first + 2 * index) * lanes

    stretches[index].first_block = next
    stretch = stretches[index]
    end = at + (stretch.blocks() + 2) * lanes
    padded.grow_to(end, 0)
    faint[index] = pad(pixels[stretch.from..stretch.to], edit padded[at..end])
    next += stretch.blocks()
    at = end
  }

  next
}

// Gets the stretches ready for all looks but the blurred one. They're all copied first, since
// loading across two recent stores would stall.
pub simd fn Survey.add(edit self, pixels: [u8], edit stretches: [Stretch]) {
  claim @are_unblurred(pixels, stretches)
  claim every other: Stretch {
    if (old self).is_unblurred(pixels, other) { @is_unblurred(pixels, other) }
  }

  spec first = @blocks
  @blocks = pad_all(pixels, edit stretches, @blocks, edit @padded, edit @faint)
  if @judged.below.size < @blocks + spare_blocks { @judged.grow_to(@blocks + spare_blocks) }
  @levels.grow_to(@blocks * lanes, 0)

  var at: Size = 0
  for index, stretch in stretches {
    invariant index == stretches.size or at == stretches[index].copy_at(index, first)
    invariant @judged.differs_only_in(old @judged, first, @blocks) and @blocks <= @judged.below.size
    invariant every i in 0..index { @judged.are_of(pixels, stretches[i]) }

    end = at + (stretch.blocks() + 2) * lanes
    spec was = @judged
    @judged.judge_row(
      stretch.first_block,
      stretch.blocks(),
      @padded[at..end],
      @faint[index],
      edit @levels[stretch.first_block * lanes..],
    )
    proof @judged.padding_changes_nothing(pixels, stretch, @padded[at..end])
    prove every i in 0..index { @judged.are_of(pixels, stretches[i]) } by {
      @judged.keeps_other_stretches(
        was,
        stretch.first_block,
        stretch.end_block(),
        pixels,
        stretches[i],
      )
    }

    at = end
  }

  @added = proof_only(@added + stretches)
}

// Gets a stretch that was added ready for the blurred look instead.
pub simd fn Survey.blur(edit self, pixels: [u8], stretch: Stretch) {
  proved require @has(stretch)
  claim @is_ready(pixels, stretch, :blurred)
  claim every other: Stretch { @has(other) == (old self).has(other) }
  claim every other: Stretch {
    if (old self).is_ready(pixels, other, :blurred) { @is_ready(pixels, other, :blurred) }
  }

  (first, count) = (stretch.first_block, stretch.blocks())
  row = pixels[stretch.from..stretch.to]
  @padded.grow_to((count + 4) * lanes, 0)
  faint = pad(row, edit @padded[lanes..])
  @wide.judge_row(
    @padded,
    faint,
    edit @judged.below[first..][..count],
    edit @judged.blurred[first..][..count],
    edit @levels[first * lanes..],
  )
  prove every b in first..first + count {
    is_block_of(@judged.below[b], @judged.blurred[b], row, (b - first) * lanes, :blurred)
  } by {
    block_needs_no_padding(
      @judged.below[b],
      @judged.blurred[b],
      row,
      @padded,
      lanes,
      (b - first) * lanes,
      :blurred,
    )
  }
}
