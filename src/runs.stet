// Cuts rows of brightness bytes into light and dark runs, a block of 64 pixels at a time.
//
// Oil and the bottle's curve darken parts of a label, and ink may be any gray, so no one brightness
// parts ink from paper. Runs end only at edges, where the row crosses halfway between the darkest
// and brightest pixels in a window around it. That's where blur leaves an edge, whatever the ink.
// A window is five strips.
import masks

const lanes = 64
type Block = [u8; lanes]

// How many blocks have their edges listed side by side, and how many edges of each are.
const group = 8

// In pixels.
type StripWidth = Int where 1 <= it <= 25

// Noise and oil cross their windows' halfway marks too, and no one test tells all of them from all
// ink. So each look has its own test of which crossings are edges. Try them in this order.
pub table Look | strip: StripWidth {
  bold         | 5  // The window's darkest is under half its brightest, as with ink and not oil.
  sharp        | 5  // A fifth of the light goes within a strip, which is too sudden for smooth oil.
  dim          | 5  // The same, for a label so dark that its edges are as small as usual noise.
  soft         | 5  // A fifth of the light goes within the window.
  blurred      | 25  // The same, for edges that are too wide for the other looks' windows.
}

// The most that noise is taken to change a strip by, on most labels and on a dim one.
const usual_noise: u8 = 16
const dim_noise: u8 = 3

// Twice the offset of the pixel that starts a run, plus 1 if the row darkens there.
pub type Edge = Int where 0 <= it <= 1 << 58

// Part or all of a row, as offsets in the pixels of several rows.
pub data Stretch { row: Size, from: Size, to: Size }

// The darkest and brightest pixels near each of a block's.
type Extremes { low: Block, high: Block }

inline fn block_of(level: fn(masks.Lane64) -> u8) -> Block {
  var block: Block = [0; lanes]
  for k in 0..lanes { block[k] = level(k) }
  block
}

// The block that starts `by` lanes into `first`, and carries on into `second`.
inline fn shifted(first: Block, second: Block, by: masks.Lane64) -> Block {
  block_of(k => if k + by < lanes { first[(k + by) % lanes] } else { second[(k + by) % lanes] })
}

inline fn Extremes.shifted(self, next: Extremes, by: masks.Lane64) -> Extremes {
  Extremes { low: shifted(@low, next.low, by), high: shifted(@high, next.high, by) }
}

inline fn Extremes.join(self, other: Extremes) -> Extremes {
  Extremes {
    low: block_of(k => min(@low[k], other.low[k])),
    high: block_of(k => max(@high[k], other.high[k])),
  }
}

inline fn Extremes.contrast(self) -> Block { block_of(k => @high[k] -% @low[k]) }

inline fn pixels_at(pixels: [u8], at: Size) -> Extremes {
  require at + lanes <= pixels.size

  block = block_of(k => pixels[at + k])
  Extremes { low: block, high: block }
}

// The extremes of the 5 pixels that start at each of a block's.
inline fn fives_at(pixels: [u8], at: Size) -> Extremes {
  require at + lanes + 4 <= pixels.size

  pixels_at(pixels, at)
    .join(pixels_at(pixels, at + 1))
    .join(pixels_at(pixels, at + 2).join(pixels_at(pixels, at + 3)))
    .join(pixels_at(pixels, at + 4))
}

// Slides along a row. It has the extremes of the 5, 9 and 17 pixels that end 12 after each of a
// block's. Vectors shift fastest by multiples of 4 bytes, so 25 are built up from those.
type Slider { of_5: Extremes, of_9: Extremes, of_17: Extremes }

// Gets ready for the block that starts at `at`.
inline fn Slider.before(pixels: [u8], at: Size) -> Slider {
  of_5 = fives_at(pixels, at - lanes + 8)

  // Only the last lanes will be used, so it doesn't matter what's shifted into the first.
  of_9 = of_5.join(of_5.shifted(of_5, lanes - 4))
  Slider { of_5, of_9, of_17: of_9.join(of_9.shifted(of_9, lanes - 8)) }
}

// Moves on a block, to `at`. Returns the extremes of the 5 and the 25 pixels around each of its
// own.
inline fn Slider.advance(edit self, pixels: [u8], at: Size) -> (Extremes, Extremes) {
  of_5 = fives_at(pixels, at + 8)
  of_9 = of_5.join(@of_5.shifted(of_5, lanes - 4))
  of_17 = of_9.join(@of_9.shifted(of_9, lanes - 8))
  around = (@of_5.shifted(of_5, lanes - 10), of_17.join(@of_17.shifted(of_17, lanes - 8)))
  self = Slider { of_5, of_9, of_17 }
  around
}

// Vectors can't divide, and five times 51 is all that a byte holds.
inline fn is_a_fifth_or_more(part: u8, whole: u8) -> Bool { 5 * min(part, 51) >= whole }

// Returns a bit for each pixel that's under its window's halfway mark, and one for each that passes
// the look's test. `pixels` starts two before the block, and `strip` is each window's middle one.
inline fn judge_block(
  pixels: [u8],
  strip: Extremes,
  window: Extremes,
  look: Look,
  faint: u8,
) -> (u64, u64) {
  require pixels.size >= lanes + 4

  (low, high, contrast, slope) = (window.low, window.high, window.contrast(), strip.contrast())
  halfway = block_of(k => u8((u16(low[k]) + u16(high[k]) + 1) >> 1))
  below = masks.bitmask_x64(k => pixels[k + 2] < halfway[k])

  // A slope that fills the window is halfway all along, so it doesn't show where an edge is.
  steep = masks.bitmask_x64(k => is_a_fifth_or_more(slope[k], contrast[k]))
  strong = match look {
    :bold => masks.bitmask_x64(k => contrast[k] > max(faint, low[k]))
    :sharp =>
      masks.bitmask_x64(k => (slope[k] > usual_noise) & is_a_fifth_or_more(slope[k], strip.high[k]))
    :dim =>
      masks.bitmask_x64(k => (slope[k] > dim_noise) & is_a_fifth_or_more(slope[k], strip.high[k]))
    :soft =>
      masks.bitmask_x64(k => (contrast[k] > faint) & is_a_fifth_or_more(contrast[k], high[k]))

    // So wide a window would misplace an edge that's sudden, as glare's is.
    :blurred => masks.bitmask_x64(k => {
      change = max(pixels[k], pixels[k + 4]) - min(pixels[k], pixels[k + 4])
      (contrast[k] > faint) & is_a_fifth_or_more(contrast[k], high[k]) & (change <= slope[k] / 2)
    })
  }

  (below, steep & strong)
}

// Room on each side of a padded row, for the widest window and a last block that isn't whole.
const padding = 3 * lanes

// Copies a row, and repeats each end pixel for a block, which changes no window's extremes. Returns
// the row's contrast.
inline fn pad(row: [u8], edit padded: [u8]) -> u8 {
  require not row.is_empty(), padded.size >= row.size + 2 * padding

  (first, last) = (row[0], row[row.size - 1])
  for k in 0..lanes { padded[padding - lanes + k] = first }
  for k in 0..lanes { padded[padding + row.size + k] = last }
  if row.size < lanes {
    padded[padding..padding + row.size].copy_from(row)
    return contrast_in(row)
  }

  tail = row.size - lanes
  var all = pixels_at(row, tail)
  for k in 0..lanes { padded[padding + tail + k] = all.low[k] }
  for at in 0..tail by lanes {
    block = pixels_at(row, at)
    for k in 0..lanes { padded[padding + at + k] = block.low[k] }
    all = all.join(block)
  }

  var darkest: u8 = 255, brightest: u8 = 0
  for k in 0..lanes { darkest = min(darkest, all.low[k]) }
  for k in 0..lanes { brightest = max(brightest, all.high[k]) }
  brightest - darkest
}

// Sets a bit in `starts` for each pixel that starts a run, and in `below` for each that's under its
// halfway mark. `judge` is given each block's offset in the padded row.
inline fn mark_blocks(
  size: Size,
  edit starts: [u64],
  edit below: [u64],
  judge: fn(Size) -> (u64, u64),
) {
  require size > 0, starts.size == size.ceil_div(lanes), below.size == starts.size

  var last_below: u64 = 0, last_passing: u64 = 0
  for index in 0..starts.size {
    (is_below, passing) = judge(padding + index * lanes)

    // The pixels on both sides of a crossing have to pass the look's test.
    crossings = is_below ^ ((is_below <<% 1) | (last_below >> 63))
    starts[index] = crossings & passing & ((passing <<% 1) | (last_passing >> 63))
    below[index] = is_below
    (last_below, last_passing) = (is_below, passing)
  }

  starts[starts.size - 1] &= u64.max_value() >> (starts.size * lanes - size)
}

inline fn mark_narrow(
  padded: [u8],
  size: Size,
  look: Look,
  faint: u8,
  edit starts: [u64],
  edit below: [u64],
) {
  var slider = Slider.before(padded, padding)
  mark_blocks(size, edit starts, edit below, at => {
    near = padded[at - 2..at + lanes + 12]
    (strip, window) = slider.advance(near, 2)
    judge_block(near, strip, window, look, faint)
  })
}

// The extremes of the 25 pixels around each of a padded row's, which are the blurred look's strips.
type WideStrips { lows: List<u8> = [], highs: List<u8> = [] }

inline fn WideStrips.at(self, at: Size) -> Extremes {
  Extremes { low: pixels_at(@lows, at).low, high: pixels_at(@highs, at).high }
}

inline fn WideStrips.mark(
  edit self,
  padded: [u8],
  size: Size,
  faint: u8,
  edit starts: [u64],
  edit below: [u64],
) {
  @lows.grow_to(padded.size, 0)
  @highs.grow_to(padded.size, 0)
  var slider = Slider.before(padded, padding - lanes)
  for at in padding - lanes..padding + size + lanes - 12 by lanes {
    (_, strip) = slider.advance(padded, at)
    @lows[at..at + lanes].copy_from(strip.low)
    @highs[at..at + lanes].copy_from(strip.high)
  }

  mark_blocks(size, edit starts, edit below, at => {
    strip = @at(at)
    window = @at(at - 50).join(@at(at - 25)).join(strip).join(@at(at + 25)).join(@at(at + 50))
    judge_block(padded[at - 2..], strip, window, :blurred, faint)
  })
}

// For each of a group of blocks, clears the first 8 bits that are set in `starts`. Each becomes a
// byte of `packed`, which is its Edge within the block.
inline fn pack_group(edit starts: [u64], below: [u64], edit packed: [u8]) {
  require starts.size == group, below.size == group, packed.size == group * group

  var left = [u64(0); group], bytes = [u64(0); group], dark = [u64(0); group]
  for k in 0..group { left[k] = starts[k] }
  for k in 0..group { dark[k] = below[k] }
  for j in 0..group {
    for k in 0..group {
      rest = left[k] -% 1
      lane = u64((rest & ~left[k]).count_ones())
      darkens = if left[k] & ~rest & dark[k] != 0 { u64(1) << (8 * j) } else { 0 }
      bytes[k] |= (lane << (8 * j + 1)) | darkens
      left[k] &= rest
    }
  }

  for k in 0..group { starts[k] = left[k] }
  for k in 0..lanes { packed[k] = u8.wrap(bytes[k / 8] >> (8 * (k % 8))) }
}

// Finds the edges in several stretches at once, so that one's work overlaps the next one's. Its
// lists only grow, so keep it for the next rows.
pub type Finder {
  padded: List<u8> = [],
  wide: WideStrips = WideStrips {},
  starts: List<u64> = [],
  below: List<u64> = [],
  packed: List<u8> = [],

  // Each stretch's edges, with its own start before them and its end after.
  pub readonly edges: List<Edge> = [],
  pub readonly bounds: List<Size> = [],  // where each stretch's begin, and the last one's end
}

pub fn Finder.new() -> Finder { Finder {} }

simd fn mark(
  row: [u8],
  look: Look,
  edit padded: [u8],
  edit wide: WideStrips,
  edit starts: [u64],
  edit below: [u64],
) {
  // A window's contrast is faint, and taken for noise or shading, up to a quarter of the row's.
  faint = pad(row, edit padded) / 4

  // Naming each look gives it a loop of its own.
  match look {
    :bold => mark_narrow(padded, row.size, :bold, faint, edit starts, edit below)
    :sharp => mark_narrow(padded, row.size, :sharp, faint, edit starts, edit below)
    :dim => mark_narrow(padded, row.size, :dim, faint, edit starts, edit below)
    :soft => mark_narrow(padded, row.size, :soft, faint, edit starts, edit below)
    :blurred => wide.mark(padded, row.size, faint, edit starts, edit below)
  }
}

simd fn pack(edit starts: [u64], below: [u64], edit packed: [u8]) -> Size {
  var count = 0
  for bits in starts { count += bits.count_ones() }
  for at in 0..starts.size by group {
    pack_group(
      edit starts[at..at + group],
      below[at..at + group],
      edit packed[at * group..][..lanes],
    )
  }

  count
}

// Returns how many items of `edges` it has filled.
inline fn list_edges(
  stretch: Stretch,
  packed: [u8],
  left: [u64],
  below: [u64],
  edit edges: [Edge],
) -> Size {
  require packed.size == group * left.size, below.size == left.size

  edges[0] = 2 * stretch.from
  var count: Size = 1
  for index in 0..left.size {
    base = 2 * (stretch.from + index * lanes)
    edit next = edges[count..count + group]
    for k in 0..group { next[k] = base + packed[index * group + k] }
    count += (~packed.load_le64(index * group) & 0x8080_8080_8080_8080).count_ones()

    var more = left[index]
    while more != 0 {
      lane = masks.first_set_bit(more)
      edges[count] = base + 2 * lane + Int((below[index] >> lane) & 1)
      count += 1
      more = masks.clear_first_set_bit(more)
    }
  }

  edges[count] = 2 * stretch.to
  count + 1
}

inline fn Stretch.blocks(self) -> Size { Size(@to - @from).ceil_div(lanes) }

pub simd fn Finder.find(edit self, pixels: [u8], stretches: [Stretch], look: Look) {
  var blocks: Size = 0
  for stretch in stretches {
    row = pixels[stretch.from..stretch.to]
    end = blocks + stretch.blocks()
    @padded.grow_to(row.size + 2 * padding, 0)
    @starts.grow_to(end + group, 0)
    @below.grow_to(end + group, 0)
    mark(row, look, edit @padded, edit @wide, edit @starts[blocks..end], edit @below[blocks..end])
    blocks = end
  }

  in_groups = blocks.round_up(group)
  @packed.grow_to(in_groups * group, 0)
  count = pack(edit @starts[..in_groups], @below, edit @packed)
  @edges.grow_to(count + 2 * stretches.size + group, 0)
  @bounds.grow_to(stretches.size + 1, 0)

  var at: Size = 0, listed: Size = 0
  for index, stretch in stretches {
    end = at + stretch.blocks()
    packed = @packed[at * group..end * group]
    listed += list_edges(stretch, packed, @starts[at..end], @below[at..end], edit @edges[listed..])
    @bounds[index + 1] = listed
    at = end
  }
}

inline fn contrast_in(row: [u8]) -> u8 {
  var darkest: u8 = 255, brightest: u8 = 0
  for pixel in row {
    darkest = min(darkest, pixel)
    brightest = max(brightest, pixel)
  }

  brightest - darkest
}

// Whether enough of the row has more contrast than noise to hold `size` pixels of stripes.
pub simd fn may_hold_stripes(row: [u8], size: Size) -> Bool {
  var busy = 0
  for at in 0..row.size by lanes {
    // Blocks overlap, so that an edge can't fall between two.
    if contrast_in(row[at..min(at + lanes + 1, row.size)]) > usual_noise { busy += 1 }
  }

  busy * lanes >= size
}
