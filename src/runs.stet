// Cuts a row of brightness bytes into light and dark runs, 64 pixels at a time.
//
// Oil and the bottle's curve darken parts of a label, and ink may be any gray, so no one brightness
// parts ink from paper. Runs end only at edges, where the row crosses halfway between the darkest
// and brightest pixels in a window around it. That's where blur leaves an edge, whatever the ink.
//
// A window is five strips. Each strip's extremes are worked out once, so a window's take 10 vector
// loads.
import masks

const lanes = 64

// Room for one code and its surroundings, so that the list of widths seldom has to grow.
const usual_runs = 64

// In pixels.
type StripWidth = Int where 1 <= it <= 25

// Noise and oil cross their windows' halfway marks too, and no one test tells all of them from all
// ink. So each look has its own test of which crossings are edges. Try them in this order.
pub table Look | strip: StripWidth {
  bold         | 5  // The window's darkest is under half its brightest, as with ink and not oil.
  sharp        | 5  // A fifth of the light goes within a strip, which is too sudden for smooth oil.
  dim          | 5  // The same, for a label so dark that its edges are as small as usual noise.
  soft         | 5  // A fifth of the light goes within the window.
  blurred      | 25  // The same, for edges that are too wide for the other looks' windows.
}

// The most that noise is taken to change a strip by, on most labels and on a dim one.
const usual_noise: u8 = 16
const dim_noise: u8 = 3

inline fn contrast_in(row: [u8]) -> u8 {
  var darkest: u8 = 255, brightest: u8 = 0
  for pixel in row {
    darkest = min(darkest, pixel)
    brightest = max(brightest, pixel)
  }

  brightest - darkest
}

// Repeats the end pixels, which changes no window's extremes, so that every block is whole.
inline fn padded(row: [u8], reach: Size, size: Size) -> List<u8> {
  var pixels = List.filled(size, row[row.size - 1])
  pixels[..reach].fill(row[0])
  pixels[reach..reach + row.size].copy_from(row)
  pixels
}

inline fn least_of_five(levels: [u8], at: Size, step: Size) -> u8 {
  min(
    min(min(levels[at], levels[at + step]), min(levels[at + 2 * step], levels[at + 3 * step])),
    levels[at + 4 * step],
  )
}

inline fn most_of_five(levels: [u8], at: Size, step: Size) -> u8 {
  max(
    max(max(levels[at], levels[at + step]), max(levels[at + 2 * step], levels[at + 3 * step])),
    levels[at + 4 * step],
  )
}

// Given the extremes of the `step` pixels that start at each pixel, finds those of five times as
// many.
inline fn widened(lows: [u8], highs: [u8], step: StripWidth) -> (List<u8>, List<u8>) {
  require highs.size == lows.size, lows.size >= 4 * step

  size = lows.size - 4 * step
  var wide_lows = List.filled(size, u8(0)), wide_highs = List.filled(size, u8(0))
  for x in 0..size {
    wide_lows[x] = least_of_five(lows, x, step)
    wide_highs[x] = most_of_five(highs, x, step)
  }

  (wide_lows, wide_highs)
}

// Vectors can't divide, and five times 51 is all that a byte holds.
inline fn is_a_fifth_or_more(part: u8, whole: u8) -> Bool { 5 * min(part, 51) >= whole }

// Returns a bit for each pixel that's under its window's halfway mark, and one for each that passes
// the look's test. `pixels` starts two before the block, and the strips at its first window.
inline fn judge_block(pixels: [u8], lows: [u8], highs: [u8], look: Look, faint: u8) -> (u64, u64) {
  require pixels.size >= lanes + 4, min(lows.size, highs.size) >= lanes + 4 * look.strip

  // A pixel's slope is the contrast in the middle strip of its window.
  var low = [u8(0); lanes], high = [u8(0); lanes], contrast = [u8(0); lanes]
  var strip_high = [u8(0); lanes], slope = [u8(0); lanes]
  for k in 0..lanes {
    low[k] = least_of_five(lows, k, look.strip)
    high[k] = most_of_five(highs, k, look.strip)
    contrast[k] = high[k] - min(low[k], high[k])
    strip_high[k] = highs[k + 2 * look.strip]
    slope[k] = strip_high[k] - min(lows[k + 2 * look.strip], strip_high[k])
  }

  below = masks.bitmask_x64(k => pixels[k + 2] < high[k] - contrast[k] / 2)

  // A slope that fills the window is halfway all along, so it doesn't show where an edge is.
  steep = masks.bitmask_x64(k => is_a_fifth_or_more(slope[k], contrast[k]))
  strong = match look {
    :bold => masks.bitmask_x64(k => contrast[k] > max(faint, low[k]))
    :sharp =>
      masks.bitmask_x64(k => (slope[k] > usual_noise) & is_a_fifth_or_more(slope[k], strip_high[k]))
    :dim =>
      masks.bitmask_x64(k => (slope[k] > dim_noise) & is_a_fifth_or_more(slope[k], strip_high[k]))
    :soft =>
      masks.bitmask_x64(k => (contrast[k] > faint) & is_a_fifth_or_more(contrast[k], high[k]))

    // So wide a window would misplace an edge that's sudden, as glare's is.
    :blurred => masks.bitmask_x64(k => {
      change = max(pixels[k], pixels[k + 4]) - min(pixels[k], pixels[k + 4])
      (contrast[k] > faint) & is_a_fifth_or_more(contrast[k], high[k]) & (change <= slope[k] / 2)
    })
  }

  (below, steep & strong)
}

// A bit for each of a block's pixels that starts a run, and for each that's under its halfway mark.
type Block { edges: u64, below: u64 }

simd fn edges_in(row: [u8], look: Look) -> List<Block> {
  require not row.is_empty()

  reach = 5 * look.strip / 2
  whole_blocks = row.size.round_up(lanes) + lanes
  pixels = padded(row, reach, whole_blocks + 2 * reach)
  var (lows, highs) = widened(pixels, pixels, 1)
  if look.strip > 5 { (lows, highs) = widened(lows, highs, 5) }

  // A window's contrast is faint, and taken for noise or shading, up to a quarter of the row's.
  faint = contrast_in(pixels[..whole_blocks]) / 4

  var blocks = List.filled(row.size.ceil_div(lanes), Block { edges: 0, below: 0 })
  var last_below: u64 = 0, last_at_edge: u64 = 0
  for at in 0..row.size by lanes {
    (below, at_edge) = judge_block(pixels[at + reach - 2..], lows[at..], highs[at..], look, faint)
    in_row = u64.max_value() >> (lanes - min(row.size - at, lanes))

    // The pixels on both sides of a crossing have to pass the look's test.
    crossings = below ^ ((below <<% 1) | last_below)
    edges = crossings & at_edge & ((at_edge <<% 1) | last_at_edge) & in_row
    blocks[at / lanes] = Block { edges, below }
    last_below = below >> (lanes - 1)
    last_at_edge = at_edge >> (lanes - 1)
  }

  blocks
}

// Returns the runs' widths in pixels: light, dark, light and so on. The first and last runs are
// light, and have no width if the row is dark at that end, so the list can be read from either end.
//
// A dark run goes from an edge where the row darkens to the next, where it brightens. An edge with
// no such partner, like a label's against a brighter backdrop, is a dark run of no width.
pub fn widths_in(row: [u8], look: Look = :bold) -> List<Size> {
  if row.is_empty() { return [0] }

  var widths = List<Size>(), run_start: Size = 0, in_dark_run = false
  widths.reserve(usual_runs)
  for index, block in edges_in(row, look) {
    var edges = block.edges
    while edges != 0 {
      lane = masks.first_set_bit(edges)
      edge = index * lanes + lane
      darkens = (block.below >> lane) & 1 == 1
      if darkens != in_dark_run {
        widths.push(edge - run_start)
      } else if darkens or widths.is_empty() {
        widths.extend([0, edge - run_start])
      } else {
        widths.extend([edge - run_start, 0])
      }

      run_start = edge
      in_dark_run = darkens
      edges = masks.clear_first_set_bit(edges)
    }
  }

  widths.push(row.size - run_start)
  if in_dark_run { widths.push(0) }
  widths
}

// Whether enough of the row has more contrast than noise to hold `size` pixels of stripes.
pub simd fn may_hold_stripes(row: [u8], size: Size) -> Bool {
  var busy = 0
  for at in 0..row.size by lanes {
    // Blocks overlap, so that an edge can't fall between two.
    if contrast_in(row[at..min(at + lanes + 1, row.size)]) > usual_noise { busy += 1 }
  }

  busy * lanes >= size
}
