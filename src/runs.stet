// Cuts a row of brightness bytes into light and dark runs, 64 pixels at a time.
//
// Oil and the bottle's curve darken parts of a label, so each pixel is judged against the darkest
// and brightest in a window around it. A window is five strips of five pixels. Each strip's
// extremes are worked out once, so a window's take 10 vector loads and not 25.
import masks

const lanes = 64
const strip = 5
const window = strip * strip
const reach = window / 2

// Room for one code and its surroundings, so that the list of widths seldom has to grow.
const usual_runs = 64

// A difference is faint, and taken for noise or shading, up to a quarter of the row's contrast.
inline fn darkest_and_faint(row: [u8]) -> (u8, u8) {
  var darkest: u8 = 255, brightest: u8 = 0
  for pixel in row {
    darkest = min(darkest, pixel)
    brightest = max(brightest, pixel)
  }

  (darkest, (brightest - darkest) / 4)
}

// Repeats the end pixels, which changes no window's extremes, so that every block is whole.
inline fn padded(row: [u8], size: Size) -> List<u8> {
  var pixels = List.filled(size, row[row.size - 1])
  pixels[..reach].fill(row[0])
  pixels[reach..reach + row.size].copy_from(row)
  pixels
}

inline fn least_of_five(levels: [u8], at: Size, step: Size) -> u8 {
  min(
    min(min(levels[at], levels[at + step]), min(levels[at + 2 * step], levels[at + 3 * step])),
    levels[at + 4 * step],
  )
}

inline fn most_of_five(levels: [u8], at: Size, step: Size) -> u8 {
  max(
    max(max(levels[at], levels[at + step]), max(levels[at + 2 * step], levels[at + 3 * step])),
    levels[at + 4 * step],
  )
}

// Finds the extremes of the strip that starts at each pixel.
inline fn measure_strips(pixels: [u8], edit lows: [u8], edit highs: [u8]) {
  require highs.size == lows.size, pixels.size >= lows.size + strip

  for x in 0..lows.size {
    lows[x] = least_of_five(pixels, x, 1)
    highs[x] = most_of_five(pixels, x, 1)
  }
}

// A window holds an edge if its contrast is more than faint and its darkest is under half of its
// brightest, which is true of ink and not of oil. The edge is halfway, where blur leaves it.
// Away from edges, a pixel is dark if it's below `ink_limit`.
inline fn dark_in_block(pixels: [u8], lows: [u8], highs: [u8], faint: u8, ink_limit: u8) -> u64 {
  require pixels.size >= lanes, lows.size >= lanes + window, highs.size >= lanes + window

  masks.bitmask_x64(k => {
    low = least_of_five(lows, k, strip)
    high = most_of_five(highs, k, strip)
    contrast = high - min(low, high)
    pixels[k] < if contrast > max(faint, low) { high - contrast / 2 } else { ink_limit }
  })
}

// Returns the runs' widths in pixels: light, dark, light and so on. The first and last runs are
// light, and have no width if the row is dark at that end, so the list can be read from either end.
pub simd fn widths_in(row: [u8]) -> List<Size> {
  if row.is_empty() { return [0] }

  strips = row.size.round_up(lanes) + lanes
  pixels = padded(row, strips + strip)
  var lows = List.filled(strips, u8(0)), highs = List.filled(strips, u8(0))
  measure_strips(pixels, edit lows, edit highs)
  (darkest, faint) = darkest_and_faint(pixels[..strips])

  var widths = List<Size>(), run_start: Size = 0, last_is_dark: u64 = 0
  widths.reserve(usual_runs)
  for at in 0..row.size by lanes {
    dark = dark_in_block(pixels[at + reach..], lows[at..], highs[at..], faint, darkest + faint)
    size = min(row.size - at, lanes)
    in_row = u64.max_value() >> (lanes - size)

    // A run starts at each pixel that differs from the one before it.
    var edges = (dark ^ ((dark <<% 1) | last_is_dark)) & in_row
    last_is_dark = (dark >> (size - 1)) & 1
    while edges != 0 {
      edge = at + masks.first_set_bit(edges)
      widths.push(edge - run_start)
      run_start = edge
      edges = masks.clear_first_set_bit(edges)
    }
  }

  widths.push(row.size - run_start)
  if last_is_dark == 1 { widths.push(0) }
  widths
}
