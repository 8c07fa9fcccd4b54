// Cuts a row of brightness bytes into light and dark runs, a vector of pixels at a time.
//
// Oil and the bottle's curve darken parts of a label, so each block of pixels gets its own
// threshold, from the brightness in that block and the two beside it.
import masks

const block_size = 32

type Levels { darkest: u8, brightest: u8 }

inline fn Levels.joined(self, other: Levels) -> Levels {
  Levels { darkest: min(@darkest, other.darkest), brightest: max(@brightest, other.brightest) }
}

inline fn levels_of(pixels: [u8]) -> Levels {
  var darkest: u8 = 255, brightest: u8 = 0
  for pixel in pixels {
    darkest = min(darkest, pixel)
    brightest = max(brightest, pixel)
  }

  Levels { darkest, brightest }
}

// A pixel is dark if it's below this. Halfway between ink and paper, blur leaves widths unchanged.
// A stretch with little contrast has no edge in it, and is dark only if it's near the row's
// darkest.
inline fn threshold(nearby: Levels, row: Levels) -> u8 {
  contrast = nearby.brightest - nearby.darkest
  faint = (row.brightest - row.darkest) / 4
  if contrast > faint { nearby.brightest - contrast / 2 } else { row.darkest + faint }
}

inline fn dark_in_block(pixels: [u8], limit: u8) -> u64 {
  require pixels.size == block_size

  masks.bitmask_x32(k => pixels[k] < limit)
}

inline fn dark_in_tail(pixels: [u8], limit: u8) -> u64 {
  require pixels.size < block_size

  var dark: u64 = 0
  for k, pixel in pixels {
    dark |= if pixel < limit { u64(1) << k } else { 0 }
  }

  dark
}

// Returns the runs' widths in pixels: light, dark, light and so on. The first and last runs are
// light, and have no width if the row is dark at that end, so the list can be read from either end.
pub simd fn widths_in(row: [u8]) -> List<Size> {
  full_blocks = row.size / block_size
  var blocks =
    List.filled(row.size.ceil_div(block_size), levels_of(row[full_blocks * block_size..]))
  for index in 0..full_blocks {
    blocks[index] = levels_of(row[index * block_size..][..block_size])
  }

  overall = levels_of(row)
  var widths = List<Size>(), run_start: Size = 0, last_is_dark: u64 = 0
  for index, block in blocks {
    nearby = block.joined(blocks[max(index - 1, 0)]).joined(blocks[min(index + 1, blocks.size - 1)])
    limit = threshold(nearby, overall)
    at = index * block_size
    size = min(row.size - at, block_size)
    dark = if size == block_size {
      dark_in_block(row[at..][..block_size], limit)
    } else {
      dark_in_tail(row[at..], limit)
    }

    // A run starts at each pixel that differs from the one before it.
    var edges = (dark ^ ((dark << 1) | last_is_dark)) & ((u64(1) << size) - 1)
    last_is_dark = dark >> (size - 1)
    while edges != 0 {
      edge = at + masks.first_set_bit(edges)
      widths.push(edge - run_start)
      run_start = edge
      edges = masks.clear_first_set_bit(edges)
    }
  }

  widths.push(row.size - run_start)
  if last_is_dark == 1 { widths.push(0) }
  widths
}
