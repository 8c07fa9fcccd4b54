// Quick tests of whether part of a row is worth searching for a code. They only save time, and are
// no part of the proved scan in runs.stet, though they use its blocks of pixels.
//
// There are two tests for stripes, since the searches that they guard differ in cost. A look is
// cheap, so its test lets strong noise through, and with it a label whose bars are too fine or too
// noisy to tell from noise. The slow searches come last, and would get every noisy row that has no
// label. So their test keeps noise out, however strong it is.
import masks
import ./runs { Extremes, block_of, contrast_in, dim_noise, lanes, pixels_at, shifted, usual_noise }
import ./symbology { smallest_code }

// How many pixels apart stripes show a change that noise doesn't.
const several = 8

// Noise changes as much from one pixel to the next as it does over several, and stripes don't.
inline fn is_smoother_than_noise(pixels: [u8]) -> Bool {
  require pixels.size == lanes + several

  var near: u32 = 0, far: u32 = 0
  for k in 0..lanes {
    near = near +% u32((i32(pixels[k]) - pixels[k + 1]).abs())
    far = far +% u32((i32(pixels[k]) - pixels[k + several]).abs())
  }

  2 * Int(far) > 3 * Int(near)
}

// Whether a gap beside a code is worth the later looks, as a margin and some glass aren't. It needs
// a code's width of blocks that have strong contrast, or else faint contrast that isn't noise.
pub simd fn is_worth_more_looks(row: [u8]) -> Bool {
  require row.size >= lanes + several

  var busy = 0
  for at in 0..row.size by lanes {
    // Blocks overlap, so that an edge can't fall between two.
    contrast = if at + lanes < row.size {
      pixels_at(row, at).join(pixels_at(row, at + 1)).overall_contrast()
    } else if (busy + 1) * lanes >= smallest_code {
      contrast_in(row[at..])
    } else {
      return false
    }

    around = row[min(at, row.size - lanes - several)..][..lanes + several]
    busy += Int(contrast > usual_noise or (contrast > dim_noise and is_smoother_than_noise(around)))
  }

  busy * lanes >= smallest_code
}

// Whether it's worth searching through stains, or reading again as a dim part. It needs more blocks
// that stand clear of its noise than a blank label's two ends make, but they may be of any
// contrast.
pub simd fn is_worth_slow_search(row: [u8]) -> Bool {
  var busy = 0
  for at in 0..=row.size - lanes - several by lanes {
    busy += Int(is_smoother_than_noise(row[at..][..lanes + several]))
    if busy == 3 { return true }
  }

  false
}

pub simd fn brightest_level(row: [u8]) -> u8 {
  var high: u8 = 0
  for pixel in row { high = max(high, pixel) }
  high
}

// Each lane's range, once whatever came out of the range `back` lanes before it is put through it.
inline fn after_earlier(ranges: Extremes, back: masks.Lane64) -> Extremes {
  require back > 0

  earlier = Extremes { low: [0; lanes], high: [255; lanes] }.shifted(ranges, lanes - back)
  Extremes {
    low: block_of(k => min(max(earlier.low[k], ranges.low[k]), ranges.high[k])),
    high: block_of(k => min(max(earlier.high[k], ranges.low[k]), ranges.high[k])),
  }
}

// How often a row goes from rising to falling, or back, by more than `noise`. It starts out rising.
//
// A marker is dragged along the row, and kept between each pixel and `noise` under it. So it only
// moves up when the row rises by more than that, and likewise down.
pub simd fn count_turns(row: [u8], noise: u8) -> Int {
  require row.size >= lanes

  var marker: u8 = 0, is_rising: u64 = 1, count = 0
  for at in 0..row.size by lanes {
    // The last block ends with the row. Its first lanes have been counted, and mustn't move it.
    done = u8(max(at + lanes - row.size, 0))
    pixels = pixels_at(row, at - done).low
    own = Extremes {
      low: block_of(k => if u8(k) < done { 0 } else { pixels[k].saturating_sub(noise) }),
      high: block_of(k => if u8(k) < done { 255 } else { pixels[k] }),
    }

    of_8 = after_earlier(after_earlier(after_earlier(own, 1), 2), 4)
    so_far = after_earlier(after_earlier(after_earlier(of_8, 8), 16), 32)
    markers = block_of(k => min(max(marker, so_far.low[k]), so_far.high[k]))
    before = shifted([marker; lanes], markers, lanes - 1)
    up = masks.bitmask_x64(k => markers[k] > before[k])
    down = masks.bitmask_x64(k => markers[k] < before[k])

    // A sum's carries run on from each move up, as far as the next move down.
    was_rising = (~down +% up +% is_rising) ^ ~down ^ up
    count += ((down & was_rising) | (up & ~was_rising)).count_ones()
    (marker, is_rising) = (markers[lanes - 1], (up | (was_rising & ~down)) >> (lanes - 1))
  }

  count
}
