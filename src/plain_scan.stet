// The plain scan, a pixel at a time, which says where a row's runs end. The vector code is proved
// to match this, so it must share none of that code.
import ./runs { Look }

// Beyond a row's ends, its end pixels repeat.
pub spec fn pixel(row: [u8], x: Int) -> Int {
  claim 0 <= result <= 255

  if row.is_empty() { 0 } else { row[min(max(x, 0), row.size - 1)] }
}

pub spec fn darkest(row: [u8], from: Int, to: Int) -> Int {
  opaque

  decreases to - from

  if to <= from { 255 } else { min(darkest(row, from, to - 1), pixel(row, to - 1)) }
}

pub spec fn brightest(row: [u8], from: Int, to: Int) -> Int {
  opaque

  decreases to - from

  if to <= from { 0 } else { max(brightest(row, from, to - 1), pixel(row, to - 1)) }
}

// A window with no more contrast than this is taken for noise or shading.
pub spec fn faint_in(row: [u8]) -> Int {
  (brightest(row, 0, row.size) - darkest(row, 0, row.size)) / 4
}

// Whether a pixel is under its window's halfway mark.
pub spec fn is_below(row: [u8], x: Int, look: Look) -> Bool {
  opaque

  reach = if look is :blurred { 62 } else { 12 }
  2 * pixel(row, x)
    < darkest(row, x - reach, x + reach + 1) + brightest(row, x - reach, x + reach + 1)
}

// Whether an edge may be beside a pixel.
pub spec fn passes(row: [u8], x: Int, look: Look, faint: Int) -> Bool {
  opaque

  (reach, near) = if look is :blurred { (62, 12) } else { (12, 2) }
  (low, high) = (darkest(row, x - reach, x + reach + 1), brightest(row, x - reach, x + reach + 1))
  near_low = darkest(row, x - near, x + near + 1)
  near_high = brightest(row, x - near, x + near + 1)
  slope = near_high - near_low
  change = max(pixel(row, x - 2) - pixel(row, x + 2), pixel(row, x + 2) - pixel(row, x - 2))
  5 * slope >= high - low and match look {
    :bold => high - low > faint and 2 * low < high
    :sharp => slope > 16 and 5 * near_low <= 4 * near_high
    :dim => slope > 3 and 5 * near_low <= 4 * near_high
    :soft => high - low > faint and 5 * low <= 4 * high
    :blurred => high - low > faint and 5 * low <= 4 * high and 2 * change <= slope
  }
}

// A run starts where the row crosses halfway, between two pixels that both pass.
pub spec fn starts_run(row: [u8], x: Int, look: Look) -> Bool {
  0 < x < row.size
    and passes(row, x - 1, look, faint_in(row))
    and passes(row, x, look, faint_in(row))
    and is_below(row, x - 1, look) != is_below(row, x, look)
}
