import random

// The darkest and brightest pixels within `reach` of x.
fn extremes(row: [u8], x: Int, reach: Int) -> (Int, Int) {
  var low = 255, high = 0
  for near in row[max(x - reach, 0)..min(x + reach + 1, row.size)] {
    if near < low { low = near }
    if near > high { high = near }
  }

  (low, high)
}

// Whether a pixel is under its window's halfway mark, or none if no edge can be beside it.
fn plain_is_below(row: [u8], x: Int, look: Look, faint: Int) -> Bool? {
  (low, high) = extremes(row, x, if look is :blurred { 62 } else { 12 })
  (near_low, near_high) = extremes(row, x, if look is :blurred { 12 } else { 2 })
  slope = near_high - near_low
  change = (Int(row[max(x - 2, 0)]) - row[min(x + 2, row.size - 1)]).abs()
  passes = match look {
    :bold => high - low > faint and 2 * low < high
    :sharp => slope > 16 and 5 * near_low <= 4 * near_high
    :dim => slope > 3 and 5 * near_low <= 4 * near_high
    :soft => high - low > faint and 5 * low <= 4 * high
    :blurred => high - low > faint and 5 * low <= 4 * high and 2 * change <= slope
  }

  if passes and 5 * slope >= high - low { 2 * Int(row[x]) < low + high } else { none }
}

// The plain scan, a pixel at a time. It shares no code with the vector one.
fn plain_widths(row: [u8], look: Look) -> List<Size> {
  (darkest, brightest) = extremes(row, 0, row.size)
  sides = List.filled_by(row.size, x => plain_is_below(row, x, look, (brightest - darkest) / 4))
  var edges = List<(Int, Bool)>()
  for x in 1..row.size {
    if sides[x - 1] is some(before) and sides[x] is some(after) and before != after {
      edges.push((x, after))
    }
  }

  // Where each dark run starts and ends.
  var marks: List<Int> = [0]
  for i, (x, darkens) in edges {
    if darkens {
      (next, darkens_again) = edges.get(i + 1) else (row.size, false)
      marks.extend([x, if darkens_again { x } else { next }])
    } else if i == 0 {
      marks.extend([0, x])
    } else if not edges[i - 1].1 {
      marks.extend([x, x])
    }
  }

  marks.push(row.size)
  List.filled_by(marks.size - 1, i => Size(marks[i + 1] - marks[i]))
}

fn matches_plain_scan(row: [u8]) -> Bool {
  Look.all.all(look => widths_in(row, look) == plain_widths(row, look))
}

// Each stretch is a width and a brightness.
fn row_of(stretches: [(u8, u8)]) -> List<u8> {
  stretches.flat_map(((width, brightness)) => List.filled(width, brightness))
}

test widths_in {
  []                 => [0]
  [200, 200]         => [2]
  [200, 10, 10, 200] => [1, 2, 1]
  [10, 200, 200, 10] => [0, 1, 2, 1, 0]
  [0, 127, 128, 255] => [0, 2, 2]
}

test "a run may be many blocks wide" {
  expect widths_in(row_of([(200, 220), (250, 20), (200, 220)])) == [200, 250, 200]
}

test "paper under oil is light, though it's darker than ink under glare" {
  row = row_of([
    (100, 100),
    (5, 10),
    (100, 100),
    (100, 150),
    (100, 200),
    (99, 250),
    (5, 120),
    (9, 250),
  ])
  expect widths_in(row) == [100, 5, 399, 5, 9]
}

test "any stretches give the plain scan's widths" (stretches: List<(u8, u8)>) {
  expect matches_plain_scan(row_of(stretches))
}

// Each slope is a width, and the brightness that it reaches.
test "any slopes give the plain scan's widths" (slopes: List<(u8, u8)>) {
  var row: List<u8> = [128]
  for (width, target) in slopes {
    from: Int = row[row.size - 1]
    for x in 1..=Int(width) { row.push(u8(from + (Int(target) - from) * x / width)) }
  }

  expect matches_plain_scan(row)
}

test "noise of every length gives the plain scan's widths" {
  size = each(0..=200)
  var rng = random.new(u64(size))
  row = rng.bytes(size)
  expect matches_plain_scan(row)
  expect matches_plain_scan(row.map(pixel => pixel / 12))
}

test "every pixel is in one run, and both ends are light" (row: List<u8>, look: Look) {
  widths = widths_in(row, look)
  expect widths.sum() == row.size and widths.size % 2 == 1
}

test "a mirrored row has the same runs, backward" (stretches: List<(u8, u8)>, look: Look) {
  row = row_of(stretches)
  expect widths_in(row.reversed(), look) == widths_in(row, look).reversed()
}

test "the edge of an oil stain isn't a bar" {
  expect widths_in(row_of([(40, 130), (40, 220), (5, 20), (40, 220)])) == [80, 5, 40]
}

test "a wide gray bar is dark all through, though the glass is darker" {
  row = row_of([(20, 5), (80, 220), (160, 100), (80, 220), (20, 5)])
  expect widths_in(row) == [0, 20, 80, 160, 80, 20, 0]
}

test "a bright backdrop takes nothing from a margin" {
  row = row_of([(40, 255), (30, 100), (5, 10), (30, 100), (40, 255)])
  expect widths_in(row) == [40, 0, 30, 5, 30, 0, 40]
}

test "a margin and glass hold no stripes, and wide bars do, wherever they start" {
  expect not may_hold_stripes(row_of([(60, 220), (250, 5), (250, 17), (250, 5)]), 256)

  bars = row_of([(64, 140), (64, 220), (64, 140), (64, 220)])
  expect may_hold_stripes(List.filled(each(1..=64), u8(220)) + bars, 256)
}
