import random

// The plain scan, a pixel at a time. It shares no code with the vector one.
fn plain_widths(row: [u8]) -> List<Size> {
  darkest: Int = row.min() else return [0]
  brightest: Int = row.max() else return [0]
  faint = (brightest - darkest) / 4
  var widths: List<Size> = [0], in_dark_run = false
  for x, pixel in row {
    var low = 255, high = 0
    for near in row[max(x - 12, 0)..min(x + 13, row.size)] {
      if near < low { low = near }
      if near > high { high = near }
    }

    has_edge = high - low > faint and 2 * low < high
    is_dark = if has_edge { 2 * Int(pixel) < low + high } else { pixel < darkest + faint }
    if is_dark != in_dark_run { widths.push(0) }
    in_dark_run = is_dark
    widths[widths.size - 1] += 1
  }

  if in_dark_run { widths.push(0) }
  widths
}

// Each stretch is a width and a brightness.
fn row_of(stretches: [(u8, u8)]) -> List<u8> {
  stretches.flat_map(((width, brightness)) => List.filled(width, brightness))
}

test widths_in {
  []                 => [0]
  [200, 200]         => [2]
  [200, 10, 10, 200] => [1, 2, 1]
  [10, 200, 200, 10] => [0, 1, 2, 1, 0]
  [0, 127, 128, 255] => [0, 2, 2]
}

test "a run may be many blocks wide" {
  expect widths_in(row_of([(200, 220), (250, 20), (200, 220)])) == [200, 250, 200]
}

test "paper under oil is light, though it's darker than ink under glare" {
  row = row_of([
    (100, 100),
    (5, 10),
    (100, 100),
    (100, 150),
    (100, 200),
    (99, 250),
    (5, 120),
    (9, 250),
  ])
  expect widths_in(row) == [100, 5, 399, 5, 9]
}

test "any stretches give the plain scan's widths" (stretches: List<(u8, u8)>) {
  row = row_of(stretches)
  expect widths_in(row) == plain_widths(row)
}

test "noise of every length gives the plain scan's widths" {
  size = each(0..=200)
  var rng = random.new(u64(size))
  row = rng.bytes(size)
  expect widths_in(row) == plain_widths(row)
}

test "every pixel is in one run, and both ends are light" (row: List<u8>) {
  widths = widths_in(row)
  expect widths.sum() == row.size and widths.size % 2 == 1
}

test "a mirrored row has the same runs, backward" (stretches: List<(u8, u8)>) {
  row = row_of(stretches)
  expect widths_in(row.reversed()) == widths_in(row).reversed()
}

test "the edge of an oil stain isn't a bar" {
  expect widths_in(row_of([(40, 130), (40, 220), (5, 20), (40, 220)])) == [80, 5, 40]
}
