import random
import ./edges { EdgeList }
import ./helpers { row_of }
import ./plain

// The widths between the listed edges, in the plain scan's form.
pub fn widths_in(row: [u8], look: Look = :bold) -> List<Size> {
  if row.is_empty() { return [0] }

  var survey = Survey.new()
  var list = EdgeList.new()
  var whole = [Stretch { from: 0, to: row.size }]
  survey.add(row, edit whole)
  if look is :blurred { survey.blur(row, whole[0]) }
  list.find(survey, whole, look, fewest: 0, pixels: proof_only(row))

  edges = list.edges[..list.listed[0].end]
  var widths = List<Size>(), run_start: Size = 0, in_dark_run = false
  for edge in edges[1..edges.size - 1] {
    (width, darkens) = (edge / 2 - run_start, edge % 2 == 1)
    if darkens != in_dark_run {
      widths.push(width)
    } else if darkens or widths.is_empty() {
      widths.extend([0, width])
    } else {
      widths.extend([width, 0])
    }

    run_start += width
    in_dark_run = darkens
  }

  widths.push(edges[edges.size - 1] / 2 - run_start)
  if in_dark_run { widths.push(0) }
  widths
}

fn matches_plain_scan(row: [u8]) -> Bool {
  Look.all.all(look => widths_in(row, look) == plain.widths_in(row, look))
}

test widths_in {
  []                 => [0]
  [200, 200]         => [2]
  [200, 10, 10, 200] => [1, 2, 1]
  [10, 200, 200, 10] => [0, 1, 2, 1, 0]
  [0, 127, 128, 255] => [0, 2, 2]
}

test "a run may be many blocks wide" {
  expect widths_in(row_of([(200, 220), (250, 20), (200, 220)])) == [200, 250, 200]
}

test "paper under oil is light, though it's darker than ink under glare" {
  row = row_of([
    (100, 100),
    (5, 10),
    (100, 100),
    (100, 150),
    (100, 200),
    (99, 250),
    (5, 120),
    (9, 250),
  ])
  expect widths_in(row) == [100, 5, 399, 5, 9]
}

test "any stretches give the plain scan's widths" (stretches: List<(u8, u8)>) {
  expect matches_plain_scan(row_of(stretches))
}

// Each slope is a width, and the brightness that it reaches.
test "any slopes give the plain scan's widths" (slopes: List<(u8, u8)>) {
  var row: List<u8> = [128]
  for (width, target) in slopes {
    from: Int = row[row.size - 1]
    for x in 1..=Int(width) { row.push(u8(from + (Int(target) - from) * x / width)) }
  }

  expect matches_plain_scan(row)
}

test "noise of every length gives the plain scan's widths" {
  size = each(0..=200)
  var rng = random.new(u64(size))
  row = rng.bytes(size)
  expect matches_plain_scan(row)
  expect matches_plain_scan(row.map(pixel => pixel / 12))
}

test "every pixel is in one run, and both ends are light" (row: List<u8>, look: Look) {
  widths = widths_in(row, look)
  expect widths.sum() == row.size and widths.size % 2 == 1
}

test "a mirrored row has the same runs, backward" (stretches: List<(u8, u8)>, look: Look) {
  row = row_of(stretches)
  expect widths_in(row.reversed(), look) == widths_in(row, look).reversed()
}

test "the edge of an oil stain isn't a bar" {
  expect widths_in(row_of([(40, 130), (40, 220), (5, 20), (40, 220)])) == [80, 5, 40]
}

test "a wide gray bar is dark all through, though the glass is darker" {
  row = row_of([(20, 5), (80, 220), (160, 100), (80, 220), (20, 5)])
  expect widths_in(row) == [0, 20, 80, 160, 80, 20, 0]
}

test "a bright backdrop takes nothing from a margin" {
  row = row_of([(40, 255), (30, 100), (5, 10), (30, 100), (40, 255)])
  expect widths_in(row) == [40, 0, 30, 5, 30, 0, 40]
}
