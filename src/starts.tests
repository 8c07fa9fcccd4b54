import random
import ./helpers { edges_around }
import ./plain

// The index of each first bar, counted from the end that the code is read from.
fn find(runs: [Size], backward: Bool = false) -> List<Size> {
  var bars = List<Size>()
  each_start(edges_around(runs), (at, is_backward) => {
    if is_backward == backward {
      bars.push(if backward { runs.size - 38 - at } else { at + 1 })
    }
  })

  bars
}

fn label(lot: symbology.Lot, margin: Size) -> List<Size> {
  var runs: List<Size> = [margin]
  for width in symbology.modules_for(symbology.message_for(lot)) { runs.push(width) }
  runs.push(margin)
  runs
}

test "a code starts at its first bar, and never at its last" (lot: symbology.Lot) {
  expect find(label(lot, margin: 5)) == [1]
  expect find(label(lot, margin: 10).reversed()) == []
}

test "a start needs its margin, and room for a whole code" {
  expect find(label(270_108, margin: 4)) == []
  expect find(label(270_108, margin: 10)[..each(0..39)]) == []
}

test "the vector search finds what a plain one does" (seed: u64, size: u8) {
  var rng = random.new(seed), runs = List<Size>()
  for _ in 0..size {
    runs.push(if rng.chance(0.2) { rng.below(40) } else { rng.below(8) })
  }

  expect find(runs) == plain.first_bars(runs)

  // A row's runs begin and end with a light one.
  if runs.size % 2 == 0 { runs.push(0) }
  expect find(runs.reversed(), backward: true).sorted() == plain.first_bars(runs)
}
