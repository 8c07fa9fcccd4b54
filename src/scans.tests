import ./bottle { Verdict }
import ./helpers { sighting, tiny_label }

test "one smudged row doesn't change a bottle's spread" {
  expect spread_of([sighting(0, 7, 30), sighting(1, 7, 600), sighting(2, 7, 10)]) == 30
  expect spread_of([sighting(0, 7, 30), sighting(1, 7, 10)]) == 20
}

test "the spread is the middle of the sorted spreads" (spreads: List<Spread>, count: u8) {
  some_twice = copy (spreads + [0] + spreads).first_items(1 + count % 12)
  sorted = some_twice.sorted()
  expect spread_of(some_twice.map(spread => sighting(0, 7, spread)))
    == (sorted[(sorted.size - 1) / 2] + sorted[sorted.size / 2]) / 2
}

type Few = Int where 0 <= it <= 2

test "packed scans come back as they were" (given: List<(Text, List<(Few, Few)>, Spread?)>) {
  var all = Scans.new(), expected = List<(Text, Verdict, Spread?)>()
  for (name, readings, spread) in given + [("two\nlines", [(0, 2), (1, 2)], -8000)] + given {
    shown = Bottle.of(readings.map(((row, lot)) => sighting(row, 999_997 + lot)))
    expected.push((name, shown.verdict(), spread))
    all.push(Scan { name, shown, spread })
  }

  var unpacker = all.unpack()
  for (name, verdict, spread) in expected {
    expect unpacker.next() is some(scan)
      and scan.name == name
      and scan.shown.verdict() == verdict
      and scan.spread == spread
  }

  expect unpacker.next() is none
}

type Pixels { bytes: List<u8>, at: Size = 0 }

Pixels is pgm.Source {
  fn fill(edit self, _size: Int) -> Int { @bytes.size - @at }

  fn buffered(self) -> [u8] { @bytes[@at..] }

  fn skip(edit self, size: Int) { @at += size }
}

// What a scan shows if it's blank but for a label at each of these rows and columns. It has to show
// the same whether it's held whole or read as it arrives.
fn verdict_on(width: Size, height: Size, labels: [(Size, Size)]) -> Verdict {
  var bytes = List.filled(width * height, u8(200)), scanner = Scanner.new()
  for (row, column) in labels { bytes[row * width + column..][..95].copy_from(tiny_label(7)) }

  header = Header { bottle: "a", width, height }
  verdict = scanner.read_pixels(header, bytes).shown.verdict()
  var input = Pixels { bytes }
  expect scanner.read_rows(edit input, header).shown.verdict() == verdict
  verdict
}

test "any two rows confirm each other, though they're decoded in different groups" {
  second = each(1..19)
  expect verdict_on(100, 19, [(each(0..second), 0), (second, 5)]) == :agreed(7)
}

test "so do any two that are too wide to be decoded together" {
  (width, second) = (each(8192, 8193, 9000), each(1..4))
  expect verdict_on(width, 4, [(each(0..second), 0), (second, width - 95)]) == :agreed(7)
}

test "no row confirms itself, though it shows its code twice" {
  (width, height) = each((200, 19), (9000, 4))
  row = each(0..height)
  expect verdict_on(width, height, [(row, 0), (row, width - 95)]) == :one_valid_row
}
