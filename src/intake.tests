import random
import system { FakeDisk, FakeStdout }
import ./gate { Gate }
import ./helpers { scan_of, tiny_label }
import ./progress { BadScan }
import ./report
import ./tally { Counts }

with Fs, Disk, FileInfo, FileControl = FakeDisk.new()

// Some scans' pixels are whole scans of other bottles, or look like the start of one.
fn any_scan(edit rng: random.Rng) -> List<u8> {
  bottle = "B{rng.below(9)}"
  spaces = "\n".repeat(rng.below(3) * rng.below(30))
  if rng.chance(0.7) {
    rows = List.filled_by(rng.between(1, 3), _ => tiny_label(7 + Int(rng.chance(0.05))))
    return concat([scan_of(bottle, rows), spaces])
  }

  pixels = match rng.below(3) {
    0 => any_scan(edit rng) + any_scan(edit rng)
    1 => concat(["P5 #bottle huge\n99999 99999 255 "])
    else => concat(["PP5P5#"])
  }

  concat([scan_of(bottle, [pixels]), spaces])
}

fn any_file(edit rng: random.Rng) -> List<u8> {
  var bytes = List.filled_by(rng.below(8), _ => any_scan(edit rng)).flatten()
  if rng.chance(0.1) { bytes.truncate(rng.between(0, bytes.size)) }
  if rng.chance(0.1) { bytes.insert(rng.between(0, bytes.size), 'x') }
  bytes
}

// The report, or else the failure.
fn outcome(inputs: [Input], piece_size: Size) -> Text {
  found = read_inputs(inputs, Totals.new(1, 10), piece_size) catch BadScan(bad) { return "{bad}" }

  var text = ""
  report.write_all(found.seen, found.seen.counts(), found.ink, piece => text.add(piece))
  text
}

fn saved(name: Str, bytes: [u8]) -> Input {
  io.save("./{name}", bytes)
  :redirected(io.open("./{name}"))
}

fn tiny_rows(lots: [Int]) -> List<List<u8>> { lots.map(lot => tiny_label(lot)) }

// With a piece this large, nothing is read ahead.
const whole = 1 << 30

test "files read the same in pieces of any size as they do in order" (seed: u64) {
  var rng = random.new(seed)
  inputs = List.filled_by(rng.between(1, 3), index => saved("{index}", any_file(edit rng)))
  expect outcome(inputs, rng.between(1, 1 << rng.between(4, 10))) == outcome(inputs, whole)
}

// The gate's lines, and then any failure.
fn gate_outcome(inputs: [Input], piece_size: Size) -> List<u8> {
  with Stdout = FakeStdout.new() {
    totals = Totals.new(1, 10, gate: Gate.new(stop_after: 2))
    _ = read_inputs(inputs, totals, piece_size) catch BadScan(bad) {
      return concat([Stdout.out, "{bad}"])
    }

    Stdout.out
  }
}

test "they get the same lines from the gate too, up to any damage" (seed: u64) {
  var rng = random.new(seed)
  inputs = List.filled_by(rng.between(1, 3), index => saved("{index}", any_file(edit rng)))
  expect gate_outcome(inputs, rng.between(1, 1 << rng.between(4, 10)))
    == gate_outcome(inputs, whole)
}

test "a scan inside another's pixels isn't counted" {
  inner = concat(["P5 #bottle inner\n95 2 255\n", tiny_label(7), tiny_label(7)])
  inputs = [saved("nested", concat(["P5 #bottle outer\n{inner.size} 9 255\n", inner.repeat(9)]))]
  text = outcome(inputs, 500)

  // The inner scan's labels are in the outer one's rows.
  expect text.starts_with("1 bottle: 1 accepted") and text.contains("outer to outer")
  expect gate_outcome(inputs, 500) == "pass accepted 000007 outer\n".bytes
}

test "damage at a file's end is reported, though the next file was read ahead whole" {
  torn = saved("torn", scan_of("a", tiny_rows([7, 7])) + scan_of("b", tiny_rows([7, 7]))[..50])
  expect outcome([torn, saved("next", scan_of("c", tiny_rows([7, 7])))], 300).contains("cut_short")
}

test "a name that's too long is reported, though reading ahead passes over its scan" {
  (good, before) = (scan_of("a", tiny_rows([7, 7])), each(0..4))
  long = concat(["P5 #bottle {"x".repeat(201)}\n95 1 255\n", tiny_label(7)])
  input = saved("scans", concat([good.repeat(before), long, good.repeat(each(0, 3))]))
  text = outcome([input], each(50, 215, 300, 700))
  expect text.contains("number: {before + 1},") and text.contains("long_name")
}

test "files count in order, though only the later one was read ahead" {
  inputs = [
    saved("tall", scan_of("a", tiny_rows([7; 9]))),
    saved("short", scan_of("b", tiny_rows([7, 7]))),
  ]
  expect outcome(inputs, 300).contains("a to a  0.0%\n  b to b")
}

test "what was read ahead isn't counted if it's of another file, or past the end of this one" {
  io.save("first", scan_of("a", tiny_rows([7, 7])))
  io.save("second", scan_of("b", tiny_rows([8, 8])))
  file = io.open("first")
  var cursor = Cursor { reader: file.reader(), file: file.stat() }, found = Totals.new(1, 10)
  var guess =
    Piece { input: 0, from: 0, to: file.size() }.read(io.open("second")) else panic("it has a scan")
  if each(false, true) { (guess.file, guess.to) = (file.stat(), file.size() + 1) }

  cursor.take_if_right(guess, edit found)
  cursor.read_up_to(Size.largest(), edit found)
  expect found.seen.counts().by_lot == Map.of_pairs([(7, 1)])
}

test "from pixels to counts, the rules give what they do on a plain list of scans" (seed: u64) {
  var rng = random.new(seed), model = Map<Text, List<List<Int>>>(), bytes = List<u8>()
  for _ in 0..rng.below(20) {
    name = "B{95 + rng.below(10)}"
    lots = List.filled_by(rng.between(1, 3), _ => 7 + Int(rng.chance(0.2)))
    model.get_or_insert(name, []).push(lots)
    bytes.append(scan_of(name, tiny_rows(lots)))
  }

  var expected = Counts {}
  for _, history in model {
    if Set.of(history.flatten()).size > 1 {
      expected.for_inspection += 1
    } else if history.any(lots => lots.size > 1) {
      expected.by_lot.increment(history[0][0])
    } else {
      expected.unreadable += 1
    }
  }

  found = read_inputs([saved("scans", bytes)], Totals.new(1, 10), rng.between(100, 3000))
  expect found.seen.counts() == expected
}
