import random
import system { FakeDisk }
import ./helpers { label }
import ./report

with Fs, Disk, FileInfo, FileControl = FakeDisk.new()

// Some scans' pixels are whole scans of other bottles, or look like the start of one.
fn any_scan(edit rng: random.Rng) -> List<u8> {
  bottle = "B{rng.below(9)}"
  spaces = "\n".repeat(rng.below(3) * rng.below(30))
  if rng.chance(0.7) {
    rows = List.filled_by(rng.between(1, 3), _ => label(7 + Int(rng.chance(0.05))))
    return concat([
      pgm.Header { bottle, width: 95, height: rows.size }.text(),
      rows.flatten(),
      spaces,
    ])
  }

  pixels = match rng.below(3) {
    0 => any_scan(edit rng) + any_scan(edit rng)
    1 => concat(["P5 #bottle huge\n99999 99999 255 "])
    else => concat(["PP5P5#"])
  }

  concat([pgm.Header { bottle, width: pixels.size, height: 1 }.text(), pixels, spaces])
}

fn any_file(edit rng: random.Rng) -> List<u8> {
  var bytes = List.filled_by(rng.below(8), _ => any_scan(edit rng)).flatten()
  if rng.chance(0.1) { bytes.truncate(rng.between(0, bytes.size)) }
  if rng.chance(0.1) { bytes.insert(rng.between(0, bytes.size), 'x') }
  bytes
}

// The report, or else the failure.
fn outcome(inputs: [Input], piece_size: Size) -> Text {
  found = read_inputs(inputs, Totals.new(1, 10), piece_size) catch BadScan(bad) { return "{bad}" }

  var text = ""
  report.write_all(found.seen, found.seen.counts(), found.ink, piece => text.add(piece))
  text
}

fn saved(name: Str, bytes: [u8]) -> Input {
  io.save("./{name}", bytes)
  :redirected(io.open("./{name}"))
}

// With a piece this large, nothing is read ahead.
const whole = 1 << 30

test "files read the same in pieces of any size as they do in order" (seed: u64) {
  var rng = random.new(seed)
  inputs = List.filled_by(rng.between(1, 3), index => saved("{index}", any_file(edit rng)))
  expect outcome(inputs, rng.between(1, 1 << rng.between(4, 10))) == outcome(inputs, whole)
}

test "a scan inside another's pixels isn't counted" {
  inner = concat(["P5 #bottle inner\n95 2 255\n", label(7), label(7)])
  inputs = [saved("nested", concat(["P5 #bottle outer\n{inner.size} 9 255\n", inner.repeat(9)]))]
  text = outcome(inputs, 500)

  // The inner scan's labels are in the outer one's rows.
  expect text.starts_with("1 bottle: 1 accepted") and text.contains("outer to outer")
}
