import random
import ./helpers { edges_around }
import ./plain

// Each code is its runs from its first bar, and then the light run after its end bar. Every second
// one is laid out backward.
fn read_codes(runs: [List<Size>]) -> List<Reading?> {
  var edges = List<Edge>(), candidates = List<Candidate>()
  for index, code in runs {
    is_backward = index % 2 == 1
    candidates.push(Candidate { stretch: index, at: edges.size, is_backward })
    label = [Size(99)] + code
    edges.append(edges_around(if is_backward { label.reversed() } else { label }))
  }

  measures = measure(edges, candidates)
  var checker = Checker.new()
  List.filled_by(runs.size, lane => checker.reading_in(measures, lane))
}

fn read_code(code: List<Size>) -> Reading? { read_codes([code])[0] }

test "glare on an oil stain doesn't turn lot 270106 into lot 283106" {
  before: List<Size> = [8, 8, 4, 14, 9, 5, 5, 21]
  after: List<Size> = [6, 6, 24, 12, 6, 6, 12, 24, 23, 5, 6, 11, 5, 5, 21, 10, 10, 9, 4, 13, 12, 56]
  expect read_code(before + [10, 17, 5, 12, 5, 6, 12, 23] + after)?.lot == 270_106
  expect read_code(before + [10, 17, 13, 1, 2, 18, 7, 22] + after) is none
}

test "a symbol's bars may be up to three quarters of a module wider or thinner than the others" {
  printed = symbology.modules_for(symbology.message_for(270_106)) + [10]
  var code = printed.map(width => Size(100 * Int(width)))
  (first, extra) = (runs_per_symbol * each(0..symbols_per_code), each(-76, -74, 74, 76))
  for run in 0..runs_per_symbol {
    code[first + run] += if run % 2 == 0 { extra } else { -extra }
  }

  expect read_code(code)?.lot == if extra.abs() < 75 { 270_106 } else { none }
}

// At 100 pixels a module.
fn good_edges() -> List<Edge> {
  printed = [u8(10)] + symbology.modules_for(symbology.message_for(270_106)) + [10]
  edges_around(printed.map(width => Size(100 * Int(width))))
}

fn is_read(edges: [Edge], tolerance: Tolerance = :usual) -> Bool {
  var checker = Checker.new()
  checker.read_alone(edges, tolerance) is not none
}

test "a code is refused if any one of its edges goes the wrong way" {
  var edges = good_edges()
  expect is_read(edges)

  edges[each(1..edges_per_code - 1)] ^= 1
  expect not is_read(edges)
}

test "at the strict tolerance, a span has to be within 0.3 of a module" {
  var edges = good_edges()
  pixels = each(-31, -29, 29, 31)
  edges[runs_per_symbol * each(0..symbols_per_code) + each(2..=4)] += 2 * pixels
  expect is_read(edges)
  expect is_read(edges, :strict) == (pixels.abs() < 30)
}

// Small whole numbers often put a span exactly halfway between two widths.
fn any_code(edit rng: random.Rng) -> List<Size> {
  pitch = rng.between(1, 12)
  printed = symbology.modules_for(symbology.message_for(rng.below(1_000_000))) + [5]
  var code = printed.map(width => Size(pitch * width))
  for _ in 0..rng.below(12) {
    at = rng.below(code.size)
    code[at] = max(code[at] + rng.between(-pitch, pitch) / rng.between(1, 4), 1)
  }

  if rng.chance(0.1) { code[rng.below(code.size)] = 1 << rng.below(40) }
  code
}

test "codes that are nearly right read as they do the plain way" (seed: u64) {
  var rng = random.new(seed)
  for count in 1..=lanes {
    runs = List.filled_by(count, _ => any_code(edit rng))
    for lane, reading in read_codes(runs) {
      expected = plain.read_code(runs[lane])
      expect reading?.lot == expected?.lot and reading?.spread == expected?.spread
    }
  }
}
