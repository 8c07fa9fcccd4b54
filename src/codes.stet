// Turns the edges of a code into its lot and its spread. Eight codes are read side by side.
import ./edges { Edge }
import ./starts { edges_per_code }
import ./symbology {
  Lot, Message, Pattern, message_size, runs_per_code, runs_per_symbol, symbols_per_code,
}

pub const lanes = 8

// How much wider than designed a code's bars are, in thousandths of a module.
pub type Spread = Int where -8000 <= it <= 8000

pub type Reading { message: ProofOnly<Message>, pub readonly lot: Lot, pub readonly spread: Spread }
  // There's no reading without the right check symbol.
  claim symbology.lot_of(@message) == @lot

pub inline fn Reading.of(message: Message, spread: Spread) -> Reading? {
  Reading { message: proof_only(message), lot: try symbology.lot_of(message), spread }
}

// A place that may hold a code. `at` is the index of the leftmost of its `edges_per_code` edges.
pub data Candidate { stretch: Size, at: Size, is_backward: Bool }

// These have an item for each code. A code is refused once its item in Faults isn't 0.
type Lengths = [F64; lanes]
type Faults = [u64; lanes]

// In pixels along the code: where each run starts, and then the two ends of the far margin.
type Positions = [Lengths; runs_per_code + 2]
type BySymbol = [Lengths; symbols_per_code]

const modules = F64(symbology.modules_per_symbol)

inline fn lengths(length: fn(Size) -> F64) -> Lengths {
  var row: Lengths = [0.0; lanes]
  for k in 0..lanes { row[k] = length(k) }
  row
}

inline fn refuse(edit faults: Faults, is_faulty: fn(Size) -> Bool) {
  for k in 0..lanes {
    faults[k] = if is_faulty(k) { 1 } else { faults[k] }
  }
}

// Puts each candidate's edges in its own lane. Spare lanes repeat the last one's.
inline fn side_by_side(edges: [Edge], candidates: [Candidate]) -> [[Edge; lanes]; edges_per_code] {
  var columns = [[Edge(0); lanes]; edges_per_code]
  for part in 0..edges_per_code / lanes {
    var rows = [[Edge(0); lanes]; lanes]
    for k in 0..lanes {
      own = edges[candidates[min(k, candidates.size - 1)].at..][..edges_per_code]
      for j in 0..lanes { rows[k][j] = own[part * lanes + j] }
    }

    for j in 0..lanes {
      for k in 0..lanes { columns[part * lanes + j][k] = rows[k][j] }
    }
  }

  columns
}

// Edges have to darken and brighten in turn. Otherwise damage has hidden one, or made one up.
inline fn positions_of(edges: [Edge], candidates: [Candidate], edit faults: Faults) -> Positions {
  columns = side_by_side(edges, candidates)
  var mirror = [0; lanes], positions: Positions = [[0.0; lanes]; runs_per_code + 2]
  for k in 0..lanes {
    mirror[k] = -Int(candidates[min(k, candidates.size - 1)].is_backward)
  }

  var out_of_turn = [0; lanes]
  for j in 0..runs_per_code + 2 {
    for k in 0..lanes {
      // Flipping an edge's bits negates its offset, and swaps darkening with brightening.
      edge = (columns[j + 1][k] & ~mirror[k]) | (~columns[edges_per_code - 2 - j][k] & mirror[k])
      if j <= runs_per_code {
        out_of_turn[k] |= if j % 2 == 0 { ~edge } else { edge }
      }

      positions[j][k] = F64(edge >> 1)
    }
  }

  refuse(edit faults, k => out_of_turn[k] & 1 == 1)
  positions
}

// On a bottle, each symbol is within a module of its neighbors' average width. Glare that hides the
// edge between two symbols breaks this. It changes them both, which the check symbol can miss.
inline fn check_curve(widths: BySymbol, edit faults: Faults) {
  for i in 1..symbols_per_code - 1 {
    expected = lengths(k => (widths[i - 1][k] + widths[i + 1][k]) / 2.0)
    refuse(edit faults, k => (widths[i][k] - expected[k]).abs() >= widths[i][k] / modules)
  }
}

// A symbol as it would look on a flat label: its spans, and its two bars' total width in modules.
type Shape { leading: Lengths, trailing: Lengths, ink: Lengths }

// Undoes the bottle's curve for one symbol. Its own width gives the scale there, and its neighbors'
// widths give the rate at which the scale changes across it.
inline fn flatten(positions: Positions, widths: BySymbol, index: Size) -> Shape {
  (previous, next) = (max(index - 1, 0), min(index + 1, symbols_per_code - 1))
  growth = lengths(k => (widths[next][k] - widths[previous][k]) / F64(next - previous))
  scale = lengths(k => 1.0 / widths[index][k])
  bend = lengths(k => growth[k] * scale[k] / 2.0)

  first = index * runs_per_symbol
  var edges = [[0.0; lanes]; 3]
  for j in 0..3 {
    share = lengths(k => (positions[first + j + 1][k] - positions[first][k]) * scale[k])
    edges[j] = lengths(k => (share[k] + bend[k] * share[k] * (1.0 - share[k])) * modules)
  }

  [first_end, second_start, second_end] = edges
  Shape {
    leading: second_start,
    trailing: lengths(k => second_end[k] - first_end[k]),
    ink: lengths(k => first_end[k] + second_end[k] - second_start[k]),
  }
}

// Every pattern's spans are 2 to 6 modules, and have an odd sum. So each has four bits of its own
// in a u64, and that's a table which vectors can read by shifting.
inline fn slot_of(leading: Int, trailing: Int) -> Int { 10 * leading + 2 * trailing - 24 }

fn slot_table(entry: fn(Size, Pattern) -> Int) -> u64 {
  var slots: u64 = 0
  for value, pattern in symbology.patterns {
    spans = symbology.spans_of(pattern)
    slots |= u64(entry(value, pattern)) << slot_of(spans.leading, spans.trailing)
  }

  slots
}

const is_symbol = slot_table((_, _) => 1)
const values = slot_table((value, _) => value)
const first_bars = slot_table((_, pattern) => pattern[0])
const second_bars = slot_table((_, pattern) => pattern[2])

// Whether a span rounds to something outside `least..=most`.
inline fn is_outside(span: F64, least: Int, most: Int) -> Bool {
  (span < F64(least) - 0.5) | (span >= F64(most) + 0.5)
}

// A span that this clamps has been refused already.
inline fn whole_modules(span: F64) -> Int { (span + 0.5).to_int_clamped(2, 6) }

// These two return how many modules more ink there is than was printed.
inline fn read_guard(shape: Shape, edit faults: Faults) -> Lengths {
  spans = symbology.spans_of(symbology.guard)
  refuse(edit faults, k => is_outside(shape.leading[k], spans.leading, spans.leading))
  refuse(edit faults, k => is_outside(shape.trailing[k], spans.trailing, spans.trailing))
  lengths(k => shape.ink[k] - F64(symbology.guard[0]) - F64(symbology.guard[2]))
}

inline fn read_symbol(shape: Shape, edit value: [u64; lanes], edit faults: Faults) -> Lengths {
  var slot = [0; lanes]
  for k in 0..lanes {
    slot[k] = slot_of(whole_modules(shape.leading[k]), whole_modules(shape.trailing[k]))
    value[k] = (values >> slot[k]) & 15
    faults[k] |= (~is_symbol >> slot[k]) & 1
  }

  refuse(edit faults, k => is_outside(shape.leading[k], 2, 6) | is_outside(shape.trailing[k], 2, 6))
  lengths(
    k => shape.ink[k] - F64((first_bars >> slot[k]) & 15) - F64((second_bars >> slot[k]) & 15)
  )
}

// Spread widens all bars alike. If a symbol's two bars are each three quarters of a module further
// out than those of the symbol before, damage has given it another symbol's spans.
inline fn check_inking(excess_ink: BySymbol, edit faults: Faults) {
  for i in 1..symbols_per_code {
    refuse(edit faults, k => (excess_ink[i][k] - excess_ink[i - 1][k]).abs() >= 1.5)
  }
}

inline fn spreads_of(excess_ink: BySymbol) -> Lengths {
  var total = excess_ink[0]
  for i in 1..symbols_per_code { total = lengths(k => total[k] + excess_ink[i][k]) }
  bars_measured = 2 * symbols_per_code
  lengths(k => (1000.0 * total[k] / F64(bars_measured)).round())
}

// What was measured in each lane, before its check symbol is tested.
pub type Measures { faults: Faults, symbols: [[u64; lanes]; message_size], spreads: Lengths }

pub simd fn measure(edges: [Edge], candidates: [Candidate]) -> Measures {
  require 1 <= candidates.size <= lanes

  var faults: Faults = [0; lanes], widths: BySymbol = [[0.0; lanes]; symbols_per_code]
  positions = positions_of(edges, candidates, edit faults)
  for i in 0..symbols_per_code {
    widths[i] =
      lengths(k => positions[(i + 1) * runs_per_symbol][k] - positions[i * runs_per_symbol][k])
  }

  check_curve(widths, edit faults)
  last = symbols_per_code - 1
  margin = lengths(k => positions[runs_per_code + 1][k] - positions[runs_per_code][k])
  refuse(edit faults, k => margin[k] * modules < F64(symbology.min_margin) * widths[last][k])

  var symbols = [[u64(0); lanes]; message_size]
  var excess_ink: BySymbol = [[0.0; lanes]; symbols_per_code]
  excess_ink[0] = read_guard(flatten(positions, widths, 0), edit faults)
  for i in 1..last {
    excess_ink[i] = read_symbol(flatten(positions, widths, i), edit symbols[i - 1], edit faults)
  }

  excess_ink[last] = read_guard(flatten(positions, widths, last), edit faults)
  check_inking(excess_ink, edit faults)
  Measures { faults, symbols, spreads: spreads_of(excess_ink) }
}

pub inline fn Measures.reading(self, lane: Size) -> Reading? {
  require lane < lanes

  if @faults[lane] != 0 { return none }

  var message: Message = [0; message_size]
  for i in 0..message_size { message[i] = Int(@symbols[i][lane]) }
  Reading.of(message, @spreads[lane].to_int() else panic("a length inside a symbol is finite"))
}
