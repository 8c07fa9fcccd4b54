// Turns the edges of a code into its lot and its spread. Eight codes are read side by side.
import masks
import ./edges { Edge }
import ./starts { edges_per_code }
import ./symbology {
  Lot, Message, Pattern, message_size, runs_per_code, runs_per_symbol, symbols_per_code,
}

pub const lanes = 8

// How much wider than designed a code's bars are, in thousandths of a module.
pub type Spread = Int where -8000 <= it <= 8000

pub type Reading { message: ProofOnly<Message>, pub readonly lot: Lot, pub readonly spread: Spread }
  // There's no reading without the right check symbol.
  claim symbology.lot_of(@message) == @lot

pub inline fn Reading.of(message: Message, spread: Spread) -> Reading? {
  Reading { message: proof_only(message), lot: try symbology.lot_of(message), spread }
}

pub inline fn Reading.widened(self, by: Int) -> Reading {
  claim result.lot == @lot

  Reading { ..self, spread: @spread + by }
}

// A valid code, and the offsets at which its symbols begin and end. Its end bar isn't measured, and
// may run on over another label.
pub data Code { reading: Reading, from: Size, to: Size }

pub fn Code.moved_by(self, pixels: Size) -> Code {
  Code { ..self, from: @from + pixels, to: @to + pixels }
}

// A place that may hold a code. `at` is the index of the leftmost of its `edges_per_code` edges.
pub data Candidate { stretch: Size, at: Size, is_backward: Bool }

// These have an item or a bit for each code. A code is refused once its bit in Faults is set.
type Lengths = [F64; lanes]
type Faults = u64

// In pixels: where each run starts, and then the two ends of the far margin. A backward code's go
// down, so its widths are negative.
type Positions = [Lengths; runs_per_code + 2]
type BySymbol = [Lengths; symbols_per_code]

// A message, with four bits for each symbol.
type Packed = u64

const last = symbols_per_code - 1
const modules = F64(symbology.modules_per_symbol)

inline fn lengths(length: fn(Size) -> F64) -> Lengths {
  var row: Lengths = [0.0; lanes]
  for k in 0..lanes { row[k] = length(k) }
  row
}

inline fn refuse(edit faults: Faults, is_faulty: fn(Size) -> Bool) {
  for k in 0..lanes {
    faults |= if is_faulty(k) { u64(1) << k } else { 0 }
  }
}

// Puts each candidate's edges in its own lane. Spare lanes repeat the last one's.
inline fn side_by_side(edges: [Edge], candidates: [Candidate]) -> [[Edge; lanes]; edges_per_code] {
  var columns = [[Edge(0); lanes]; edges_per_code]
  for part in 0..edges_per_code / lanes {
    var rows = [[Edge(0); lanes]; lanes]
    for k in 0..lanes {
      own = edges[candidates[min(k, candidates.size - 1)].at..][..edges_per_code]
      for j in 0..lanes { rows[k][j] = own[part * lanes + j] }
    }

    for j in 0..lanes {
      for k in 0..lanes { columns[part * lanes + j][k] = rows[k][j] }
    }
  }

  columns
}

// Edges have to darken and brighten in turn. Otherwise damage has hidden one, or made one up.
inline fn positions_of(edges: [Edge], candidates: [Candidate], edit faults: Faults) -> Positions {
  columns = side_by_side(edges, candidates)
  var backward: u64 = 0, positions: Positions = [[0.0; lanes]; runs_per_code + 2]
  for lane, candidate in candidates { backward |= u64(candidate.is_backward) << lane }

  var out_of_turn = [0; lanes]
  for j in 1..edges_per_code - 1 by 2 {
    for k in 0..lanes { out_of_turn[k] |= ~columns[j][k] | columns[j + 1][k] }
  }

  refuse(edit faults, k => out_of_turn[k] & 1 == 1)
  for j in 0..runs_per_code + 2 {
    for k in 0..lanes {
      edge = if (backward >> k) & 1 == 1 {
        columns[edges_per_code - 2 - j][k]
      } else {
        columns[j + 1][k]
      }

      positions[j][k] = F64(edge >> 1)
    }
  }

  positions
}

// On a bottle, each symbol is within a module of its neighbors' average width. Glare that hides the
// edge between two symbols breaks this. It changes them both, which the check symbol can miss.
inline fn check_curve(widths: BySymbol, edit faults: Faults) {
  for i in 1..symbols_per_code - 1 {
    expected = lengths(k => (widths[i - 1][k] + widths[i + 1][k]) / 2.0)
    refuse(edit faults, k => (widths[i][k] - expected[k]).abs() * modules >= widths[i][k].abs())
  }
}

// Symbols as they would look on a flat label: their spans, and their two bars' total width.
type Shapes { leading: BySymbol, trailing: BySymbol, ink: BySymbol }

// Doing each step for all the symbols before the next keeps the processor from waiting on one.
inline fn by_symbol(length: fn(Size, Size) -> F64) -> BySymbol {
  var rows: BySymbol = [[0.0; lanes]; symbols_per_code]
  for i in 0..symbols_per_code { rows[i] = lengths(k => length(i, k)) }
  rows
}

// Undoes the bottle's curve. A symbol's own width gives the scale there, and its neighbors' widths
// give the rate at which the scale changes across it.
inline fn flatten(positions: Positions, widths: BySymbol) -> Shapes {
  scale = by_symbol((i, k) => 1.0 / widths[i][k])
  bend = by_symbol((i, k) => {
    (previous, next) = (max(i - 1, 0), min(i + 1, symbols_per_code - 1))
    growth = widths[next][k] - widths[previous][k]
    growth / F64(2 * (next - previous)) * scale[i][k]
  })

  first_end = flat_edges(positions, scale, bend, 1)
  second_start = flat_edges(positions, scale, bend, 2)
  second_end = flat_edges(positions, scale, bend, 3)
  Shapes {
    leading: second_start,
    trailing: by_symbol((i, k) => second_end[i][k] - first_end[i][k]),
    ink: by_symbol((i, k) => first_end[i][k] + second_end[i][k] - second_start[i][k]),
  }
}

// How many modules into each symbol its first few runs reach.
inline fn flat_edges(
  positions: Positions,
  scale: BySymbol,
  bend: BySymbol,
  runs: Size,
) -> BySymbol {
  share = by_symbol((i, k) => {
    first = i * runs_per_symbol
    (positions[first + runs][k] - positions[first][k]) * scale[i][k]
  })

  shift = by_symbol((i, k) => bend[i][k] * share[i][k] * (1.0 - share[i][k]))
  by_symbol((i, k) => (share[i][k] + shift[i][k]) * modules)
}

// Every pattern's spans are 2 to 6 modules, and have an odd sum. So each has four bits of its own
// in a u64, and that's a table which vectors can read by shifting.
inline fn slot_of(leading: F64, trailing: F64) -> F64 { 10.0 * leading + 2.0 * trailing - 24.0 }

fn slot_table(entry: fn(Size, Pattern) -> Int) -> u64 {
  var slots: u64 = 0
  for value, pattern in symbology.patterns {
    spans = symbology.spans_of(pattern)
    slots |= u64(entry(value, pattern))
      << slot_of(F64(spans.leading), F64(spans.trailing)).to_int_clamped()
  }

  slots
}

const is_symbol = slot_table((_, _) => 1)
const values = slot_table((value, _) => value)
const first_bars = slot_table((_, pattern) => pattern[0])
const second_bars = slot_table((_, pattern) => pattern[2])

// Whether a span rounds to something outside `least..=most`.
inline fn is_outside(span: F64, least: Int, most: Int) -> Bool {
  (span < F64(least) - 0.5) | (span >= F64(most) + 0.5)
}

inline fn check_spans(shapes: Shapes, edit faults: Faults) {
  guard = symbology.spans_of(symbology.guard)
  for i in 0..=last by last {
    refuse(edit faults, k => is_outside(shapes.leading[i][k], guard.leading, guard.leading))
    refuse(edit faults, k => is_outside(shapes.trailing[i][k], guard.trailing, guard.trailing))
  }

  for i in 1..last {
    refuse(
      edit faults,
      k => is_outside(shapes.leading[i][k], 2, 6) | is_outside(shapes.trailing[i][k], 2, 6),
    )
  }
}

inline fn is_far_from_whole(span: F64) -> Bool { (span - (span + 0.5).floor()).abs() > 0.3 }

inline fn check_closeness(shapes: Shapes, edit faults: Faults) {
  for i in 0..symbols_per_code {
    refuse(edit faults, k => is_far_from_whole(shapes.leading[i][k]))
    refuse(edit faults, k => is_far_from_whole(shapes.trailing[i][k]))
  }
}

// Returns how many modules more ink each symbol has than was printed.
inline fn read_symbols(
  shapes: Shapes,
  edit messages: [Packed; lanes],
  edit faults: Faults,
) -> BySymbol {
  check_spans(shapes, edit faults)
  leading = by_symbol((i, k) => (shapes.leading[i][k] + 0.5).floor())
  trailing = by_symbol((i, k) => (shapes.trailing[i][k] + 0.5).floor())

  // Adding 2^52 puts a whole number in a float's low bits. One over 63 has been refused.
  places = by_symbol((i, k) => slot_of(leading[i][k], trailing[i][k]) + F64(1 << 52))
  var slots = [[masks.Lane64(0); lanes]; symbols_per_code], are_symbols = [u64(1); lanes]
  for i in 1..last {
    for k in 0..lanes { slots[i][k] = Int(places[i][k].bits() & 63) }
  }

  for i in 1..last {
    for k in 0..lanes {
      messages[k] = (messages[k] <<% 4) | ((values >> slots[i][k]) & 15)
      are_symbols[k] &= is_symbol >> slots[i][k]
    }
  }

  refuse(edit faults, k => are_symbols[k] == 0)
  by_symbol((i, k) => {
    if i == 0 or i == last {
      shapes.ink[i][k] - F64(symbology.guard[0]) - F64(symbology.guard[2])
    } else {
      slot = slots[i][k]
      shapes.ink[i][k] - F64((first_bars >> slot) & 15) - F64((second_bars >> slot) & 15)
    }
  })
}

// Spread widens all bars alike. If a symbol's two bars are each three quarters of a module further
// out than those of the symbol before, damage has given it another symbol's spans.
inline fn check_inking(excess_ink: BySymbol, edit faults: Faults) {
  for i in 1..symbols_per_code {
    refuse(edit faults, k => (excess_ink[i][k] - excess_ink[i - 1][k]).abs() >= 1.5)
  }
}

inline fn spreads_of(excess_ink: BySymbol) -> Lengths {
  var total = excess_ink[0]
  for i in 1..symbols_per_code { total = lengths(k => total[k] + excess_ink[i][k]) }
  bars_measured = 2 * symbols_per_code
  lengths(k => (1000.0 * total[k] / F64(bars_measured)).round())
}

// What was measured in each lane, before its check symbol is tested.
pub type Measures { faults: Faults, messages: [Packed; lanes], spreads: Lengths }

// How far a span may be from a whole number of modules. The strict tolerance is for a code that
// could otherwise pass by chance, as on a second try or in strong noise.
pub type Tolerance =
  | usual   // half a module
  | strict  // 0.3 of a module

// Edges may be in pixels or in any finer unit, since only their distances' ratios matter.
pub simd fn measure(
  edges: [Edge],
  candidates: [Candidate],
  tolerance: Tolerance = :usual,
) -> Measures {
  require 1 <= candidates.size <= lanes

  var faults: Faults = 0, messages = [u64(0); lanes]
  positions = positions_of(edges, candidates, edit faults)
  widths =
    by_symbol((i, k) => positions[(i + 1) * runs_per_symbol][k] - positions[i * runs_per_symbol][k])
  check_curve(widths, edit faults)
  margin = lengths(k => positions[runs_per_code + 1][k] - positions[runs_per_code][k])
  refuse(
    edit faults,
    k => margin[k].abs() * modules < F64(symbology.min_margin) * widths[last][k].abs(),
  )

  shapes = flatten(positions, widths)
  if tolerance is :strict { check_closeness(shapes, edit faults) }
  excess_ink = read_symbols(shapes, edit messages, edit faults)
  check_inking(excess_ink, edit faults)
  Measures { faults, messages, spreads: spreads_of(excess_ink) }
}

// Remembers the latest message, since rows nearly always repeat it.
pub type Checker { packed: Packed = u64.max_value(), reading: Reading? = none }
  claim @reading?.lot == lot_in(@packed)

spec fn symbol_in(packed: Packed, at: Int) -> Int {
  if 0 <= at < message_size { (packed >> (4 * (message_size - 1 - at))) & 15 } else { 0 }
}

spec fn lot_in(packed: Packed) -> Lot? {
  opaque

  var message: Message = [0; message_size]
  for i in 0..message_size {
    if symbol_in(packed, i) > 10 { return none }
    message[i] = symbol_in(packed, i)
  }

  symbology.lot_of(message)
}

pub fn Checker.new() -> Checker { Checker {} }

fn Checker.learn(edit self, packed: Packed) {
  claim @packed == packed

  var message: Message = [0; message_size]
  for i in 0..message_size {
    message[i] = Int((packed >> (4 * (message_size - 1 - i))) & 15)
  }

  (@packed, @reading) = (packed, Reading.of(message, 0))
}

pub inline fn Checker.reading_in(edit self, measures: Measures, lane: Size) -> Reading? {
  require lane < lanes

  // A row's lot comes from its own symbols and check symbol, whatever the rows before it showed.
  claim result?.lot
    == if has_bit(measures.faults, lane) { none } else { lot_in(measures.messages[lane]) }

  if (measures.faults >> lane) & 1 == 1 { return none }
  if measures.messages[lane] != @packed { @learn(measures.messages[lane]) }

  spread = measures.spreads[lane].to_int() else panic("a length inside a symbol is finite")
  Reading { ..try @reading, spread }
}

// Reads one code by itself, from its `edges_per_code` edges.
pub inline fn Checker.read_alone(
  edit self,
  edges: [Edge],
  tolerance: Tolerance,
  is_backward: Bool = false,
) -> Reading? {
  @reading_in(measure(edges, [Candidate { stretch: 0, at: 0, is_backward }], tolerance), lane: 0)
}
