// Allows for where each edge is between its two pixels.
//
// At 4 pixels a module, rounding to whole pixels can hide a quarter of a module of spread on a flat
// label, and can put a span half a module out at the end of a curved one.
import ./edges { Edge }
import ./runs { halfway_level }
import ./starts { edges_per_code }
import ./symbology { modules_per_symbol, runs_per_symbol, symbols_per_code }

// The spread is measured on the symbols' bars, and not on the end bar.
const edges_measured = symbols_per_code * runs_per_symbol
const modules_measured = symbols_per_code * modules_per_symbol

// Brightnesses and halfway marks are rounded, which alone can put two levels this far off balance.
const rounding = 2

// How many hundredths of a pixel the ink reaches past an edge, from the levels on its two sides.
fn overhang(a: Int, b: Int) -> Int {
  claim -50 <= result <= 50

  (under, over) = (max(halfway_level - min(a, b), 0), max(max(a, b) - halfway_level, 0))
  imbalance = (under - over).abs() - rounding
  if imbalance <= 0 { return 0 }

  (under - over).sign() * (50 * imbalance / (under + over - rounding))
}

const overhangs: List<i8> = List.filled_by(1 << 16, pair => i8(overhang(pair & 255, pair >> 8)))

// A code's edges, and the levels of the pixels from offset `first` on.
pub data Fringes { edges: [Edge], is_backward: Bool, levels: [u8], first: Size }
  where edges.size == edges_per_code

inline fn Fringes.overhang_at(self, edge: Edge) -> Int {
  pair = @levels.le16((edge >> 1) - @first - 1) else panic("an edge is between two pixels")
  overhangs[Int(pair)]
}

// What to add to the spread that whole pixels show, in thousandths of a module.
pub inline fn Fringes.spread(self) -> Int {
  // From the left, a backward code has its end bar and a space before any bar that's measured.
  var total = 0
  for edge in @edges[1 + 2 * Int(@is_backward)..][..edges_measured] { total += @overhang_at(edge) }

  (from, to) = starts.symbols_between(@edges, @is_backward)
  10 * total * modules_measured / (edges_measured / 2 * (to - from))
}

// The edges in hundredths of a pixel. The margins' far ends may not be edges, so they don't move.
pub fn Fringes.finer_edges(self) -> [Edge; edges_per_code] {
  var finer = [Edge(0); edges_per_code]
  for j, edge in @edges {
    ink = if 0 < j < edges_per_code - 1 { @overhang_at(edge) } else { 0 }
    darkens = edge & 1
    finer[j] = 2 * (100 * (edge >> 1) + if darkens == 1 { -ink } else { ink }) + darkens
  }

  finer
}
