// Measures the ink that's lost or gained by ending runs at whole pixels.
//
// On a nearly flat label all the edges may round the same way, which at 4 pixels a module would
// hide a quarter of a module of spread. So the spread allows for where each edge is between its two
// pixels.
import ./edges { Edge }
import ./runs { halfway_level }
import ./starts { edges_per_code }
import ./symbology { modules_per_symbol, runs_per_symbol, symbols_per_code }

// The spread is measured on the symbols' bars, and not on the end bar.
const edges_measured = symbols_per_code * runs_per_symbol
const modules_measured = symbols_per_code * modules_per_symbol

// Brightnesses and halfway marks are rounded, which alone can put two levels this far off balance.
const rounding = 2

// How many hundredths of a pixel the ink reaches past an edge, from the levels on its two sides.
fn overhang(a: Int, b: Int) -> Int {
  claim -50 <= result <= 50

  (under, over) = (max(halfway_level - min(a, b), 0), max(max(a, b) - halfway_level, 0))
  imbalance = (under - over).abs() - rounding
  if imbalance <= 0 { return 0 }

  (under - over).sign() * (50 * imbalance / (under + over - rounding))
}

const overhangs: List<i8> = List.filled_by(1 << 16, pair => i8(overhang(pair & 255, pair >> 8)))

// Returns what to add to a code's spread, in thousandths of a module. `levels` are those of the
// pixels from offset `first` on.
pub inline fn spread_of(edges: [Edge], is_backward: Bool, levels: [u8], first: Size) -> Int {
  require edges.size == edges_per_code

  // From the left, a backward code has its end bar and a space before any bar that's measured.
  bars = edges[1 + 2 * Int(is_backward)..][..edges_measured]
  var total = 0
  for edge in bars {
    pair = levels.le16((edge >> 1) - first - 1) else panic("an edge is between two pixels")
    total += overhangs[Int(pair)]
  }

  (from, to) = starts.symbols_between(edges, is_backward)
  10 * total * modules_measured / (edges_measured / 2 * (to - from))
}
