// Allows for where each edge is between its two pixels.
//
// At 4 pixels a module, rounding to whole pixels can hide a quarter of a module of spread on a flat
// label, and can put a span half a module out at the end of a curved one.
import ./edges { Edge }
import ./starts { edges_per_code }
import ./symbology { modules_per_symbol, runs_per_symbol, symbols_per_code }

// The spread is measured on the symbols' bars, and not on the end bar.
const edges_measured = symbols_per_code * runs_per_symbol
const modules_measured = symbols_per_code * modules_per_symbol

// Brightnesses and halfway marks are rounded, which alone can put two levels this far off balance.
const rounding = 2

// In dim light real spread puts them no further off, so rounding isn't allowed for if that would
// change a code's spread by more than this many thousandths of a module.
const most_allowed = 15

// The edges of a smaller code change by a level or more at each pixel.
const smallest_terraced = 20 * modules_measured
const widest_terrace = 4

// How many hundredths of a pixel the ink reaches past an edge whose two pixels are `under` and
// `over` their halfway marks, if they may be `slack` off balance by chance.
fn overhang(under: Size, over: Size, slack: Size) -> Int {
  claim -50 <= result <= 50

  imbalance = (under - over).abs() - slack
  if imbalance <= 0 { return 0 }

  (under - over).sign() * (50 * imbalance / (under + over - slack))
}

// An overhang with the allowance for rounding, and without it.
type Overhang { allowing: i8, exact: i8 }

// By the light pixel's level, and then the dark one's in the high byte.
const overhangs: List<Overhang> = List.filled_by(1 << 16, pair => {
  (under, over) = (256 - (pair >> 8), pair & 255)
  Overhang {
    allowing: i8(overhang(under.ceil_div(2), over / 2, rounding)),
    exact: i8(overhang(under, over, 0)),
  }
})

// A code's edges, and the levels of the pixels from offset `first` on.
pub data Fringes { edges: [Edge], is_backward: Bool, levels: [u8], first: Size }
  where edges.size == edges_per_code

inline fn Fringes.overhang_at(self, edge: Edge, darkens: Bool) -> Overhang {
  at = (edge >> 1) - @first - 1
  pair = if darkens { @levels.le16(at) } else { @levels.be16(at) }
  overhangs[Int(pair else panic("an edge is between two pixels"))]
}

// A wide, dim edge may stay just at halfway for several pixels, which all count as light. The ink
// reaches to the middle of them. Returns how much further that is than the first, in hundredths.
fn Fringes.terrace_at(self, edge: Edge) -> Int {
  at = (edge >> 1) - @first
  width = if edge & 1 == 1 {
    @levels[..at].last_items(widest_terrace).reversed().find_where(level => level != 0)
  } else {
    @levels[at..].first_items(widest_terrace).find_where(level => level != 0)
  }

  50 * max((width else widest_terrace) - 1, 0)
}

// What to add to the spread that whole pixels show, in thousandths of a module.
pub inline fn Fringes.spread(self) -> Int {
  // From the left, a backward code has its end bar and a space before any bar that's measured.
  measured = @edges[1 + 2 * Int(@is_backward)..][..edges_measured]
  var allowing = 0, exact = 0
  for bar in 0..edges_measured / 2 {
    left = @overhang_at(measured[2 * bar], darkens: true)
    right = @overhang_at(measured[2 * bar + 1], darkens: false)
    allowing += Int(left.allowing) + right.allowing
    exact += Int(left.exact) + right.exact
  }

  (from, to) = starts.symbols_between(@edges, @is_backward)
  if to - from >= smallest_terraced { exact += measured.sum(edge => @terrace_at(edge)) }

  per_hundredth = 10 * modules_measured / (edges_measured / 2)
  is_allowed = per_hundredth * (allowing - exact).abs() <= most_allowed * (to - from)
  per_hundredth * (if is_allowed { allowing } else { exact }) / (to - from)
}

// The edges in hundredths of a pixel. The margins' far ends may not be edges, so they don't move.
pub fn Fringes.finer_edges(self) -> [Edge; edges_per_code] {
  var finer = [Edge(0); edges_per_code]
  for j, edge in @edges {
    darkens = edge & 1
    ink: Int = if 0 < j < edges_per_code - 1 {
      @overhang_at(edge, darkens == 1).allowing
    } else {
      0
    }

    finer[j] = 2 * (100 * (edge >> 1) + if darkens == 1 { -ink } else { ink }) + darkens
  }

  finer
}
