// Finds where a code may start in a row's edges, by testing several places side by side for a blank
// margin that's followed by the start pattern.
import masks
import ./runs { Edge }
import ./symbology { min_margin, modules_per_symbol, runs_per_code }

const lanes = 4
const start = symbology.spans_of(symbology.guard)

// A code's own edges, and the far end of each margin.
pub const edges_per_code = runs_per_code + 3

// A margin is measured against the symbol beside it, which the curve has narrowed too.
inline fn is_margin(light_run: Int, symbol_width: Int) -> Bool {
  light_run * modules_per_symbol >= min_margin * symbol_width
}

// This is looser than the decoder, which allows for the curve before it judges a span.
inline fn is_within_a_module(span: Int, modules: Int, symbol_width: Int) -> Bool {
  error = span * modules_per_symbol - modules * symbol_width
  (-symbol_width < error) & (error < symbol_width)
}

// Bit k is set if edge k begins a margin, and the next four runs look like a start pattern.
// `direction` is -1 if the edges are counted from right to left, and otherwise 1.
inline fn margins_before_starts(direction: Int, edge: fn(Size) -> Edge) -> u64 {
  var margins: u64 = 0
  for k in 0..lanes {
    bar = edge(k + 1) >> 1
    margin = direction * (bar - (edge(k) >> 1))
    leading = direction * ((edge(k + 3) >> 1) - bar)
    trailing = direction * ((edge(k + 4) >> 1) - (edge(k + 2) >> 1))
    width = direction * ((edge(k + 5) >> 1) - bar)
    is_start = (edge(k + 1) & 1 == Int(direction > 0))
      & is_margin(margin, width)
      & is_within_a_module(leading, start.leading, width)
      & is_within_a_module(trailing, start.trailing, width)
    margins |= if is_start { u64(1) << k } else { 0 }
  }

  margins
}

// Visits the bits that are set among the first `places`, which `test` gives a few at a time.
inline fn each_place(places: Int, test: fn(Size) -> u64, visit: fn(Size)) {
  for at in 0..places by lanes {
    var margins = test(at) & ~(u64.max_value() <<% min(places - at, lanes))
    while margins != 0 {
      visit(at + masks.first_set_bit(margins))
      margins = masks.clear_first_set_bit(margins)
    }
  }
}

// Finds each place that may hold a code, with room for all of it and its margins. `visit` gets the
// index of the leftmost of its `edges_per_code` edges, and whether it reads from right to left.
pub inline fn each_start(edges: [Edge], visit: fn(Size, Bool)) {
  last = edges.size - edges_per_code
  each_place(
    last + 1,
    at => {
      near = edges[at..at + lanes + 5]
      margins_before_starts(1, k => near[k])
    },
    place => visit(place, false),
  )

  each_place(
    last + 1,
    at => {
      near = edges[edges.size - at - lanes - 5..][..lanes + 5]
      margins_before_starts(-1, k => near[lanes + 4 - k])
    },
    place => visit(last - place, true),
  )
}
