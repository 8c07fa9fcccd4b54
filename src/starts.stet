// Finds where a code may start in a row's edges, by testing several places side by side for a blank
// margin that's followed by the start pattern.
import masks
import ./edges { Edge }
import ./symbology { min_margin, modules_per_symbol, runs_per_code }

const lanes = 8
const start = symbology.spans_of(symbology.guard)

// A code's own edges, and the far end of each margin.
pub const edges_per_code = runs_per_code + 3

// The offsets at which a code's symbols begin and end, from the left.
pub inline fn symbols_between(edges: [Edge], is_backward: Bool) -> (Size, Size) {
  require edges.size == edges_per_code

  first = 1 + Int(is_backward)
  (edges[first] >> 1, edges[first + runs_per_code - 1] >> 1)
}

// A margin is measured against the symbol beside it, which the curve has narrowed too.
inline fn is_margin(light_run: Int, symbol_width: Int) -> Bool {
  light_run * modules_per_symbol >= min_margin * symbol_width
}

// This is looser than the decoder, which allows for the curve before it judges a span.
inline fn is_within_a_module(span: Int, modules: Int, symbol_width: Int) -> Bool {
  scaled = span * modules_per_symbol
  ((modules - 1) * symbol_width < scaled) & (scaled < (modules + 1) * symbol_width)
}

// Whether four runs look like a start pattern after a margin. Edges count half pixels, but only the
// lengths' ratios matter here.
inline fn is_start(margin: Int, leading: Int, trailing: Int, width: Int) -> Bool {
  is_margin(margin, width)
    & is_within_a_module(leading, start.leading, width)
    & is_within_a_module(trailing, start.trailing, width)
}

// These two set bit k if the six edges from k are those of a margin and a start pattern. They take
// it that the edges darken and brighten in turn, since a code is refused if they don't.
inline fn forward_starts(edges: [Edge]) -> u64 {
  require edges.size == lanes + 5

  var found: u64 = 0
  for k in 0..lanes {
    bar = edges[k + 1]
    is_found = (bar & 1 == 1) & is_start(
      bar - (edges[k] | 1),
      edges[k + 3] - bar,
      edges[k + 4] - edges[k + 2],
      edges[k + 5] - bar,
    )
    found |= if is_found { u64(1) << k } else { 0 }
  }

  found
}

inline fn backward_starts(edges: [Edge]) -> u64 {
  require edges.size == lanes + 5

  var found: u64 = 0
  for k in 0..lanes {
    bar = edges[k + 4]
    is_found = (bar & 1 == 0) & is_start(
      (edges[k + 5] & ~1) - bar,
      bar - edges[k + 2],
      edges[k + 3] - edges[k + 1],
      bar - edges[k],
    )
    found |= if is_found { u64(1) << k } else { 0 }
  }

  found
}

// Finds each place that may hold a code, with room for all of it and its margins. `visit` gets the
// index of the leftmost of its `edges_per_code` edges, and whether it reads from right to left.
// Places come in no set order.
pub inline fn each_start(edges: [Edge], visit: fn(Size, Bool)) {
  last = edges.size - edges_per_code
  for at in 0..=last by lanes {
    // Backward codes are sought from the other end, so their spare lanes are the low ones.
    spare = max(at + lanes - 1 - last, 0)
    forward = forward_starts(edges[at..][..lanes + 5]) & (0xff >> spare)
    backward = backward_starts(edges[edges.size - at - lanes - 5..][..lanes + 5]) & (0xff << spare)
    var found = forward | (backward << lanes)
    while found != 0 {
      bit = masks.first_set_bit(found)
      is_backward = bit >= lanes
      visit(bit + at + Int(is_backward) * (last - 2 * at - 2 * lanes + 1), is_backward)
      found = masks.clear_first_set_bit(found)
    }
  }
}
