// Finds where a code may start in a row's runs, by testing many places side by side for a blank
// margin that's followed by the start pattern.
import masks
import ./symbology { min_margin, modules_per_symbol, runs_per_code, runs_per_symbol }

const lanes = 16
const start = symbology.spans_of(symbology.guard)

// A margin is measured against the symbol beside it, which the curve has narrowed too.
pub inline fn is_margin(light_run: Int, symbol_width: Int) -> Bool {
  light_run * modules_per_symbol >= min_margin * symbol_width
}

// This is looser than the decoder, which allows for the curve before it judges a span.
inline fn is_within_a_module(span: Int, modules: Int, symbol_width: Int) -> Bool {
  error = span * modules_per_symbol - modules * symbol_width
  (-symbol_width < error) & (error < symbol_width)
}

// Bit k is set if run k is wide enough for a margin, and the next four look like a start pattern.
inline fn margins_before_starts(runs: [Size]) -> u64 {
  require runs.size >= lanes + runs_per_symbol

  masks.bitmask_x16(k => {
    leading = runs[k + 1] + runs[k + 2]
    trailing = runs[k + 2] + runs[k + 3]
    width = leading + runs[k + 3] + runs[k + 4]
    is_margin(runs[k], width)
      & is_within_a_module(leading, start.leading, width)
      & is_within_a_module(trailing, start.trailing, width)
  })
}

// Returns the index of each bar that may be a code's first, with room after it for the whole code
// and its far margin. The runs at even indexes are the light ones.
pub simd fn find(runs: [Size]) -> List<Size> {
  light_lanes: u64 = 0x5555
  var first_bars = List<Size>(), at: Size = 0

  // A code has more runs than a block reads, so there's never a partial block to test.
  while at + runs_per_code < runs.size {
    var margins = margins_before_starts(runs[at..]) & light_lanes
    while margins != 0 {
      bar = at + masks.first_set_bit(margins) + 1
      if bar + runs_per_code < runs.size { first_bars.push(bar) }
      margins = masks.clear_first_set_bit(margins)
    }

    at += lanes
  }

  first_bars
}
