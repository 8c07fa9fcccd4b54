// The plain way to read a row: a pixel, a run and a symbol at a time. The tests compare the vector
// code with this, so it must share none of that code. The search through stains is already plain.
import ./codes { Reading }
import ./runs { Look }
import ./stains
import ./symbology { Message, Pattern, Spans, runs_per_code, runs_per_symbol, symbols_per_code }

// The darkest and brightest pixels within `reach` of x.
fn extremes(row: [u8], x: Int, reach: Int) -> (Int, Int) {
  var low = 255, high = 0
  for near in row[max(x - reach, 0)..min(x + reach + 1, row.size)] {
    if near < low { low = near }
    if near > high { high = near }
  }

  (low, high)
}

// Whether a pixel is under its window's halfway mark, or none if no edge can be beside it.
fn is_below(row: [u8], x: Int, look: Look, faint: Int) -> Bool? {
  (low, high) = extremes(row, x, if look is :blurred { 62 } else { 12 })
  (near_low, near_high) = extremes(row, x, if look is :blurred { 12 } else { 2 })
  slope = near_high - near_low
  change = (Int(row[max(x - 2, 0)]) - row[min(x + 2, row.size - 1)]).abs()
  passes = match look {
    :bold => high - low > faint and 2 * low < high
    :sharp => slope > 16 and 5 * near_low <= 4 * near_high
    :dim => slope > 3 and 5 * near_low <= 4 * near_high
    :soft => high - low > faint and 5 * low <= 4 * high
    :blurred => high - low > faint and 5 * low <= 4 * high and 2 * change <= slope
  }

  if passes and 5 * slope >= high - low { 2 * Int(row[x]) < low + high } else { none }
}

// The plain scan, a pixel at a time. It returns the runs' widths: light, dark, light and so on. The
// first and last runs are light, and have no width if the row is dark at that end. An edge with no
// partner, like a label's against a brighter backdrop, is a dark run of no width.
pub fn widths_in(row: [u8], look: Look) -> List<Size> {
  (darkest, brightest) = extremes(row, 0, row.size)
  sides = List.filled_by(row.size, x => is_below(row, x, look, (brightest - darkest) / 4))
  var edges = List<(Int, Bool)>()
  for x in 1..row.size {
    if sides[x - 1] is some(before) and sides[x] is some(after) and before != after {
      edges.push((x, after))
    }
  }

  // Where each dark run starts and ends.
  var marks: List<Int> = [0]
  for i, (x, darkens) in edges {
    if darkens {
      (next, darkens_again) = edges.get(i + 1) else (row.size, false)
      marks.extend([x, if darkens_again { x } else { next }])
    } else if i == 0 {
      marks.extend([0, x])
    } else if not edges[i - 1].1 {
      marks.extend([x, x])
    }
  }

  marks.push(row.size)
  List.filled_by(marks.size - 1, i => Size(marks[i + 1] - marks[i]))
}

// The index of each bar that follows a margin, begins a start pattern and has room for a code.
pub fn first_bars(runs: [Size]) -> List<Size> {
  var found = List<Size>()
  for bar in 1..runs.size - 37 by 2 {
    pitch = F64(runs[bar..bar + 4].sum()) / 8.0
    if F64(runs[bar - 1]) < 5.0 * pitch { continue }
    if (F64(runs[bar] + runs[bar + 1]) - 4.0 * pitch).abs() >= pitch { continue }
    if (F64(runs[bar + 1] + runs[bar + 2]) - 3.0 * pitch).abs() >= pitch { continue }
    found.push(bar)
  }

  found
}

// A symbol as it would look on a flat label: its spans, and its two bars' total width in modules.
// `error` is the most that a span was rounded by.
type Shape { spans: Spans, ink: F64, error: F64 }

fn Shape.excess_ink(self, printed: Pattern) -> F64 { @ink - F64(printed[0]) - F64(printed[2]) }

// Each symbol's width in pixels.
type SymbolWidths = [F64; symbols_per_code]

fn symbol_widths(code: [Size]) -> SymbolWidths {
  var widths: SymbolWidths = [0.0; symbols_per_code]
  for i in 0..symbols_per_code {
    widths[i] = F64(code[i * runs_per_symbol..][..runs_per_symbol].sum())
  }

  widths
}

// On a bottle, each symbol is within a module of its neighbors' average width. Glare that hides the
// edge between two symbols breaks this. It changes them both, which the check symbol can miss.
fn follows_a_curve(widths: SymbolWidths) -> Bool {
  for i in 1..symbols_per_code - 1 {
    expected = (widths[i - 1] + widths[i + 1]) / 2.0
    if (widths[i] - expected).abs() >= widths[i] / F64(symbology.modules_per_symbol) {
      return false
    }
  }

  true
}

// Undoes the bottle's curve for one symbol. Its own width gives the scale there, and its neighbors'
// widths give the rate at which the scale changes across it.
fn flatten(code: [Size], widths: SymbolWidths, index: Size) -> Shape {
  (previous, next) = (max(index - 1, 0), min(index + 1, symbols_per_code - 1))
  growth = (widths[next] - widths[previous]) / F64(next - previous)
  scale = 1.0 / widths[index]
  bend = growth * scale / 2.0

  var edges = [0.0; 3], pixels = 0.0
  for k in 0..3 {
    pixels += F64(code[index * runs_per_symbol + k])
    share = pixels * scale
    edges[k] = (share + bend * share * (1.0 - share)) * F64(symbology.modules_per_symbol)
  }

  [first_end, second_start, second_end] = edges
  Shape {
    spans: Spans { leading: nearest(second_start), trailing: nearest(second_end - first_end) },
    ink: first_end + second_end - second_start,
    error: max(rounding_of(second_start), rounding_of(second_end - first_end)),
  }
}

fn rounding_of(length: F64) -> F64 { (length - length.round()).abs() }

fn nearest(length: F64) -> Int {
  length.round().to_int() else panic("a length inside a symbol is finite")
}

// Spread widens all bars alike. If a symbol's two bars are each three quarters of a module further
// out than those of the symbol before, damage has given it another symbol's spans.
fn is_evenly_inked(excess_ink: [F64; symbols_per_code]) -> Bool {
  for i in 1..symbols_per_code {
    if (excess_ink[i] - excess_ink[i - 1]).abs() >= 1.5 { return false }
  }

  true
}

// `code` is a code's runs from its first bar, and then the light run after its end bar. A span
// may be `slack` modules from a whole number.
pub fn read_code(code: [Size], slack: F64 = 0.5) -> Reading? {
  require code.size == runs_per_code + 1

  // A bar of no width is an edge with no partner, so damage has hidden one edge or made one up.
  if code.count(width => width == 0) > 0 { return none }

  widths = symbol_widths(code)
  if not follows_a_curve(widths) { return none }

  last = symbols_per_code - 1
  if 8 * code[runs_per_code] < 5 * nearest(widths[last]) { return none }

  var message: Message = [0; symbology.message_size], excess_ink = [0.0; symbols_per_code]
  for index in 0..symbols_per_code {
    shape = flatten(code, widths, index)
    if shape.error > slack { return none }

    if index == 0 or index == last {
      if shape.spans != symbology.spans_of(symbology.guard) { return none }
      excess_ink[index] = shape.excess_ink(symbology.guard)
    } else {
      value = try symbology.value_of(shape.spans)
      message[index - 1] = value
      excess_ink[index] = shape.excess_ink(symbology.patterns[value])
    }
  }

  if not is_evenly_inked(excess_ink) { return none }

  bars_measured = 2 * symbols_per_code
  Reading.of(message, nearest(1000.0 * excess_ink.sum() / F64(bars_measured)))
}

// A valid code, and the pixels of its symbols.
type Found { reading: Reading, from: Size, to: Size }

// In half levels.
fn over_halfway(row: [u8], x: Int, look: Look) -> Int {
  (low, high) = extremes(row, x, if look is :blurred { 62 } else { 12 })
  2 * Int(row[x]) - low - high
}

// An edge's overhang, with no allowance for rounding.
fn exact_overhang(row: [u8], x: Int, look: Look) -> Int {
  (before, after) = (over_halfway(row, x - 1, look), over_halfway(row, x, look))
  -50 * (before + after) / (before - after).abs()
}

// Half a pixel for each light one after the first that's just at halfway, up to the fourth.
fn terrace(row: [u8], x: Int, look: Look, darkens: Bool) -> Int {
  var count = 0
  while count < 4
      and over_halfway(row, if darkens { x - 1 - count } else { x + count }, look) == 0 {
    count += 1
  }

  50 * max(count - 1, 0)
}

// How many hundredths of a pixel the ink reaches past the edge before pixel x.
fn overhang(row: [u8], x: Int, look: Look) -> Int {
  (before, after) =
    (over_halfway(row, x - 1, look).floor_div(2), over_halfway(row, x, look).floor_div(2))
  lean = before + after - (before + after).clamp(-2, 2)
  if lean == 0 { 0 } else { -50 * lean / ((before - after).abs() - 2) }
}

// Reads a code whose runs start at pixel `from`, allowing for where its edges are between pixels.
fn read_between_pixels(row: [u8], look: Look, from: Size, code: [Size]) -> Reading? {
  if code.has(0) { return none }

  ink = List.filled_by(code.size, edge => overhang(row, from + code[..edge].sum(), look))
  width = code[..runs_per_code - 1].sum()
  if read_code(code) is some(reading) {
    var exact = 0
    for edge in 0..36 {
      x = from + code[..edge].sum()
      exact += exact_overhang(row, x, look)
      if width >= 20 * 72 { exact += terrace(row, x, look, darkens: edge % 2 == 0) }
    }

    // There are 18 bars in 72 modules. Rounding may account for a point and a half at most.
    allowing = ink[..36].sum()
    total = if 40 * (allowing - exact).abs() <= 15 * width { allowing } else { exact }
    return reading.widened(40 * total / width)
  }

  if not (192 <= width <= 320) { return none }

  finer = List.filled_by(code.size, run => {
    extra = ink[run..].first_items(2).sum()
    Size(100 * code[run] + if run % 2 == 0 { extra } else { -extra })
  })

  read_code(finer, slack: 0.3)
}

fn read_forward(row: [u8], look: Look, widths: [Size], edit codes: List<Found>) {
  var counted: Size = 0, from: Size = 0
  for bar in first_bars(widths) {
    from += widths[counted..bar].sum()
    counted = bar
    reading = read_between_pixels(row, look, from, widths[bar..=bar + runs_per_code]) else continue
    codes.push(Found { reading, from, to: from + widths[bar..bar + runs_per_code - 1].sum() })
  }
}

fn codes_in(pixels: [u8], look: Look) -> List<Found> {
  var widths = widths_in(pixels, look), codes = List<Found>()
  read_forward(pixels, look, widths, edit codes)
  forward = codes.size
  widths.reverse()
  read_forward(pixels.reversed(), look, widths, edit codes)
  for edit code in codes[forward..] {
    (code.from, code.to) = (pixels.size - code.to, pixels.size - code.from)
  }

  codes
}

// The pixels that a code takes at 4 to a module, when it wraps as far as it may.
const smallest_code = 256

// A label is only too dim for the other looks if all of it is darker than mid gray.
fn has_dim_stretch(pixels: [u8]) -> Bool {
  size = smallest_code / 2
  pixels.chunks(size).any(part => part.size == size and part.all(pixel => pixel < 128))
}

// This saves time on rows that can't hold the kind of label that a look is for.
fn is_worth_trying(look: Look, pixels: [u8]) -> Bool {
  match look {
    :bold | :sharp | :soft => pixels.size >= runs_per_code
    :dim => has_dim_stretch(pixels)
    :blurred => pixels.size >= 4 * smallest_code  // Smaller bars don't survive that much blur.
  }
}

// Some of a row from `start` on, in which each pixel stands for `scale` of those that were scanned.
type Part { pixels: [u8], scanned: [u8], start: Size, scale: Size }

fn Part.between(self, from: Size, to: Size) -> Part {
  Part {
    pixels: @pixels[from..to],
    scanned: @scanned[from * @scale..to * @scale],
    start: @start + from * @scale,
    scale: @scale,
  }
}

fn Part.in_row(self, code: Found) -> Found {
  Found { ..code, from: @start + code.from * @scale, to: @start + code.to * @scale }
}

// Whether no two neighbors, as they were scanned, differ by more than half of the contrast.
fn Part.is_soft(self) -> Bool {
  (low, high) = extremes(@scanned, 0, @scanned.size)
  for x in 1..@scanned.size {
    (a, b) = (@scanned[x - 1], @scanned[x])
    if max(a, b) - min(a, b) > (high - low) / 2 { return false }
  }

  true
}

// Tries each look until one finds a code. The later looks then get the gaps beside its codes, since
// a second label may be in other ink. If none finds one, they all try again at half the size.
// What that leaves is searched through stains, and then for dim labels.
fn read_part(part: Part, looks: [Look], edit found: List<Found>) {
  pixels = part.pixels
  for index, look in looks {
    if not is_worth_trying(look, pixels) { continue }

    var codes = codes_in(pixels, look), at: Size = 0
    if part.scale > 1 {
      codes.retain(code => code.to - code.from >= smallest_code)
      codes.retain(code => part.between(code.from, code.to).is_soft())
    }

    if codes.is_empty() { continue }

    for code in codes { found.push(part.in_row(code)) }
    codes.sort_by(code => code.from)
    for code in codes {
      if code.from > at {
        read_gap(part.between(at, code.from), looks[index + 1..], edit found)
      }

      at = code.to
    }

    return read_gap(part.between(at, pixels.size), looks[index + 1..], edit found)
  }

  var when_halved = List<Found>()
  if pixels.size >= 4 * smallest_code {
    halved = List.filled_by(pixels.size / 2, x => u8((pixels[2 * x..][..2].sum() + x % 2) / 2))
    read_part(Part { ..part, pixels: halved, scale: 2 * part.scale }, Look.all, edit when_halved)
  }

  found.extend(when_halved)
  if part.scale > 1 { return }

  stained = part.gaps_beside(when_halved).flat_map(gap => codes_under_stains(gap))
  found.extend(stained)
  for gap in part.gaps_beside(when_halved + stained) { read_dim_parts(gap, edit found) }
}

// Reads each run of pixels that are under half as bright as the brightest, by itself.
fn read_dim_parts(part: Part, edit found: List<Found>) {
  (_, brightest) = extremes(part.pixels, 0, part.pixels.size)
  var from: Size = 0
  for x in 0..=part.pixels.size {
    if x < part.pixels.size and 2 * Int(part.pixels[x]) < brightest { continue }

    if is_worth_slow_search(part.pixels[from..x]) {
      read_part(part.between(from, x), Look.all, edit found)
    }

    from = x + 1
  }
}

fn Part.gaps_beside(self, codes: [Found]) -> List<Part> {
  var ends: List<Size> = [0]
  for code in codes.sorted_by(each => each.from) {
    ends.extend([code.from - @start, code.to - @start])
  }

  ends.push(@pixels.size)
  ends.chunks(2)
    .filter(gap => gap[1] - gap[0] >= smallest_code)
    .map(gap => @between(gap[0], gap[1]))
}

fn is_worth_slow_search(row: [u8]) -> Bool {
  var smooth = 0
  for at in 0..=row.size - 72 by 64 { smooth += Int(is_smooth(row, at)) }
  row.size >= smallest_code and smooth >= 3
}

fn codes_under_stains(part: Part) -> List<Found> {
  if not is_worth_slow_search(part.pixels) { return [] }

  codes = stains.codes_in(part.pixels, 255, (edges, tolerance) => {
    widths = List.filled_by(runs_per_code + 1, run => edges[run + 2] / 2 - edges[run + 1] / 2)
    read_code(widths.map(width => Size(width)), slack: if tolerance is :strict { 0.3 } else { 0.5 })
  })

  codes.map(code => part.in_row(Found { reading: code.reading, from: code.from, to: code.to }))
}

// Whether 64 pixels change much more over 8 pixels than over one, which noise doesn't.
fn is_smooth(row: [u8], at: Size) -> Bool {
  var near = 0, far = 0
  for x in at..at + 64 {
    near += (Int(row[x]) - row[x + 1]).abs()
    far += (Int(row[x]) - row[x + 8]).abs()
  }

  2 * far > 3 * near
}

fn is_worth_more_looks(gap: [u8]) -> Bool {
  var busy = 0
  for at in 0..gap.size by 64 {
    (low, high) = extremes(gap, at + 32, reach: 32)
    if high - low > if is_smooth(gap, min(at, gap.size - 72)) { 3 } else { 16 } { busy += 1 }
  }

  busy >= 4
}

// Most gaps are just a margin and some glass, which aren't worth more looks.
fn read_gap(gap: Part, looks: [Look], edit found: List<Found>) {
  if gap.pixels.size >= smallest_code and is_worth_more_looks(gap.pixels) {
    read_part(gap, looks, edit found)
  }
}

// Returns every valid code in the row, whichever way it faces. A bottle that was labeled twice may
// show two.
pub fn read_row(row: [u8]) -> List<Reading> {
  var found = List<Found>()
  read_part(Part { pixels: row, scanned: row, start: 0, scale: 1 }, Look.all, edit found)
  found.map(code => code.reading)
}
