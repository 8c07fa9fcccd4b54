// Reads a code in dark ink through oil stains, a pixel at a time, where the looks have found none.
//
// A stain's rim can be as sudden as a bar's edge, and moves the halfway mark of every window that
// holds it. But a row still turns at each bar and at each space, so this goes by its turns. Oil
// makes turns of its own, as a drop in a space does. Those are faint, and yet so is a bar that a
// rim runs beside. So a faint swing is tried both ways, and the code's own checks decide.
import ./codes { Code, Reading, Tolerance }
import ./edges { Edge }
import ./screening
import ./starts { edges_per_code }
import ./symbology { min_margin, modules_per_symbol, runs_per_code, runs_per_symbol, smallest_code }

// The share of the light that oil leaves, at the least.
const oily = 0.55

// These shares of clean paper's brightness are over ink at a third, and under oily paper. The
// lower one allows for the shade that falls between them, if they're some way apart.
const parting = 0.44
const distant_parting = 0.39

// A swing is noise unless it's more than the brightest pixel over this. The first clears the usual
// noise on bright paper. The others are tried in turn, since noise is a larger share of dim paper.
const noise_divisors: [u8; 3] = [14, 7, 4]

// A code takes 37 steps, and a few more for each drop. A bound keeps the time linear.
const most_steps = 400

// More faint swings in one code are taken for noise. A drop makes two.
const most_faint = 16

// Turns that take fewer pixels than this are too close together for a code's, as those of noise
// are.
const least_width = smallest_code / 2

// The margins and the runs between them.
const turns_per_code = runs_per_code + 2
const end_bar = runs_per_code

// Where the row is brightest and darkest in turn, starting with brightest.
fn turns_in(row: [u8], noise: Int) -> List<Size> {
  var turns = List<Size>(), best: Size = 0, flip: u8 = 0, level = row[0]
  for x, pixel in row {
    // Flipping the pixels makes the search for the darkest one for the brightest.
    seen = pixel ^ flip
    if Int(level) - seen > noise {
      turns.push(best)
      (best, flip, level) = (x, ~flip, ~seen)
    } else {
      best = if seen > level { x } else { best }
      level = max(level, seen)
    }
  }

  turns.push(best)
  turns
}

// The part of a row that goes from paper to ink, or from ink to paper.
type Swing { from: Size, to: Size, paper: F64, ink: F64 }

fn swing_of(row: [u8], from: Size, to: Size) -> Swing {
  Swing { from, to, paper: F64(max(row[from], row[to])), ink: F64(min(row[from], row[to])) }
}

// Noise may cross a level several times, so this counts the pixels that are on the near side.
fn Swing.crossing(self, row: [u8], level: F64) -> F64 {
  darkens = row[@from] > row[@to]
  x = @from + row[@from + 1..@to].count(pixel => (F64(pixel) > level) == darkens)
  if row[x] == row[x + 1] { return F64(x) + 0.5 }

  F64(x) + ((F64(row[x]) - level) / (F64(row[x]) - F64(row[x + 1]))).clamp(0.0, 1.0)
}

// A rough edge stays between these shares of the way from ink to paper. Nearer to either, the swing
// flattens out, and a little noise would move the crossing a long way.
const lowest_crossing = 0.25
const highest_crossing = 0.6

// Finds an edge roughly, at a level that no rim in the swing crosses. `clean` is the brightest
// paper nearby.
fn Swing.rough_edge(self, row: [u8], clean: F64) -> F64 {
  share = (max(parting * @paper, distant_parting * clean) - @ink) / (@paper - @ink)
  @crossing(row, @ink + share.clamp(lowest_crossing, highest_crossing) * (@paper - @ink))
}

fn pixel_at(place: F64) -> Int {
  place.floor().to_int() else panic("a place in a row is finite")
}

fn find_brightest(row: [u8], from: Size, to: Size) -> Size {
  from + (row[from..to].find_max_by(pixel => pixel) else panic("there are pixels to choose from"))
}

fn find_darkest(row: [u8], from: Size, to: Size) -> Size {
  from + (row[from..to].find_min_by(pixel => pixel) else panic("there are pixels to choose from"))
}

// Moves a rough edge to halfway between the ink and the paper that are within `reach` of it.
// `ratio` is how bright the code's ink usually is, as a share of its paper, or 0 if noise hides
// that.
fn Swing.fine_edge(self, row: [u8], rough: F64, reach: F64, ratio: F64) -> F64 {
  from = pixel_at(rough - reach).clamp(@from, @to - 1)
  to = (pixel_at(rough + reach) + 1).clamp(from + 1, @to)
  middle = (pixel_at(rough) + 1).clamp(from + 1, to)
  near = if row[@from] > row[@to] {
    swing_of(row, find_brightest(row, from, middle), find_darkest(row, middle, to + 1))
  } else {
    swing_of(row, find_darkest(row, from, middle), find_brightest(row, middle, to + 1))
  }

  if near.paper == near.ink { return rough }

  // Ink that's darker than usual has a rim beside it, which could pass for the edge at halfway.
  usual_ink = ratio * near.paper
  oil = if near.ink < usual_ink {
    min((1.0 - near.ink / usual_ink) / (1.0 - oily), 1.0)
  } else {
    0.0
  }

  halfway = (near.paper + near.ink) / 2.0
  near.crossing(row, halfway + oil * (parting * near.paper - halfway))
}

// A margin may be both oily and in shade, so a pixel in it only counts as inked if it's as dark as
// ink. That's up to this share of its paper, which is a third and a little more for noise.
const inked_share = 0.36

// If the code's own ink is paler, a pixel has to clear that by this share of the way to its paper.
const clear_of_ink = 1.0 / 8.0

// Whether a margin lies beside the swing at one end of a code. It starts a module out, to be clear
// of a soft edge. For the first margin, `module` is negative.
fn Swing.has_margin(self, row: [u8], edge: F64, module: F64) -> Bool {
  (near, far) = (edge + module, edge + F64(min_margin) * module)
  margin = row.slice(pixel_at(min(near, far) + 0.5), pixel_at(max(near, far)) + 1) else return false
  inked = max(inked_share * @paper, @ink + clear_of_ink * (@paper - @ink))
  margin.all(pixel => F64(pixel) > inked)
}

// Follows a row's turns from left to right, in search of codes that face that way.
type Trail {
  row: [u8],
  turns: [Size],
  noise: Int,
  white: u8,
  first_bar: Size = 0,  // among the turns
  steps: Size = 0,

  // The pixel that's been chosen for each run so far, and the rough edge after it.
  stops: [Size; turns_per_code] = [0; turns_per_code],
  rough: [F64; turns_per_code - 1] = [0.0; turns_per_code - 1],
}

fn Trail.level(self, turn: Size) -> u8 { @row[@turns[turn]] }

fn Trail.swing(self, edge: Size) -> Swing { swing_of(@row, @stops[edge], @stops[edge + 1]) }

// Noise goes half of its range to each side, so it can darken a swing's dark end by that much, and
// brighten its bright end too. Together, those deepen an oily swing by about this share of the
// range.
const deepened_by_noise = 0.7

// Whether oil and noise could have made the swing that follows a turn.
fn Trail.is_faint(self, turn: Size) -> Bool {
  swing = swing_of(@row, @turns[turn], @turns[turn + 1])
  swing.ink >= oily * swing.paper - deepened_by_noise * F64(@noise)
}

// Clean paper is sought this many turns to each side of an edge. That's about a symbol, which is
// far enough to get out from under a drop, and near enough that the shade has changed little.
const turns_nearby = 5

// Clean paper is sought among the code's own runs. Oil leaves over half of the light, so whatever
// is twice as bright as the swing's paper is something else.
inline fn Trail.place_edge(edit self, edge: Size, turn: Size) {
  swing = @swing(edge)
  paper = max(@row[swing.from], @row[swing.to])
  var clean = paper
  turns_left = max(end_bar - edge - 1, 0)
  for near in max(turn - turns_nearby, @first_bar)..=turn + min(turns_nearby, turns_left) {
    clean = max(clean, if @level(near) / 2 < paper { @level(near) } else { 0 })
  }

  @rough[edge] = swing.rough_edge(@row, F64(clean))
}

fn Trail.symbol_width(self, symbol: Size) -> F64 {
  @rough[(symbol + 1) * runs_per_symbol] - @rough[symbol * runs_per_symbol]
}

fn Trail.module_in(self, symbol: Size) -> F64 { @symbol_width(symbol) / F64(modules_per_symbol) }

// A margin's paper is sought this many modules from the code, which is clear of a soft edge.
const into_margin = 2.0

// In modules: the guard's first bar, and its other three runs.
const first_bar_width = F64(symbology.guard[0])
const rest_of_guard = F64(modules_per_symbol) - first_bar_width

// How many modules out the guard's spans may be. It's a little over the one that starts.stet
// allows, since these edges are rough.
const guard_slack = 1.2

// A margin may have no turn of its own, if the backdrop is brighter. So its paper is sought just
// beside the first bar, once the rest of the guard has shown how large a module is.
fn Trail.begins_a_code(edit self) -> Bool {
  rest = @rough[runs_per_symbol] - @rough[1]
  before = pixel_at(@rough[1] - (first_bar_width + into_margin) * rest / rest_of_guard)
  if not (0 <= before < @stops[1]) { return false }

  @stops[0] = find_brightest(@row, before, @stops[1])
  if @row[@stops[0]] <= @row[@stops[1]] { return false }

  @place_edge(0, @first_bar)
  (module, guard) = (@module_in(0), symbology.spans_of(symbology.guard))
  (@rough[2] - @rough[0] - F64(guard.leading) * module).abs() <= guard_slack * module
    and (@rough[3] - @rough[1] - F64(guard.trailing) * module).abs() <= guard_slack * module
    and @swing(0).has_margin(@row, @rough[0], -module)
}

// The same, for the margin after the end bar.
fn Trail.ends_a_code(edit self, turn: Size) -> Bool {
  module = @module_in(symbology.symbols_per_code - 1)
  beyond = pixel_at(@rough[end_bar - 1] + (F64(symbology.end_bar) + into_margin) * module)
  if not (@stops[end_bar] < beyond < @row.size) { return false }

  @stops[end_bar + 1] = find_brightest(@row, @stops[end_bar], beyond + 1)
  if @row[@stops[end_bar + 1]] <= @row[@stops[end_bar]] { return false }

  @place_edge(end_bar, turn)
  @swing(end_bar).has_margin(@row, @rough[end_bar], module)
}

// The curve never makes a symbol this many times as wide as its neighbor.
const most_growth = 1.4

// A symbol has to be within its width over this of its neighbors' mean. The check on the whole
// code's curve divides by 8, and this is looser because it only saves time.
const bend_divisor = 6.0

// Whether a symbol's width could follow those before it, on a bottle's curve.
fn Trail.may_follow(self, symbol: Size) -> Bool {
  (width, previous) = (@symbol_width(symbol), @symbol_width(symbol - 1))
  max(width, previous) <= most_growth * min(width, previous)
    and (symbol < 2
      or bend_divisor * (previous - (width + @symbol_width(symbol - 2)) / 2.0).abs() <= previous)
}

// Glare shows in fewer spaces than this, so a level that this many reach is the paper's.
const spaces_of_paper = 4

// At each end of a code, a margin and a guard's two spaces have no bearing on its lot.
const outer_spaces = 3

// Noise and shade make the same paper's spaces differ by up to one part in this many.
const evenness = 20

inline fn nearly(white: u8) -> u8 { white - white / evenness }

// How much brighter than its paper a code is anywhere that could change its lot.
type Highlight =
  | absent
  | slight  // as a gap in the oil would be, or weak glare
  | glare   // white where the paper isn't, or brighter than oil can explain

fn Trail.highlight(self) -> Highlight {
  var spaces = [0; turns_per_code / 2 + 1]
  for space in 0..spaces.size { spaces[space] = @row[@stops[2 * space]] }

  inner = spaces[outer_spaces..spaces.size - outer_spaces]
  brightest = inner.max() else panic("a message has spaces")

  // Oil leaves over half of the light, so a gap in it can't be twice as bright as the paper.
  if not paper_reaches(spaces, brightest.ceil_div(2)) { return :glare }
  if brightest >= @white and not paper_reaches(spaces, nearly(@white)) { return :glare }

  // Paper at this level is one part in `evenness` short of the brightest space.
  if paper_reaches(spaces, brightest - brightest / (evenness + 1)) { :absent } else { :slight }
}

inline fn paper_reaches(spaces: [Int], level: Int) -> Bool {
  spaces.count(space => space >= level) >= spaces_of_paper
}

// A code's brightest paper has to be this many times the noise, or the noise is strong. So it's
// strong on a code that's much dimmer than its row, and at all but the first of `noise_divisors`.
const clear_of_noise = 8

// Whether noise may have chosen a code's runs or moved its edges. `turn` is its end bar's.
fn Trail.is_noisy(self, turn: Size) -> Bool {
  var faint = 0
  for each in @first_bar..turn { faint += Int(@is_faint(each)) }
  faint > most_faint or @stops.all(stop => @row[stop] < clear_of_noise * @noise)
}

// How bright the chosen runs' ink is, as a share of their paper.
fn Trail.ink_ratio(self) -> F64 {
  var ink = 0, paper = 0
  for bar in 1..end_bar by 2 {
    (ink, paper) = (ink + @row[@stops[bar]], paper + @row[@stops[bar + 1]])
  }

  F64(ink) / F64(paper)
}

// What decides how a code's edges are placed, and how closely they're checked.
type Condition { ink_ratio: F64, is_noisy: Bool, tolerance: Tolerance }

// Returns none if the chosen runs mustn't be read. `turn` is the end bar's.
fn Trail.condition(self, turn: Size) -> Condition? {
  // Oil alone could have made bars that are paler than this.
  ink_ratio = @ink_ratio()
  if ink_ratio > oily { return none }

  // The looks have had their chance with a code that glare crosses, and another could get it wrong.
  highlight = @highlight()
  if highlight is :glare { return none }

  is_noisy = @is_noisy(turn)
  tolerance: Tolerance = if is_noisy or highlight is :slight { :strict } else { :usual }
  Condition { ink_ratio, is_noisy, tolerance }
}

// Places one of the code's edges, by the pixels that are within `reach` modules of it.
fn Trail.fine_edge(self, edge: Size, reach: F64, condition: Condition) -> F64 {
  pixels = reach * @module_in(min(edge / runs_per_symbol, symbology.symbols_per_code - 1))
  swing = @swing(edge)
  if not condition.is_noisy {
    return swing.fine_edge(@row, @rough[edge], pixels, condition.ink_ratio)
  }

  // Without oil an edge may be softer, and too wide to take in from the rough place.
  nearer = swing.fine_edge(@row, @rough[edge], pixels, ratio: 0.0)
  swing.fine_edge(@row, nearer, pixels, ratio: 0.0)
}

// Makes an Edge of a place, in hundredths of a pixel.
inline fn packed(place: F64, darkens: Bool) -> Edge { 2 * pixel_at(100.0 * place) + Int(darkens) }

// The margins have been checked already, so the row's two ends stand in for their far ends.
fn Trail.fine_edges(self, reach: F64, condition: Condition) -> [Edge; edges_per_code] {
  var edges = [Edge(0); edges_per_code]
  for edge in 0..@rough.size {
    edges[edge + 1] = packed(@fine_edge(edge, reach, condition), darkens: edge % 2 == 0)
  }

  edges[edges_per_code - 1] = packed(F64(@row.size), darkens: false)
  edges
}

// In modules. Half of one takes in a soft edge, and less keeps out a rim that's near it.
const reaches = [0.5, 0.3]

// Reads the runs that have been chosen, up to the end bar's turn.
fn Trail.reading(self, turn: Size, read: fn([Edge], Tolerance) -> Reading?) -> Reading? {
  condition = try @condition(turn)
  for reach in reaches {
    if read(@fine_edges(reach, condition), condition.tolerance) is some(reading) { return reading }
  }

  none
}

// Takes a turn for the code's next run, and tries each way on from there.
fn Trail.follow(
  edit self,
  run: Size,
  turn: Size,
  read: fn([Edge], Tolerance) -> Reading?,
) -> Reading? {
  @steps += 1
  @stops[run] = @turns[turn]
  edge = run - 1
  if edge > 0 { @place_edge(edge, turn) }
  if edge == runs_per_symbol and not @begins_a_code() { return none }
  if edge > runs_per_symbol and edge % runs_per_symbol == 0 {
    if not @may_follow(edge / runs_per_symbol - 1) { return none }
  }

  if run == end_bar {
    return if @ends_a_code(turn) { @reading(turn, read) } else { none }
  }

  // Faint swings may be passed over, if they lie between the levels of this run and the next.
  sign = if run % 2 == 1 { 1 } else { -1 }
  var furthest = sign * @level(turn)
  for next in turn + 1..@turns.size - (end_bar - run - 1) by 2 {
    if @steps >= most_steps { break }
    if sign * @level(next) > furthest {
      furthest = sign * @level(next)
      if @follow(run + 1, next, read) is some(reading) { return reading }
    }

    if next + 1 == @turns.size or not @is_faint(next) { break }
    if sign * @level(next + 1) < sign * @level(turn) { break }

    @steps += 1
  }

  none
}

fn Trail.codes(edit self, read: fn([Edge], Tolerance) -> Reading?) -> List<Code> {
  var found = List<Code>()
  for bar in 1..@turns.size - runs_per_code by 2 {
    if @turns[bar + end_bar - 1] - @turns[bar] < least_width { continue }
    if F64(@level(bar)) > oily * F64(max(@level(bar - 1), @level(bar + 1))) { continue }

    (@first_bar, @steps) = (bar, 0)
    reading = @follow(1, bar, read) else continue
    found.push(Code { reading, from: pixel_at(@rough[0]), to: pixel_at(@rough[end_bar - 1]) })
  }

  found
}

// Whether a row has a code's turns between any streaks of glare. It's far quicker to tell that than
// to search it.
simd fn has_room_for_code(row: [u8], white: u8, noise: u8) -> Bool {
  var from: Size = 0, at: Size = 0, patches = 0, most = 0
  while row[at..].find_where(pixel => pixel >= nearly(white)) is some(distance) {
    patches += 1
    if patches == spaces_of_paper { return true }

    start = at + distance
    at = start + (row[start..].find_where(pixel => pixel < nearly(white)) else row.size - start)
    if row[start..at].any(pixel => pixel >= white) {
      if start - from >= smallest_code {
        most = max(most, screening.count_turns(row[from..=start], noise))
      }

      from = at - 1
    }
  }

  if row.size - from >= smallest_code {
    most = max(most, screening.count_turns(row[from..], noise))
  }

  // If the paper is white at one end of a stain, each patch but the margin is a space of the code.
  most + 1 + 2 * max(patches - 1, 0) >= turns_per_code
}

// Returns the codes in a row from left to right, whichever way they face. `white` is the scan's top
// brightness, and `read` checks a forward code's edges, which are in hundredths of a pixel.
pub fn codes_in(row: [u8], white: u8, read: fn([Edge], Tolerance) -> Reading?) -> List<Code> {
  brightest = screening.brightest_level(row)
  if not has_room_for_code(row, white, brightest / noise_divisors[0]) { return [] }

  var found = List<Code>(), tried = 0
  for divisor in noise_divisors {
    noise = brightest / divisor
    count = screening.count_turns(row, noise) + 1
    if count < turns_per_code or count == tried { continue }

    tried = count
    turns = turns_in(row, noise)
    var forward = Trail { row, turns, noise, white }
    found.append(forward.codes(read))
    if is_full(found, count) { break }

    // The turns have to start with a bright one from this end too.
    mirrored = row.reversed()
    mirrored_turns = turns[..count - 1 + count % 2].reversed().map(x => Size(row.size - 1 - x))
    var backward = Trail { row: mirrored, turns: mirrored_turns, noise, white }
    for code in backward.codes(read) {
      found.push(Code { ..code, from: row.size - code.to, to: row.size - code.from })
    }

    if is_full(found, count) { break }
  }

  without_repeats(found)
}

// Whether a row with this many turns has had its one code.
inline fn is_full(found: [Code], turns: Int) -> Bool {
  not found.is_empty() and turns < 2 * runs_per_code
}

// A code may be found at several levels of noise.
fn without_repeats(found: [Code]) -> List<Code> {
  var kept = List<Code>()
  for code in found.sorted_by(each => each.from) {
    if kept.last() is some(last) and code.from < last.to and code.reading.lot == last.reading.lot {
      continue
    }

    kept.push(code)
  }

  kept
}
