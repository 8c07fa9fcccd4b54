// Why taking eight blocks' bits side by side lists each edge once, and in order.
part of edges

spec fn byte_in(word: u64, at: Int) -> u8 {
  if 0 <= at < 8 { u8.wrap(word >> (8 * at)) } else { 0 }
}

spec fn lowest(bits: u64) -> Int {
  opaque

  claim 0 <= result <= 64 and (result == 64) == (bits == 0)

  ((bits -% 1) & ~bits).count_ones()
}

spec fn rest_of(bits: u64) -> u64 {
  opaque

  claim if bits == 0 {
    result == 0
  } else {
    result < bits and result.count_ones() == bits.count_ones() - 1
  }

  bits & (bits -% 1)
}

// Without the lowest `count` of its bits.
spec fn cleared(bits: u64, count: Int) -> u64 {
  if count <= 0 { bits } else { rest_of(cleared(bits, count - 1)) }
}

spec fn first_edge(starts: u64, below: u64) -> Int {
  2 * lowest(starts) + Int(has_bit(below, lowest(starts)))
}

spec fn edges_at_bits(starts: u64, below: u64, base: Int) -> List<Int> {
  opaque

  decreases starts
  claim result.size == starts.count_ones()

  if starts == 0 { return [] }
  [base + first_edge(starts, below)] + edges_at_bits(rest_of(starts), below, base)
}

proof fn nth_edge(starts: u64, below: u64, base: Int, n: Size) {
  spec all = edges_at_bits(starts, below, base)
  claim (cleared(starts, n) != 0) == (n < all.size)
  claim edges_at_bits(cleared(starts, n), below, base) == all[min(n, all.size)..]
  claim if n < all.size { all[n] == base + first_edge(cleared(starts, n), below) }

  if n > 0 { nth_edge(starts, below, base, n - 1) }
}

spec fn has_taken(starts: u64, count: Int, left: u64, packed: u64) -> Bool {
  left == cleared(starts, count) and every j in 0..group {
    byte_in(packed, j) == if j < count { lowest(cleared(starts, j)) } else { 0 }
  }
}

proof fn sets_one_byte(word: u64, byte: u64, at: Size, other: Size) {
  require byte < 256, at < 8, other < 8, byte_in(word, at) == 0
  claim byte_in(word | (byte <<% (8 * at)), other)
    == if other == at { byte } else { u64(byte_in(word, other)) }
}

proof fn one_more_lane(starts: u64, count: Size, left: u64, packed: u64) {
  require count < group, has_taken(starts, count, left, packed)

  spec lane = u64(((left -% 1) & ~left).count_ones())
  spec more = packed | (lane <<% (8 * count))
  claim has_taken(starts, count + 1, left & (left -% 1), more)

  prove every j in 0..group {
    byte_in(more, j) == if j == count { lane } else { u64(byte_in(packed, j)) }
  } by {
    sets_one_byte(packed, lane, count, j)
  }
}

proof fn bit_is_in_its_byte(word: u64, lane: u8, picked: u8) {
  require lane < 64, picked == byte_in(word, lane / 8) & u8(1 << (lane % 8))
  claim (lane +% lane) | min(picked, 1) == 2 * lane + Int(has_bit(word, lane))
}

// What an EdgeList keeps of each block.
spec data Blocks { starts: List<u64>, below: List<u64>, bases: List<Int>, steps: List<u8> }

spec fn Blocks.has(self, b: Int) -> Bool {
  0 <= b and b < @starts.size and b < @below.size and b < @bases.size and b < @steps.size
}

spec fn Blocks.edges_in(self, b: Int) -> List<Int> {
  if @has(b) { edges_at_bits(@starts[b], @below[b], @bases[b]) } else { [] }
}

spec fn Blocks.step(self, b: Int) -> Int {
  if @has(b) { @steps[b] } else { 0 }
}

spec fn Blocks.have_room(self, count: Int) -> Bool {
  every b in 0..count { @edges_in(b).size <= @step(b) }
}

spec fn EdgeList.blocks(self) -> Blocks {
  Blocks { starts: @starts, below: @below, bases: @bases, steps: @steps }
}

spec fn Blocks.begin_like(self, other: Blocks, count: Int) -> Bool {
  every b in 0..count {
    @edges_in(b) == other.edges_in(b) and @step(b) == other.step(b)
  }
}

// Where a block's first edge goes.
spec fn Blocks.place(self, b: Int) -> Int {
  claim result >= 1

  if b <= 0 { 1 } else { @place(b - 1) + @step(b - 1) }
}

proof fn Blocks.places_rise(self, count: Int) {
  claim every later in 0..count + 1 {
    every b in 0..later { @place(b) + @step(b) <= @place(later) }
  }

  if count > 0 { @places_rise(count - 1) }
}

// A block's edges are in their place, as far as the first `most`.
spec fn Blocks.is_written(self, b: Int, edges: [Int], most: Int) -> Bool {
  every j in 0..min(most, @edges_in(b).size) {
    @place(b) + j < edges.size and edges[@place(b) + j] == @edges_in(b)[j]
  }
}

spec fn is_overwritten(was: [Int], now: [Int], at: Int, part: [Int]) -> Bool {
  now.size == was.size and at + part.size <= now.size and every i in 0..now.size {
    now[i] == if at <= i < at + part.size { part[i - at] } else { was[i] }
  }
}

proof fn Blocks.finishes_a_block(self, b: Int, was: [Int], now: [Int]) {
  require @has(b), @have_room(@starts.size), @is_written(b, was, group)
  require is_overwritten(
    was,
    now,
    @place(b) + group,
    edges_at_bits(cleared(@starts[b], group), @below[b], @bases[b]),
  )
  claim @is_written(b, now, runs.lanes)
  claim every i in 0..now.size { @place(b) <= i < @place(b) + @step(b) or now[i] == was[i] }

  nth_edge(@starts[b], @below[b], @bases[b], group)
}

// It stands for a place in the list that no block fills.
const blank = -1

// The list that the first `count` blocks call for.
spec fn Blocks.layout(self, count: Int) -> List<Int> {
  opaque

  if count <= 0 { return [blank] }

  own = @edges_in(count - 1)
  @layout(count - 1) + own + blanks(@step(count - 1) - own.size)
}

spec fn blanks(count: Int) -> List<Int> {
  claim result.size == max(count, 0) and result.all(each => each == blank)

  if count <= 0 { [] } else { blanks(count - 1) + [blank] }
}

spec fn agrees(edges: [Int], layout: [Int]) -> Bool {
  every i, edge in layout { edge == blank or (i < edges.size and edges[i] == edge) }
}

proof fn Blocks.written_blocks_agree(self, edges: [Int], count: Int) {
  require @have_room(count), every b in 0..count { @is_written(b, edges, runs.lanes) }
  claim agrees(edges, @layout(count)) and @layout(count).size == @place(count)

  if count > 0 { @written_blocks_agree(edges, count - 1) }
}

proof fn Blocks.same_layout(self, other: Blocks, count: Int) {
  require @begin_like(other, count)
  claim @layout(count) == other.layout(count)

  if count > 0 { @same_layout(other, count - 1) }
}

proof fn Blocks.leave_two_blanks(self, was: Blocks, count: Int) {
  require count > 0, @begin_like(was, count - 1), @edges_in(count - 1) == was.edges_in(count - 1)
  require was.step(count - 1) == was.edges_in(count - 1).size,
    @step(count - 1) == was.step(count - 1) + 2
  claim @layout(count) == was.layout(count) + blanks(2)
}

proof fn Blocks.empty_blocks_add_nothing(self, from: Int, to: Int) {
  require 0 <= from <= to, every b in from..to { @edges_in(b).size == 0 and @step(b) == 0 }
  decreases to - from
  claim @layout(to) == @layout(from)

  if from < to { @empty_blocks_add_nothing(from, to - 1) }
}

spec fn Listed.is_laid_out(
  self,
  layout: [Int],
  pixels: [u8],
  stretches: [Stretch],
  look: Look,
) -> Bool {
  @stretch < stretches.size
    and @first + 2 <= @end < layout.size
    and layout[@first + 1..@end - 1] == plain_edges(pixels, stretches[@stretch], look)
}

spec fn Listed.has_ends(self, stretches: [Stretch], was: [Int], now: [Int]) -> Bool {
  stretches.get(@stretch) is some(stretch)
    and @first + 2 <= @end <= min(was.size, now.size)
    and now[@first..@end] == [2 * stretch.from] + was[@first + 1..@end - 1] + [2 * stretch.to]
}
