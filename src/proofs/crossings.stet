// Why the crossings in a survey's masks are the plain scan's edges.
part of edges

// The bit for one of a stretch's pixels.
spec fn bit_for(all: [u64], stretch: Stretch, x: Int) -> Bool {
  opaque

  x >= 0 and has_bit(all.get(stretch.first_block + x / runs.lanes) else 0, x % runs.lanes)
}

proof fn bit_is_the_plain_scans(
  pixels: [u8],
  stretch: Stretch,
  look: Look,
  below: [u64],
  passing: [u64],
  x: Int,
) {
  require stretch.has_masks(pixels, look, below, passing)

  spec row = pixels[stretch.from..stretch.to]
  claim if x < 0 { not bit_for(passing, stretch, x) }
  claim if 0 <= x < row.size {
    bit_for(below, stretch, x) == plain_scan.is_below(row, x, look)
      and bit_for(passing, stretch, x) == plain_scan.passes(row, x, look, plain_scan.faint_in(row))
  }
}

// `moved` has each of `bits` one place higher, after the last of those `before` them.
spec fn follows(moved: u64, before: u64, bits: u64) -> Bool {
  every j in 0..runs.lanes {
    has_bit(moved, j) == if j == 0 { has_bit(before, 63) } else { has_bit(bits, j - 1) }
  }
}

proof fn group_has_bits(
  all: [u64],
  stretch: Stretch,
  at: Size,
  last: Bits,
  bits: Bits,
  moved: Bits,
) {
  require stretch.first_block + at + group <= all.size
  require every k in 0..group { bits[k] == all[stretch.first_block + at + k] }
  require every k in 0..group {
    follows(moved[k], if k == 0 { last[group - 1] } else { bits[k - 1] }, bits[k])
  }

  require has_bit(last[group - 1], 63) == bit_for(all, stretch, at * runs.lanes - 1)
  claim has_bit(bits[group - 1], 63) == bit_for(all, stretch, (at + group) * runs.lanes - 1)

  claim every k in 0..group {
    every j in 0..runs.lanes {
      x = (at + k) * runs.lanes + j
      has_bit(bits[k], j) == bit_for(all, stretch, x)
        and has_bit(moved[k], j) == bit_for(all, stretch, x - 1)
    }
  }
}

proof fn no_edge_is_blank(row: [u8], offset: Size, look: Look, from: Int, to: Int) {
  decreases to - from
  claim edges_between(row, offset, look, from, to).all(edge => edge >= 0)

  if from < to { no_edge_is_blank(row, offset, look, from + 1, to) }
}

// A row as one look sees it.
spec data Scanned { row: List<u8>, offset: Int, look: Look }

spec fn Scanned.between(self, from: Int, to: Int) -> List<Int> {
  edges_between(@row, @offset, @look, from, to)
}

// The plain scan's edges in a range of blocks.
spec fn Scanned.edges(self, from: Int, to: Int) -> List<Int> {
  @between(from * runs.lanes, to * runs.lanes)
}

proof fn Scanned.edges_join(self, from: Int, middle: Int, to: Int) {
  require from <= middle <= to
  decreases middle - from
  claim @between(from, to) == @between(from, middle) + @between(middle, to)

  if from < middle { @edges_join(from + 1, middle, to) }
}

proof fn Scanned.no_edges_beyond(self, to: Int) {
  require to >= @row.size
  decreases to
  claim @between(0, to) == @between(0, @row.size)

  if to > @row.size {
    @no_edges_beyond(to - 1)
    @edges_join(0, to - 1, to)
  }
}

// A lane's bits are right, in the block that begins at pixel `first`.
spec fn Scanned.agrees_at(self, starts: u64, below: u64, first: Int, lane: Int) -> Bool {
  has_bit(starts, lane) == plain_scan.starts_run(@row, first + lane, @look)
    and (not has_bit(starts, lane)
      or has_bit(below, lane) == plain_scan.is_below(@row, first + lane, @look))
}

proof fn lowest_bit_goes_first(bits: u64) {
  claim bits == 0 or has_bit(bits, lowest(bits))
  claim every j in 0..lowest(bits) { not has_bit(bits, j) }
  claim every j in 0..runs.lanes {
    has_bit(rest_of(bits), j) == (has_bit(bits, j) and j != lowest(bits))
  }

  prove masks.first_set_bit(bits) == lowest(bits)
  prove masks.clear_first_set_bit(bits) == rest_of(bits)
}

proof fn Scanned.bits_give_its_edges(self, starts: u64, below: u64, first: Int, lane: Size) {
  require lane <= runs.lanes, every j in 0..lane { not has_bit(starts, j) }
  require every j in lane..runs.lanes { @agrees_at(starts, below, first, j) }
  decreases runs.lanes - lane
  claim edges_at_bits(starts, below, 2 * (@offset + first))
    == @between(first + lane, first + runs.lanes)

  lowest_bit_goes_first(starts)
  unfold edges_at_bits(starts, below, 2 * (@offset + first))
  unfold edges_between(@row, @offset, @look, first + lane, first + runs.lanes)
  if has_bit(starts, lane) {
    prove lowest(starts) == lane
    @bits_give_its_edges(rest_of(starts), below, first, lane + 1)
  } else {
    if lane < runs.lanes { @bits_give_its_edges(starts, below, first, lane + 1) }
  }
}

// The blocks from `first` on are the row's first `count`.
spec fn Blocks.are_of(self, scanned: Scanned, first: Int, count: Int) -> Bool {
  every b in first..first + count {
    @edges_in(b) == scanned.edges(b - first, b - first + 1) and @step(b) == @edges_in(b).size
  }
}

proof fn Blocks.lay_out_a_row(self, scanned: Scanned, first: Int, count: Int) {
  require first >= 0, count >= 0, @are_of(scanned, first, count)
  claim @layout(first + count) == @layout(first) + scanned.edges(0, count)

  if count > 0 {
    @lay_out_a_row(scanned, first, count - 1)
    scanned.edges_join(0, (count - 1) * runs.lanes, count * runs.lanes)
  }
}
