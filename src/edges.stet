// Lists the edges that a look finds in surveyed stretches. A loop over each block's bits would
// mispredict, so eight blocks' bits are taken side by side.
part proofs/edges, proofs/crossings

import masks
import ./plain_scan
import ./runs { Look, Stretch, Survey }

// Twice the offset of the pixel that starts a run, plus 1 if the row darkens there.
pub type Edge = Int where 0 <= it < 1 << 60

// The plain scan's edges between two of a row's pixels. The row itself starts at `offset`.
spec fn edges_between(row: [u8], offset: Int, look: Look, from: Int, to: Int) -> List<Int> {
  opaque

  decreases to - from

  if to <= from { return [] }

  rest = edges_between(row, offset, look, from + 1, to)
  if not plain_scan.starts_run(row, from, look) { return rest }

  [2 * (offset + from) + Int(plain_scan.is_below(row, from, look))] + rest
}

spec fn plain_edges(pixels: [u8], stretch: Stretch, look: Look) -> List<Int> {
  opaque

  claim result.all(edge => edge >= 0) by {
    if stretch.from <= stretch.to <= pixels.size {
      no_edge_is_blank(
        pixels[stretch.from..stretch.to],
        stretch.from,
        look,
        0,
        stretch.to - stretch.from,
      )
    }
  }

  if not (stretch.from <= stretch.to <= pixels.size) { return [] }

  row = pixels[stretch.from..stretch.to]
  edges_between(row, stretch.from, look, 0, row.size)
}

// The Edge that a block's first pixel would be.
type Base = Int where 0 <= it <= 1 << 59

// How many blocks are in a group, and how many edges of each are taken together.
const group = runs.spare_blocks

type Bits = [u64; group]
type Bytes = [u8; group * group]

inline fn bytes_of(words: Bits) -> Bytes {
  claim every k in 0..group * group { result[k] == byte_in(words[k / 8], k % 8) }

  var bytes: Bytes = [0; group * group]
  for k in 0..group * group { bytes[k] = u8.wrap(words[k / 8] >> (8 * (k % 8))) }
  bytes
}

// Clears the first 8 bits that are set in each of `starts`, and returns their lanes.
inline fn take_lanes(edit starts: Bits) -> Bytes {
  claim every k in 0..group { starts[k] == cleared((old starts)[k], group) }
  claim every k in 0..group * group { result[k] == lowest(cleared((old starts)[k / 8], k % 8)) }

  var packed: Bits = [0; group]
  for j in 0..group {
    for k in 0..group {
      invariant every i in 0..group {
        has_taken((old starts)[i], j + Int(i < k), starts[i], packed[i])
      }

      proof one_more_lane((old starts)[k], j, starts[k], packed[k])
      rest = starts[k] -% 1
      packed[k] |= u64((rest & ~starts[k]).count_ones()) << (8 * j)
      starts[k] &= rest
    }
  }

  bytes_of(packed)
}

// The same, but it returns each as an Edge within its block. If a block has fewer, its other bytes
// mean nothing.
inline fn take_edges(edit starts: Bits, below: Bits) -> Bytes {
  claim every k in 0..group { starts[k] == cleared((old starts)[k], group) }
  claim every k in 0..group * group {
    left = cleared((old starts)[k / 8], k % 8)
    left == 0 or result[k] == first_edge(left, below[k / 8])
  }

  (lanes, below_bytes) = (take_lanes(edit starts), bytes_of(below))
  bit: [u8; 8] = [1, 2, 4, 8, 16, 32, 64, 128]
  var place: Bytes = [0; group * group], edges: Bytes = [0; group * group]
  for k in 0..group * group { place[k] = u8(k / 8 * 8) | (lanes[k] >> 3) }
  for k in 0..group * group {
    invariant every i in 0..k {
      lanes[i] >= 64 or edges[i] == 2 * lanes[i] + Int(has_bit(below[i / 8], lanes[i]))
    }

    darkens = below_bytes[Int(place[k] & 63)] & bit[Int(lanes[k] & 7)]
    edges[k] = (lanes[k] +% lanes[k]) | min(darkens, 1)
    proof if lanes[k] < 64 {
      prove place[k] & 63 == k / 8 * 8 + lanes[k] / 8
      bit_is_in_its_byte(below[k / 8], lanes[k], darkens)
    }
  }

  edges
}

// Writes the edges of the eight blocks from `at`, and returns where the next block's go.
inline fn fill_in_group(
  starts: [u64],
  below: [u64],
  bases: [Base],
  steps: [u8],
  at: Size,
  first: Size,
  edit edges: [Edge],
) -> Size {
  require below.size == starts.size, bases.size == starts.size, steps.size == starts.size
  require at + group <= starts.size
  spec all = Blocks { starts, below, bases, steps }
  proved require all.have_room(starts.size) and first == all.place(at)
  claim result == all.place(at + group)
  claim every i in 0..min(first, edges.size) { edges[i] == (old edges)[i] }
  claim every b in at..at + group { all.is_written(b, edges, runs.lanes) }

  proof all.places_rise(starts.size)
  var index = first, left = bits_at(starts, at), crowded: u64 = 0, next_index = [Size(0); group]
  taken = take_edges(edit left, bits_at(below, at))
  for block in 0..group {
    invariant index == all.place(at + block)
    invariant every i in 0..min(first, edges.size) { edges[i] == (old edges)[i] }
    invariant every b in at..at + block { all.is_written(b, edges, group) }
    invariant every b in 0..block { next_index[b] == all.place(at + b) + group }

    spec was = edges
    edit own = edges[index..index + group]
    for k in 0..group { own[k] = bases[at + block] + taken[block * group + k] }
    prove every j in 0..min(group, all.edges_in(at + block).size) {
      edges[index + j] == all.edges_in(at + block)[j]
    } by {
      nth_edge(starts[at + block], below[at + block], bases[at + block], j)
      prove (block * group + j) / 8 == block and (block * group + j) % 8 == j
      prove edges[index + j] == bases[at + block] + taken[block * group + j]
    }

    prove every i in 0..index { edges[i] == was[i] }
    next_index[block] = index + group
    index += steps[at + block]
  }

  for k in 0..group {
    invariant every i in 0..64 { has_bit(crowded, i) == (i < k and left[i] != 0) }

    crowded |= if left[k] != 0 { u64(1) << k } else { 0 }
  }

  prove every b in at..at + group { left[b - at] != 0 or all.edges_in(b).size <= group } by {
    nth_edge(starts[b], below[b], bases[b], group)
  }

  while crowded != 0 {
    invariant every i in 0..min(first, edges.size) { edges[i] == (old edges)[i] }
    invariant every b in at..at + group {
      all.is_written(b, edges, if has_bit(crowded, b - at) { group } else { runs.lanes })
    }

    block = masks.first_set_bit(crowded)
    spec was = edges
    fill_in_singly(left[block], below[at + block], bases[at + block], next_index[block], edit edges)
    proof all.finishes_a_block(at + block, was, edges)
    crowded = masks.clear_first_set_bit(crowded)
  }

  index
}

// `steps` has how far along `edges` to move after each block.
simd fn fill_in(starts: [u64], below: [u64], bases: [Base], steps: [u8], edit edges: [Edge]) {
  require below.size == starts.size, bases.size == starts.size, steps.size == starts.size
  spec all = Blocks { starts, below, bases, steps }
  proved require all.have_room(starts.size) and starts.size % group == 0
  claim agrees(edges, all.layout(starts.size))

  proof all.places_rise(starts.size)
  var index: Size = 1
  for done in 0..starts.size / group {
    invariant every b in 0..done * group { all.is_written(b, edges, runs.lanes) }

    index = fill_in_group(starts, below, bases, steps, done * group, index, edit edges)
  }

  proof all.written_blocks_agree(edges, starts.size)
}

inline fn fill_in_singly(starts: u64, below: u64, base: Base, at: Size, edit edges: [Edge]) {
  claim is_overwritten(old edges, edges, at, edges_at_bits(starts, below, base))

  var left = starts
  edit own = edges[at..][..starts.count_ones()]
  for j in 0..own.size {
    invariant left == cleared(starts, j)
    invariant every i in 0..j { own[i] == edges_at_bits(starts, below, base)[i] }

    proof nth_edge(starts, below, base, j)
    lane = masks.first_set_bit(left)
    prove lane == lowest(left)
    own[j] = base + 2 * lane + Int((below >> lane) & 1)
    prove masks.clear_first_set_bit(left) == rest_of(left)
    left = masks.clear_first_set_bit(left)
  }
}

inline fn bits_at(all: [u64], at: Size) -> Bits {
  require at + group <= all.size
  claim every k in 0..group { result[k] == all[at + k] }

  var bits: Bits = [0; group]
  for k in 0..group { bits[k] = all[at + k] }
  bits
}

// Gives each pixel the bit of the pixel before it.
inline fn one_pixel_back(last: Bits, bits: Bits) -> Bits {
  claim every k in 0..group {
    follows(result[k], if k == 0 { last[group - 1] } else { bits[k - 1] }, bits[k])
  }

  var before: Bits = [0; group]
  for k in 0..group {
    before[k] = if k == 0 { last[group - 1] } else { bits[max(k - 1, 0)] }
  }

  for k in 0..group { before[k] = (bits[k] <<% 1) | (before[k] >> 63) }
  before
}

// The pixels on both sides of a crossing have to pass the look's test. The block's last `beyond`
// pixels are past the end of its stretch.
inline fn crossings(
  below: u64,
  was_below: u64,
  passing: u64,
  was_passing: u64,
  beyond: Int,
) -> u64 {
  require beyond >= 0
  claim every j in 0..runs.lanes {
    has_bit(result, j)
      == (j < runs.lanes - beyond
        and has_bit(below, j) != has_bit(was_below, j)
        and has_bit(passing, j)
        and has_bit(was_passing, j))
  }

  in_stretch = if beyond < runs.lanes { u64.max_value() >> beyond } else { 0 }
  (below ^ was_below) & passing & was_passing & in_stretch
}

// Its lists only grow, so keep it for the next rows.
pub type EdgeList {
  // These have an item for each block of the stretches that are being listed.
  starts: List<u64> = [],  // the pixels that start runs
  below: List<u64> = [],
  bases: List<Base> = [],
  steps: List<u8> = [],

  // Each stretch's edges, with its own start before them and its end after.
  pub readonly edges: List<Edge> = [],
  pub readonly listed: List<Listed> = [],
} where below.size == starts.size, bases.size == starts.size, steps.size == starts.size

// Where in the list one stretch's edges are.
pub data Listed { stretch: Size, first: Size, end: Size }

pub fn EdgeList.new() -> EdgeList { EdgeList {} }

inline fn EdgeList.put_group(edit self, at: Size, starts: Bits, below: Bits, bases: [Base; group]) {
  require at + group <= @starts.size
  claim @starts.size == (old @starts).size and @blocks().begin_like((old self).blocks(), at)
  claim every b in at..at + group {
    @blocks().edges_in(b) == edges_at_bits(starts[b - at], below[b - at], bases[b - at])
      and @blocks().step(b) == @blocks().edges_in(b).size
  }

  for k in 0..group { @starts[at + k] = starts[k] }
  for k in 0..group { @below[at + k] = below[k] }
  for k in 0..group { @bases[at + k] = bases[k] }
  for k in 0..group { @steps[at + k] = u8(starts[k].count_ones()) }
}

// Puts a stretch's blocks after the first `kept`, and returns how many edges they have.
inline fn EdgeList.gather(
  edit self,
  kept: Size,
  stretch: Stretch,
  all_below: [u64],
  all_passing: [u64],
  pixels: ProofOnly<List<u8>>,
  look: ProofOnly<Look>,
) -> Int {
  proved require stretch.has_masks(pixels, look, all_below, all_passing)
  spec end = kept + stretch.end_block() - stretch.first_block
  claim @starts.size == (old @starts).size and end <= @starts.size
  claim @blocks().begin_like((old self).blocks(), kept)
  claim every b in kept..end { @blocks().step(b) == @blocks().edges_in(b).size }
  claim @blocks().layout(end)
    == (old self).blocks().layout(kept) + plain_edges(pixels, stretch, look)
  claim result == plain_edges(pixels, stretch, look).size

  spec scanned = Scanned { row: pixels[stretch.from..stretch.to], offset: stretch.from, look }
  var last_below: Bits = [0; group], last_passing: Bits = [0; group], counts: Bits = [0; group]
  for at in 0..stretch.blocks() by group {
    // Each block so far has the plain scan's edges.
    invariant @blocks().are_of(scanned, kept, at)
    invariant @starts.size == (old @starts).size and (at == 0 or kept + at <= @starts.size)
    invariant counts.sum() == scanned.edges(0, at).size

    below = bits_at(all_below, stretch.first_block + at)
    passing = bits_at(all_passing, stretch.first_block + at)
    was_below = one_pixel_back(last_below, below)
    was_passing = one_pixel_back(last_passing, passing)
    proof group_has_bits(all_below, stretch, at, last_below, below, was_below)
    proof group_has_bits(all_passing, stretch, at, last_passing, passing, was_passing)
    (last_below, last_passing) = (below, passing)

    var starts: Bits = [0; group], bases = [Base(0); group]
    for k in 0..group {
      invariant counts.sum() == scanned.edges(0, at + k).size
      invariant every i in 0..k {
        edges_at_bits(starts[i], below[i], bases[i]) == scanned.edges(at + i, at + i + 1)
      }

      offset = stretch.from + (at + k) * runs.lanes
      beyond = max(offset + runs.lanes - stretch.to, 0)
      starts[k] = crossings(below[k], was_below[k], passing[k], was_passing[k], beyond)
      bases[k] = 2 * offset
      counts[k] += u64(starts[k].count_ones())
      proof {
        first = (at + k) * runs.lanes
        prove every j in 0..runs.lanes { scanned.agrees_at(starts[k], below[k], first, j) } by {
          bit_is_the_plain_scans(pixels, stretch, look, all_below, all_passing, first + j)
          bit_is_the_plain_scans(pixels, stretch, look, all_below, all_passing, first + j - 1)
        }

        scanned.bits_give_its_edges(starts[k], below[k], first, 0)
        scanned.edges_join(0, first, first + runs.lanes)
      }
    }

    @put_group(kept + at, starts, below, bases)
    proof if kept + at + group >= end { scanned.no_edges_beyond((at + group) * runs.lanes) }
  }

  proof {
    @blocks().lay_out_a_row(scanned, kept, end - kept)
    @blocks().same_layout((old self).blocks(), kept)
    scanned.no_edges_beyond((end - kept) * runs.lanes)
  }

  var count: u64 = 0
  prove counts.sum() == plain_edges(pixels, stretch, look).size
  for k in 0..group { count += counts[k] }
  Int(count)
}

spec fn are_in_order(listed: [Listed]) -> Bool {
  every at, later in listed {
    every i in 0..at {
      listed[i].stretch < later.stretch and listed[i].end <= later.first
    }
  }
}

// Leaves out any stretch that has fewer edges than `fewest`.
pub simd fn EdgeList.find(
  edit self,
  survey: Survey,
  stretches: [Stretch],
  look: Look,
  fewest: Size,
  pixels: ProofOnly<List<u8>>,
) {
  proved require stretches.all(stretch => survey.is_ready(pixels, stretch, look))

  // A stretch's runs begin and end just where the plain scan's do.
  claim every own in @listed {
    stretches.get(own.stretch) is some(stretch)
      and own.first <= own.end <= @edges.size
      and @edges[own.first..own.end]
        == [2 * stretch.from] + plain_edges(pixels, stretch, look) + [2 * stretch.to]
  }

  // Each stretch that has enough edges is listed, once and in order.
  claim every index, stretch in stretches {
    @listed.any(own => own.stretch == index) == (plain_edges(pixels, stretch, look).size >= fewest)
  }

  claim are_in_order(@listed)

  room = survey.blocks + group
  if @starts.size < room {
    self = EdgeList {
      starts: List.filled(room, u64(0)),
      below: List.filled(room, u64(0)),
      bases: List.filled(room, Base(0)),
      steps: List.filled(room, u8(0)),
    }
  }

  @listed.clear()
  (below, passing) = survey.masks_for(look)
  var kept: Size = 0, end: Size = 0
  for index, stretch in stretches {
    invariant @blocks().layout(kept).size == end + 1 and (kept > 0 or @listed.is_empty())
    invariant every own in @listed {
      own.is_laid_out(@blocks().layout(kept), pixels, stretches, look)
    }

    count = @gather(kept, stretch, below, passing, pixels, proof_only(look))
    if count < fewest { continue }

    @listed.push(Listed { stretch: index, first: end, end: end + count + 2 })
    kept += stretch.blocks()
    end += count + 2
    spec gathered = @blocks()
    @steps[kept - 1] += 2
    proof @blocks().leave_two_blanks(gathered, kept)
  }

  if kept == 0 { return }

  // Blocks with no edges make up the last group.
  spec gathered = @blocks()
  for k in 0..group { @starts[kept + k] = 0 }
  for k in 0..group { @steps[kept + k] = 0 }
  blocks = kept.round_up(group)
  @edges.grow_to(end + 1 + group, 0)
  spec whole = Blocks {
    starts: @starts[..blocks],
    below: @below[..blocks],
    bases: @bases[..blocks],
    steps: @steps[..blocks],
  }

  proof whole.same_layout(gathered, kept)
  proof whole.empty_blocks_add_nothing(kept, blocks)
  fill_in(@starts[..blocks], @below[..blocks], @bases[..blocks], @steps[..blocks], edit @edges)
  mark_ends(@listed, stretches, edit @edges)
}

// Puts each stretch's start and end in the two places that were left for them.
inline fn mark_ends(listed: [Listed], stretches: [Stretch], edit edges: [Edge]) {
  proved require are_in_order(listed)
  proved require listed.all(
    own => own.first + 2 <= own.end <= edges.size and own.stretch < stretches.size
  )
  claim every own in listed { own.has_ends(stretches, old edges, edges) }

  for index, own in listed {
    invariant index == listed.size
      or edges[listed[index].first..] == (old edges)[listed[index].first..]

    edges[own.first] = 2 * stretches[own.stretch].from
    edges[own.end - 1] = 2 * stretches[own.stretch].to
  }
}
