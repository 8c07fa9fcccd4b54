// Lists the edges that a look finds in surveyed stretches. A loop over each block's bits would
// mispredict, so eight blocks' bits are taken side by side.
import masks
import ./runs { Look, Stretch, Survey }

// Twice the offset of the pixel that starts a run, plus 1 if the row darkens there.
pub type Edge = Int where 0 <= it < 1 << 60

// The Edge that a block's first pixel would be.
type Base = Int where 0 <= it <= 1 << 59

// How many blocks are in a group, and how many edges of each are taken together.
const group = runs.spare_blocks

type Bits = [u64; group]
type Bytes = [u8; group * group]

inline fn bytes_of(words: Bits) -> Bytes {
  var bytes: Bytes = [0; group * group]
  for k in 0..group * group { bytes[k] = u8.wrap(words[k / 8] >> (8 * (k % 8))) }
  bytes
}

// Clears the first 8 bits that are set in each of `starts`, and returns each as an Edge within its
// block. If a block has fewer, its other bytes mean nothing.
inline fn take_edges(edit starts: Bits, below: Bits) -> Bytes {
  var packed: Bits = [0; group]
  for j in 0..group {
    for k in 0..group {
      rest = starts[k] -% 1
      packed[k] |= u64((rest & ~starts[k]).count_ones()) << (8 * j)
      starts[k] &= rest
    }
  }

  (lanes, below_bytes) = (bytes_of(packed), bytes_of(below))
  bit: [u8; 8] = [1, 2, 4, 8, 16, 32, 64, 128]
  var place: Bytes = [0; group * group], edges: Bytes = [0; group * group]
  for k in 0..group * group { place[k] = u8(k / 8 * 8) | (lanes[k] >> 3) }
  for k in 0..group * group {
    darkens = below_bytes[Int(place[k] & 63)] & bit[Int(lanes[k] & 7)]
    edges[k] = (lanes[k] +% lanes[k]) | min(darkens, 1)
  }

  edges
}

// `steps` has how far along `edges` to move after each block.
simd fn fill_in(starts: [u64], below: [u64], bases: [Base], steps: [u8], edit edges: [Edge]) {
  require below.size == starts.size, bases.size == starts.size, steps.size == starts.size

  var index: Size = 1
  for at in 0..=starts.size - group by group {
    var left = bits_at(starts, at), crowded: u64 = 0, next_index = [Size(0); group]
    taken = take_edges(edit left, bits_at(below, at))
    for block in 0..group {
      edit own = edges[index..index + group]
      for k in 0..group { own[k] = bases[at + block] + taken[block * group + k] }
      next_index[block] = index + group
      index += steps[at + block]
    }

    for k in 0..group {
      crowded |= if left[k] != 0 { u64(1) << k } else { 0 }
    }

    while crowded != 0 {
      block = masks.first_set_bit(crowded)
      fill_in_singly(
        left[block],
        below[at + block],
        bases[at + block],
        edit edges[next_index[block]..],
      )
      crowded = masks.clear_first_set_bit(crowded)
    }
  }
}

inline fn fill_in_singly(starts: u64, below: u64, base: Base, edit edges: [Edge]) {
  var left = starts
  for edit edge in edges[..starts.count_ones()] {
    lane = masks.first_set_bit(left)
    edge = base + 2 * lane + Int((below >> lane) & 1)
    left = masks.clear_first_set_bit(left)
  }
}

inline fn bits_at(all: [u64], at: Size) -> Bits {
  require at + group <= all.size

  var bits: Bits = [0; group]
  for k in 0..group { bits[k] = all[at + k] }
  bits
}

// Gives each pixel the bit of the pixel before it.
inline fn one_pixel_back(last: Bits, bits: Bits) -> Bits {
  var before: Bits = [0; group]
  for k in 0..group {
    before[k] = if k == 0 { last[group - 1] } else { bits[max(k - 1, 0)] }
  }

  for k in 0..group { before[k] = (bits[k] <<% 1) | (before[k] >> 63) }
  before
}

// Its lists only grow, so keep it for the next rows.
pub type EdgeList {
  // These have an item for each block of the stretches that are being listed.
  starts: List<u64> = [],  // the pixels that start runs
  below: List<u64> = [],
  bases: List<Base> = [],
  steps: List<u8> = [],

  // Each stretch's edges, with its own start before them and its end after.
  pub readonly edges: List<Edge> = [],
  pub readonly listed: List<Listed> = [],
} where below.size == starts.size, bases.size == starts.size, steps.size == starts.size

// Where in the list one stretch's edges are.
pub data Listed { stretch: Size, first: Size, end: Size }

pub fn EdgeList.new() -> EdgeList { EdgeList {} }

// Puts a stretch's blocks after the first `kept`, and returns how many edges they have.
inline fn EdgeList.gather(
  edit self,
  kept: Size,
  stretch: Stretch,
  all_below: [u64],
  all_passing: [u64],
) -> Int {
  var last_below: Bits = [0; group], last_passing: Bits = [0; group], counts: Bits = [0; group]
  for at in 0..stretch.blocks() by group {
    below = bits_at(all_below, stretch.first_block + at)
    passing = bits_at(all_passing, stretch.first_block + at)
    was_below = one_pixel_back(last_below, below)
    was_passing = one_pixel_back(last_passing, passing)
    (last_below, last_passing) = (below, passing)

    var starts: Bits = [0; group], bases = [Base(0); group]
    for k in 0..group {
      offset = stretch.from + (at + k) * runs.lanes
      beyond = max(offset + runs.lanes - stretch.to, 0)
      in_stretch = if beyond < runs.lanes { u64.max_value() >> beyond } else { 0 }

      // The pixels on both sides of a crossing have to pass the look's test.
      starts[k] = (below[k] ^ was_below[k]) & passing[k] & was_passing[k] & in_stretch
      bases[k] = 2 * offset
      counts[k] += u64(starts[k].count_ones())
    }

    for k in 0..group { @starts[kept + at + k] = starts[k] }
    for k in 0..group { @below[kept + at + k] = below[k] }
    for k in 0..group { @bases[kept + at + k] = bases[k] }
    for k in 0..group { @steps[kept + at + k] = u8(starts[k].count_ones()) }
  }

  var count: u64 = 0
  for k in 0..group { count += counts[k] }
  Int(count)
}

// Leaves out any stretch that has fewer edges than `fewest`.
pub simd fn EdgeList.find(
  edit self,
  survey: Survey,
  stretches: [Stretch],
  look: Look,
  fewest: Size,
) {
  room = survey.blocks + group
  if @starts.size < room {
    self = EdgeList {
      starts: List.filled(room, u64(0)),
      below: List.filled(room, u64(0)),
      bases: List.filled(room, Base(0)),
      steps: List.filled(room, u8(0)),
    }
  }

  @listed.clear()
  (below, passing) = survey.masks_for(look)
  var kept: Size = 0, end: Size = 0
  for index, stretch in stretches {
    count = @gather(kept, stretch, below, passing)
    if count < fewest { continue }

    @listed.push(Listed { stretch: index, first: end, end: end + count + 2 })
    kept += stretch.blocks()
    end += count + 2
    @steps[kept - 1] += 2
  }

  if kept == 0 { return }

  // Blocks with no edges make up the last group.
  for k in 0..group { @starts[kept + k] = 0 }
  for k in 0..group { @steps[kept + k] = 0 }
  blocks = kept.round_up(group)
  @edges.grow_to(end + 1 + group, 0)
  fill_in(@starts[..blocks], @below[..blocks], @bases[..blocks], @steps[..blocks], edit @edges)
  for own in @listed {
    @edges[own.first] = 2 * stretches[own.stretch].from
    @edges[own.end - 1] = 2 * stretches[own.stretch].to
  }
}
