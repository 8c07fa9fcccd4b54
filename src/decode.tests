import random
import ./camera { View }
import ./codes { Spread }
import ./plain
import ./symbology { Lot }
import ./tests/rows/fixtures {
  BoldLabel, DarkInk, DimPaper, Label, Pitch, Pose, Softness, agree_on, any_pose, any_stain,
  blur_of, lots_in, most_blur_under_oil, read_row, with_noise,
}

fn printed(lot: Lot) -> List<u8> { symbology.modules_for(symbology.message_for(lot)) }

test "a label with any one symbol misprinted isn't read" {
  var message = symbology.message_for(270_108)
  at = each(0..7)
  message[at] = (message[at] + each(1..11)) % 11
  expect lots_in(camera.scan(symbology.modules_for(message), View {})) == []
}

test "a code needs both guards" {
  var modules = printed(270_108)
  at = each(0, 32)
  modules[at..at + 4].copy_from(each(symbology.patterns))
  expect lots_in(camera.scan(modules, View {})) == []
}

test "a code needs both margins" {
  code = printed(270_108)
  view = View { wrap_degrees: 30.0 }
  expect lots_in(camera.scan([1, 6] + code + [6, 1], view)) == [270_108]
  expect lots_in(camera.scan([1, 4] + code + [6, 1], view)) == []
  expect lots_in(camera.scan([1, 6] + code + [4, 1], view)) == []
}

test "two codes in a row are both read" {
  modules = printed(111_111).reversed() + [10] + printed(222_222)
  expect lots_in(camera.scan(modules, View { width: 1200 })) == [222_222, 111_111]
}

test "noise holds no code" (seed: u64) {
  var rng = random.new(seed)
  expect lots_in(rng.bytes(2000)) == []
}

test "ink under half as bright as its paper reads at any size, whatever is beyond the margins" (
  lot: Lot,
  pose: Pose,
  pitch: Pitch,
  ink: DarkInk,
  softness: Softness,
  backdrop: u8,
  seed: u64,
) {
  drawn = blur_of(softness, pitch)
  under_oil = min(drawn, most_blur_under_oil(pitch))
  for (blur, is_oily) in [(1.0, true), (under_oil, true), (drawn, false)] {
    view = View { ..pose.view(pitch), ink: F64(ink), backdrop, blur }
    expect agree_on(lot, pose.read(lot, view, seed, is_oily))
  }
}

// The other tests seldom draw this corner, where rounding matters most.
test "the smallest labels read at the steepest curves" (seed: u64) {
  var rng = random.new(seed)
  for _ in 0..100 {
    pose = any_pose(least_wrap: 100, edit rng)
    (lot, ink) = (rng.below(1_000_000), F64(rng.below(110)))
    row = camera.scan_label(lot, View { ..pose.view(pitch: 4), ink })
    expect lots_in(pose.facing(row)) == [lot]
  }
}

test "a label in dim light reads, however bright its backdrop" (
  lot: Lot,
  pose: Pose,
  pitch: Pitch,
  paper: DimPaper,
  softness: Softness,
  backdrop: u8,
) {
  view = View { ..pose.view(pitch), paper: F64(paper), ink: 0.45 * F64(paper), backdrop }
  for blur in [1.0, blur_of(softness, pitch)] {
    expect lots_in(camera.scan_label(lot, View { ..view, blur })) == [lot]
  }
}

// What lies beyond a label's margins.
type Neighbor = backdrop(width: u8, brightness: u8) | label(BoldLabel)

fn Neighbor.pixels(self) -> List<u8> {
  match self {
    :backdrop(width, brightness) => List.filled(width, brightness)
    :label(other) => camera.scan_label(other.lot, other.view())
  }
}

// Two of four rows have to show the label, and none may show a lot that isn't there.
fn check_beside(neighbor: Neighbor, lot: Lot, label: [u8], noise: Int, edit rng: random.Rng) {
  (beyond, is_first) = (neighbor.pixels(), rng.chance(0.5))
  var showing = 0
  for _ in 0..4 {
    noisy = with_noise(label, noise, edit rng)
    var lots = lots_in(if is_first { noisy + beyond } else { beyond + noisy })
    if neighbor is :label(other) {
      lots.remove(lots.find(other.lot) else panic("the bright label reads"))
    }

    expect lots == [lot] or lots == []
    showing += lots.size
  }

  expect showing >= 2
}

type InkPercent = Int where 0 <= it <= 48

test "neither dim light nor noise hides a label, whatever is beside it" (
  label: BoldLabel,
  paper: DimPaper,
  percent: InkPercent,
  neighbor: Neighbor,
  seed: u64,
) {
  ink = paper * percent / 100
  blur = max(blur_of(label.softness, label.pitch), 0.5)
  row = camera.scan_label(label.lot, View {
    ..label.view(),
    paper: F64(paper),
    ink: F64(ink),
    blur,
  })

  var rng = random.new(seed)
  check_beside(neighbor, label.lot, row, noise: min((paper - ink) / 6, 6), edit rng)
}

test "nor do dim light and a stain together" (
  label: BoldLabel,
  paper: DimPaper,
  neighbor: Neighbor,
  seed: u64,
) {
  view = View { ..label.view(), paper: F64(paper), ink: F64(label.ink * paper / 220) }
  var rng = random.new(seed), row = camera.scan_label(label.lot, view)
  camera.add_stain(edit row, any_stain(view, edit rng))
  check_beside(neighbor, label.lot, row, noise: paper / 36, edit rng)
}

test "a label reads between stripes of any brightness" (
  lot: Lot,
  pitch: Pitch,
  ink: DarkInk,
  stripes: List<(u8, u8)>,
) {
  view = View { width: 95 * pitch, pitch: F64(pitch), wrap_degrees: 1.0, ink: F64(ink) }
  beyond = stripes.flat_map(((width, brightness)) => List.filled(width, brightness))
  expect lots_in(beyond + camera.scan_label(lot, view) + beyond) == [lot]
}

test "no stain hides a label beside another" (labels: [BoldLabel; 2], seed: u64) {
  var rng = random.new(seed)
  row = labels.flat_map(label => label.stained(any_stain(label.view(), edit rng)))
  expect lots_in(row).sorted() == labels.map(label => label.lot).sorted()
}

type Labels = List<Label> where it.size <= 4

// Draws the labels side by side on dark glass, each in the view that's given for its index.
fn check_row_of(labels: [Label], view_of: fn(Size, Label) -> View) {
  var row = List<u8>()
  for index, label in labels {
    view = View { ..view_of(index, label), backdrop: 20 }
    row.append(label.pose.facing(camera.scan_label(label.lot, view)))
  }

  expect lots_in(row).sorted() == labels.map(label => label.lot).sorted()
}

test "each label in a row is read once, whatever the others' inks" (labels: Labels) {
  check_row_of(labels, (_, label) => View { ..label.view(), blur: 1.0 })
}

test "each label in a row is read once, whatever the light and the focus on each" (
  labels: Labels,
  papers: [DimPaper; 4],
) {
  check_row_of(labels, (index, label) => View {
    ..label.view(),
    paper: F64(papers[index]),
    ink: 0.45 * F64(papers[index] * label.ink) / 140.0,
    blur: blur_of(label.softness, label.pitch),
  })
}

test "a label reads beside another, wherever the other's far end is lost" (
  lot: Lot,
  paper: DimPaper,
  backdrop: u8,
  is_upside_down: Bool,
) {
  other = camera.scan_label(999_999 - lot, View { width: 570, wrap_degrees: 1.0 })
  label = camera.scan_label(lot, View { paper: F64(paper), ink: 0.45 * F64(paper) })
  for modules in 78..=95 {
    row = concat([other[..6 * modules], label, [backdrop; 60]])
    expect lots_in(if is_upside_down { row.reversed() } else { row }).has(lot)
  }
}

test "the smallest label in pale ink is read beside a black one" {
  black = camera.scan_label(111_111, View {})
  pale =
    camera.scan_label(222_222, View { width: 290, pitch: 4.0, wrap_degrees: 110.0, ink: 120.0 })
  row = each(black + pale, pale + black)
  expect lots_in(each(row, row.reversed())) == [111_111, 222_222]
}

// A label of any size, ink and sharpness. It's often too damaged or too pale to read.
fn any_label(edit rng: random.Rng) -> List<u8> {
  pitch = if rng.chance(0.2) { 10.0 + 20.0 * rng.float() } else { 2.0 + 6.0 * rng.float() }
  paper = if rng.chance(0.2) { 20.0 + 100.0 * rng.float() } else { 220.0 }
  view = View {
    width: (pitch * (70.0 + 70.0 * rng.float())).to_int_clamped(0, 5000),
    pitch,
    wrap_degrees: 10.0 + 120.0 * rng.float(),
    spread: 0.8 * rng.float() - 0.3,
    paper,
    ink: 0.8 * paper * rng.float(),
    backdrop: u8(rng.below(256)),
    margin: 4.0 + 8.0 * rng.float(),
    blur: 0.1 + 0.4 * pitch * rng.float(),
  }

  var row = camera.scan_label(rng.below(1_000_000), view)
  if rng.chance(0.5) {
    camera.add_oil(edit row, rng.below(row.size), rng.between(20, 200))
  }

  if rng.chance(0.3) { camera.add_stain(edit row, any_stain(view, edit rng)) }
  if rng.chance(0.3) {
    camera.add_glare(edit row, rng.below(row.size), rng.between(1, 12))
  }

  if rng.chance(0.5) { camera.add_noise(edit row, edit rng) }
  if rng.chance(0.5) { row.reverse() }
  row
}

fn in_order(readings: [Reading]) -> List<(Lot, Spread)> {
  readings.map(reading => (reading.lot, reading.spread)).sorted()
}

test "any row of labels reads as it does the plain way" (seed: u64) {
  var rng = random.new(seed), row = any_label(edit rng)
  for _ in 0..rng.below(3) { row.append(any_label(edit rng)) }
  expect in_order(read_row(row)) == in_order(plain.read_row(row))
}

test "rows read the same together as alone, whatever the decoder read before" (seed: u64) {
  var rng = random.new(seed), decoder = Decoder.new()
  for _ in 0..2 {
    var rows = List.filled_by(rng.between(1, 12), _ => any_label(edit rng))
    width = rows[0].size
    for edit row in rows {
      while row.size < width { row.append(any_label(edit rng)) }
      row.truncate(width)
    }

    var sightings = List<Sighting>()
    decoder.read_rows(rows.flatten(), width, 5, edit sightings)
    for index, row in rows {
      own = sightings.filter(each => each.row == 5 + index).map(each => each.reading)
      expect in_order(own) == in_order(read_row(row))
    }
  }
}
