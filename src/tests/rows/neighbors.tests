// Nothing that lies beyond a label's margins may hide it, even another label.
import random
import /src/camera { View }
import /src/symbology { Lot }
import ./fixtures {
  BoldLabel, DarkInk, DimPaper, Label, Pitch, Pose, Softness, any_stain, blur_of, lots_in, printed,
  with_noise,
}

test "two codes in a row are both read" {
  modules = printed(111_111).reversed() + [10] + printed(222_222)
  expect lots_in(camera.scan(modules, View { width: 1200 })) == [111_111, 222_222]
}

test "the smallest label in pale ink is read beside a black one" {
  black = camera.scan_label(111_111, View {})
  pale =
    camera.scan_label(222_222, View { width: 290, pitch: 4.0, wrap_degrees: 110.0, ink: 120.0 })
  row = each(black + pale, pale + black)
  expect lots_in(each(row, row.reversed())) == [111_111, 222_222]
}

test "a label reads between stripes of any brightness" (
  lot: Lot,
  pitch: Pitch,
  ink: DarkInk,
  stripes: List<(u8, u8)>,
) {
  view = View { width: 95 * pitch, pitch: F64(pitch), wrap_degrees: 1.0, ink: F64(ink) }
  beyond = stripes.flat_map(((width, brightness)) => List.filled(width, brightness))
  expect lots_in(beyond + camera.scan_label(lot, view) + beyond) == [lot]
}

test "a label reads beside another, wherever the other's far end is lost" (
  lot: Lot,
  paper: DimPaper,
  backdrop: u8,
  is_upside_down: Bool,
) {
  other = camera.scan_label(999_999 - lot, View { width: 570, wrap_degrees: 1.0 })
  label = camera.scan_label(lot, View { paper: F64(paper), ink: 0.45 * F64(paper) })
  for modules in 78..=95 {
    row = concat([other[..6 * modules], label, [backdrop; 60]])
    expect lots_in(if is_upside_down { row.reversed() } else { row }).has(lot)
  }
}

test "no stain hides a label beside another" (labels: [BoldLabel; 2], seed: u64) {
  var rng = random.new(seed)
  row = labels.flat_map(label => label.stained(any_stain(label.view(), edit rng)))
  expect lots_in(row).sorted() == labels.map(label => label.lot).sorted()
}

type Labels = List<Label> where it.size <= 4

// Draws the labels side by side on dark glass, each in the view that's given for its index.
fn check_row_of(labels: [Label], view_of: fn(Size, Label) -> View) {
  var row = List<u8>()
  for index, label in labels {
    view = View { ..view_of(index, label), backdrop: 20 }
    row.append(label.pose.facing(camera.scan_label(label.lot, view)))
  }

  expect lots_in(row).sorted() == labels.map(label => label.lot).sorted()
}

test "each label in a row is read once, whatever the others' inks" (labels: Labels) {
  check_row_of(labels, (_, label) => View { ..label.view(), blur: 1.0 })
}

test "each label in a row is read once, whatever the light and the focus on each" (
  labels: Labels,
  papers: [DimPaper; 4],
) {
  check_row_of(labels, (index, label) => View {
    ..label.view(),
    paper: F64(papers[index]),
    ink: 0.45 * F64(papers[index] * label.ink) / 140.0,
    blur: blur_of(label.softness, label.pitch),
  })
}

test "a label in dim light reads, however bright its backdrop" (
  lot: Lot,
  pose: Pose,
  pitch: Pitch,
  paper: DimPaper,
  softness: Softness,
  backdrop: u8,
) {
  view = View { ..pose.view(pitch), paper: F64(paper), ink: 0.45 * F64(paper), backdrop }
  for blur in [1.0, blur_of(softness, pitch)] {
    expect lots_in(camera.scan_label(lot, View { ..view, blur })) == [lot]
  }
}

// What lies beyond a label's margins.
type Neighbor = backdrop(width: u8, brightness: u8) | label(BoldLabel)

fn Neighbor.pixels(self) -> List<u8> {
  match self {
    :backdrop(width, brightness) => List.filled(width, brightness)
    :label(other) => camera.scan_label(other.lot, other.view())
  }
}

// Two of four rows have to show the label, and none may show a lot that isn't there.
fn check_beside(neighbor: Neighbor, lot: Lot, label: [u8], noise: Int, edit rng: random.Rng) {
  (beyond, is_first) = (neighbor.pixels(), rng.chance(0.5))
  var showing = 0
  for _ in 0..4 {
    noisy = with_noise(label, noise, edit rng)
    var lots = lots_in(if is_first { noisy + beyond } else { beyond + noisy })
    if neighbor is :label(other) {
      lots.remove(lots.find(other.lot) else panic("the bright label reads"))
    }

    expect lots == [lot] or lots == []
    showing += lots.size
  }

  expect showing >= 2
}

type InkPercent = Int where 0 <= it <= 48

test "neither dim light nor noise hides a label, whatever is beside it" (
  label: BoldLabel,
  paper: DimPaper,
  percent: InkPercent,
  neighbor: Neighbor,
  seed: u64,
) {
  ink = paper * percent / 100
  blur = max(blur_of(label.softness, label.pitch), 0.5)
  row = camera.scan_label(label.lot, View {
    ..label.view(),
    paper: F64(paper),
    ink: F64(ink),
    blur,
  })

  var rng = random.new(seed)
  check_beside(neighbor, label.lot, row, noise: min((paper - ink) / 6, 6), edit rng)
}

test "nor do dim light and a stain together" (
  label: BoldLabel,
  paper: DimPaper,
  neighbor: Neighbor,
  seed: u64,
) {
  view = View { ..label.view(), paper: F64(paper), ink: F64(label.ink * paper / 220) }
  var rng = random.new(seed), row = camera.scan_label(label.lot, view)
  camera.add_stain(edit row, any_stain(view, edit rng))
  check_beside(neighbor, label.lot, row, noise: paper / 36, edit rng)
}
