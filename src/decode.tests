// What a code needs in order to read, and the comparison with the plain reader. The tests of oil,
// glare, spread and a label's neighbors are in tests/rows/.
import random
import ./camera { View }
import ./codes { Spread }
import ./plain
import ./symbology { Lot }
import ./tests/rows/fixtures {
  DarkInk, Pitch, Pose, Softness, agree_on, any_pose, any_stain, blur_of, lots_in, printed,
  most_blur_under_oil, read_row,
}

test "a label with any one symbol misprinted isn't read" {
  var message = symbology.message_for(270_108)
  at = each(0..7)
  message[at] = (message[at] + each(1..11)) % 11
  expect lots_in(camera.scan(symbology.modules_for(message), View {})) == []
}

test "a code needs both guards" {
  var modules = printed(270_108)
  at = each(0, 32)
  modules[at..at + 4].copy_from(each(symbology.patterns))
  expect lots_in(camera.scan(modules, View {})) == []
}

test "a code needs both margins" {
  code = printed(270_108)
  view = View { wrap_degrees: 30.0 }
  expect lots_in(camera.scan([1, 6] + code + [6, 1], view)) == [270_108]
  expect lots_in(camera.scan([1, 4] + code + [6, 1], view)) == []
  expect lots_in(camera.scan([1, 6] + code + [4, 1], view)) == []
}

test "noise holds no code" (seed: u64) {
  var rng = random.new(seed)
  expect lots_in(rng.bytes(2000)) == []
}

test "ink under half as bright as its paper reads at any size, whatever is beyond the margins" (
  lot: Lot,
  pose: Pose,
  pitch: Pitch,
  ink: DarkInk,
  softness: Softness,
  backdrop: u8,
  seed: u64,
) {
  drawn = blur_of(softness, pitch)
  under_oil = min(drawn, most_blur_under_oil(pitch))
  for (blur, is_oily) in [(1.0, true), (under_oil, true), (drawn, false)] {
    view = View { ..pose.view(pitch), ink: F64(ink), backdrop, blur }
    expect agree_on(lot, pose.read(lot, view, seed, is_oily))
  }
}

// The other tests seldom draw this corner, where rounding matters most.
test "the smallest labels read at the steepest curves" (seed: u64) {
  var rng = random.new(seed)
  for _ in 0..100 {
    pose = any_pose(least_wrap: 100, edit rng)
    (lot, ink) = (rng.below(1_000_000), F64(rng.below(110)))
    row = camera.scan_label(lot, View { ..pose.view(pitch: 4), ink })
    expect lots_in(pose.facing(row)) == [lot]
  }
}

// A label of any size, ink and sharpness. It's often too damaged or too pale to read.
fn any_label(edit rng: random.Rng) -> List<u8> {
  pitch = if rng.chance(0.2) { 10.0 + 20.0 * rng.float() } else { 2.0 + 6.0 * rng.float() }
  paper = if rng.chance(0.2) { 20.0 + 100.0 * rng.float() } else { 220.0 }
  view = View {
    width: (pitch * (70.0 + 70.0 * rng.float())).to_int_clamped(0, 5000),
    pitch,
    wrap_degrees: 10.0 + 120.0 * rng.float(),
    spread: 0.8 * rng.float() - 0.3,
    paper,
    ink: 0.8 * paper * rng.float(),
    backdrop: u8(rng.below(256)),
    margin: 4.0 + 8.0 * rng.float(),
    blur: 0.1 + 0.4 * pitch * rng.float(),
  }

  var row = camera.scan_label(rng.below(1_000_000), view)
  if rng.chance(0.5) {
    camera.add_oil(edit row, rng.below(row.size), rng.between(20, 200))
  }

  if rng.chance(0.3) { camera.add_stain(edit row, any_stain(view, edit rng)) }
  if rng.chance(0.3) {
    camera.add_glare(edit row, rng.below(row.size), rng.between(1, 12))
  }

  if rng.chance(0.5) { camera.add_noise(edit row, edit rng) }
  if rng.chance(0.5) { row.reverse() }
  row
}

fn in_order(readings: [Reading]) -> List<(Lot, Spread)> {
  readings.map(reading => (reading.lot, reading.spread)).sorted()
}

test "any row of labels reads as it does the plain way" (seed: u64) {
  var rng = random.new(seed), row = any_label(edit rng)
  for _ in 0..rng.below(3) { row.append(any_label(edit rng)) }
  expect in_order(read_row(row)) == in_order(plain.read_row(row))
}

test "rows read the same together as alone, whatever the decoder read before" (seed: u64) {
  var rng = random.new(seed), decoder = Decoder.new()
  for _ in 0..2 {
    var rows = List.filled_by(rng.between(1, 12), _ => any_label(edit rng))
    width = rows[0].size
    for edit row in rows {
      while row.size < width { row.append(any_label(edit rng)) }
      row.truncate(width)
    }

    var sightings = List<Sighting>()
    decoder.read_rows(rows.flatten(), width, 5, edit sightings)
    for index, row in rows {
      own = sightings.filter(each => each.row == 5 + index).map(each => each.reading)
      expect in_order(own) == in_order(read_row(row))
    }
  }
}
