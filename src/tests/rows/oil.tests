// Reading a label under oil, from a smooth film to a drop with a sharp rim, and its spread there.
import random
import /src/camera { Stain, View }
import /src/symbology { Lot }
import ./fixtures {
  AnyPitch, BoldLabel, DarkInk, Label, Pitch, Pose, ReadableInk, SpreadPercent, Turn, Wrap,
  agree_on, any_pose, any_scale, any_stain, blur_of, gentle_rim, lots_in, mean_spread,
  most_blur_under_oil, read_row, read_through_noise,
}

test "an oily label reads in both directions, however it's curved and its ink has spread" (
  lot: Lot,
  wrap: Wrap,
  turn: Turn,
  percent: SpreadPercent,
  seed: u64,
) {
  view = View {
    wrap_degrees: F64(wrap),
    turn_degrees: F64(turn * wrap) / 110.0,
    spread: F64(percent) / 100.0,
  }

  var row = camera.scan_label(lot, view), rng = random.new(seed)
  camera.add_oil(edit row, center: rng.below(row.size), radius: rng.between(60, 200))
  camera.add_noise(edit row, edit rng)
  expect lots_in(row) == [lot]
  expect lots_in(row.reversed()) == [lot]
}

test "a margin that's both oily and in shadow is still blank" {
  var row = camera.scan_label(0, View { wrap_degrees: 97.0, turn_degrees: 1.76 })
  var rng = random.new(30)
  camera.add_oil(edit row, center: rng.below(row.size), radius: rng.between(60, 200))
  camera.add_noise(edit row, edit rng)
  expect lots_in(row) == [0]
}

// README.md calls an edge soft if it's wider than a quarter of a module, or than 4 pixels.
test "oil hides neither ink up to 140 nor its spread, unless its edges are soft" (
  lot: Lot,
  pose: Pose,
  pitch: AnyPitch,
  ink: ReadableInk,
  seed: u64,
) {
  for edge in [1.0, min(F64(pitch) / 4.0, 4.0)] {
    black = View { ..pose.view(pitch), ink: 0.0, backdrop: 220, blur: edge / 2.0 }
    in_black = pose.read(lot, black, seed)
    in_pale = pose.read(lot, View { ..black, ink: F64(ink) }, seed)
    expect agree_on(lot, in_pale)
    expect (mean_spread(in_pale) - mean_spread(in_black)).abs() <= 50
  }
}

test "oil doesn't hide dark ink's spread, at the softest edges that are allowed under it" (
  lot: Lot,
  pose: Pose,
  pitch: Pitch,
  ink: DarkInk,
  seed: u64,
) {
  blur = min(blur_of(50, pitch), most_blur_under_oil(pitch))
  black = View { ..pose.view(pitch), ink: 0.0, backdrop: 220, blur }
  in_black = pose.read(lot, black, seed)
  in_gray = pose.read(lot, View { ..black, ink: F64(ink) }, seed)
  expect in_black.size >= 2 and in_gray.size >= 2
  expect (mean_spread(in_gray) - mean_spread(in_black)).abs() <= 50
}

test "ink up to 140 reads under a stain that fades gently, and shows black ink's spread" (
  lot: Lot,
  pose: Pose,
  pitch: Pitch,
  ink: ReadableInk,
  seed: u64,
) {
  var rng = random.new(seed)
  black = View { ..pose.view(pitch), ink: 0.0, backdrop: 220, blur: min(F64(pitch) / 8.0, 2.0) }
  stain = Stain { ..any_stain(black, edit rng), rim: gentle_rim }
  readings = [black, View { ..black, ink: F64(ink) }].flat_map(view => {
    var row = camera.scan_label(lot, view)
    camera.add_stain(edit row, stain)
    read_row(row)
  })

  expect readings.map(reading => reading.lot) == [lot, lot]
  expect (readings[0].spread - readings[1].spread).abs() <= 50
}

test "ink a third as bright as its paper reads under any stain, and shows black ink's spread" (
  label: BoldLabel,
  seed: u64,
) {
  var rng = random.new(seed)
  for _ in 0..3 {
    stain = any_stain(label.view(), edit rng)
    (row, black) = (label.stained(stain), Label { ..label, ink: 0 }.stained(stain))
    expect lots_in(row) == [label.lot]

    // README.md says how far a distinct rim can move one bottle's spread.
    error = read_row(row)[0].spread - read_row(black)[0].spread
    expect error.abs() <= if stain.rim >= gentle_rim { 50 } else { 120 }
    expect agree_on(label.lot, read_through_noise(row, rows: 4, edit rng))
  }
}

// The mean is furthest off for the smallest labels, in the palest ink that's promised a rim.
test "under distinct rims, the mean spread of many bottles is within 2 points of black ink's" {
  (pitch, ink, bottles) = (each(4, 5, 7, 10), each(36, 73), 200)
  is_sharp = each(true, false)
  var rng = random.new(1), total_error = 0
  for _ in 0..bottles {
    pose = any_pose(least_wrap: 10, edit rng)
    (lot, softness, backdrop) = (rng.below(1_000_000), rng.between(10, 50), u8(rng.below(256)))
    label = Label { lot, pose, pitch, ink, softness, backdrop }
    rim = if is_sharp { 1.0 } else { any_scale(1.0, gentle_rim, edit rng) }
    stain = Stain { ..any_stain(label.view(), edit rng), rim, depth: 0.45 }
    (row, black) = (label.stained(stain), Label { ..label, ink: 0 }.stained(stain))
    error = read_row(row)[0].spread - read_row(black)[0].spread
    expect error.abs() <= 120
    total_error += error
  }

  expect total_error.abs() <= 20 * bottles
}

test "a label reads under several small drops" (label: BoldLabel, seed: u64) {
  var rng = random.new(seed), row = camera.scan_label(label.lot, label.view())
  for drop in 0..5 {
    from = F64(label.pitch) * (15.0 + 16.0 * F64(drop) + 8.0 * rng.float())
    to = from + any_scale(2.0, 4.0 * F64(label.pitch), edit rng)
    camera.add_stain(edit row, Stain { from, to, rim: 1.0 })
  }

  expect lots_in(row) == [label.lot]
}
