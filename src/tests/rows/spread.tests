// Measuring the spread, in any ink and any light.
import random
import /src/camera { View }
import /src/codes { Spread }
import /src/symbology { Lot }
import ./fixtures {
  AnyPitch, Pitch, Pose, ReadableInk, Softness, agree_on, blur_of, mean_spread, read_row,
  read_through_noise,
}

fn spreads_in(lot: Lot, view: View) -> List<Spread> {
  read_row(camera.scan_label(lot, view)).map(reading => reading.spread)
}

test "the spread is measured to a twentieth of a module" {
  percent = each(-20, 0, 10, 25, 50)
  view = View { wrap_degrees: each(60.0, 90.0, 120.0), spread: F64(percent) / 100.0 }
  readings = read_row(camera.scan_label(each(0, 270_108, 345_699), view))
  expect (readings[0].spread - 10 * percent).abs() <= 50
}

test "a row shows the spread that was printed, wherever its edges fall in their pixels" (
  lot: Lot,
  pose: Pose,
  pitch: AnyPitch,
  ink: ReadableInk,
  softness: Softness,
) {
  // A pixel takes in at least its own width. One more pixel moves the label by half of one.
  view = View {
    ..pose.view(pitch),
    ink: F64(ink),
    backdrop: 220,
    blur: max(blur_of(softness, pitch), 0.5),
  }

  for width in view.width..=view.width + 1 {
    // Two pixels place the very sharpest edge only to an eighth of one, and a bar has two edges.
    error = spreads_in(lot, View { ..view, width })[0] - 10 * pose.percent
    expect error.abs() <= max(50, 250 / pitch)
  }
}

type Ink = Int where 0 <= it <= 220

test "ink up to 140 reads, and any that reads shows the spread that black ink would" (
  lot: Lot,
  pose: Pose,
  pitch: AnyPitch,
  ink: Ink,
  softness: Softness,
) {
  black = View { ..pose.view(pitch), ink: 0.0, backdrop: 220, blur: blur_of(softness, pitch) }
  in_black = spreads_in(lot, black)[0]
  spreads = spreads_in(lot, View { ..black, ink: F64(ink) })
  expect spreads.size == 1 or ink > 140
  expect spreads.all(spread => (spread - in_black).abs() <= 50)
}

test "ink that's nearly black shows black's spread, though its edges halve their pixels" {
  view = Pose { wrap: 10, turn: 5, percent: -18, is_upside_down: false }.view(pitch: 11)
  black = View { ..view, ink: 0.0, backdrop: 220, blur: 1.98 }
  expect (spreads_in(0, View { ..black, ink: 2.0 })[0] - spreads_in(0, black)[0]).abs() <= 50
}

test "small labels in pale ink show their spread, on average" {
  view = Pose { wrap: 100, turn: 0, percent: each(0, 30), is_upside_down: false }.view(each(4..8))
  ink = each(100.0, 120.0, 140.0)
  var in_black = 0, in_pale = 0
  for n in 0..10 {
    black = View { ..view, ink: 0.0, backdrop: 220, turn_degrees: F64(n) - 5.0 }
    in_black += spreads_in(98_765 * n, black)[0]
    in_pale += spreads_in(98_765 * n, View { ..black, ink })[0]
  }

  expect (in_pale - in_black).abs() / 10 <= 25
}

test "pale ink shows its spread when an edge is nearly a module wide" {
  percent = each(0, 20)
  view = View { width: 3800, pitch: 40.0, wrap_degrees: 1.0, paper: 220.0, blur: each(12.0, 15.5) }
  spreads =
    spreads_in(270_106, View { ..view, ink: each(120.0, 140.0), spread: F64(percent) / 100.0 })
  expect (spreads[0] - 10 * percent).abs() <= 50
}

test "noise hides neither ink up to 140 nor its spread, however soft its edges" (
  lot: Lot,
  pose: Pose,
  pitch: AnyPitch,
  ink: ReadableInk,
  softness: Softness,
  seed: u64,
) {
  black = View { ..pose.view(pitch), ink: 0.0, backdrop: 220, blur: blur_of(softness, pitch) }
  spreads = [black, View { ..black, ink: F64(ink) }].map(view => {
    var rng = random.new(seed)
    readings = read_through_noise(camera.scan_label(lot, view), rows: 8, edit rng)
    expect agree_on(lot, readings)
    mean_spread(readings)
  })

  expect (spreads[0] - spreads[1]).abs() <= 50
}

// How many levels darker than its paper the ink is, where the label faces the camera.
type Contrast = Int where 20 <= it <= 60

test "in any light, ink that's 20 levels darker than its paper shows black ink's spread" (
  lot: Lot,
  pose: Pose,
  pitch: AnyPitch,
  contrast: Contrast,
  ink: u8,
  softness: Softness,
  seed: u64,
) {
  // Brightnesses are seldom whole numbers until the camera rounds them.
  var rng = random.new(seed)
  paper = F64(contrast + ink % (2 * contrast)) + rng.float()
  blur = max(blur_of(softness, pitch), 0.5)
  for wrap in [0.01, F64(pose.wrap)] {
    black = View {
      ..pose.view(pitch),
      wrap_degrees: wrap,
      turn_degrees: F64(pose.turn) * wrap / 110.0,
      spread: (F64(pose.percent) + rng.float()) / 100.0,
      ink: 0.0,
      backdrop: 220,
      blur,
    }

    in_black = spreads_in(lot, black)[0]
    spreads = spreads_in(lot, View { ..black, paper, ink: paper - F64(contrast) })
    expect spreads.size == 1 or paper >= 2.0 * F64(contrast)
    expect spreads.all(spread => (spread - in_black).abs() <= 50)
  }
}

test "noise doesn't hide a dim label's spread" (lot: Lot, pose: Pose, pitch: Pitch, seed: u64) {
  var rng = random.new(seed)
  black = View { ..pose.view(pitch), ink: 0.0, backdrop: 220, blur: blur_of(50, pitch) }
  label = camera.scan_label(lot, View { ..black, paper: 36.0, ink: 16.0 })
  readings = read_through_noise(label, rows: 8, edit rng, noise: 2)
  expect readings.size >= 2
  expect (mean_spread(readings) - spreads_in(lot, black)[0]).abs() <= 50
}
