// Labels within the limits that README.md gives, and ways to spoil them and read them. The tests in
// this folder take one subject each, and give the decoder a row at a time.
import random
import /src/camera { Stain, View }
import /src/codes { Reading }
import /src/decode { Decoder, Sighting }
import /src/symbology { Lot }

// The widths of a lot's bars and spaces.
pub fn printed(lot: Lot) -> List<u8> { symbology.modules_for(symbology.message_for(lot)) }

pub fn read_row(row: [u8]) -> List<Reading> {
  var decoder = Decoder.new(), sightings = List<Sighting>()
  decoder.read_rows(row, row.size, 0, edit sightings)
  sightings.map(sighting => sighting.reading)
}

pub fn lots_in(row: [u8]) -> List<Lot> { read_row(row).map(reading => reading.lot) }

// Whether several rows' readings are enough to accept a bottle in this lot.
pub fn agree_on(lot: Lot, readings: [Reading]) -> Bool {
  readings.size >= 2 and readings.all(reading => reading.lot == lot)
}

pub fn mean_spread(readings: [Reading]) -> Int {
  readings.sum(reading => reading.spread) / readings.size
}

// Moves each pixel by up to `noise` levels, either way.
pub fn with_noise(row: [u8], noise: Int, edit rng: random.Rng) -> List<u8> {
  row.map(pixel => u8((rng.between(-noise, noise) + pixel).clamp(0, 255)))
}

// The readings in several copies of a row, each with noise of its own.
pub fn read_through_noise(
  row: [u8],
  rows: Size,
  edit rng: random.Rng,
  noise: Int = 6,
) -> List<Reading> {
  List.filled_by(rows, _ => read_row(with_noise(row, noise, edit rng))).flatten()
}

pub type Wrap = Int where 10 <= it <= 110
pub type Turn = Int where -5 <= it <= 5
pub type SpreadPercent = Int where -20 <= it <= 40

// How a label is printed and held, within what README.md allows.
pub data Pose { wrap: Wrap, turn: Turn, percent: SpreadPercent, is_upside_down: Bool }

// The picture takes in both margins, and some of what lies beyond them.
pub fn Pose.view(self, pitch: Int) -> View {
  View {
    width: 110 * pitch,
    pitch: F64(pitch),
    wrap_degrees: F64(@wrap),
    turn_degrees: F64(@turn * @wrap) / 110.0,
    spread: F64(@percent) / 100.0,
    paper: 220.0,
    margin: F64(symbology.printed_margin),
  }
}

pub fn Pose.facing(self, row: [u8]) -> List<u8> {
  if @is_upside_down { row.reversed() } else { copy row }
}

// The readings in four noisy rows. Any oil is one stain across them all.
pub fn Pose.read(self, lot: Lot, view: View, seed: u64, is_oily: Bool = true) -> List<Reading> {
  var row = camera.scan_label(lot, view), rng = random.new(seed)
  if is_oily {
    camera.add_oil(edit row, center: rng.below(row.size), radius: rng.between(60, 200))
  }

  read_through_noise(@facing(row), rows: 4, edit rng)
}

pub fn any_pose(least_wrap: Wrap, edit rng: random.Rng) -> Pose {
  Pose {
    wrap: rng.between(least_wrap, 110),
    turn: rng.between(-5, 5),
    percent: rng.between(-20, 40),
    is_upside_down: rng.chance(0.5),
  }
}

// In pixels to a module.
pub type Pitch = Int where 4 <= it <= 48
pub type AnyPitch = Int where 4 <= it <= 64

// On paper at 220, dark ink is under half as bright, and any up to 140 has to read.
pub type DarkInk = Int where 0 <= it < 110
pub type ReadableInk = Int where 0 <= it <= 140

pub type DimPaper = Int where 24 <= it <= 220

// How wide an edge is, in hundredths of a module.
pub type Softness = Int where 10 <= it <= 50

pub fn blur_of(softness: Softness, pitch: Int) -> F64 { F64(softness * pitch) / 200.0 }

// Under oil, an edge may be a third of a module wide, or 4 pixels if that's more.
pub fn most_blur_under_oil(pitch: Int) -> F64 { max(F64(pitch) / 3.0, 4.0) / 2.0 }

// Each doubling is as likely as the next.
pub fn any_scale(least: F64, most: F64, edit rng: random.Rng) -> F64 {
  least * (most / least).pow(rng.float())
}

// In pixels. A stain that fades in faster has a distinct rim.
pub const gentle_rim = 60.0

// From a drop of a pixel or two to a stain that covers the label, with a rim that's sharp or
// gentle.
pub fn any_stain(view: View, edit rng: random.Rng) -> Stain {
  (middle, reach) = (F64(rng.below(view.width)), any_scale(1.0, F64(view.width), edit rng))
  Stain {
    from: middle - reach,
    to: middle + reach,
    rim: if rng.chance(0.3) { 1.0 } else { any_scale(1.0, min(reach, 2.0 * gentle_rim), edit rng) },
    depth: if rng.chance(0.7) { 0.45 } else { 0.45 * rng.float() },
  }
}

// A label on paper at 220, and how it's held and focused.
pub data Label {
  lot: Lot,
  pose: Pose,
  pitch: AnyPitch,
  ink: ReadableInk,
  softness: Softness,
  backdrop: u8,
}

// Its ink is at most a third as bright as its paper, so it has to read under any stain.
pub type BoldLabel = Label where it.ink <= 73 and it.pitch <= 48

// The focus is sharp enough for oil.
pub fn Label.view(self) -> View {
  blur = min(blur_of(@softness, @pitch), most_blur_under_oil(@pitch))
  View { ..@pose.view(@pitch), ink: F64(@ink), backdrop: @backdrop, blur: max(blur, 0.5) }
}

pub fn Label.stained(self, stain: Stain) -> List<u8> {
  var row = camera.scan_label(@lot, @view())
  camera.add_stain(edit row, stain)
  @pose.facing(row)
}
