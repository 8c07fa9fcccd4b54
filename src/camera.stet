// A simulated camera, for samples and tests. It draws the row of brightness bytes that a scanner
// would see across a label on a round bottle.
import random
import ./symbology { Lot }

pub data View {
  width: Size = 640,
  pitch: F64 = 6.0,           // pixels to a module, where the label faces the camera
  wrap_degrees: F64 = 100.0,  // how far the code reaches around the bottle
  turn_degrees: F64 = 0.0,    // how far its middle is turned from the camera
  spread: F64 = 0.0,          // how much too wide each bar is printed, in modules
  paper: F64 = 225.0,         // its brightness, where it faces the camera
  ink: F64 = 25.0,
  backdrop: u8 = 20,    // the brightness of whatever is beyond the label
  margin: F64? = none,  // where the label ends, in modules from the code, if that's in sight
  blur: F64 = 1.0,      // how far a pixel sees to each side of its center, in pixels
}

// How many modules are inked between two places, which are measured from the code's start.
fn ink_between(modules: [u8], spread: F64, from: F64, to: F64) -> F64 {
  var inked = 0.0, left = 0.0
  for index, width in modules {
    right = left + F64(width)
    if index % 2 == 0 {
      inked += max(min(to, right + spread / 2.0) - max(from, left - spread / 2.0), 0.0)
    }

    left = right
  }

  inked
}

// `modules` has the widths of a code's bars and spaces.
pub fn scan(modules: [u8], view: View) -> List<u8> {
  length = F64(modules.sum())
  modules_per_radian = length / view.wrap_degrees.to_radians()
  radius = view.pitch * modules_per_radian
  facing = length / 2.0 + view.turn_degrees.to_radians() * modules_per_radian
  List.filled_by(view.width, x => {
    offset = F64(x) - F64(view.width) / 2.0
    if offset.abs() + view.blur >= radius { return view.backdrop }

    from = facing + ((offset - view.blur) / radius).asin() * modules_per_radian
    to = facing + ((offset + view.blur) / radius).asin() * modules_per_radian
    if view.margin is some(margin) and (to < -margin or from > length + margin) {
      return view.backdrop
    }

    covered = ink_between(modules, view.spread, from, to) / (to - from)

    // The label gets less light as it turns away.
    light = 0.5 + 0.5 * (1.0 - (offset / radius).powi(2)).sqrt()
    u8(((view.paper + (view.ink - view.paper) * covered) * light).to_int_clamped(0, 255))
  })
}

pub fn scan_label(lot: Lot, view: View) -> List<u8> {
  scan(symbology.modules_for(symbology.message_for(lot)), view)
}

// Oil darkens the label by up to 45%, and fades out `radius` pixels from its center.
pub fn add_oil(edit row: [u8], center: Int, radius: Int) {
  for x in max(center - radius, 0)..min(center + radius, row.size) {
    depth = 1.0 - (F64(x - center) / F64(radius)).powi(2)
    row[x] = u8((F64(row[x]) * (1.0 - 0.45 * depth)).to_int_clamped(0, 255))
  }
}

// Oil that lies between two places, in pixels. It fades in over `rim` pixels from each, and then
// takes `depth` of the light.
pub data Stain { from: F64, to: F64, rim: F64, depth: F64 = 0.45 }

pub fn add_stain(edit row: [u8], stain: Stain) {
  for x in 0..row.size {
    inside = min(F64(x) - stain.from, stain.to - F64(x))
    left = 1.0 - stain.depth * (inside / stain.rim).clamp(0.0, 1.0)
    row[x] = u8((F64(row[x]) * left).round().to_int_clamped(0, 255))
  }
}

// Glare hides whatever is under it.
pub fn add_glare(edit row: [u8], center: Int, radius: Int) {
  for x in max(center - radius, 0)..min(center + radius, row.size) { row[x] = 255 }
}

pub fn add_noise(edit row: [u8], edit rng: random.Rng) {
  for edit pixel in row { pixel = u8((Int(pixel) + rng.between(-6, 6)).clamp(0, 255)) }
}
