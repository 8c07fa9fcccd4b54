// Shrinks a large code that's too soft or noisy to read as it is. At half the size, its edges are
// sharper and its noise is less.
import ./codes { Code }
import ./symbology { smallest_code }

// A smaller code's bars don't survive enough blur to need the blurred look, or halving.
pub const smallest_blurred = 4 * smallest_code

// The mean of each pair of pixels. Rounding them all one way would thin or widen a dim label's
// bars.
pub simd fn halve(pixels: [u8]) -> List<u8> {
  List.filled_by(
    pixels.size / 2,
    x => u8((u16(pixels[2 * x]) + pixels[2 * x + 1] + u16(x & 1)) >> 1),
  )
}

// The pixels as they were scanned. Those that are being read begin at `start`, and each is made of
// `scale` of them.
pub type Original { pixels: [u8], start: Size, scale: Size }

pub fn Original.new(pixels: [u8]) -> Original { Original { pixels, start: 0, scale: 1 } }

fn Original.offset_of(self, x: Size) -> Size { @start + x * @scale }

// For the pixels from `x` on, once they've been halved.
pub fn Original.halved_from(self, x: Size) -> Original {
  Original { ..self, start: @offset_of(x), scale: 2 * @scale }
}

pub fn Original.as_scanned(self, code: Code) -> Code {
  Code { ..code, from: @offset_of(code.from), to: @offset_of(code.to) }
}

// Halving mustn't leave a code too few pixels to measure. Nor may it smooth over a sudden edge, as
// glare's is, which would give damage one more chance to read as another lot.
fn Original.survives_halving(self, code: Code) -> Bool {
  if code.to - code.from < smallest_code { return false }

  own = @pixels[@offset_of(code.from)..@offset_of(code.to)]
  var low = own[0], high = own[0], steepest = 0
  for x in 1..own.size {
    (low, high) = (min(low, own[x]), max(high, own[x]))
    steepest = max(steepest, (Int(own[x]) - own[x - 1]).abs())
  }

  2 * steepest <= high - low
}

// Whether a code in the pixels that are being read counts.
pub inline fn Original.allows(self, code: Code) -> Bool { @scale == 1 or @survives_halving(code) }
