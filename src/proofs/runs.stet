// Why the vectors' windows are the plain scan's.
part of runs

spec fn Extremes.lane_is(self, k: Int, pixels: [u8], from: Int, to: Int) -> Bool {
  0 <= k < lanes
    and @low[k] == darkest(pixels, from, to)
    and @high[k] == brightest(pixels, from, to)
}

// Each lane has the extremes of `size` pixels, and the first lane's start at `from`.
spec fn Extremes.are_of(self, pixels: [u8], from: Int, size: Int) -> Bool {
  every k in 0..lanes { @lane_is(k, pixels, from + k, from + k + size) }
}

spec fn Slider.is_before(self, pixels: [u8], at: Int) -> Bool {
  every k in lanes - 10..lanes {
    end = at - lanes + k + 13
    @of_5.lane_is(k, pixels, end - 5, end)
      and @of_9.lane_is(k, pixels, end - 9, end)
      and @of_17.lane_is(k, pixels, end - 17, end)
  }
}

spec fn is_padded(row: [u8], padded: [u8]) -> Bool {
  padded.size >= row.size + 2 * lanes
    and every x in 0..row.size + 2 * lanes { padded[x] == plain_scan.pixel(row, x - lanes) }
}

proof fn one_pixel(pixels: [u8]) {
  claim every x, pixel in pixels {
    darkest(pixels, x, x + 1) == pixel and brightest(pixels, x, x + 1) == pixel
  }
}

// The window from..to is made of from..first_end and second..to.
spec fn is_made_of(pixels: [u8], from: Int, second: Int, first_end: Int, to: Int) -> Bool {
  darkest(pixels, from, to) == min(darkest(pixels, from, first_end), darkest(pixels, second, to))
    and brightest(pixels, from, to)
      == max(brightest(pixels, from, first_end), brightest(pixels, second, to))
}

proof fn windows_join(pixels: [u8], from: Int, second: Int, first_end: Int, to: Int) {
  require from <= second <= first_end <= to
  decreases to - from
  claim is_made_of(pixels, from, second, first_end, to)

  unfold darkest(pixels, from, to)
  unfold brightest(pixels, from, to)
  unfold darkest(pixels, second, to)
  unfold brightest(pixels, second, to)
  if from < to {
    windows_join(pixels, from, min(second, to - 1), min(first_end, to - 1), to - 1)
  }
}

proof fn windows_grow(pixels: [u8], at: Int) {
  claim every k in 0..lanes {
    end = at + k + 13
    is_made_of(pixels, end - 9, end - 5, end - 4, end)
      and is_made_of(pixels, end - 17, end - 9, end - 8, end)
      and is_made_of(pixels, end - 25, end - 17, end - 8, end)
  } by {
    windows_join(pixels, at + k + 4, at + k + 8, at + k + 9, at + k + 13)
    windows_join(pixels, at + k - 4, at + k + 4, at + k + 5, at + k + 13)
    windows_join(pixels, at + k - 12, at + k - 4, at + k + 5, at + k + 13)
  }
}

proof fn five_strips(pixels: [u8], at: Int, size: Size) {
  claim every x in at..at + lanes {
    is_made_of(pixels, x, x + size, x + size, x + 2 * size)
      and is_made_of(pixels, x, x + 2 * size, x + 2 * size, x + 3 * size)
      and is_made_of(pixels, x, x + 3 * size, x + 3 * size, x + 4 * size)
      and is_made_of(pixels, x, x + 4 * size, x + 4 * size, x + 5 * size)
  } by {
    windows_join(pixels, x, x + size, x + size, x + 2 * size)
    windows_join(pixels, x, x + 2 * size, x + 2 * size, x + 3 * size)
    windows_join(pixels, x, x + 3 * size, x + 3 * size, x + 4 * size)
    windows_join(pixels, x, x + 4 * size, x + 4 * size, x + 5 * size)
  }
}

proof fn same_window(a: [u8], in_a: Int, b: [u8], in_b: Int, size: Int) {
  require every x in in_a..in_a + size {
    plain_scan.pixel(a, x) == plain_scan.pixel(b, x - in_a + in_b)
  }

  decreases size
  claim darkest(a, in_a, in_a + size) == darkest(b, in_b, in_b + size)
  claim brightest(a, in_a, in_a + size) == brightest(b, in_b, in_b + size)

  if size > 0 { same_window(a, in_a, b, in_b, size - 1) }
}

proof fn lanes_join(a: Extremes, b: Extremes, both: Extremes, count: Int) {
  require 0 <= count <= lanes
  require every k in 0..lanes {
    both.low[k] == min(a.low[k], b.low[k]) and both.high[k] == max(a.high[k], b.high[k])
  }

  claim darkest(both.low, 0, count) == min(darkest(a.low, 0, count), darkest(b.low, 0, count))
  claim brightest(both.high, 0, count)
    == max(brightest(a.high, 0, count), brightest(b.high, 0, count))

  if count > 0 { lanes_join(a, b, both, count - 1) }
}

proof fn halves_fold(folded: Block, at: Size, whole: Block, from: Size, half: Size) {
  require half > 0, at + half <= lanes, from + 2 * half <= lanes
  require every k in at..at + half {
    folded[k] == min(whole[k - at + from], whole[k - at + from + half])
  }

  claim darkest(folded, at, at + half) == darkest(whole, from, from + 2 * half)

  windows_join(whole, from, from + half, from + half, from + 2 * half)
  prove every n in 0..half + 1 {
    darkest(folded, at, at + n)
      == min(darkest(whole, from, from + n), darkest(whole, from + half, from + half + n))
  }
}

proof fn flipping_swaps_extremes(block: Block, flipped: Block, count: Int) {
  require 0 <= count <= lanes, every k in 0..lanes { flipped[k] == 255 - block[k] }
  claim darkest(flipped, 0, count) == 255 - brightest(block, 0, count)

  if count > 0 { flipping_swaps_extremes(block, flipped, count - 1) }
}
