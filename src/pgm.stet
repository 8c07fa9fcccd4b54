// The scanner's format: binary PGM pictures, one after another, each with a `# bottle NAME`
// comment.
import io

pub table Problem | message: Str {
  not_pgm         | "expected a binary PGM picture, which begins with P5"
  bad_number      | "expected a width, a height and a top brightness, each 1 or more"
  too_deep        | "a pixel has to be one byte, so the top brightness can't be over 255"
  no_name         | "the header has no `# bottle NAME` comment"
  two_names       | "the header names more than one bottle"
  name_not_utf8   | "the bottle's name isn't UTF-8"
  cut_short       | "the input ends in the middle of this scan"
}

pub data Header { bottle: Text, width: Size, height: Size }

// Buffered input. These work as an io.Reader's do.
pub trait Source {
  fill(edit self, size: Int) -> Int fails io.Error
  buffered(self) -> [u8]
  skip(edit self, size: Int)
}

pub io.Reader is Source {
  fn fill(edit self, size: Int) -> Int { io.Reader.fill(edit self, size) }

  fn buffered(self) -> [u8] { io.Reader.buffered(self) }

  fn skip(edit self, size: Int) { io.Reader.skip(edit self, size) }
}

// The functions that take `at` move it past what they've read, even if they fail.
inline fn peek(bytes: [u8], at: Size) -> u8 { bytes.get(at) else fail Problem.cut_short }

inline fn next_byte(bytes: [u8], edit at: Size) -> u8 {
  byte = peek(bytes, at)
  at += 1
  byte
}

// Reads a comment after its `#`, and keeps the bottle's name if it gives one.
inline fn read_comment(bytes: [u8], edit at: Size, edit name: Text?) {
  start = at
  while peek(bytes, at) is not '\n' | '\r' { at += 1 }

  given = bytes[start..at].trim().strip_prefix("bottle ") else return
  if name is not none { fail Problem.two_names }

  text = given.trim().utf8() else fail Problem.name_not_utf8
  name = text
}

// Reads the spaces and comments before a number, and then the number.
inline fn read_number(bytes: [u8], edit at: Size, edit name: Text?) -> Size {
  while peek(bytes, at).is_space() or peek(bytes, at) == '#' {
    if next_byte(bytes, edit at) == '#' { read_comment(bytes, edit at, edit name) }
  }

  var number: Size = 0
  while peek(bytes, at).to_digit(10) is some(digit) {
    number = Size.of(number * 10 + digit) else fail Problem.bad_number
    at += 1
  }

  if number == 0 { fail Problem.bad_number }

  number
}

fn header_at(bytes: [u8], edit at: Size) -> Header {
  if next_byte(bytes, edit at) != 'P'
      or next_byte(bytes, edit at) != '5'
      or peek(bytes, at).is_digit() {
    fail Problem.not_pgm
  }

  var name: Text? = none
  width = read_number(bytes, edit at, edit name)
  height = read_number(bytes, edit at, edit name)
  if read_number(bytes, edit at, edit name) > 255 { fail Problem.too_deep }
  if not next_byte(bytes, edit at).is_space() { fail Problem.bad_number }

  Header { bottle: name else fail Problem.no_name, width, height }
}

// A scan's header, and where its pixels are.
pub data Picture { header: Header, from: Size, to: Size }

// Returns the next scan after `start`, if it's all there and nothing is wrong with it.
pub fn picture_in(bytes: [u8], start: Size) -> Picture? {
  var at = start
  while (try bytes.get(at)).is_space() { at += 1 }
  header = header_at(bytes, edit at) catch _ { return none }
  size = try header.width.checked_mul(header.height)
  if size > bytes.size - at { return none }

  Picture { header, from: at, to: at + size }
}

pub fn skip_spaces(edit input: any Source) {
  while input.fill(1) > 0 and input.buffered()[0].is_space() { input.skip(1) }
}

// A header that isn't all there is parsed again when more has come. Past this size, that waits for
// twice as much, to keep the time linear.
const long_header = 4096

// Returns none if there are no more scans.
pub fn read_header(edit input: any Source) -> Header? {
  skip_spaces(edit input)
  if input.buffered().is_empty() { return none }

  loop {
    var at: Size = 0
    header = header_at(input.buffered(), edit at) catch problem {
      had = input.buffered().size
      if problem is :cut_short and input.fill(had + if had > long_header { had } else { 1 }) > had {
        continue
      }

      input.skip(at)
      fail problem
    }

    input.skip(at)
    return header
  }
}

// Reads on from anywhere in the input, and returns the offset of what looks like a header. It may
// be fooled by pixels, or pass over a header that follows a false start.
pub fn find_header(edit input: io.Reader, before: Size) -> Size? {
  while input.position() < before and input.fill(2) >= 2 {
    distance = input.buffered().find_bytes("P5") else {
      input.skip(input.buffered().size - 1)
      continue
    }

    input.skip(distance)
    start = input.position()
    if start >= before { break }

    _ = read_header(edit input) catch Problem(_) { continue }
    return start
  }

  none
}

// Passes `step` rows at a time to `handle`, with the index of the first.
pub fn read_rows(edit input: any Source, header: Header, step: Size, handle: fn(Size, [u8])) {
  require step > 0

  for index in 0..header.height by step {
    size = header.width * min(step, header.height - index)

    // Asking for it all at once would allocate whatever width a damaged header gives.
    while input.buffered().size < size {
      had = input.buffered().size
      if input.fill(had + 1) == had { fail Problem.cut_short }
    }

    handle(index, input.buffered()[..size])
    input.skip(size)
  }
}

pub fn Header.text(self) -> Text { "P5\n# bottle {@bottle}\n{@width} {@height}\n255\n" }
