// The scanner's format: binary PGM pictures, one after another, each with a `# bottle NAME`
// comment.
import io

pub table Problem | message: Str {
  not_pgm         | "expected a binary PGM picture, which begins with P5"
  bad_number      | "expected a width, a height and a top brightness, each 1 or more"
  too_deep        | "a pixel has to be one byte, so the top brightness can't be over 255"
  no_name         | "the header has no `# bottle NAME` comment"
  two_names       | "the header names more than one bottle"
  name_not_utf8   | "the bottle's name isn't UTF-8"
  long_name       | "the bottle's name is over 200 bytes"
  cut_short       | "the input ends in the middle of this scan"
}

// A report pads each line of a list to its longest name, so a damaged one could swamp it.
pub type Name = Text where it.size <= 200

// `white` is the top brightness.
pub data Header { bottle: Name, width: Size, height: Size, white: u8 = 255 }

// Buffered input. These work as an io.Reader's do.
pub trait Source {
  fill(edit self, size: Int) -> Int fails io.Error
  buffered(self) -> [u8]
  skip(edit self, size: Int)
}

pub io.Reader is Source {
  fn fill(edit self, size: Int) -> Int { io.Reader.fill(edit self, size) }

  fn buffered(self) -> [u8] { io.Reader.buffered(self) }

  fn skip(edit self, size: Int) { io.Reader.skip(edit self, size) }
}

// The bytes that have come so far, as an input that never waits for more.
type Arrived { bytes: [u8] }

Arrived is Source {
  fn fill(edit self, _size: Int) -> Int { @bytes.size }

  fn buffered(self) -> [u8] { @bytes }

  fn skip(edit self, size: Int) { @bytes = @bytes[size..] }
}

// Waits for the byte at `at`, and for none after it. So a header is parsed once, as it arrives.
inline fn peek(edit input: any Source, at: Size) -> u8 {
  if at >= input.buffered().size and input.fill(at + 1) <= at { fail Problem.cut_short }
  input.buffered()[at]
}

// The functions that edit `at` move it past what they've read, even if they fail.
inline fn next_byte(edit input: any Source, edit at: Size) -> u8 {
  byte = peek(edit input, at)
  at += 1
  byte
}

const line_ends = ascii_set("\n\r")

// Reads a comment after its `#`, and keeps the bottle's name if it gives one.
inline fn read_comment(edit input: any Source, edit at: Size, edit name: Name?) {
  start = at
  while not line_ends.has(peek(edit input, at)) {
    rest = input.buffered()[at..]
    at += rest.find_in(line_ends) else rest.size
  }

  given = input.buffered()[start..at].trim().strip_prefix("bottle ") else return
  if name is not none { fail Problem.two_names }

  text = given.trim().utf8() else fail Problem.name_not_utf8
  name = Name.of(text) else fail Problem.long_name
}

inline fn begins_a_gap(byte: u8) -> Bool { byte.is_space() or byte == '#' }

// Reads the spaces and comments before a number, and then the number.
inline fn read_number(edit input: any Source, edit at: Size, edit name: Name?) -> Size {
  while begins_a_gap(peek(edit input, at)) {
    if next_byte(edit input, edit at) == '#' { read_comment(edit input, edit at, edit name) }
  }

  var number: Size = 0
  while peek(edit input, at).to_digit(10) is some(digit) {
    number = Size.of(number * 10 + digit) else fail Problem.bad_number
    at += 1
  }

  if number == 0 { fail Problem.bad_number }

  number
}

fn header_at(edit input: any Source, edit at: Size) -> Header {
  if next_byte(edit input, edit at) != 'P'
      or next_byte(edit input, edit at) != '5'
      or not begins_a_gap(peek(edit input, at)) {
    fail Problem.not_pgm
  }

  var name: Name? = none
  width = read_number(edit input, edit at, edit name)
  height = read_number(edit input, edit at, edit name)
  white = u8.of(read_number(edit input, edit at, edit name)) else fail Problem.too_deep
  if not next_byte(edit input, edit at).is_space() { fail Problem.bad_number }

  Header { bottle: name else fail Problem.no_name, width, height, white }
}

// A scan's header, and where its pixels are.
pub data Picture { header: Header, from: Size, to: Size }

// Returns the next scan after `start`, if it's all there and nothing is wrong with it.
pub fn picture_in(bytes: [u8], start: Size) -> Picture? {
  var at = start
  while (try bytes.get(at)).is_space() { at += 1 }
  var input = Arrived { bytes }
  header = header_at(edit input, edit at) catch _ { return none }
  size = try header.width.checked_mul(header.height)
  if size > bytes.size - at { return none }

  Picture { header, from: at, to: at + size }
}

pub fn skip_spaces(edit input: any Source) {
  while input.fill(1) > 0 and input.buffered()[0].is_space() { input.skip(1) }
}

// Returns none if there are no more scans.
pub fn read_header(edit input: any Source) -> Header? {
  skip_spaces(edit input)
  if input.buffered().is_empty() { return none }

  var at: Size = 0
  header = header_at(edit input, edit at) catch Problem(problem) {
    input.skip(at)
    fail problem
  }

  input.skip(at)
  header
}

// Reads on from anywhere in the input, and returns the offset of what looks like a header. It may
// be fooled by pixels, or pass over a header that follows a false start.
pub fn find_header(edit input: io.Reader, before: Size) -> Size? {
  while input.position() < before and input.fill(2) >= 2 {
    distance = input.buffered().find_bytes("P5") else {
      input.skip(input.buffered().size - 1)
      continue
    }

    input.skip(distance)
    start = input.position()
    if start >= before { break }

    _ = read_header(edit input) catch Problem(_) { continue }
    return start
  }

  none
}

// Passes `step` rows at a time to `handle`, with the index of the first.
pub fn read_rows(edit input: any Source, header: Header, step: Size, handle: fn(Size, [u8])) {
  require step > 0

  for index in 0..header.height by step {
    size = header.width * min(step, header.height - index)

    // Asking for it all at once would allocate whatever width a damaged header gives.
    while input.buffered().size < size {
      had = input.buffered().size
      if input.fill(had + 1) == had { fail Problem.cut_short }
    }

    handle(index, input.buffered()[..size])
    input.skip(size)
  }
}

pub fn Header.text(self) -> Text { "P5\n# bottle {@bottle}\n{@width} {@height}\n{@white}\n" }
