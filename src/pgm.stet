// The scanner's format: binary PGM pictures, one after another, each with a `# bottle NAME`
// comment.
import io

pub table Problem | message: Str {
  not_pgm         | "expected a binary PGM picture, which begins with P5"
  bad_number      | "expected a width, a height and a top brightness, each 1 or more"
  too_deep        | "a pixel has to be one byte, so the top brightness can't be over 255"
  no_name         | "the header has no `# bottle NAME` comment"
  two_names       | "the header names more than one bottle"
  name_not_utf8   | "the bottle's name isn't UTF-8"
  cut_short       | "the input ends in the middle of this scan"
}

pub data Header { bottle: Text, width: Size, height: Size }

fn peek(edit input: io.Reader) -> u8 {
  if input.fill(1) == 0 { fail Problem.cut_short }

  input.buffered()[0]
}

fn next_byte(edit input: io.Reader) -> u8 {
  byte = peek(edit input)
  input.skip(1)
  byte
}

// Reads a comment after its `#`, and keeps the bottle's name if it gives one.
fn read_comment(edit input: io.Reader, edit name: Text?) {
  var comment = List<u8>()
  while peek(edit input) is not '\n' | '\r' { comment.push(next_byte(edit input)) }

  given = comment.trim().strip_prefix("bottle ") else return
  if name is not none { fail Problem.two_names }

  text = given.trim().utf8() else fail Problem.name_not_utf8
  name = text
}

// Reads the spaces and comments before a number, and then the number.
fn read_number(edit input: io.Reader, edit name: Text?) -> Size {
  while peek(edit input).is_space() or peek(edit input) == '#' {
    if next_byte(edit input) == '#' { read_comment(edit input, edit name) }
  }

  var number: Size = 0
  while peek(edit input).to_digit(10) is some(digit) {
    number = Size.of(number * 10 + digit) else fail Problem.bad_number
    input.skip(1)
  }

  if number == 0 { fail Problem.bad_number }

  number
}

pub fn skip_spaces(edit input: io.Reader) {
  while input.fill(1) > 0 and input.buffered()[0].is_space() { input.skip(1) }
}

// Reads up to nine digits that aren't all 0, and one space after them.
inline fn short_number(bytes: [u8], edit at: Size) -> Size? {
  var number: Size = 0
  for count, byte in bytes[at..].first_items(10) {
    digit = byte.to_digit(10) else {
      at += count + 1
      return if byte.is_space() and number > 0 { number } else { none }
    }

    number = number * 10 + digit
  }

  none
}

// A shortcut for a good header that's laid out as `Header.text` does it. Returns its size too.
fn usual_header(bytes: [u8]) -> (Header, Size)? {
  opening = "P5\n# bottle "
  rest = try bytes.strip_prefix(opening)
  name = rest[..try rest.find_where(byte => byte <= ' ')]
  if name.is_empty() or rest[name.size] != '\n' { return none }

  var at: Size = opening.size + name.size + 1
  width = try short_number(bytes, edit at)
  height = try short_number(bytes, edit at)
  if (try short_number(bytes, edit at)) > 255 { return none }

  (Header { bottle: try name.utf8(), width, height }, at)
}

// Returns none if there are no more scans.
pub fn read_header(edit input: io.Reader) -> Header? {
  skip_spaces(edit input)
  if input.buffered().is_empty() { return none }

  (header, size) = usual_header(input.buffered()) else return read_any_header(edit input)
  input.skip(size)
  header
}

fn read_any_header(edit input: io.Reader) -> Header {
  if next_byte(edit input) != 'P' or next_byte(edit input) != '5' or peek(edit input).is_digit() {
    fail Problem.not_pgm
  }

  var name: Text? = none
  width = read_number(edit input, edit name)
  height = read_number(edit input, edit name)
  if read_number(edit input, edit name) > 255 { fail Problem.too_deep }
  if not next_byte(edit input).is_space() { fail Problem.bad_number }

  Header { bottle: name else fail Problem.no_name, width, height }
}

// Reads on from anywhere in the input, and returns the offset of what looks like a header. It may
// be fooled by pixels, or pass over a header that follows a false start.
pub fn find_header(edit input: io.Reader, before: Size) -> Size? {
  while input.position() < before and input.fill(2) >= 2 {
    distance = input.buffered().find_bytes("P5") else {
      input.skip(input.buffered().size - 1)
      continue
    }

    input.skip(distance)
    start = input.position()
    if start >= before { break }

    _ = read_header(edit input) catch Problem(_) { continue }
    return start
  }

  none
}

// Rows are passed one at a time if they're wider than this, to save memory.
const widest_in_bulk = 8192

// Passes up to `most` rows at a time to `handle`, with the index of the first.
pub fn read_rows(edit input: io.Reader, header: Header, most: Size, handle: fn(Size, [u8])) {
  require most > 0

  step = if header.width > widest_in_bulk { 1 } else { most }
  for index in 0..header.height by step {
    size = header.width * min(step, header.height - index)

    // Asking for it all at once would allocate whatever width a damaged header gives.
    while input.buffered().size < size {
      had = input.buffered().size
      if input.fill(had + 1) == had { fail Problem.cut_short }
    }

    handle(index, input.buffered()[..size])
    input.skip(size)
  }
}

pub fn Header.text(self) -> Text { "P5\n# bottle {@bottle}\n{@width} {@height}\n255\n" }
