// Cuts a stream, which only one core at a time can read, into bundles that any core can decode.
import io
import ./pgm { Picture }
import ./progress { Progress }
import ./scans { Scan, Scanner, Scans }

const read_size = 128 << 10

// A scan with more pixels is decoded as it arrives, so that it's never held whole.
const largest_held = 1 << 20

pub type Bundle = whole(bytes: List<u8>, pictures: List<Picture>) | decoded(Scan)

// Like an io.Reader, but its buffer can become a bundle without being copied. It reads standard
// input itself, unless there's a `reader`.
pub type Stream {
  reader: io.Reader?,
  bytes: List<u8> = [],
  at: Size = 0,
  has_ended: Bool = false,
  progress: Progress = Progress.new(),
}

pub fn Stream.new(take reader: io.Reader?) -> Stream { Stream { reader } }

fn Stream.name(self) -> Text { @reader?.name else "standard input" }

// Adds whatever has arrived. Returns false at the end of the input.
fn Stream.read_more(edit self) -> Bool {
  @bytes.remove_range(0, @at)
  @at = 0
  if edit @reader is some(reader) {
    @bytes.append(reader.next() else return false)
    return true
  }

  had = @bytes.size
  @bytes.grow_by(read_size, 0)
  count = match Stdin.read_into(edit @bytes[had..]) {
    :ok(size) => size
    :closed => 0
    :failed(reason) => fail io.Error { path: @name(), reason }
    :timed_out | :canceled | :malformed => fail io.Error { path: @name(), reason: :other }
  }

  @bytes.truncate(had + count)
  count > 0
}

pub Stream is pgm.Source {
  fn fill(edit self, size: Int) -> Int {
    while @bytes.size - @at < size and not @has_ended { @has_ended = not @read_more() }
    @bytes.size - @at
  }

  fn buffered(self) -> [u8] { @bytes[@at..] }

  fn skip(edit self, size: Int) { @at += size }
}

// Waits for one scan, and takes any others that have come with it. It never waits while it holds a
// whole scan, which may bring a warning. Returns none if the input has no more.
pub fn Stream.next_bundle(edit self) -> Bundle? {
  @cut_bundle() catch pgm.Problem(problem) { fail @progress.bad_scan(@name(), problem) }
}

fn Stream.cut_bundle(edit self) -> Bundle? {
  header = try pgm.read_header(edit self)
  if header.width > largest_held / header.height {
    var scanner = Scanner.new()
    scan = scanner.read_rows(edit self, header)
    @progress.count_scan(scan.name)
    return :decoded(scan)
  }

  size = header.width * header.height
  if @fill(size) < size { fail pgm.Problem.cut_short }

  var end: Size = @at + size, rest = List<u8>()
  var pictures: List<Picture> = [Picture { header, from: @at, to: end }]
  while pgm.picture_in(@bytes, end) is some(picture) {
    end = picture.to
    pictures.push(picture)
  }

  for picture in pictures { @progress.count_scan(picture.header.bottle) }

  // Buffers of one size reuse each other's memory.
  rest.reserve_exact(read_size + read_size / 4)
  rest.extend(@bytes[end..])
  @at = 0
  :whole(replace(edit @bytes, rest), pictures)
}

pub fn Bundle.scans(self) -> Scans {
  var scanner = Scanner.new(), all = Scans.new()
  match self {
    :whole(bytes, pictures) => for each in pictures {
      all.push(scanner.read_pixels(each.header, bytes[each.from..each.to]))
    }
    :decoded(scan) => all.push(scan)
  }

  all
}
