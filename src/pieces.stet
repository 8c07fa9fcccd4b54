// Cuts files into pieces that cores can read ahead, each by itself.
//
// Only a header tells where the next scan starts, and pixels may look like a header. So a core has
// to guess where its piece's first scan is. What it reads counts only if the scans before that turn
// out to end just there.
import io
import ./pgm
import ./progress { Progress }
import ./scans { Scanner, Scans }

// The scans that start between two offsets. `input` is the file's place among the inputs.
pub data Piece { input: Size, from: Size, to: Size }

// Scans that follow one another between two offsets of a file, if one really starts at the first.
pub data Guess {
  input: Size,
  file: io.Stat,
  from: Size,
  to: Size,
  scans: Scans = Scans.new(),
  progress: Progress = Progress.new(),
}

pub fn cut(input: Size, file_size: Size, piece_size: Size) -> List<Piece> {
  require piece_size > 0

  List.filled_by(file_size.ceil_div(piece_size), index => {
    Piece { input, from: index * piece_size, to: min((index + 1) * piece_size, file_size) }
  })
}

fn Piece.add_scans(self, edit reader: io.Reader, edit guess: Guess) {
  var scanner = Scanner.new()
  while guess.to < @to and scanner.read(edit reader) is some(scan) {
    pgm.skip_spaces(edit reader)
    guess.progress.count_scan(scan.name)
    guess.scans.push(scan)
    guess.to = reader.position()
  }
}

pub fn Piece.read(self, file: io.File) -> Guess? {
  // A false header may give any size, so reading stops a piece further on.
  end = @to + (@to - @from)
  var reader = file.reader(at: @from, max_bytes: end - @from)
  from = try pgm.find_header(edit reader, before: @to)
  if not reader.seek(from) { return none }

  // Trouble just ends the guess. If it's real, reading on in order meets it again, and reports it.
  var guess = Guess { input: @input, file: file.stat(), from, to: from }
  @add_scans(edit reader, edit guess) catch _ {}
  guess
}
