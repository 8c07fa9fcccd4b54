// Takes the inputs' scans in order, into the counts and the trend. Where other cores have read
// ahead, it takes their scans and skips those bytes.
import cli
import cores
import io
import ./bundles { Stream }
import ./pgm
import ./pieces { Guess, Piece }
import ./progress { Progress }
import ./scans { Scanner }
import ./totals { Totals }

// Large enough that starting a piece costs little, and small enough that cores finish together.
const usual_piece_size = 2 << 20

// A regular file that's being read.
type Cursor { reader: io.Reader, file: io.Stat, progress: Progress = Progress.new() }

// Reads the scans that start before `offset`.
fn Cursor.read_up_to(edit self, offset: Size, edit totals: Totals) {
  var scanner = Scanner.new()
  {
    pgm.skip_spaces(edit @reader)
    while @reader.position() < offset and scanner.read(edit @reader) is some(scan) {
      totals.add(scan.name, scan.shown, scan.spread)
      @progress.count_scan(scan.name)
      pgm.skip_spaces(edit @reader)
    }
  } catch pgm.Problem(problem) {
    fail @progress.bad_scan(@reader.name, problem)
  }
}

fn Cursor.take_if_right(edit self, guess: Guess, edit totals: Totals) {
  @read_up_to(guess.from, edit totals)
  if @reader.position() != guess.from { return }

  // The file was opened twice, and may have been replaced or added to in between.
  if not @file.is_same_file(guess.file) or guess.to > (@reader.size() else 0) { return }

  _ = @reader.seek(guess.to)
  totals.add_all(guess.scans)
  @progress.add(guess.progress)
}

fn read_stream(take stream: Stream, edit totals: Totals) {
  // The fold has to own the totals, so empty ones stand in until it ends.
  (totals, _) = cores.fold_stream(
    stream,
    Stream.next_bundle,
    :in_order,
    replace(edit totals, Totals.new(period_size: 1, limit: 0)),
    bundle => bundle.scans(),
    (edit so_far, take decoded) => so_far.add_all(decoded),
  )
}

// Standard input may be redirected from a file.
type Input = named(cli.File) | redirected(io.File) | stream

// An input that can't be looked at is left until its turn, which reports why.
fn Input.regular_file(self) -> io.Stat? {
  stat = match self {
    :named(file) => try (io.stat(file.path()) catch _ { none })
    :redirected(file) => file.stat() catch _ { return none }
    :stream => return none
  }

  if stat.kind is :file { stat } else { none }
}

// A piece that can't be read ahead is left until its turn too.
fn Input.read_ahead(self, piece: Piece) -> Guess? {
  {
    match self {
      :named(file) => piece.read(io.open(file.path()))
      :redirected(file) => piece.read(file)
      :stream => none
    }
  } catch _ {
    none
  }
}

type Intake { totals: Totals, opened: Size = 0, latest: Cursor? = none }

fn Intake.finish_latest(edit self) {
  if edit @latest is some(cursor) { cursor.read_up_to(Size.largest(), edit @totals) }
  @latest = none
}

// A stream is read to its end at once, since no guesses will come for it.
fn Intake.open(edit self, input: Input) {
  reader = match input {
    :named(file) => io.reader(file.path())
    :redirected(file) => file.reader()
    :stream => return read_stream(Stream.new(none), edit @totals)
  }

  file = input.regular_file() else return read_stream(Stream.new(reader), edit @totals)
  @latest = Cursor { reader, file }
}

// Opens the first `count` inputs, each after finishing the one before.
fn Intake.open_first(edit self, inputs: [Input], count: Size) {
  while @opened < count {
    @finish_latest()
    @open(inputs[@opened])
    @opened += 1
  }
}

fn Intake.offer(edit self, inputs: [Input], guess: Guess) {
  // A guess that covers its whole file is right, so that needn't be opened again.
  if guess.from == 0 and guess.to == guess.file.size {
    @open_first(inputs, guess.input)
    @finish_latest()
    @opened += 1
    return @totals.add_all(guess.scans)
  }

  @open_first(inputs, guess.input + 1)
  if edit @latest is some(cursor) { cursor.take_if_right(guess, edit @totals) }
}

fn read_inputs(inputs: [Input], take totals: Totals, piece_size: Size) -> Totals {
  var intake = Intake { totals }, ahead = List<Piece>()
  for index, input in inputs {
    if input.regular_file() is some(file) { ahead.append(pieces.cut(index, file.size, piece_size)) }
  }

  if ahead.sum(piece => piece.to - piece.from) > piece_size {
    intake = cores.fold(
      ahead,
      :in_order,
      intake,
      piece => inputs[piece.input].read_ahead(piece),
      (edit so_far, take result) => if result is some(guess) { so_far.offer(inputs, guess) },
    )
  }

  intake.open_first(inputs, inputs.size)
  intake.finish_latest()
  intake.totals.end_period()
  take intake.totals
}

fn inputs_for(files: [cli.File]) -> List<Input> {
  if not files.is_empty() { return files.map(file => Input.named(file)) }

  file = io.open_stdin() else return [:stream]
  [:redirected(file)]
}

// Reads the files, or else standard input. It warns of spreading bars as it goes.
pub fn read(files: [cli.File], take totals: Totals) -> Totals {
  read_inputs(inputs_for(files), totals, usual_piece_size)
}
