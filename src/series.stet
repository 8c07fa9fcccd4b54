// Keeps a list of names in little memory.
//
// Names usually count up, so only the first of each series is kept. A series is names that came one
// after another, and whose last two digits go up by one. Any other name is a series by itself.

// With more, a lookup could have to go through hundreds of short series that share a stem.
const serial_digits = 2

spec fn is_digit_at(name: [u8], at: Int) -> Bool { 0 <= at < name.size and '0' <= name[at] <= '9' }

spec fn stem_size(name: [u8]) -> Int {
  claim 0 <= result <= name.size

  if not is_digit_at(name, name.size - 1) { return name.size }
  if is_digit_at(name, name.size - 2) { name.size - 2 } else { name.size - 1 }
}

pub spec fn stem_of(name: [u8]) -> [u8] { name[..stem_size(name)] }

spec fn serial_of(name: [u8]) -> Int {
  match name.size - stem_size(name) {
    0 => 0
    1 => name[name.size - 1] - '0'
    else => 10 * (name[name.size - 2] - '0') + name[name.size - 1] - '0'
  }
}

// Whether counting up from `first` gives `name` after this many steps.
spec fn follows(first: [u8], name: [u8], steps: Int) -> Bool {
  opaque
  name.size == first.size
    and stem_of(name) == stem_of(first)
    and serial_of(name) == serial_of(first) + steps
}

proof fn only_one_follows(first: [u8], a: [u8], b: [u8], steps: Int) {
  require follows(first, a, steps), follows(first, b, steps)
  claim a == b
}

// Returns the size of a name's stem, and the serial number that follows it.
inline fn split(name: Str) -> (Size, Int) {
  claim result.0 == stem_size(name) and result.1 == serial_of(name)

  var stem = name.size, serial = 0, unit = 1
  while stem > max(name.size - serial_digits, 0) and name[stem - 1].to_digit(10) is some(digit) {
    invariant if stem == name.size { serial == 0 and unit == 1 }
    invariant if stem == name.size - 1 { serial == name[stem] - '0' and unit == 10 }

    serial += unit * digit
    unit *= 10
    stem -= 1
  }

  (stem, serial)
}

pub inline fn stem_in(name: Str) -> [u8] {
  claim result == stem_of(name)

  name.bytes[..split(name).0]
}

// Where a series' first name ends in `text`, and the number after its last name's.
pub data SeriesEnd { in_text: Size, number: Size }

// Series count from 1, so each begins where the one before it ends.
pub type SeriesList {
  text: Text = "",
  pub readonly ends: List<SeriesEnd> = [SeriesEnd { in_text: 0, number: 0 }],
  pub readonly names: ProofOnly<List<Text>> = proof_only([]),
} where ends.size > 0
  claim @ends[0].number == 0
  claim @ends[@ends.size - 1].number == @names.size and @ends[@ends.size - 1].in_text == @text.size
  claim every series in 1..@ends.size { is_series(@text, @names, @ends[series - 1], @ends[series]) }

spec fn is_series(text: [u8], names: [Text], from: SeriesEnd, to: SeriesEnd) -> Bool {
  from.number < to.number <= names.size
    and from.in_text <= to.in_text <= text.size
    and text[from.in_text..to.in_text] == names[from.number]
    and every n in from.number..to.number { follows(names[from.number], names[n], n - from.number) }
}

pub fn SeriesList.new() -> SeriesList {
  claim result.names.is_empty() and result.ends.size == 1

  SeriesList {}
}

pub inline fn SeriesList.size(self) -> Size {
  claim result == @names.size

  @ends[@ends.size - 1].number
}

pub spec fn SeriesList.head(self, series: Int) -> Text {
  require 1 <= series < @ends.size

  @names[@ends[series - 1].number]
}

pub inline fn SeriesList.first_name(self, series: Size) -> Str {
  claim 1 <= series < @ends.size and result == @head(series)

  @text[@ends[series - 1].in_text..@ends[series].in_text]
}

pub spec fn SeriesList.is_single(self, series: Int) -> Bool {
  1 <= series < @ends.size and @ends[series].number == @ends[series - 1].number + 1
}

pub inline fn SeriesList.length(self, series: Size) -> Int {
  @ends[series].number - @ends[series - 1].number
}

// How far along a series this name would be, if the series went on for long enough.
inline fn place_after(first: Str, name: Str) -> Size? {
  claim if result is some(place) { follows(first, name, place) }
  claim every place: Size {
    if follows(first, name, place) { result == place }
  }

  ((stem, serial), (first_stem, first_serial)) = (split(name), split(first))
  if name.size != first.size or name.bytes[..stem] != first.bytes[..first_stem] { return none }

  Size.of(serial - first_serial)
}

pub spec fn SeriesList.is_in(self, series: Int, name: [u8]) -> Bool {
  1 <= series < @ends.size
    and any n in @ends[series - 1].number..@ends[series].number { @names[n] == name }
}

pub proof fn SeriesList.every_name_is_in_a_series(self, name: Str) {
  claim if @names.has(name) {
    any series in 1..@ends.size {
      @is_in(series, name)
        and stem_of(name) == stem_of(@head(series))
        and (not @is_single(series) or name == @head(series))
    }
  }

  if @names.find(name) is some(number) {
    series = @ends.partition_point(end => end.number <= number)
    prove @is_in(series, name)
  }
}

pub inline fn SeriesList.number_in(self, series: Size, name: Str) -> Size? {
  claim if result is some(number) { number < @names.size and @names[number] == name }
  claim if @is_in(series, name) { result is not none }

  place = try place_after(@first_name(series), name)
  if place >= @length(series) { return none }

  first = @ends[series - 1].number
  proof only_one_follows(@names[first], @names[first + place], name, place)
  first + place
}

fn name_after(first: Str, place: Size) -> Text {
  claim every name: Text {
    if follows(first, name, place) { result == name }
  }

  if place == 0 { return first }

  (stem, serial) = split(first)
  "{first[..stem]}{(serial + place).zero_pad(first.size - stem)}"
}

pub fn SeriesList.name_of(self, number: Size) -> Text {
  require number < @size()
  claim result == @names[number]

  series = @ends.partition_point(end => end.number <= number)
  name_after(@first_name(series), number - @ends[series - 1].number)
}

// The name goes in the last series if it counts on from that, and otherwise starts a new one.
pub inline fn SeriesList.push(edit self, name: Str) {
  claim @names == old @names + [name]
  claim @ends.size == (old @ends).size + 1 or @ends.size == (old @ends).size
  claim @ends.size > 1 and every i in 0..@ends.size - 1 { @ends[i] == (old @ends)[i] }

  last = @ends.size - 1
  number = @size()
  if last > 0 and place_after(@first_name(last), name) == @length(last) {
    @ends[last].number += 1
  } else {
    @text.add(name)
    @ends.push(SeriesEnd { in_text: @text.size, number: number + 1 })
  }

  @names = proof_only(@names + [name])
}
