// Numbers the bottles' names from 0, in the order that they first come.
//
// Names usually count up, so only the first of each series is kept. A series is names that came one
// after another, and whose last two digits go up by one. Any other name is a series by itself.

// With more, a lookup could have to go through hundreds of short series that share a stem.
const serial_digits = 2

// Where a series' first name ends in `text`, and the number after its last name's.
type SeriesEnd { in_text: Size, number: Size }

// `slots` is a hash table. It has each series under its first name, and one that's longer than that
// under its stem too. A slot is 0, or else a series' index and the hash's low byte. Series count
// from 1, so each begins where the one before it ends.
pub type Names {
  text: Text = "",
  ends: List<SeriesEnd> = [SeriesEnd { in_text: 0, number: 0 }],
  slots: List<u64> = List.filled(16, u64(0)),
  slots_used: Size = 0,
} where ends.size > 0

pub fn Names.new() -> Names { Names {} }

pub fn Names.size(self) -> Size { @ends[@ends.size - 1].number }

// Returns the size of a name's stem, and the serial number that follows it.
inline fn split(name: Str) -> (Size, Int) {
  var stem = name.size, serial = 0, unit = 1
  while stem > max(name.size - serial_digits, 0) and name[stem - 1].to_digit(10) is some(digit) {
    serial += unit * digit
    unit *= 10
    stem -= 1
  }

  (stem, serial)
}

inline fn hash_of(key: [u8]) -> u64 {
  var hash: u64 = 1
  for byte in key {
    hash = ((hash ^ u64(byte)) *% 0x9e37_79b9_7f4a_7c15).rotate_left(29)
  }

  hash *% 0x9e37_79b9_7f4a_7c15
}

inline fn Names.first_name(self, series: Size) -> Str {
  @text[@ends[series - 1].in_text..@ends[series].in_text]
}

inline fn Names.length(self, series: Size) -> Int {
  @ends[series].number - @ends[series - 1].number
}

// How far along the series this name would be, if the series went on for long enough.
inline fn Names.place_in(self, series: Size, name: Str) -> Size? {
  first = @first_name(series)
  ((stem, serial), (first_stem, first_serial)) = (split(name), split(first))
  if name.size != first.size or name.bytes[..stem] != first.bytes[..first_stem] { return none }

  Size.of(serial - first_serial)
}

inline fn Names.first_slot(self, hash: u64) -> Size { Size(hash.mul_high(u64(@slots.size))) }

inline fn Names.next_slot(self, at: Size) -> Size {
  if at + 1 < @slots.size { at + 1 } else { 0 }
}

inline fn Names.find_under(self, key: [u8], name: Str) -> Size? {
  hash = hash_of(key)
  var at = @first_slot(hash)
  while @slots[at] != 0 {
    series = Size(@slots[at] >> 8)
    if @slots[at] & 255 == hash & 255
        and @place_in(series, name) is some(place)
        and place < @length(series) {
      return @ends[series - 1].number + place
    }

    at = @next_slot(at)
  }

  none
}

pub fn Names.number_of(self, name: Str) -> Size? {
  @find_under(name.bytes[..split(name).0], name) else @find_under(name, name)
}

pub fn Names.name_of(self, number: Size) -> Text {
  require number < @size()

  series = @ends.partition_point(end => end.number <= number)
  (first, place) = (@first_name(series), number - @ends[series - 1].number)
  if place == 0 { return first }

  (stem, serial) = split(first)
  "{first[..stem]}{(serial + place).zero_pad(first.size - stem)}"
}

fn Names.enter(edit self, series: Size, by_stem: Bool) {
  first = @first_name(series)
  hash = hash_of(first.bytes[..if by_stem { split(first).0 } else { first.size }])
  var at = @first_slot(hash)
  while @slots[at] != 0 { at = @next_slot(at) }
  @slots[at] = (u64(series) << 8) | (hash & 255)
  @slots_used += 1
}

fn Names.make_room(edit self) {
  if 4 * @slots_used < 3 * @slots.size { return }

  // The old table isn't needed to fill the new one, so it's freed first.
  size = 2 * @slots.size
  (@slots, @slots_used) = ([], 0)
  @slots.grow_to(size, 0)
  for series in 1..@ends.size {
    @enter(series, by_stem: false)
    if @length(series) > 1 { @enter(series, by_stem: true) }
  }
}

// Gives the next number to a name that has none.
pub fn Names.add(edit self, name: Str) {
  @make_room()
  last = @ends.size - 1
  if last > 0 and @place_in(last, name) == @length(last) {
    @ends[last].number += 1
    if @length(last) == 2 { @enter(last, by_stem: true) }
  } else {
    @text.add(name)
    @ends.push(SeriesEnd { in_text: @text.size, number: @size() + 1 })
    @enter(last + 1, by_stem: false)
  }
}
