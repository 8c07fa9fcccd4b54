// Numbers the bottles' names from 0, in the order that they first come. They're kept in series, and
// a hash table finds a name's series.
import ./series { SeriesList, stem_in, stem_of }

// A slot is 0, or else a series' index and the hash's low byte.
type Table { slots: List<u64> = List.filled(16, u64(0)), used: Size = 0 }

pub type Names { list: SeriesList = SeriesList.new(), table: Table = Table {} }
  // No name has two numbers.
  claim every later in 0..@list.names.size {
    every earlier in 0..later { @list.names[earlier] != @list.names[later] }
  }
  claim @table.leads_to(@list, @list.ends.size)

// The names, by their numbers.
pub spec fn Names.all(self) -> [Text] { @list.names }

pub fn Names.new() -> Names {
  claim result.all().is_empty()

  Names {}
}

pub fn Names.size(self) -> Size {
  claim result == @all().size

  @list.size()
}

inline fn hash_of(key: [u8]) -> u64 {
  var hash: u64 = 1
  for byte in key {
    hash = ((hash ^ u64(byte)) *% 0x9e37_79b9_7f4a_7c15).rotate_left(29)
  }

  hash *% 0x9e37_79b9_7f4a_7c15
}

inline fn first_slot(hash: u64, slots: Size) -> Size { Size(hash.mul_high(u64(slots))) }

inline fn Table.next_slot(self, at: Size) -> Size {
  if at + 1 < @slots.size { at + 1 } else { 0 }
}

// Whether a search from one slot passes `slot` on its way to another, going round the table's end.
spec fn is_on_the_way(from: Int, slot: Int, to: Int) -> Bool {
  if from <= to { from <= slot < to } else { slot >= from or slot < to }
}

spec fn is_entry(slot: u64, hash: u64, index: Int) -> Bool {
  slot != 0 and slot >> 8 == index and slot & 255 == hash & 255
}

// A search for this hash comes to the slot before it meets an empty one.
spec fn Table.reaches(self, hash: u64, at: Int) -> Bool {
  every i, slot in @slots {
    if is_on_the_way(first_slot(hash, @slots.size), i, at) { slot != 0 }
  }
}

spec fn Table.holds(self, hash: u64, index: Int) -> Bool {
  any at, slot in @slots { is_entry(slot, hash, index) and @reaches(hash, at) }
}

// Each series before `end` is under its first name, and one that's longer is under its stem too.
spec fn Table.leads_to(self, list: SeriesList, end: Int) -> Bool {
  end <= list.ends.size and every index in 1..end {
    @holds(hash_of(list.head(index)), index)
      and (list.is_single(index) or @holds(hash_of(stem_of(list.head(index))), index))
  }
}

inline fn Names.find_under(self, key: [u8], name: Str) -> Size? {
  claim if result is some(number) { number < @all().size and @all()[number] == name }
  claim every index in 1..@list.ends.size {
    if @table.holds(hash_of(key), index) and @list.is_in(index, name) { result is not none }
  }

  hash = hash_of(key)
  var at = first_slot(hash, @table.slots.size)
  spec start = at
  while @table.slots[at] != 0 {
    invariant every i, slot in @table.slots {
      if is_on_the_way(start, i, at) and slot & 255 == hash & 255 {
        not @list.is_in(slot >> 8, name)
      }
    }

    slot = @table.slots[at]
    if slot & 255 == hash & 255 and @list.number_in(Size(slot >> 8), name) is some(number) {
      return number
    }

    at = @table.next_slot(at)
  }

  none
}

pub fn Names.number_of(self, name: Str) -> Size? {
  claim (result is not none) == @all().has(name)
  claim if result is some(number) { number < @all().size and @all()[number] == name }

  proof @list.every_name_is_in_a_series(name)
  @find_under(stem_in(name), name) else @find_under(name, name)
}

pub fn Names.name_of(self, number: Size) -> Text {
  require number < @size()
  claim result == @all()[number]

  @list.name_of(number)
}

fn Table.enter(edit self, key: [u8], index: Size) {
  require 1 <= index < 1 << 56
  claim @holds(hash_of(key), index)
  claim every hash: u64 {
    every other: Int {
      if (old self).holds(hash, other) { @holds(hash, other) }
    }
  }

  hash = hash_of(key)
  var at = first_slot(hash, @slots.size)
  while @slots[at] != 0 {
    invariant @reaches(hash, at)

    at = @next_slot(at)
  }

  @slots[at] = (u64(index) << 8) | (hash & 255)
  @used += 1
}

fn Table.make_room(edit self, list: SeriesList) {
  proved require @leads_to(list, list.ends.size)
  claim @leads_to(list, list.ends.size)

  if 4 * @used < 3 * @slots.size { return }

  // The old table isn't needed to fill the new one, so it's freed first.
  size = 2 * @slots.size
  (@slots, @used) = ([], 0)
  @slots.grow_to(size, 0)
  for index in 1..list.ends.size {
    invariant @leads_to(list, index)

    first = list.first_name(index)
    @enter(first, index)
    if list.length(index) > 1 { @enter(stem_in(first), index) }
  }
}

// Gives the next number to a name that has none.
pub fn Names.add(edit self, name: Str) {
  proved require not @all().has(name)
  claim @all() == (old self).all() + [name]

  @table.make_room(@list)
  @list.push(name)
  last = @list.ends.size - 1
  match @list.length(last) {
    1 => @table.enter(name, last)
    2 => @table.enter(stem_in(@list.first_name(last)), last)
    else => {}
  }
}
