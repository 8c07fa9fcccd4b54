// Keeps one record for each bottle's name, and counts the bottles by their verdicts.
import ./bottle { Bottle, History, Verdict, verdict_on }
import ./expected { Expected }
import ./names { Names }
import ./symbology { Lot }

// The bottles from number `first` to the next batch's were agreed to be printed with this lot.
type Batch { first: Size, lot: Lot }

// Most bottles' rows agree at once, on the same lot as the one before, and take no room of their
// own. The others are in `exceptions`, by their numbers, which overrides the batches.
// Records go by the readings alone. The expected lots and the misprints only matter when they're
// counted or judged.
pub type Tally {
  pub readonly expected: Expected,
  pub readonly names: Names = Names.new(),
  batches: List<Batch> = [],
  pub readonly exceptions: Map<Size, Bottle> = Map(),
  pub readonly histories: ProofOnly<List<History>> = proof_only([]),
}
  claim @histories.size == @names.all().size
  claim every later in 0..@batches.size {
    every earlier in 0..later { @batches[earlier].first < @batches[later].first }
  }
  claim @batches.all(batch => batch.first < @histories.size)

  // An exception's record sums up all of its bottle's readings.
  claim every number, record in @exceptions {
    number < @histories.size and identical(record.history, @histories[number])
  }

  // Any other bottle is in a batch, and its readings agree on that batch's lot.
  claim every number, history in @histories {
    @exceptions.has(number) or any index, batch in @batches {
      is_in_batch(@batches, index, number) and verdict_on(history) == :agreed(batch.lot)
    }
  }

spec fn is_in_batch(batches: [Batch], index: Int, number: Int) -> Bool {
  0 <= index < batches.size
    and batches[index].first <= number
    and (index + 1 == batches.size or number < batches[index + 1].first)
}

// All that has been read under a name.
pub spec fn Tally.history_of(self, name: Text) -> History {
  if @names.all().find(name) is some(number) { @histories[number] } else { [] }
}

pub data Counts {
  by_lot: Map<Lot, Int> = Map(),
  unreadable: Int = 0,
  for_inspection: Int = 0,
  in_wrong_lot: Int = 0,
}

pub fn Tally.new(take expected: Expected = Expected {}) -> Tally {
  claim result.names.all().is_empty() and identical(result.expected, expected)

  Tally { expected }
}

fn Tally.batch_of(self, number: Size) -> Size? {
  claim if result is some(index) { is_in_batch(@batches, index, number) }
  claim every index in 0..@batches.size {
    if is_in_batch(@batches, index, number) { result == index }
  }

  Size.of(@batches.partition_point(batch => batch.first <= number) - 1)
}

pub fn Tally.record_of(self, number: Size) -> Bottle {
  require number < @names.size()
  claim identical(result.history, @histories[number])

  if @exceptions.get(number) is some(record) { return record }

  batch = @batch_of(number) else panic("a bottle that's no exception is in a batch")
  Bottle.agreed_on(@batches[batch].lot, proof_only(@histories[number]))
}

pub fn Tally.record_under(self, name: Str) -> Bottle {
  claim identical(result.history, @history_of(name))

  @record_of(@names.number_of(name) else return Bottle.unscanned())
}

fn Tally.add_bottle(edit self, name: Str, shown: Bottle) -> Size? {
  proved require not @names.all().has(name)
  claim @names.all() == (old @names).all() + [name]
  claim identical(@histories, old @histories + [shown.history])
  claim (result is not none) == (verdict_on(shown.history) is :agreed(_))
  claim if result is some(given) { given == (old @histories).size }

  number = @names.size()
  @names.add(name)
  @histories = proof_only(@histories + [shown.history])
  :agreed(lot) = shown.verdict() else {
    @exceptions[number] = shown
    return none
  }

  if @batches.last()?.lot != lot { @batches.push(Batch { first: number, lot }) }
  number
}

// Returns whether this is the scan that makes the bottle's verdict `agreed`.
inline fn Tally.add_to_bottle(edit self, number: Size, shown: Bottle) -> Bool {
  proved require number < @histories.size
  spec was = (old @histories)[number]
  claim identical(@names, old @names)
  claim identical(@histories, (old @histories).with_item_at(number, was + shown.history))
  claim result == becomes_agreed(was, shown.history)

  if edit @exceptions.get(number) is some(record) {
    was_agreed = record.verdict() is :agreed(_)
    record.add(shown)
    @histories = proof_only(@histories.with_item_at(number, record.history))
    return not was_agreed and record.verdict() is :agreed(_)
  }

  var record = @record_of(number)
  record.add(shown)
  @histories = proof_only(@histories.with_item_at(number, record.history))
  if record.verdict() is :conflict { @exceptions[number] = record }
  false
}

pub spec fn becomes_agreed(history: History, later: History) -> Bool {
  verdict_on(history) is not :agreed(_) and verdict_on(history + later) is :agreed(_)
}

// Returns the bottle's number if this is the scan that makes its verdict `agreed`, whether or not
// its lot is expected.
pub fn Tally.add_scan(edit self, name: Str, shown: Bottle) -> Size? {
  // A new name adds one bottle, and a known name adds none.
  spec known = (old @names).all()
  claim @names.all() == if known.has(name) { known } else { known + [name] }

  // A scan adds to its own bottle's record, and to no other.
  claim identical(@history_of(name), (old self).history_of(name) + shown.history)
  claim every other: Text {
    other == name or identical(@history_of(other), (old self).history_of(other))
  }

  claim (result is not none) == becomes_agreed((old self).history_of(name), shown.history)
  claim if result is some(given) { @names.all().find(name) == given }

  number = @names.number_of(name) else return @add_bottle(name, shown)
  if @add_to_bottle(number, shown) { number } else { none }
}

// The verdict that each bottle's readings call for, by its number.
pub spec fn Tally.verdicts(self) -> List<Verdict> { @histories.map(history => verdict_on(history)) }

spec fn Counts.total(self) -> Int {
  @by_lot.values().sum() + @unreadable + @for_inspection + @in_wrong_lot
}

// These are the counts of all the verdicts but those that are `left`.
spec fn Counts.lack_only(self, all: [Verdict], left: [Verdict?], expected: Expected) -> Bool {
  @total() + left.count(each => each is not none) == all.size
    and @in_wrong_lot
        + left.count(each => each is some(:agreed(its)) and not expected.has_label(its))
      == all.count(each => each is :agreed(its) and not expected.has_label(its))
    and @for_inspection + left.count(each => each is some(:conflict))
      == all.count(each => each is :conflict)
    and @unreadable + left.count(each => each is some(:no_valid_row | :one_valid_row))
      == all.count(each => each is :no_valid_row | :one_valid_row)
    and (every lot, count in @by_lot {
      count > 0 and expected.has(lot) and not expected.misprints.has(lot)
    })
    and every lot: Lot {
      if expected.has(lot) {
        (@by_lot.get(lot) else 0)
            + left.count(each => each is some(:agreed(its)) and expected.true_lot(its) == lot)
          == all.count(each => each is :agreed(its) and expected.true_lot(its) == lot)
      }
    }
}

proof fn all_of_one_lot(batch: [Verdict?], lot: Lot, expected: Expected) {
  require batch.all(each => each is none or each == some(:agreed(lot)))

  claim batch.count(each => each is some(:conflict)) == 0
  claim batch.count(each => each is some(:no_valid_row | :one_valid_row)) == 0
  claim batch.count(each => each is some(:agreed(its)) and not expected.has_label(its))
    == if expected.has_label(lot) { 0 } else { batch.count(each => each is not none) }
  claim every other: Lot {
    batch.count(each => each is some(:agreed(its)) and expected.true_lot(its) == other)
      == if other == expected.true_lot(lot) { batch.count(each => each is not none) } else { 0 }
  }
}

// Where a batch starts, or after the last one, the number of bottles.
spec fn Tally.start_of(self, batch: Int) -> Int {
  if 0 <= batch < @batches.size { @batches[batch].first } else { @histories.size }
}

fn Counts.add_to_lot(edit self, printed: Lot, bottles: Int, expected: Expected) {
  lot = expected.true_lot(printed)
  if expected.has(lot) {
    @by_lot.get_or_insert(lot, 0) += bottles
  } else {
    @in_wrong_lot += bottles
  }
}

pub fn Tally.counts(self) -> Counts {
  // Each bottle is counted once, under the verdict that its readings call for.
  claim result.total() == @names.all().size
  claim every lot: Lot {
    (result.by_lot.get(lot) else 0)
      == if @expected.has(lot) {
        @verdicts().count(each => each is :agreed(its) and @expected.true_lot(its) == lot)
      } else {
        0
      }
  }

  claim result.in_wrong_lot
    == @verdicts().count(each => each is :agreed(its) and not @expected.has_label(its))
  claim result.unreadable == @verdicts().count(each => each is :no_valid_row | :one_valid_row)
  claim result.for_inspection == @verdicts().count(each => each is :conflict)

  // No lot is listed unless a bottle was accepted as it.
  claim every _, count in result.by_lot { count > 0 }

  // No bottle is counted under a misprinted number.
  claim every lot, _ in result.by_lot { not @expected.misprints.has(lot) }

  var counts = Counts {}, sizes = List<Int>()
  spec all = @verdicts()
  spec var left = all.map(each => some(each))
  for index, batch in @batches {
    invariant sizes.size == index
    invariant every i, size in sizes {
      size == left[@start_of(i)..@start_of(i + 1)].count(each => each is not none)
    }

    sizes.push((@batches.get(index + 1)?.first else @names.size()) - batch.first)
  }

  for number, record in @exceptions {
    invariant left.size == all.size and sizes.size == @batches.size
    invariant every n, verdict in all {
      left[n] == if @exceptions.has(n) and not _rest.has(n) { none } else { some(verdict) }
    }

    invariant counts.lack_only(all, left, @expected)
    invariant every i, size in sizes {
      size == left[@start_of(i)..@start_of(i + 1)].count(each => each is not none)
    }

    prove left[number] == some(record.verdict())
    spec left = left.with_item_at(number, none)
    if @batch_of(number) is some(batch) { sizes[batch] -= 1 }
    match record.verdict() {
      :agreed(lot) => counts.add_to_lot(lot, 1, @expected)
      :no_valid_row | :one_valid_row => counts.unreadable += 1
      :conflict => counts.for_inspection += 1
    }
  }

  prove left[..@start_of(0)].all(each => each is none)
  for index, batch in @batches {
    invariant counts.lack_only(all, left[@start_of(index)..], @expected)

    spec own = left[@start_of(index)..@start_of(index + 1)]
    proof all_of_one_lot(own, batch.lot, @expected)
    prove sizes[index] == own.count(each => each is not none)
    prove left[@start_of(index)..] == own + left[@start_of(index + 1)..]
    if sizes[index] > 0 { counts.add_to_lot(batch.lot, sizes[index], @expected) }
  }

  counts
}
