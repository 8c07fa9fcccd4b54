// Keeps one record for each bottle's name, and counts the bottles by their verdicts.
import ./bottle { Bottle }
import ./names { Names }
import ./symbology { Lot }

// The bottles from number `first` to the next batch's were accepted as this lot.
type Batch { first: Size, lot: Lot }

// Most bottles are accepted at once, as the same lot as the one before, and take no room of their
// own. The others are in `exceptions`, by their numbers, which overrides the batches.
pub type Tally {
  pub readonly names: Names = Names.new(),
  batches: List<Batch> = [],
  pub readonly exceptions: Map<Size, Bottle> = Map(),
}
  claim every i in 1..@batches.size { @batches[i - 1].first < @batches[i].first }
  claim @batches.all(batch => batch.first < @names.size())
  tested claim @exceptions.all((number, _) => number < @names.size())

  // Every bottle before the first batch is an exception.
  tested claim @exceptions.count((number, _) => @batches.all(batch => number < batch.first))
    == (@batches.first()?.first else @names.size())

pub data Counts { by_lot: Map<Lot, Int> = Map(), unreadable: Int = 0, for_inspection: Int = 0 }

pub fn Tally.new() -> Tally { Tally {} }

fn Tally.batch_of(self, number: Size) -> Size? {
  Size.of(@batches.partition_point(batch => batch.first <= number) - 1)
}

fn Tally.add_bottle(edit self, name: Str, shown: Bottle) -> Size? {
  proved require not @names.all().has(name)

  number = @names.size()
  @names.add(name)
  :accepted(lot) = shown.verdict() else {
    @exceptions[number] = shown
    return none
  }

  if @batches.last()?.lot != lot { @batches.push(Batch { first: number, lot }) }
  number
}

// Returns the bottle's number if this is the scan that gets it accepted.
pub fn Tally.add_scan(edit self, name: Str, shown: Bottle) -> Size? {
  number = @names.number_of(name) else return @add_bottle(name, shown)
  if edit @exceptions.get(number) is some(record) {
    was_accepted = record.verdict() is :accepted(_)
    record.add(shown)
    return if not was_accepted and record.verdict() is :accepted(_) { number } else { none }
  }

  batch = @batch_of(number) else panic("a bottle that's no exception is in a batch")
  var record = Bottle.accepted_as(@batches[batch].lot)
  record.add(shown)
  if record.verdict() is :conflict { @exceptions[number] = record }
  none
}

pub fn Tally.counts(self) -> Counts {
  tested claim result.by_lot.values().sum() + result.unreadable + result.for_inspection
    == @names.size()
  claim result.for_inspection == @exceptions.values().count(each => each.verdict() is :conflict)

  var counts = Counts {}, sizes = List<Int>()
  for index, batch in @batches {
    sizes.push((@batches.get(index + 1)?.first else @names.size()) - batch.first)
  }

  for number, record in @exceptions {
    if @batch_of(number) is some(batch) { sizes[batch] -= 1 }
    match record.verdict() {
      :accepted(lot) => counts.by_lot.increment(lot)
      :no_valid_row | :one_valid_row => counts.unreadable += 1
      :conflict => counts.for_inspection += 1
    }
  }

  for index, batch in @batches {
    if sizes[index] > 0 { counts.by_lot.get_or_insert(batch.lot, 0) += sizes[index] }
  }

  counts
}
