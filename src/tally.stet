// Keeps one record for each bottle's name, and counts the bottles by their verdicts.
import ./bottle { Bottle }
import ./symbology { Lot }

pub type Tally { pub readonly bottles: Map<Text, Bottle> = Map() }

pub data Counts { by_lot: Map<Lot, Int> = Map(), unreadable: Int = 0, for_inspection: Int = 0 }

pub fn Tally.new() -> Tally { Tally {} }

// Returns true if this is the scan that gets the bottle accepted.
pub fn Tally.add_scan(edit self, name: Str, shown: Bottle) -> Bool {
  // A bottle that comes again adds to its own record, and to no other.
  tested claim @bottles.size == (old @bottles).size + Int(not (old @bottles).has(name))
  tested claim @bottles.has(name) and shown.lots().all(lot => @bottles[name].shows(lot))
  tested claim (old @bottles).all((other, record) => other == name or @bottles[other] == record)

  edit record = @bottles.get_or_insert(name, Bottle.of([]))
  was_accepted = record.verdict() is :accepted(_)
  record.add(shown)
  not was_accepted and record.verdict() is :accepted(_)
}

pub fn Tally.counts(self) -> Counts {
  claim result.by_lot.values().sum() + result.unreadable + result.for_inspection == @bottles.size
  claim result.for_inspection == @bottles.values().count(each => each.verdict() is :conflict)
  claim every lot: Lot {
    (result.by_lot.get(lot) else 0)
      == @bottles.values().count(each => each.verdict() == :accepted(lot))
  }

  var counts = Counts {}
  for _, record in @bottles {
    match record.verdict() {
      :accepted(lot) => counts.by_lot.get_or_insert(lot, 0) += 1
      :no_valid_row | :one_valid_row => counts.unreadable += 1
      :conflict => counts.for_inspection += 1
    }
  }

  counts
}
