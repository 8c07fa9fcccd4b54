// Combines a bottle's rows, from all of its scans, into a verdict.
import ./decode { Sighting }
import ./symbology { Lot }

pub type Verdict = accepted(Lot) | no_valid_row | one_valid_row | conflict

// What one or more scans have shown. Nearly every bottle shows one lot, which needs no allocation.
pub type Bottle {
  first_lot: Lot? = none,
  other_lots: Box<Set<Lot>>? = none,
  pub readonly is_confirmed: Bool = false,
}
  claim if @is_confirmed { @first_lot is not none }
  claim if @other_lots is some(others) {
    @first_lot is some(first) and not others.value.has(first) and not others.value.is_empty()
  }

pub spec fn Bottle.shows(self, lot: Lot) -> Bool {
  @first_lot == lot or (@other_lots is some(others) and others.value.has(lot))
}

spec fn Bottle.sums_up(self, seen: [Sighting]) -> Bool {
  every lot: Lot { @shows(lot) == seen.any(each => each.reading.lot == lot) }
}

spec fn has_two_rows(scan: [Sighting]) -> Bool {
  any a in scan {
    any b in scan { a.row != b.row }
  }
}

spec fn disagree(seen: [Sighting]) -> Bool {
  any a in seen {
    any b in seen { a.reading.lot != b.reading.lot }
  }
}

inline fn Bottle.add_lot(edit self, lot: Lot) {
  claim every each: Lot { @shows(each) == (each == lot or (old self).shows(each)) }

  if @first_lot == lot { return }

  if @first_lot is none {
    @first_lot = lot
  } else if edit @other_lots is some(others) {
    others.value.add(lot)
  } else {
    @other_lots = Box.of(Set.of([lot]))
  }
}

// Two rows only confirm each other within a scan, or a scan that came twice would confirm itself.
pub fn Bottle.of(scan: [Sighting]) -> Bottle {
  claim result.is_confirmed == has_two_rows(scan)
  claim result.sums_up(scan)

  var bottle = Bottle {}
  for sighting in scan { bottle.add_lot(sighting.reading.lot) }
  bottle.is_confirmed = scan.any(each => each.row != scan[0].row)
  bottle
}

pub fn Bottle.accepted_as(lot: Lot) -> Bottle { Bottle { first_lot: lot, is_confirmed: true } }

// Adds what other scans of the same bottle have shown.
pub fn Bottle.add(edit self, other: Bottle) {
  claim @is_confirmed == (old @is_confirmed or other.is_confirmed)
  claim every lot: Lot { @shows(lot) == ((old self).shows(lot) or other.shows(lot)) }

  for lot in other.lots() { @add_lot(lot) }
  @is_confirmed = @is_confirmed or other.is_confirmed
}

pub fn Bottle.lots(self) -> List<Lot> {
  claim every lot: Lot { result.has(lot) == @shows(lot) }

  first = @first_lot else return []
  if @other_lots is some(others) { others.value.keys() + [first] } else { [first] }
}

pub fn Bottle.verdict(self) -> Verdict {
  if @other_lots is not none { return :conflict }

  lot = @first_lot else return :no_valid_row
  if @is_confirmed { :accepted(lot) } else { :one_valid_row }
}

// `seen` is every sighting in the bottle's scans.
pub proof fn verdict_follows_the_readings(bottle: Bottle, seen: [Sighting]) {
  require bottle.sums_up(seen)

  claim (bottle.verdict() is :conflict) == disagree(seen)
  claim (bottle.verdict() is :no_valid_row) == seen.is_empty()
  claim (bottle.verdict() is :accepted(_)) == (bottle.is_confirmed and not disagree(seen))

  // A bottle is never put in a lot that any of its readings contradicts.
  claim if bottle.verdict() is :accepted(lot) { seen.all(each => each.reading.lot == lot) }
}
