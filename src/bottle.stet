// Combines a bottle's rows, from all of its scans, into a verdict.
import ./decode { Sighting }
import ./symbology { Lot }

pub type Verdict = accepted(Lot) | no_valid_row | one_valid_row | conflict

// What one or more scans have shown. Nearly every bottle shows one lot, which needs no allocation.
pub type Bottle {
  first_lot: Lot? = none,
  other_lots: Box<Set<Lot>>? = none,
  pub readonly is_confirmed: Bool = false,
}
  tested claim if @other_lots is some(others) {
    @first_lot is some(first) and not others.value.has(first) and not others.value.is_empty()
  }

pub spec fn Bottle.shows(self, lot: Lot) -> Bool {
  @first_lot == lot or (@other_lots is some(others) and others.value.has(lot))
}

spec fn has_two_rows(scan: [Sighting]) -> Bool {
  any a in scan {
    any b in scan { a.row != b.row }
  }
}

spec fn disagree(seen: [Sighting]) -> Bool {
  any a in seen {
    any b in seen { a.reading.lot != b.reading.lot }
  }
}

inline fn Bottle.add_lot(edit self, lot: Lot) {
  if @first_lot == lot { return }

  if @first_lot is none {
    @first_lot = lot
  } else if edit @other_lots is some(others) {
    others.value.add(lot)
  } else {
    @other_lots = Box.of(Set.of([lot]))
  }
}

// Two rows only confirm each other within a scan, or a scan that came twice would confirm itself.
pub fn Bottle.of(scan: [Sighting]) -> Bottle {
  tested claim result.is_confirmed == has_two_rows(scan)
  tested claim (result.verdict() is :conflict) == disagree(scan)
  tested claim (result.verdict() is :no_valid_row) == scan.is_empty()
  tested claim every each in scan { result.shows(each.reading.lot) }

  var bottle = Bottle { is_confirmed: scan.any(each => each.row != scan[0].row) }
  for sighting in scan { bottle.add_lot(sighting.reading.lot) }
  bottle
}

pub fn Bottle.accepted_as(lot: Lot) -> Bottle { Bottle { first_lot: lot, is_confirmed: true } }

// Adds what other scans of the same bottle have shown.
pub fn Bottle.add(edit self, other: Bottle) {
  tested claim @is_confirmed == (old @is_confirmed or other.is_confirmed)

  for lot in other.lots() { @add_lot(lot) }
  @is_confirmed = @is_confirmed or other.is_confirmed
}

pub fn Bottle.lots(self) -> List<Lot> {
  first = @first_lot else return []
  if @other_lots is some(others) { others.value.keys() + [first] } else { [first] }
}

pub fn Bottle.verdict(self) -> Verdict {
  if @other_lots is not none { return :conflict }

  lot = @first_lot else return :no_valid_row
  if @is_confirmed { :accepted(lot) } else { :one_valid_row }
}
