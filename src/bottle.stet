// Combines a bottle's rows, from all of its scans, into a verdict.
import ./decode { Sighting }
import ./symbology { Lot }

pub type Verdict = accepted(Lot) | no_valid_row | one_valid_row | conflict

// Scans aren't kept, so `seen` and `witnesses` exist only for the claims. The first is every
// sighting so far, and the second is the scan that confirmed the bottle.
pub type Bottle {
  pub readonly lots: Set<Lot> = Set(),
  is_confirmed: Bool = false,
  pub readonly seen: ProofOnly<List<Sighting>> = proof_only([]),
  witnesses: ProofOnly<List<Sighting>> = proof_only([]),
}
  claim every lot: Lot { @lots.has(lot) == @seen.any(each => each.reading.lot == lot) }
  claim every witness in @witnesses { @lots.has(witness.reading.lot) }
  claim @is_confirmed == has_two_rows(@witnesses)

spec fn has_two_rows(scan: [Sighting]) -> Bool {
  any a in scan {
    any b in scan { a.row != b.row }
  }
}

spec fn disagree(seen: [Sighting]) -> Bool {
  any a in seen {
    any b in seen { a.reading.lot != b.reading.lot }
  }
}

pub fn Bottle.new() -> Bottle {
  claim result.seen.is_empty() and result.witnesses.is_empty()

  Bottle {}
}

// Two rows only confirm each other within a scan, or a scan that came twice would confirm itself.
pub fn Bottle.add_scan(edit self, scan: [Sighting]) {
  claim @seen == old @seen + scan
  claim @witnesses == if has_two_rows(scan) { scan } else { old @witnesses }

  for sighting in scan { @lots.add(sighting.reading.lot) }
  @seen = proof_only(@seen + scan)
  if scan.any(each => each.row != scan[0].row) {
    @is_confirmed = true
    @witnesses = proof_only(scan)
  }
}

pub fn Bottle.verdict(self) -> Verdict {
  claim (result is :conflict) == disagree(@seen)
  claim (result is :no_valid_row) == @seen.is_empty()
  claim (result is :accepted(_)) == (has_two_rows(@witnesses) and not disagree(@seen))

  // A bottle is never put in a lot that any of its readings contradicts.
  claim if result is :accepted(lot) {
    @seen.all(each => each.reading.lot == lot) and @witnesses.all(each => each.reading.lot == lot)
  }

  if @lots.size > 1 { return :conflict }

  lot = @lots.keys().first() else return :no_valid_row
  if @is_confirmed { :accepted(lot) } else { :one_valid_row }
}
