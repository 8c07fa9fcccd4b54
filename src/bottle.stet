// Combines a bottle's rows, from all of its scans, into a verdict.
import ./decode { Sighting }
import ./symbology { Lot }

// What a bottle's readings say by themselves. It's `agreed` if two rows of one scan read as the
// same printed number, and no reading disagrees. To be accepted, its lot has to be expected too,
// and that's for expected.stet's Outcome to say.
pub type Verdict = agreed(Lot) | no_valid_row | one_valid_row | conflict

// Every valid reading of one bottle, scan by scan. Only proofs keep it.
pub type History = List<List<Sighting>>

pub spec fn has_read(history: History, lot: Lot) -> Bool {
  any scan in history { scan.any(each => each.reading.lot == lot) }
}

spec fn has_two_rows(scan: [Sighting]) -> Bool {
  any a in scan {
    any b in scan { a.row != b.row }
  }
}

pub spec fn confirms(history: History) -> Bool {
  any scan in history { has_two_rows(scan) }
}

spec fn disagrees(history: History) -> Bool {
  any a: Lot {
    any b: Lot { a != b and has_read(history, a) and has_read(history, b) }
  }
}

// The verdict that a bottle's readings call for.
pub spec fn verdict_on(history: History) -> Verdict {
  opaque

  claim (result is :conflict) == disagrees(history)
  claim (result is :no_valid_row) == every lot: Lot { not has_read(history, lot) }
  claim (result is :agreed(_)) == (confirms(history) and not disagrees(history))
  claim if result is :agreed(lot) { has_read(history, lot) }

  if disagrees(history) { return :conflict }

  first = history.find_where(scan => not scan.is_empty()) else return :no_valid_row
  if confirms(history) { :agreed(history[first][0].reading.lot) } else { :one_valid_row }
}

pub proof fn verdict_follows_the_readings(history: History) {
  // A number is never agreed on unless two rows of one scan read as it.
  claim if verdict_on(history) is :agreed(lot) {
    any scan in history {
      any a in scan {
        any b in scan {
          a.row != b.row and a.reading.lot == lot and b.reading.lot == lot
        }
      }
    }
  }

  // A bottle is never put in a lot that any of its readings contradicts.
  claim if verdict_on(history) is :agreed(lot) {
    every scan in history { scan.all(each => each.reading.lot == lot) }
  }

  prove every scan in history {
    every each in scan { has_read(history, each.reading.lot) }
  }
}

// A set of lots. Nearly every bottle shows one lot, which needs no allocation.
type Lots { first: Lot? = none, others: Box<Set<Lot>>? = none }
  claim if @others is some(others) {
    @first is some(first) and not others.value.has(first) and not others.value.is_empty()
  }

spec fn Lots.has(self, lot: Lot) -> Bool {
  @first == lot or (@others is some(others) and others.value.has(lot))
}

inline fn Lots.add(edit self, lot: Lot) {
  claim every each: Lot { @has(each) == (each == lot or (old self).has(each)) }

  if @first == lot { return }

  if @first is none {
    @first = lot
  } else if edit @others is some(others) {
    others.value.add(lot)
  } else {
    @others = Box.of(Set.of([lot]))
  }
}

// What one or more scans have shown.
pub type Bottle { shown: Lots, is_confirmed: Bool, pub readonly history: ProofOnly<History> }
  // A record sums up all of its readings.
  claim every lot: Lot { @shown.has(lot) == has_read(@history, lot) }
  claim @is_confirmed == confirms(@history)

pub fn Bottle.unscanned() -> Bottle {
  claim result.history.is_empty()

  Bottle { shown: Lots {}, is_confirmed: false, history: proof_only([]) }
}

// Two rows only confirm each other within a scan, or a scan that came twice would confirm itself.
pub fn Bottle.of(scan: [Sighting]) -> Bottle {
  claim identical(result.history, [scan])

  var shown = Lots {}
  for sighting in scan { shown.add(sighting.reading.lot) }
  is_confirmed = scan.any(each => each.row != scan[0].row)
  Bottle { shown, is_confirmed, history: proof_only([scan]) }
}

// Makes an agreed bottle's record again, from just its printed number.
pub fn Bottle.agreed_on(lot: Lot, history: ProofOnly<History>) -> Bottle {
  proved require verdict_on(history) == :agreed(lot)
  claim identical(result.history, history)

  Bottle { shown: Lots { first: lot }, is_confirmed: true, history }
}

// Adds what other scans of the same bottle have shown.
pub fn Bottle.add(edit self, other: Bottle) {
  claim identical(@history, old @history + other.history)

  for lot in other.lots() { @shown.add(lot) }
  @is_confirmed = @is_confirmed or other.is_confirmed
  @history = proof_only(@history + other.history)
}

pub fn Bottle.lots(self) -> List<Lot> {
  claim every lot: Lot { result.has(lot) == has_read(@history, lot) }

  first = @shown.first else return []
  if @shown.others is some(others) { others.value.keys() + [first] } else { [first] }
}

pub fn Bottle.verdict(self) -> Verdict {
  claim result == verdict_on(@history)

  if @shown.others is not none { return :conflict }

  lot = @shown.first else return :no_valid_row
  if @is_confirmed { :agreed(lot) } else { :one_valid_row }
}

// More scans can only leave an agreed bottle as it is or send it for inspection, and nothing
// clears a conflict.
pub proof fn later_scans_undo_nothing(history: History, later: History) {
  claim if confirms(history) { confirms(history + later) }
  claim if verdict_on(history) is :agreed(_) | :conflict {
    verdict_on(history + later) == verdict_on(history) or verdict_on(history + later) is :conflict
  }

  prove every lot: Lot {
    if has_read(history, lot) { has_read(history + later, lot) }
  }
}
