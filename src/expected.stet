// The lots that are being bottled. A good label of any other is from the wrong pressing.
import ./bottle { Verdict }
import ./symbology { Lot }

pub data Expected { named: Set<Lot> = Set() }

pub fn Expected.has(self, lot: Lot) -> Bool { @named.is_empty() or @named.has(lot) }

// What becomes of a bottle, given its readings' verdict and the lots that are expected.
pub table Outcome | word: Str {
  accepted        | "accepted"
  wrong_lot       | "wrong-lot"
  unreadable      | "unreadable"
  inspection      | "inspection"
}

pub fn Expected.outcome(self, verdict: Verdict) -> Outcome {
  // Once lots are named, no bottle is accepted in another. Until then, none is in a wrong lot.
  claim (result is :accepted)
    == (verdict is :accepted(lot) and (@named.size == 0 or @named.has(lot)))
  claim (result is :wrong_lot)
    == (verdict is :accepted(lot) and @named.size > 0 and not @named.has(lot))

  // The other bottles keep their verdicts, whatever lots they show.
  claim (result is :unreadable) == (verdict is :no_valid_row | :one_valid_row)
  claim (result is :inspection) == (verdict is :conflict)

  match verdict {
    :accepted(lot) => if @has(lot) { :accepted } else { :wrong_lot }
    :no_valid_row | :one_valid_row => :unreadable
    :conflict => :inspection
  }
}
