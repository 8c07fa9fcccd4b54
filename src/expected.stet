// The lots that are being bottled. A good label of any other is from the wrong pressing.
//
// A verdict has the number that's printed on the label. Misprints are only put right after that,
// so they can't make two rows agree or clear a conflict.
import ./bottle { Verdict }
import ./misprints { Misprints }
import ./symbology { Lot }

pub data Expected { named: Set<Lot> = Set(), misprints: Misprints = Misprints.empty() }

pub fn Expected.has(self, lot: Lot) -> Bool { @named.is_empty() or @named.has(lot) }

pub fn Expected.true_lot(self, printed: Lot) -> Lot { @misprints.true_lot(printed) }

pub fn Expected.has_label(self, printed: Lot) -> Bool { @has(@true_lot(printed)) }

// What becomes of a bottle, given its readings' verdict and the lots that are expected.
pub table Outcome | word: Str {
  accepted        | "accepted"
  wrong_lot       | "wrong-lot"
  unreadable      | "unreadable"
  inspection      | "inspection"
}

pub fn Expected.outcome(self, verdict: Verdict) -> Outcome {
  // Once lots are named, no bottle is accepted in another. Until then, none is in a wrong lot.
  claim (result is :accepted)
    == (verdict is :agreed(printed) and (@named.size == 0 or @named.has(@true_lot(printed))))
  claim (result is :wrong_lot)
    == (verdict is :agreed(printed) and @named.size > 0 and not @named.has(@true_lot(printed)))

  // The other bottles keep their verdicts, whatever lots they show.
  claim (result is :unreadable) == (verdict is :no_valid_row | :one_valid_row)
  claim (result is :inspection) == (verdict is :conflict)

  match verdict {
    :agreed(printed) => if @has_label(printed) { :accepted } else { :wrong_lot }
    :no_valid_row | :one_valid_row => :unreadable
    :conflict => :inspection
  }
}
