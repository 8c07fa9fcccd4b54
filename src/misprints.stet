// Numbers that were printed by mistake, and the lots that their labels belong to.
import ./symbology { Lot, lot_text, parse_lot }

pub data Misprint { printed: Lot, true_lot: Lot }

pub Misprint is Shown {
  fn text(self) -> Text { "{lot_text(@printed)}={lot_text(@true_lot)}" }
}

pub Misprint is FromText {
  misfit = "must be six digits, = and six digits"

  fn read(text: Str) -> Misprint? {
    (printed, true_lot) = text.cut('=')
    Misprint { printed: try parse_lot(printed), true_lot: try parse_lot(try true_lot) }
  }
}

// Why a misprinted number can't be recorded.
pub table Problem | message: LogLine {
  two_true_lots   | "has two different true lots"
  also_true_lot   | "is also a true lot"
  also_named      | "is also named by --lot"
}

pub data BadMisprint { printed: Lot, problem: Problem }

pub type Misprints { true_lots: Map<Lot, Lot> }
  claim every _, lot in @true_lots { not @true_lots.has(lot) }

pub fn Misprints.empty() -> Misprints {
  claim every number: Lot { result.true_lot(number) == number }

  Misprints { true_lots: Map() }
}

// `named` has the lots that are being bottled.
pub fn Misprints.of(pairs: [Misprint], named: Set<Lot>) -> Misprints {
  claim fails == any a in pairs {
    named.has(a.printed) or any b in pairs {
      a.printed == b.true_lot or (a.printed == b.printed and a.true_lot != b.true_lot)
    }
  }

  // Each misprinted number belongs to its true lot, and any other number to itself.
  claim if succeeds {
    every pair in pairs { result.true_lot(pair.printed) == pair.true_lot }
  }

  claim if succeeds {
    every number: Lot {
      result.has(number) == pairs.any(pair => pair.printed == number)
    }
  }

  var true_lots = Map<Lot, Lot>()
  for index, pair in pairs {
    invariant every done in pairs[..index] {
      true_lots.get(done.printed) == done.true_lot and not named.has(done.printed)
    }

    invariant every number, lot in true_lots {
      pairs[..index].any(done => done.printed == number and done.true_lot == lot)
    }

    printed = pair.printed
    if named.has(printed) { fail BadMisprint { printed, problem: :also_named } }
    if true_lots.get_or_insert(printed, pair.true_lot) != pair.true_lot {
      fail BadMisprint { printed, problem: :two_true_lots }
    }
  }

  for _, lot in true_lots {
    if true_lots.has(lot) { fail BadMisprint { printed: lot, problem: :also_true_lot } }
  }

  Misprints { true_lots }
}

pub spec fn Misprints.has(self, number: Lot) -> Bool { @true_lots.has(number) }

// The lot that a label with this number belongs to.
pub fn Misprints.true_lot(self, printed: Lot) -> Lot {
  claim not @has(result)
  claim @has(printed) or result == printed

  @true_lots.get(printed) else printed
}
