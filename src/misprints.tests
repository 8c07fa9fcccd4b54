fn recorded(pairs: [(Lot, Lot)], named: [Lot] = []) -> Misprints {
  Misprints.of(pairs.map(((printed, true_lot)) => Misprint { printed, true_lot }), Set.of(named))
}

test "several numbers may belong to one lot, and a pair may come twice" {
  misprints = recorded([(1, 7), (2, 7), (1, 7), (3, 0)], named: [7, 8])
  numbers: List<Lot> = [0, 1, 2, 3, 4, 7]
  expect numbers.map(number => misprints.true_lot(number)) == [0, 7, 7, 0, 4, 7]
}

test "a misprinted number has one true lot" {
  expect recorded([(1, 7), (2, 7), (1, 8)]) fails BadMisprint {
    printed: 1,
    problem: :two_true_lots,
  }
}

test "a misprinted number is no true lot, in its own pair or one before or after it" {
  pairs: List<(Lot, Lot)> = each([(1, 1)], [(1, 7), (2, 1)], [(2, 1), (1, 7)])
  expect recorded(pairs) fails BadMisprint { printed: 1, problem: :also_true_lot }
  expect recorded([(1, 2), (2, 1)]) fails BadMisprint { problem: :also_true_lot, .. }
}

test "a misprinted number isn't being bottled" {
  expect recorded([(1, 7)], named: [7, 1]) fails BadMisprint { printed: 1, problem: :also_named }
}
