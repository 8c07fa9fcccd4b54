test lot_of {
  [2, 7, 0, 1, 0, 8, 2]   => 270_108
  [2, 7, 0, 1, 0, 8, 3]   => none
  [7, 2, 0, 1, 0, 8, 2]   => none
  [0, 0, 0, 0, 0, 0, 0]   => 0
  [0, 0, 0, 0, 2, 0, 10]  => 20
  [10, 0, 0, 0, 0, 0, 10] => none
}

test "the symbols are those in README.md's table" {
  expect patterns.map(pattern => pattern.map(width => "{width}").join("")).join(" ")
    == "1124 1142 2114 1223 1241 1322 4112 2312 1421 4211 2411"
}

test "every symbol is eight modules wide, and is recognized by its spans" {
  value = each(0..11)
  expect patterns[value].sum() == 8
  expect value_of(spans_of(patterns[value])) == value
}

test "an edge that's out by a module never turns a symbol into another" {
  spans = spans_of(each(patterns))
  error = each(-1, 1)
  expect value_of(Spans { ..spans, leading: spans.leading + error }) is none
  expect value_of(Spans { ..spans, trailing: spans.trailing + error }) is none
}

expect value_of(spans_of(guard)) is none

test "a code has 37 runs in 75 modules" (lot: Lot) {
  modules = modules_for(message_for(lot))
  expect modules.size == 37 and modules.sum() == 75
}

test "any lot reads back from its text" (lot: Lot) { expect parse_lot(lot_text(lot)) == lot }
