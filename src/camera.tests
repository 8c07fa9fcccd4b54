import ./runs

test "a nearly flat label shows its bars at their printed widths" {
  view = View { width: 200, pitch: 10.0, wrap_degrees: 1.0, turn_degrees: 0.005 }
  expect runs.widths_in(scan([1, 2, 3, 1, 3], view))[1..6] == [10, 20, 30, 10, 30]
  expect runs.widths_in(scan([1, 2, 3, 1, 3], View { ..view, spread: 0.2 }))[1..6]
    == [12, 18, 32, 8, 32]
}

test "bars are half as wide at 60 degrees around the bottle" {
  widths = runs.widths_in(scan([1; 61], View { width: 570, pitch: 10.0, wrap_degrees: 122.0 }))
  expect widths.size == 63
  expect widths[1] == 5 and widths[61] == 5
  expect widths[30] + widths[31] == 20
}

test "oil and glare stay within their radius" {
  var row = List.filled(8, u8(200))
  add_oil(edit row, center: 0, radius: 2)
  add_glare(edit row, center: 7, radius: 2)
  expect row == [110, 132, 200, 200, 200, 255, 255, 255]
}

test "a stain fades in over its rim, from each side" {
  var row = List.filled(8, u8(200))
  add_stain(edit row, Stain { from: 1.0, to: 6.0, rim: 2.0 })
  expect row == [200, 200, 155, 110, 110, 155, 200, 200]
}

test "the backdrop shows beyond the label's margins" {
  view = View { width: 11, pitch: 1.0, wrap_degrees: 0.1, blur: 0.1, backdrop: 5, margin: 2.0 }
  row = scan([3], View { ..view, paper: 200.5, ink: 70.5, turn_degrees: 0.05 / 3.0 })
  expect row == [5, 5, 200, 200, 70, 70, 70, 200, 200, 5, 5]
}
