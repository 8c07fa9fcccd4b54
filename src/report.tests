fn matches_plain_table(labels: [Text]) -> Bool {
  rows = labels.map(label => {
    Row { label, value: "{label.size * 7}%", note: ["", " over", "##"][label.size % 3] }
  })

  var text = "", expected = "\nTitle\n"
  write_section("Title", rows, :right, row => row, piece => text.add(piece))

  cells: List<List<Text>> = rows.map(row => [row.label, row.value, row.note])
  for line in unicode.format_table(cells, [:left, :right]).lines() {
    expected.add("  {line.trim_end()}\n")
  }

  text == expected
}

test "any names line up as they do in a table that's made whole" (labels: List<Text>) {
  expect matches_plain_table(labels + ["B1"])
}

test "so do wide, invisible and unsafe characters" {
  expect matches_plain_table([
    "油瓶",
    "a \u{200e}",
    "\u{200f}",
    "a\tb\u{1b}",
    "👩\u{200d}🌾",
    "e\u{301}",
  ])
}

test "only the first name loses a byte-order mark" {
  expect matches_plain_table(["\u{feff}", "B1"])
  expect matches_plain_table(["\u{feff}\u{feff}a", "\u{feff}b"])
}

test "a table may take several pieces" {
  expect matches_plain_table(List.filled_by(400, n => "B".repeat(n % 100)))
}
