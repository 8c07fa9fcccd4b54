import system { FakeDisk }

with Fs, Disk, FileInfo, FileControl = FakeDisk.new()

// Lists each bottle's name and then its rows.
fn contents(bytes: [u8]) -> Text {
  io.save("scans", bytes)
  var input = io.reader("scans"), parts = List<Text>()
  while read_header(edit input) is some(header) {
    parts.push("{header.bottle}:")
    read_rows(edit input, header, 1, (index, row) => parts.push("{index}={row.utf8_lossy()}"))
  }

  parts.join(" ")
}

test "scans follow one another, and pixels may look like spaces or comments" {
  expect contents("") == ""
  expect contents("P5\n# bottle a\n2 2\n255\n #cdP5 1 # camera 3\n1 #bottle  b 2 \r\n127 e\n")
    == "a: 0= # 1=cd b 2: 0=e"
}

test "a header that's written reads back" {
  expect contents(Header { bottle: "é", width: 3, height: 1 }.text() + "abc") == "é: 0=abc"
}

test "a bad header is refused" {
  expect contents("P2\n# bottle a\n1 1 255 x") fails Problem.not_pgm
  expect contents("P5x\n# bottle a\n1 1 255 x") fails Problem.not_pgm
  expect contents("P51\n# bottle a\n1 255 x") fails Problem.not_pgm
  expect contents("P5\n# bottle a\n0 1 255 x") fails Problem.bad_number
  expect contents("P5\n# bottle a\n1 -1 255 x") fails Problem.bad_number
  expect contents("P5\n# bottle a\n1 99999999999999999999 255 x") fails Problem.bad_number
  expect contents("P5\n# bottle a\n1 1 255xx") fails Problem.bad_number
  expect contents("P5\n# bottle a\n1 1 256 xx") fails Problem.too_deep
  expect contents("P5\n# bottle \n1 1 255 x") fails Problem.no_name
  expect contents("P5\n# bottle a\n# bottle b\n1 1 255 x") fails Problem.two_names
  expect contents(concat(["P5\n# bottle ", [0xff], "\n1 1 255 x"])) fails Problem.name_not_utf8
}

test "a scan that's cut short anywhere is refused" {
  scan = "P5\n# bottle a\n2 2\n255\nabcd"
  expect contents(scan[..each(1..scan.size)]) fails Problem.cut_short
}

test "a huge size in a header takes no memory" {
  expect contents("P5\n# bottle a\n9999999999999999 9999999999999999 255 x") fails Problem.cut_short
}

test "a header may be longer than any one read" {
  expect contents("P5 #{"x".repeat(each(4080..4100))}\n#bottle a\n1 1 255 e") == "a: 0=e"
  expect contents("P5 #{"x".repeat(100_000)}\n#bottle a\n1 1 255 e") == "a: 0=e"
}
