import system { FakeDisk }

with Fs, Disk, FileInfo, FileControl = FakeDisk.new()

test "an ordinary file's guesses meet, so nothing is left to read in order" {
  bytes = "P5\n# bottle a\n6 1\n255\nxP5 xx\n".repeat(20)
  io.save("scans", bytes)
  var at = 0, count = 0
  for piece in cut(0, bytes.size, piece_size: each(30..100)) {
    guess = piece.read(io.open("scans")) else continue
    expect guess.from == at
    (at, count) = (guess.to, count + guess.scans.size())
  }

  expect at == bytes.size and count == 20
}
