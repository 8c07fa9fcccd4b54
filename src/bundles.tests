import system { FakeDisk, FakeStdin }

// Otherwise the counts so far would pass for the whole line's.
test "a failed read of standard input isn't taken for its end" with Stdin = FakeStdin.new("") {
  Stdin.read_into.answer_next(:failed(:other))
  var stream = Stream.new(none)
  expect stream.next_bundle() fails io.Error { .. }
}

test "nor is that of a named stream" with Fs, Disk, FileInfo, FileControl = FakeDisk.new() {
  io.make_folders("scans")  // A folder opens, but can't be read.
  var stream = Stream.new(io.reader("scans"))
  expect stream.next_bundle() fails io.Error { .. }
}
