fn after(bottles: [Text]) -> Progress {
  var progress = Progress.new()
  for bottle in bottles { progress.count_scan(bottle) }
  progress
}

test "an error follows the last scan, however the scans before it were split up" (
  first: List<Text>,
  later: List<Text>,
) {
  var progress = after(first)
  progress.add(after(later))
  bad = progress.bad_scan("scans", :not_pgm)
  expect bad.number == first.size + later.size + 1 and bad.previous == (first + later).last()
}
