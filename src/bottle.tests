import ./helpers { sighting }

// Each scan lists its valid readings, as a row and a lot.
fn verdict_after(scans: [List<(Size, Lot)>]) -> Verdict {
  var bottle = Bottle.of([])
  for scan in scans {
    bottle.add(Bottle.of(scan.map(((row, lot)) => sighting(row, lot))))
  }

  bottle.verdict()
}

test verdict_after {
  [[]]                                 => :no_valid_row
  [[(3, 7)]]                           => :one_valid_row
  [[(3, 7), (3, 7)]]                   => :one_valid_row
  [[(3, 7)], [(3, 7)], [(4, 7)]]       => :one_valid_row
  [[(3, 7), (0, 7)]]                   => :agreed(7)
  [[], [(0, 7), (1, 7)], []]           => :agreed(7)
  [[(0, 7), (1, 8)]]                   => :conflict
  [[(0, 7), (0, 8)]]                   => :conflict
  [[(0, 7), (1, 7), (2, 7), (3, 8)]]   => :conflict
  [[(0, 7), (1, 7)], [(0, 8)]]         => :conflict
  [[(0, 7), (1, 8)], [(0, 7), (1, 7)]] => :conflict
}
