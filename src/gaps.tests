import ./helpers { sighting }

// The gaps in the pixels from 100 to 1,000, beside codes at these places.
fn gaps_beside(places: [(Size, Size)]) -> List<(Size, Size)> {
  found = places.map(((from, to)) => Code { reading: sighting(0, 7).reading, from, to })
  beside(found, Stretch { from: 100, to: 1000 }).map(gap => (gap.from, gap.to))
}

test gaps_beside {
  []                       => [(100, 1000)]
  [(356, 744)]             => [(100, 356), (744, 1000)]
  [(355, 745)]             => []
  [(110, 300), (600, 990)] => [(300, 600)]
  [(110, 500), (400, 700)] => [(700, 1000)]
}
