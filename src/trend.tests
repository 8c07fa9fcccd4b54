// Bottles are numbered by their positions, periods have two of them, and the limit is 10%.
fn warnings_for(spreads: [Spread]) -> Text {
  var trend = Trend.new(period_size: 2, limit: 10), onsets = List<Period>()
  for index, spread in spreads {
    if trend.add(index, spread) is some(period) { onsets.push(period) }
  }

  if trend.end_period() is some(period) { onsets.push(period) }
  expect onsets.is_empty() == trend.periods.all(period => not period.is_over_limit)
  onsets.map(period => "{period.first}-{period.last} {period.percent}%").join(", ")
}

test warnings_for {
  []                         => ""
  [101]                      => "0-0 10.1%"
  [100, 100]                 => ""
  [100, 102]                 => "0-1 10.1%"
  [-300, -300]               => ""
  [0, 0, 150]                => ""
  [0, 90, 150]               => "1-2 12%"
  [0, 0, 200, 200, 300, 300] => "2-3 20%"
  [200, 200, 0, 0, 300, 300] => "0-1 20%, 4-5 30%"
}

test "there's a warning just if some period is over the limit" (spreads: List<Spread>) {
  _ = warnings_for(spreads)
}
