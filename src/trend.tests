// Bottles are numbered by their positions, periods have two of them, and the limit is 10%.
fn warnings_for(spreads: [Spread]) -> Text {
  var trend = Trend.new(period_size: 2, limit: 10), onsets = List<Period>()
  for index, spread in spreads {
    if trend.add(index, spread) is some(period) { onsets.push(period) }
  }

  if trend.end_period() is some(period) { onsets.push(period) }
  expect onsets.is_empty() == trend.periods.all(period => not period.is_over_limit)
  onsets.map(period => "{period.first}-{period.last} {period.percent}%").join(", ")
}

test warnings_for {
  []                         => ""
  [101]                      => "0-0 10.1%"
  [100, 100]                 => ""
  [100, 102]                 => "0-1 10.1%"
  [-300, -300]               => ""
  [0, 0, 150]                => ""
  [0, 90, 150]               => "1-2 12%"
  [0, 0, 200, 200, 300, 300] => "2-3 20%"
  [200, 200, 0, 0, 300, 300] => "0-1 20%, 4-5 30%"
}

test "there's a warning just if some period is over the limit" (spreads: List<Spread>) {
  _ = warnings_for(spreads)
}

// Spreads this close to the limit often average just over it, or just on it.
type NearLimit = Int where 97 <= it <= 103
type ShortPeriod = Int where 1 <= it <= 5

test "the periods and warnings are those of a plain list of all the spreads" (
  spreads: List<NearLimit>,
  period_size: ShortPeriod,
) {
  var trend = Trend.new(period_size, limit: 10), expected = List<Period>(), was_over = false
  for last, spread in spreads {
    var warning = trend.add(last, spread)
    if (last + 1) % period_size != 0 {
      expect warning is none
      if last + 1 < spreads.size { continue }
      warning = trend.end_period()
    }

    first = max(last + 1 - period_size, 0)
    percent = F64(spreads[first..=last].sum()) / F64(10 * (last + 1 - first))
    period = Period { first, last, percent, is_over_limit: percent > 10.0 }
    expect warning == if period.is_over_limit and not was_over { period } else { none }
    expected.push(period)
    was_over = period.is_over_limit
  }

  expect trend.end_period() is none
  expect trend.periods == expected
}
