// Follows ink spread along the line. One label says little, so bottles are averaged in periods.
import ./codes { Spread }

pub type PeriodSize = Int where it >= 1

// Of a module. At 100, the narrowest spaces have closed.
pub type Percent = Int where 0 <= it <= 100

pub type Trend {
  period_size: PeriodSize,
  pub readonly limit: Percent,
  names: List<Text> = [],
  spreads: List<Spread> = [],
}

// `first` and `last` are bottles' names, and `percent` is the mean spread.
pub data Period { first: Text, last: Text, percent: F64, is_over_limit: Bool }

pub fn Trend.new(period_size: PeriodSize, limit: Percent) -> Trend { Trend { period_size, limit } }

fn is_over(spreads: [Spread], limit: Percent) -> Bool {
  // Labels that have all spread are never passed, and ones that are all clean never raise an alarm.
  claim if not spreads.is_empty() and spreads.all(each => each > 10 * limit) { result }
  claim if spreads.all(each => each <= 10 * limit) { not result }

  spreads.sum() > 10 * limit * spreads.size
}

fn Trend.period_count(self) -> Size { @spreads.size.ceil_div(@period_size) }

// A last period that's short reaches back into the one before, so that a few bottles can't decide
// it.
fn Trend.period(self, index: Size) -> Period {
  end = min((index + 1) * @period_size, @spreads.size)
  start = max(end - @period_size, 0)
  spreads = @spreads[start..end]
  Period {
    first: @names[start],
    last: @names[end - 1],
    percent: F64(spreads.sum()) / F64(10 * spreads.size),
    is_over_limit: is_over(spreads, @limit),
  }
}

pub fn Trend.periods(self) -> List<Period> {
  List.filled_by(@period_count(), index => @period(index))
}

// Returns the latest period if it's over the limit and the one before wasn't.
fn Trend.onset(self) -> Period? {
  index = @period_count() - 1
  latest = @period(index)
  if not latest.is_over_limit or (index > 0 and @period(index - 1).is_over_limit) { return none }

  latest
}

// Adds a bottle. Returns the period that it completes, if the bars begin to spread in that period.
pub fn Trend.add(edit self, name: Str, spread: Spread) -> Period? {
  @names.push(name)
  @spreads.push(spread)
  if @spreads.size % @period_size == 0 { @onset() } else { none }
}

// Does the same for the period that's left incomplete when the input ends.
pub fn Trend.final_onset(self) -> Period? {
  if @spreads.size % @period_size == 0 { none } else { @onset() }
}
