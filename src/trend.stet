// Follows ink spread along the line. One label says little, so bottles are averaged in periods.
import ./codes { Spread }

pub type PeriodSize = Int where it >= 1

// Of a module. At 100, the narrowest spaces have closed.
pub type Percent = Int where 0 <= it <= 100

// `first` and `last` are bottles' numbers, and `percent` is the mean spread.
pub data Period { first: Size, last: Size, percent: F64, is_over_limit: Bool }

// `bottles` and `spreads` hold one period. Each new period overwrites the last from their start,
// and has got as far as `filled`.
pub type Trend {
  period_size: PeriodSize,
  pub readonly limit: Percent,
  pub readonly periods: List<Period> = [],
  bottles: List<Size> = [],
  spreads: List<Spread> = [],
  filled: Size = 0,
  pub readonly joined: ProofOnly<List<Size>> = proof_only([]),  // every bottle that was added
}
  claim @filled <= @joined.size and @filled <= @bottles.size and @bottles.size == @spreads.size
  claim @bottles[..@filled] == @joined[@joined.size - @filled..]

pub fn Trend.new(period_size: PeriodSize, limit: Percent) -> Trend {
  claim result.joined.is_empty()

  Trend { period_size, limit }
}

// Whether the mean is over the limit: the spreads above it outweigh those below.
spec fn averages_over(spreads: [Spread], limit: Int) -> Bool {
  spreads.sum(each => max(each - 10 * limit, 0)) > spreads.sum(each => max(10 * limit - each, 0))
}

fn is_over(spreads: [Spread], limit: Percent) -> Bool {
  claim result == averages_over(spreads, limit)

  // Labels that have all spread are never passed, and ones that are all clean never raise an alarm.
  claim if not spreads.is_empty() and spreads.all(each => each > 10 * limit) { result }
  claim if spreads.all(each => each <= 10 * limit) { not result }

  spreads.sum() > 10 * limit * spreads.size
}

// A period that's over the limit would still be, if any of its labels had spread further.
pub proof fn more_spread_hides_no_warning(less: [Spread], more: [Spread], limit: Percent) {
  require less.size == more.size, every i in 0..less.size { less[i] <= more[i] }

  claim if is_over(less, limit) { is_over(more, limit) }
}

spec fn ends_in_onset(periods: [Period]) -> Bool {
  periods.size > 0
    and periods[periods.size - 1].is_over_limit
    and (periods.size == 1 or not periods[periods.size - 2].is_over_limit)
}

// Ends the period that's under way, if any. Returns it if it's over the limit and the one before
// wasn't. A short one, at the end of the input, reaches back into the one before, so that a few
// bottles can't decide it.
pub fn Trend.end_period(edit self) -> Period? {
  claim @joined == old @joined
  claim @periods.size == (old @periods).size + Int(old @filled > 0)
  claim identical(@periods[..(old @periods).size], old @periods)
  claim if old @filled > 0 {
    @periods[@periods.size - 1].is_over_limit == averages_over(old @spreads, old @limit)
  }

  claim (result is not none) == (old @filled > 0 and ends_in_onset(@periods))

  if @filled == 0 { return none }

  period = Period {
    first: @bottles[@filled % @bottles.size],
    last: @bottles[@filled - 1],
    percent: F64(@spreads.sum()) / F64(10 * @spreads.size),
    is_over_limit: is_over(@spreads, @limit),
  }

  was_over_limit = @periods.last()?.is_over_limit else false
  @periods.push(period)
  @filled = 0
  if period.is_over_limit and not was_over_limit { period } else { none }
}

// Adds a bottle. Returns the period that it completes, if the bars begin to spread in that period.
pub fn Trend.add(edit self, bottle: Size, spread: Spread) -> Period? {
  claim @joined == old @joined + [bottle]

  @joined = proof_only(@joined + [bottle])
  if @filled == @spreads.size {
    @bottles.push(bottle)
    @spreads.push(spread)
  } else {
    (@bottles[@filled], @spreads[@filled]) = (bottle, spread)
  }

  @filled += 1
  if @filled == @period_size { @end_period() } else { none }
}
