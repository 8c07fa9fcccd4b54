// Keeps the place in an input, so that an error can say which scan it's about.
import ./pgm

// How many scans have been read, and the last one's bottle. That's a Text even before the first
// scan, so that each name can reuse the memory of the one before.
pub type Progress { scans_read: Size = 0, last_bottle: Text = "" }

pub fn Progress.new() -> Progress { Progress {} }

pub fn Progress.count_scan(edit self, bottle: Str) {
  @scans_read += 1
  @last_bottle.clear()
  @last_bottle.add(bottle)
}

// Moves on past scans that were counted apart, as those that another core read ahead are.
pub fn Progress.add(edit self, later: Progress) {
  if later.scans_read > 0 {
    self = Progress { ..later, scans_read: @scans_read + later.scans_read }
  }
}

// Blames the scan that comes next.
pub fn Progress.bad_scan(self, source: Str, problem: pgm.Problem) -> BadScan {
  previous = if @scans_read > 0 { some(@last_bottle) } else { none }
  BadScan { source, number: @scans_read + 1, problem, previous }
}

// `previous` is the bottle of the scan before it in the same input.
pub data BadScan { source: Text, number: Int, problem: pgm.Problem, previous: Text? }

// A scan that's cut short takes the next one's first bytes as its pixels, and leaves the rest.
pub fn BadScan.message(self) -> Text {
  own = "{@source}: scan {@number}: {@problem.message}"
  if @problem is :not_pgm and @previous is some(bottle) {
    return "{own}; the scan before it, of bottle {bottle}, may have been cut short"
  }

  own
}
