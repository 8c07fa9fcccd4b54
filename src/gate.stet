// Tells the reject gate what to do with a bottle, after each of its scans.
import io
import ./bottle { Bottle, has_read, verdict_on }
import ./expected { Outcome }
import ./symbology { Lot, lot_text }
import ./tally { Tally }

pub type Action = pass | reject | recall

// What the gate says of a bottle, going by all of its scans so far, and whether `stop` follows.
pub data Line { action: Action, outcome: Outcome, lots: List<Lot>, stops: Bool }

pub type StopAfter = Int where it >= 1

// `held` has the bottles that have had a `reject` or a `recall` since the last `pass`. It's only
// kept if there's a count to stop at.
pub type Gate { stop_after: StopAfter?, held: Set<Text> = Set() }

pub fn Gate.new(stop_after: StopAfter?) -> Gate { Gate { stop_after } }

// Unlike a plain io.Error, this isn't the input's fault.
pub data LineLost { cause: io.Error }

// A bottle's previous line said `pass` just if it was accepted before this scan.
table action_for(before: Outcome, now: Outcome) -> Action {
  _         | :accepted => :pass
  :accepted | _         => :recall
  _         | _         => :reject
}

// Returns whether this is the action that stops the line.
fn Gate.count(edit self, name: Str, action: Action) -> Bool {
  limit = @stop_after else return false
  if action is :pass {
    // Clearing it would keep a long run's table, to be wiped again at each later `pass`.
    @held = Set()
    return false
  }

  @held.add(name) and @held.size == limit
}

// The line for a scan that hasn't been added to `seen` yet.
pub fn Gate.line_for(edit self, seen: Tally, name: Str, shown: Bottle) -> Line {
  spec was = seen.history_of(name)
  spec now = was + shown.history
  claim result.outcome == seen.expected.outcome(verdict_on(now))
  claim (result.action is :pass) == (result.outcome is :accepted)
  claim (result.action is :recall)
    == (seen.expected.outcome(verdict_on(was)) is :accepted and result.outcome is not :accepted)

  // A bottle that's in a lot shows its true lot, and one for inspection shows all that was read.
  claim match verdict_on(now) {
    :agreed(printed) => result.lots == [seen.expected.true_lot(printed)]
    :no_valid_row | :one_valid_row => result.lots.is_empty()
    :conflict => result.lots.is_sorted()
      and every lot: Lot { result.lots.has(lot) == has_read(now, lot) }
  }

  // No bottle is let through under a misprinted number.
  claim if result.action is :pass {
    every lot in result.lots { not seen.expected.misprints.has(lot) }
  }

  // No bottle is let through if any row of any of its scans showed another pressing's label.
  claim if result.action is :pass {
    every lot: Lot {
      if has_read(now, lot) { seen.expected.has_label(lot) }
    }
  }

  // The count is of different bottles, a `pass` empties it, and `stop` comes just as it's reached.
  claim @stop_after == old @stop_after
  claim if @stop_after is some(limit) {
    (every each: Text {
      @held.has(each) == (result.action is not :pass and (each == name or (old @held).has(each)))
    }) and result.stops == ((old @held).size < limit <= @held.size)
  } else {
    not result.stops
  }

  var record = seen.record_under(name)
  before = seen.expected.outcome(record.verdict())
  record.add(shown)
  verdict = record.verdict()
  outcome = seen.expected.outcome(verdict)
  lots: List<Lot> = match verdict {
    :agreed(printed) => [seen.expected.true_lot(printed)]
    :no_valid_row | :one_valid_row => []
    :conflict => record.lots().sorted()
  }

  action = action_for(before, outcome)
  Line { action, outcome, lots, stops: @count(name, action) }
}

// A machine will match the name, so it isn't made safe to show.
pub fn Line.write(self, name: Str) {
  lots: Text = if @lots.is_empty() { "-" } else { @lots.map(lot_text).join(",") }
  stop = if @stops { "stop\n" } else { "" }
  io.write_stdout("{@action.name} {@outcome.word} {lots} {name}\n{stop}") catch cause {
    fail LineLost { cause }
  }
}
