// Tells the reject gate what to do with a bottle, after each of its scans.
import io
import ./bottle { Bottle }
import ./expected { Outcome }
import ./symbology { Lot, lot_text }
import ./tally { Tally }

pub type Action = pass | reject | recall

// What the gate says of a bottle, going by all of its scans so far.
pub data Line { action: Action, outcome: Outcome, lots: List<Lot> }

// Unlike a plain io.Error, this isn't the input's fault.
pub data LineLost { cause: io.Error }

// A bottle's previous line said `pass` just if it was accepted before this scan.
table action_for(before: Outcome, now: Outcome) -> Action {
  _         | :accepted => :pass
  :accepted | _         => :recall
  _         | _         => :reject
}

// The line for a scan that hasn't been added to `seen` yet.
pub fn line_for(seen: Tally, name: Str, shown: Bottle) -> Line {
  var record = seen.record_under(name)
  before = seen.expected.outcome(record.verdict())
  record.add(shown)
  outcome = seen.expected.outcome(record.verdict())
  lots: List<Lot> = if outcome is :unreadable { [] } else { record.lots().sorted() }
  Line { action: action_for(before, outcome), outcome, lots }
}

// A machine will match the name, so it isn't made safe to show.
pub fn Line.write(self, name: Str) {
  lots: Text = if @lots.is_empty() { "-" } else { @lots.map(lot_text).join(",") }
  io.write_stdout("{@action.name} {@outcome.word} {lots} {name}\n") catch cause {
    fail LineLost { cause }
  }
}
