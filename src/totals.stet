// Adds each scan to the tally, and each bottle to the trend once its rows agree. If there's a
// gate, each scan gets its line here too, however it was read.
import io
import ./bottle { Bottle, History }
import ./codes { Spread }
import ./expected { Expected }
import ./gate { Gate, Line }
import ./report
import ./scans { Scan, Scans }
import ./tally { Tally }
import ./trend { Percent, Period, PeriodSize, Trend }

pub type Totals { pub readonly seen: Tally, pub readonly ink: Trend, gate: Gate? }
  // No bottle is in the trend twice, or without two rows that confirmed it.
  claim every later in 0..@ink.joined.size {
    every earlier in 0..later { @ink.joined[earlier] != @ink.joined[later] }
  }
  claim every number in @ink.joined {
    number < @seen.histories.size and bottle.confirms(@seen.histories[number])
  }

  // Every agreed bottle is in it, whether it's accepted or in a wrong lot.
  claim every number, history in @seen.histories {
    if bottle.verdict_on(history) is :agreed(_) { @ink.joined.has(number) }
  }

pub fn Totals.new(
  period_size: PeriodSize,
  limit: Percent,
  take expected: Expected = Expected {},
  take gate: Gate? = none,
) -> Totals {
  claim result.seen.names.all().is_empty()

  Totals { seen: Tally.new(expected), ink: Trend.new(period_size, limit), gate }
}

fn Totals.warn_of(self, onset: Period?) {
  if onset is some(period) {
    io.print_error("lotcode: {report.warning(period, @seen.names)}")
  }
}

pub fn Totals.add(edit self, name: Str, shown: Bottle, spread: Spread?) {
  claim every each: Text {
    @seen.names.all().has(each) == (each == name or (old @seen).names.all().has(each))
  }

  claim every each: Text {
    identical(
      @seen.history_of(each),
      (old @seen).history_of(each) + if each == name { shown.history } else { [] },
    )
  }

  // With a gate, the scan gets one line, whose verdict is the one that the report would now give.
  claim identical(@seen.expected, (old @seen).expected) and (@gate is none) == (old @gate is none)
  claim Line.write.calls.size == Int(@gate is not none)
  claim before Line.write(line, written) {
    verdict = bottle.verdict_on((old @seen).history_of(name) + shown.history)
    written == name
      and line.outcome == (old @seen).expected.outcome(verdict)
      and (line.action is :pass) == (line.outcome is :accepted)
  }

  proof bottle.later_scans_undo_nothing(@seen.history_of(name), shown.history)
  next = if edit @gate is some(gate) { gate.line_for(@seen, name, shown) } else { none }
  if @seen.add_scan(name, shown) is some(number) {
    onset = @ink.add(number, spread else panic("a scan needs readings to agree"))
    @warn_of(onset)
  }

  if next is some(due) { due.write(name) }
}

spec fn history_in(all: [Scan], name: Text) -> History {
  all.flat_map(scan => if scan.name == name { scan.shown.history } else { [] })
}

pub fn Totals.add_all(edit self, packed: Scans) {
  // Only a gate's line that can't be written cuts it short.
  claim if old @gate is none { succeeds }

  // Each bottle gets the readings of the scans that bear its name, and no others.
  claim if succeeds {
    every name: Text {
      identical(@seen.history_of(name), (old @seen).history_of(name) + history_in(packed.all, name))
    }
  }

  claim if succeeds {
    every name: Text {
      @seen.names.all().has(name)
        == ((old @seen).names.all().has(name) or packed.all.any(scan => scan.name == name))
    }
  }

  var unpacker = packed.unpack()
  spec var done = packed.all[..0]
  while unpacker.next() is some(scan) {
    invariant identical(done + unpacker.left, packed.all)
    invariant every name: Text {
      identical(@seen.history_of(name), (old @seen).history_of(name) + history_in(done, name))
    }

    @add(scan.name, scan.shown, scan.spread)
    spec done = done + [packed.all[done.size]]
  }
}

// Ends the trend's last period, which may be short.
pub fn Totals.end_period(edit self) {
  onset = @ink.end_period()
  @warn_of(onset)
}
