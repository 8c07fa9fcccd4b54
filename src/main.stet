// lotcode: the command line and the exit codes.
import cli
import io
import system
import ./expected { Expected }
import ./gate { Gate, LineLost, StopAfter }
import ./intake
import ./misprints { Misprint, Misprints }
import ./progress { BadScan }
import ./report
import ./sample
import ./symbology { Lot }
import ./totals { Totals }
import ./trend

const all_well: u8 = 0
const needs_attention: u8 = 1
const bad_input: u8 = 2
const output_lost: u8 = 3

// Reads lot codes from scans of bottle labels, and warns when their bars begin to spread.
type Command =
  | read(ReadOptions)               // count the bottles in these files, or in standard input
  | gate(ReadOptions, GateOptions)  // say what to do with the bottle after each scan
  | sample(sample.Line)             // write scans of a simulated line to standard output

data ReadOptions {
  files: List<cli.File>,
  lots: List<NamedLot>,           // a lot that's being bottled; without any, every lot is expected
  misprints: List<Misprint>,      // labels that are printed NUMBER belong to LOT
  period: trend.PeriodSize = 50,  // how many bottles to average the spread over
  limit: trend.Percent = 10,      // warn above this spread, in percent of the narrowest bar
}

data GateOptions {
  stop_after: StopAfter?,  // say `stop` when this many bottles have been held back with no pass
}

type NamedLot { lot: Lot }

NamedLot is Shown {
  fn text(self) -> Text { symbology.lot_text(@lot) }
}

NamedLot is FromText {
  misfit = "must be exactly six digits"

  fn read(text: Str) -> NamedLot? { NamedLot { lot: try symbology.parse_lot(text) } }
}

Command is cli.Cli

ReadOptions is cli.Cli {
  files as "FILE", lots as "--lot LOT", misprints as "--misprint NUMBER=LOT"
}

fn report_error(exit_code: u8, message: Str) -> u8 {
  io.report(exit_code, "lotcode: {system.unquoted_line(message)}")
}

// With a gate, its lines take the report's place.
fn run_scans(options: ReadOptions, take gate: Gate?) -> u8 {
  has_gate = gate is not none
  named = Set.of(options.lots.map(each => each.lot))
  recorded = Misprints.of(options.misprints, named) catch e {
    return report_error(
      bad_input,
      "--misprint: {symbology.lot_text(e.printed)} {e.problem.message}",
    )
  }

  expected = Expected { named, misprints: recorded }
  totals = Totals.new(options.period, options.limit, expected, gate)
  found = intake.read(options.files, totals) catch e {
    return match e {
      BadScan(bad) => report_error(bad_input, bad.message())
      io.Error(failure) => report_error(bad_input, failure.unquoted())
      LineLost(lost) => report_error(output_lost, "the gate's lines are incomplete: {lost.cause}")
    }
  }

  counts = found.seen.counts()
  if not has_gate {
    report.write_all(found.seen, counts, found.ink, text => io.write_stdout(text)) catch e {
      return report_error(output_lost, "the report is incomplete: {e}")
    }
  }

  has_rejects = counts.unreadable + counts.for_inspection + counts.in_wrong_lot > 0
  has_spread = found.ink.periods.any(period => period.is_over_limit)
  if has_rejects or has_spread { needs_attention } else { all_well }
}

fn run_sample(line: sample.Line) -> u8 {
  line.write(bytes => io.write_stdout(bytes)) catch e {
    return report_error(output_lost, "the scans are incomplete: {e}")
  }

  all_well
}

fn main() -> u8 {
  command = cli.read<Command>("lotcode") catch e { return cli.report(e) }
  match command {
    :read(options) => run_scans(options, gate: none)
    :gate(options, own) => run_scans(options, Gate.new(own.stop_after))
    :sample(line) => run_sample(line)
  }
}
