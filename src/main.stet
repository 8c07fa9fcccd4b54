// lotcode: the command line, and the path that a scan takes from the input to the report.
import cli
import io
import system
import ./pgm
import ./report
import ./sample
import ./scans { Scanner }
import ./tally { Tally }
import ./trend { Period, Trend }

const all_well: u8 = 0
const needs_attention: u8 = 1
const bad_input: u8 = 2
const output_lost: u8 = 3

// Reads lot codes from scans of bottle labels, and warns when their bars begin to spread.
type Command =
  | read(ReadOptions)    // count the bottles in these files, or in standard input
  | sample(sample.Line)  // write scans of a simulated line to standard output

data ReadOptions {
  files: List<cli.File>,
  period: trend.PeriodSize = 50,  // how many bottles to average the spread over
  limit: trend.Percent = 10,      // warn above this spread, in percent of the narrowest bar
}

Command is cli.Cli
ReadOptions is cli.Cli { files as "FILE" }

type BadScan { source: Text, number: Int, problem: pgm.Problem }

fn warn_of(onset: Period?) {
  if onset is some(period) { io.print_error("lotcode: {report.warning(period)}") }
}

fn read_scans(take input: io.Reader, edit seen: Tally, edit ink: Trend) {
  var number = 1, scanner = Scanner.new()
  {
    while scanner.read(edit input) is some(scan) {
      if seen.add_scan(scan.name, scan.shown) {
        warn_of(ink.add(scan.name, scan.spread else panic("a scan needs readings to be accepted")))
      }

      number += 1
    }
  } catch pgm.Problem(problem) {
    fail BadScan { source: input.name, number, problem }
  }
}

fn read_inputs(files: [cli.File], edit seen: Tally, edit ink: Trend) {
  if files.is_empty() { read_scans(io.stdin(), edit seen, edit ink) }
  for file in files { read_scans(io.reader(file.path()), edit seen, edit ink) }
}

fn report_error(exit_code: u8, message: Str) -> u8 {
  io.report(exit_code, "lotcode: {system.unquoted_line(message)}")
}

fn run_read(options: ReadOptions) -> u8 {
  var seen = Tally.new(), ink = Trend.new(options.period, options.limit)
  read_inputs(options.files, edit seen, edit ink) catch e {
    return report_error(bad_input, match e {
      BadScan(bad) => "{bad.source}: scan {bad.number}: {bad.problem.message}"
      io.Error(failure) => "{failure.unquoted()}"
    })
  }

  warn_of(ink.final_onset())
  counts = seen.counts()
  io.write_stdout(report.text(seen, counts, ink)) catch e {
    return report_error(output_lost, "the report is incomplete: {e}")
  }

  has_rejects = counts.unreadable + counts.for_inspection > 0
  has_spread = ink.periods().any(period => period.is_over_limit)
  if has_rejects or has_spread { needs_attention } else { all_well }
}

fn run_sample(line: sample.Line) -> u8 {
  line.write(bytes => io.write_stdout(bytes)) catch e {
    return report_error(output_lost, "the scans are incomplete: {e}")
  }

  all_well
}

fn main() -> u8 {
  command = cli.read<Command>("lotcode") catch e { return cli.report(e) }
  match command {
    :read(options) => run_read(options)
    :sample(line) => run_sample(line)
  }
}
