// Runs the real main on a simulated machine. This file has the tests of its exit codes and its
// sample, and the helpers that it shares with the others, which are in tests/command/ by subject.
import server/scenarios { CommandResult, run_command, start_command, write_file }
import ./helpers { curved_rows, flat_rows, scan_of }
import ./symbology { Lot }

pub fn with_tool(scene: fn()) { scenarios.run(main, autostart: false, scene) }

// Runs a command on one scan, of bottle B1. `white` is the scan's top brightness.
pub fn run_on(command: Str, rows: [List<u8>], white: u8 = 255) -> CommandResult {
  run_command(command, scan_of("B1", rows, white))
}

// Enough to get a bottle accepted in lot 270106.
pub const good_rows = flat_rows([270_106, 270_106])

// The report on bottle B1 alone, if it's accepted.
pub fn accepted_as(lot: Lot, spread: Str) -> Text {
  """
    1 bottle: 1 accepted, 0 unreadable, 0 for inspection

    Bottles by lot
      {lot}  1

    Ink spread, as a share of the narrowest bar (limit 10%)
      B1 to B1  {spread}

    """
}

test "each kind of trouble is enough for exit code 1" with scenarios {
  with_tool(() => {
    expect run_command("read", scan_of("a", curved_rows([7]))).exit_code == 1
    expect run_command("read", scan_of("a", curved_rows([7, 8]))).exit_code == 1
    expect run_command("read", scan_of("a", curved_rows([7, 7], spread: 0.3))).exit_code == 1
    expect run_command("read --limit 40", scan_of("a", curved_rows([7, 7], spread: 0.3))).exit_code
      == 0
  })
}

test "a period over the limit gives exit code 1, though the ink recovers" with scenarios {
  input = scan_of("a", curved_rows([7, 7], spread: 0.3)) + scan_of("b", curved_rows([7, 7]))
  with_tool(() => { expect run_command("read --period 1", input).exit_code == 1 })
}

test "a report that can't be written gives exit code 3" with scenarios {
  with_tool(() => {
    write_file("scans", scan_of("a", curved_rows([7, 7])))
    process = start_command("read scans")
    process.close_output()
    expect process.wait_for_exit(1m) == 3
  })
}

test "so does a sample that can't be written" with scenarios {
  with_tool(() => {
    process = start_command("sample --bottles 1")
    process.close_output()
    expect process.wait_for_exit(1m) == 3
  })
}

test "a sample reads back as its three lots" with scenarios {
  with_tool(() => {
    process = start_command("sample --bottles 6 --spread 0")
    expect process.wait_for_exit(1m) == 0

    result = run_command("read", process.stdout_bytes())
    expect result.exit_code == 0
    expect result.stdout.contains("  270106  2\n  270107  2\n  270108  2\n")
  })
}

test "a line that can't be written ends the gate, though its input is still open" with scenarios {
  with_tool(() => {
    process = start_command("gate")
    process.close_output()
    process.type_bytes(scan_of("B1", good_rows))
    expect process.wait_for_exit(1m) == 3
    expect process.stderr().starts_with("lotcode: the gate's lines are incomplete: ")
  })
}
