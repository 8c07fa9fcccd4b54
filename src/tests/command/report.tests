// What `read` reports, and how it's laid out.
import server/scenarios { CommandResult, run_command }
import /src/helpers { curved_rows, scan_of }
import /src/main { with_tool }

test "a report has the lots, the unreadable bottles, the conflicts and the trend" with scenarios {
  input = concat([
    scan_of("a", curved_rows([270_108, none, 270_108])),
    scan_of("b", curved_rows([42, 42])),
    scan_of("c", curved_rows([none, none])),
    scan_of("d", curved_rows([42, none])),
    scan_of("e", curved_rows([42, 42, 43])),
    scan_of("a", curved_rows([270_108, 270_108], spread: 0.5)),
    scan_of("f", curved_rows([42, 42], spread: 0.3)),
    scan_of("g", curved_rows([42, 42], spread: 0.3)),
  ])

  // On a curve, spreads of 0 and 0.3 measure near 0% and 30%, and not exactly.
  stdout = """
    7 bottles: 4 accepted, 2 unreadable, 1 for inspection

    Bottles by lot
      000042  3
      270108  1

    Unreadable bottles
      c  no row has a valid code
      d  only one row has a valid code

    Bottles for inspection
      e  reads as 000042 and 000043

    Ink spread, as a share of the narrowest bar (limit 10%)
      a to b   0.3%
      f to g  30.6%  ############### over the limit

    """
  stderr = "lotcode: warning: the bars are spreading: 30.6% on bottles f to g\n"
  with_tool(() => {
    expect run_command("read --period 2", input) == CommandResult { exit_code: 1, stdout, stderr }
  })
}

test "the report gives the limit that was set, and lists bottles as they first came"
    with scenarios {
  input = concat([
    scan_of("a", curved_rows([7, 7])),
    scan_of("b", curved_rows([7, 8])),
    scan_of("a", curved_rows([8])),
  ])
  with_tool(() => {
    stdout = run_command("read --limit 40", input).stdout
    expect stdout.contains("(limit 40%)")
    expect stdout.contains("  a  reads as 000007 and 000008\n  b  reads as")
  })
}
