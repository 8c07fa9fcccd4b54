// What `read` reports of the bottles and of the trend.
import server/scenarios { CommandResult, run_command }
import /src/helpers { curved_rows, flat_label, flat_rows, scan_of }
import /src/main { with_tool }

test "a report has the lots, the unreadable bottles, the conflicts and the trend" with scenarios {
  input = concat([
    scan_of("a", curved_rows([270_108, none, 270_108])),
    scan_of("b", curved_rows([42, 42])),
    scan_of("c", curved_rows([none, none])),
    scan_of("d", curved_rows([42, none])),
    scan_of("e", curved_rows([42, 42, 43])),
    scan_of("a", curved_rows([270_108, 270_108], spread: 0.5)),
    scan_of("f", curved_rows([42, 42], spread: 0.3)),
    scan_of("g", curved_rows([42, 42], spread: 0.3)),
  ])

  // On a curve, spreads of 0 and 0.3 measure near 0% and 30%, and not exactly.
  stdout = """
    7 bottles: 4 accepted, 2 unreadable, 1 for inspection

    Bottles by lot
      000042  3
      270108  1

    Unreadable bottles
      c  no row has a valid code
      d  only one row has a valid code

    Bottles for inspection
      e  reads as 000042 and 000043

    Ink spread, as a share of the narrowest bar (limit 10%)
      a to b   0.3%
      f to g  30.6%  ############### over the limit

    """
  stderr = "lotcode: warning: the bars are spreading: 30.6% on bottles f to g\n"
  with_tool(() => {
    expect run_command("read --period 2", input) == CommandResult { exit_code: 1, stdout, stderr }
  })
}

test "the report gives the limit that was set, and lists bottles as they first came"
    with scenarios {
  input = concat([
    scan_of("a", curved_rows([7, 7])),
    scan_of("b", curved_rows([7, 8])),
    scan_of("a", curved_rows([8])),
  ])
  with_tool(() => {
    stdout = run_command("read --limit 40", input).stdout
    expect stdout.contains("(limit 40%)")
    expect stdout.contains("  a  reads as 000007 and 000008\n  b  reads as")
  })
}

test "rows don't agree across scans, and a row that shows its code twice is one row"
    with scenarios {
  input = concat([
    scan_of("B1", flat_rows([270_106, none]).map(row => row + row)),
    scan_of("B2", flat_rows([270_106, none])),
    scan_of("B2", flat_rows([none, 270_106])),
  ])

  stdout = """
    2 bottles: 0 accepted, 2 unreadable, 0 for inspection

    Unreadable bottles
      B1  only one row has a valid code
      B2  only one row has a valid code

    """
  with_tool(() => {
    expect run_command("read", input) == CommandResult { exit_code: 1, stdout }
  })
}

// Bottles from B1 on, whose bars have spread by these tenths of a module.
fn spreading_line(tenths: [Int]) -> List<u8> {
  var input = List<u8>()
  for index, extra in tenths {
    row = flat_label(270_106, pitch: 10, extra: extra)
    input.append(scan_of("B{index + 1}", [row, row]))
  }

  input
}

test "a short last period reaches back, and warns again if the ink had recovered" with scenarios {
  stdout = """
    5 bottles: 5 accepted, 0 unreadable, 0 for inspection

    Bottles by lot
      270106  5

    Ink spread, as a share of the narrowest bar (limit 25%)
      B1 to B2  30.0%  ############### over the limit
      B3 to B4  10.0%  #####
      B4 to B5  30.0%  ############### over the limit

    """
  stderr = """
    lotcode: warning: the bars are spreading: 30.0% on bottles B1 to B2
    lotcode: warning: the bars are spreading: 30.0% on bottles B4 to B5

    """
  with_tool(() => {
    expect run_command("read --period 2 --limit 25", spreading_line([4, 2, 0, 2, 4]))
      == CommandResult { exit_code: 1, stdout, stderr }
  })
}

test "neither thin bars nor a spread that's just at the limit is over it" with scenarios {
  stdout = """
    2 bottles: 2 accepted, 0 unreadable, 0 for inspection

    Bottles by lot
      270106  2

    Ink spread, as a share of the narrowest bar (limit 20%)
      B1 to B1  -20.0%
      B2 to B2   20.0%  ##########

    """
  with_tool(() => {
    expect run_command("read --period 1 --limit 20", spreading_line([-2, 2]))
      == CommandResult { stdout }
  })
}
