// Naming the expected lots, with --lot.
import server/scenarios { CommandResult, run_command }
import /src/helpers { curved_rows, flat_rows, scan_of }
import /src/main { accepted_as, good_rows, with_tool }

test "bottles in a wrong lot are listed as they first came, and counted in no lot" with scenarios {
  input = concat([
    scan_of("B1", flat_rows([270_106, 270_106])),
    scan_of("B20", flat_rows([270_107])),
    scan_of("B3", flat_rows([270_107, 270_107])),
    scan_of("B4", flat_rows([31, 31])),
    scan_of("B5", flat_rows([270_107, 270_106])),
    scan_of("B6", flat_rows([270_107])),
    scan_of("B20", flat_rows([270_107, 270_107])),
  ])

  stdout = """
    6 bottles: 2 accepted, 1 unreadable, 1 for inspection, 2 in a wrong lot

    Bottles by lot
      000031  1
      270106  1

    Unreadable bottles
      B6  only one row has a valid code

    Bottles for inspection
      B5  reads as 270106 and 270107

    Bottles in a wrong lot
      B20  reads as 270107
      B3   reads as 270107

    Ink spread, as a share of the narrowest bar (limit 10%)
      B1 to B20  0.0%

    """
  with_tool(() => {
    expect run_command("read --lot 270106 --lot 000031", input)
      == CommandResult { exit_code: 1, stdout }
  })
}

test "wrong lots are counted though there are none, and one is enough for exit code 1"
    with scenarios {
  stdout = accepted_as(270_106, "0.0%").replace("inspection", "inspection, 0 in a wrong lot")
  with_tool(() => {
    expect run_command("read --lot 270106", scan_of("B1", good_rows)) == CommandResult { stdout }
    expect run_command("read --lot 270106 --lot 270106", scan_of("B1", good_rows))
      == CommandResult { stdout }
    expect run_command("read --lot 270107", scan_of("B1", good_rows)).exit_code == 1
  })
}

test "the trend and its warnings don't depend on the lots that are expected" with scenarios {
  input = scan_of("a", curved_rows([7, 7])) + scan_of("b", curved_rows([8, 8], spread: 0.3))
  with_tool(() => {
    plain = run_command("read --period 1", input)
    with_lot = run_command("read --period 1 --lot {each("000007", "000008", "000009")}", input)
    expect with_lot.stderr == plain.stderr and plain.stderr.contains("spreading")
    expect with_lot.stdout.cut_text("Ink spread").1 == plain.stdout.cut_text("Ink spread").1
  })
}

test "a lot has to be exactly six digits" with scenarios {
  lot = each("", "27010", "0270106", "+27010", "-00000", "27_010", "27010a", "0x2701", "٢٧٠")
  with_tool(() => {
    result =
      run_command("{each("read", "gate")} --lot 270106 --lot={lot}", scan_of("B1", good_rows))
    expect result.exit_code == 2 and result.stdout == "" and result.stderr.contains("--lot")
  })
}
