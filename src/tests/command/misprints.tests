// Putting misprinted numbers right, with --misprint.
import server/scenarios { CommandResult, run_command, start_command }
import /src/helpers { flat_rows, scan_of }
import /src/main { good_rows, with_tool }

test "a misprinted label is counted with its true lot's own bottles" with scenarios {
  input = concat([
    scan_of("B1", flat_rows([270_106, 270_106])),
    scan_of("B2", flat_rows([270_160, 270_160])),
    scan_of("B3", flat_rows([270_107, 270_107])),
    scan_of("B2", flat_rows([270_160, 270_160])),
    scan_of("B4", flat_rows([270_160, 270_160])),
  ])
  stdout = """
    4 bottles: 4 accepted, 0 unreadable, 0 for inspection

    Bottles by lot
      270106  3
      270107  1

    Ink spread, as a share of the narrowest bar (limit 10%)
      B1 to B4  0.0%

    """
  with_tool(() => {
    expect run_command("read --misprint 270160=270106", input) == CommandResult { stdout }
  })
}

test "several misprints may belong to one lot, be repeated or never be seen" with scenarios {
  input = concat([
    scan_of("B1", flat_rows([270_107, 270_107])),
    scan_of("B2", flat_rows([310_000, 310_000])),
    scan_of("B3", flat_rows([13, 13])),
  ])
  pairs = ["310000=000031", "000013=000031", "310000=000031", "999999=270106"]
  stdout = """
    3 bottles: 3 accepted, 0 unreadable, 0 for inspection

    Bottles by lot
      000031  2
      270107  1

    Ink spread, as a share of the narrowest bar (limit 10%)
      B1 to B3  0.0%

    """
  with_tool(() => {
    expect run_command("read --misprint {pairs.join(" --misprint ")}", input)
      == CommandResult { stdout }
  })
}

test "the gate passes a misprinted label under its true lot" with scenarios {
  input = concat([
    scan_of("B1", flat_rows([270_160, 270_160])),
    scan_of("B2", flat_rows([none, none])),
    scan_of("B2", flat_rows([270_160, 270_160])),
    scan_of("B3", flat_rows([270_107, 270_107])),
    scan_of("B4", flat_rows([270_106, 270_106])),
    scan_of("B1", flat_rows([270_160, 270_160])),
  ])
  stdout = """
    pass accepted 270106 B1
    reject unreadable - B2
    pass accepted 270106 B2
    reject wrong-lot 270107 B3
    pass accepted 270106 B4
    pass accepted 270106 B1

    """
  with_tool(() => {
    expect run_command("gate --lot 270106 --stop-after 2 --misprint 270160=270106", input)
      == CommandResult { exit_code: 1, stdout }
  })
}

test "a misprinted label in a wrong lot shows its true lot" with scenarios {
  input = concat([
    scan_of("B1", flat_rows([270_107, 270_107])),
    scan_of("B2", flat_rows([270_160, 270_160])),
    scan_of("B3", flat_rows([270_106, 270_106])),
  ])
  options = "--lot 270107 --misprint 270160=270106"
  lines = "pass accepted 270107 B1\nreject wrong-lot 270106 B2\nreject wrong-lot 270106 B3\n"
  stdout = """
    3 bottles: 1 accepted, 0 unreadable, 0 for inspection, 2 in a wrong lot

    Bottles by lot
      270107  1

    Bottles in a wrong lot
      B2  reads as 270106
      B3  reads as 270106

    Ink spread, as a share of the narrowest bar (limit 10%)
      B1 to B3  0.0%

    """
  with_tool(() => {
    expect run_command("read {options}", input) == CommandResult { exit_code: 1, stdout }
    expect run_command("gate {options}", input) == CommandResult { exit_code: 1, stdout: lines }
  })
}

test "a misprint doesn't make rows agree, or clear a conflict" with scenarios {
  input = concat([
    scan_of("B1", flat_rows([270_160, 270_106])),
    scan_of("B2", flat_rows([270_160, 270_160])),
    scan_of("B2", flat_rows([270_106, 270_106])),
    scan_of("B3", flat_rows([270_160, 270_160, 270_601])),
    scan_of("B4", flat_rows([270_160, 270_107])),
    scan_of("B5", flat_rows([270_160])),
  ])

  options = "--misprint 270160=270106 --misprint 270601=270106"
  stdout = """
    reject inspection 270106,270160 B1
    pass accepted 270106 B2
    recall inspection 270106,270160 B2
    reject inspection 270160,270601 B3
    reject inspection 270107,270160 B4
    reject unreadable - B5

    """
  with_tool(() => {
    expect run_command("gate {options}", input) == CommandResult { exit_code: 1, stdout }
    expect run_command("read {options}", input) == run_command("read", input)
  })
}

test "a misprint has to be six digits, = and six digits" with scenarios {
  pair = each(
    "",
    "=",
    "270160",
    "270160=",
    "=270106",
    "270160=27010",
    "27016=270106",
    "270160=0270106",
    "+70160=270106",
    "270160=27010a",
    "270160:270106",
    "270160==270106",
    "270160=270106=270107",
  )
  stderr = "lotcode: --misprint must be six digits, = and six digits (see --help)\n"
  with_tool(() => {
    expect run_command("{each("read", "gate")} --misprint={pair}", scan_of("B1", good_rows))
      == CommandResult { exit_code: 2, stderr }
  })
}

test "misprints that clash are refused before any scan is read" with scenarios {
  (options, problem) = each(
    ("--misprint 270160=270106 --misprint 270160=270107", "270160 has two different true lots"),
    ("--misprint 270106=270107 --misprint 270160=270106", "270106 is also a true lot"),
    ("--misprint 000031=000031", "000031 is also a true lot"),
    ("--misprint 270160=270106 --lot 270160", "270160 is also named by --lot"),
  )

  command = "{each("read", "gate")} {options}"
  with_tool(() => {
    expect run_command(command, scan_of("B1", good_rows))
      == CommandResult { exit_code: 2, stderr: "lotcode: --misprint: {problem}\n" }
    expect start_command(command).wait_for_exit(1m) == 2
  })
}
