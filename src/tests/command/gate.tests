// The gate's lines, and --stop-after.
import server/scenarios { CommandResult, run_command, write_file }
import /src/helpers { flat_rows, scan_of }
import /src/main { good_rows, with_tool }

test "the gate judges each bottle on all of its scans so far" with scenarios {
  input = concat([
    scan_of("B1", flat_rows([270_106, 270_106])),
    scan_of("B2", flat_rows([none])),
    scan_of("B3", flat_rows([270_107, 270_107])),
    scan_of("B1", flat_rows([none])),
    scan_of("B4", flat_rows([270_107])),
    scan_of("B2", flat_rows([270_106, 270_106])),
    scan_of("B1", flat_rows([31])),
    scan_of("B1", flat_rows([270_106, 270_106])),
    scan_of("B3", flat_rows([270_106])),
    scan_of("B4", flat_rows([270_107])),
    scan_of("B10", flat_rows([31, 31])),
  ])

  stdout = """
    pass accepted 270106 B1
    reject unreadable - B2
    reject wrong-lot 270107 B3
    pass accepted 270106 B1
    reject unreadable - B4
    pass accepted 270106 B2
    recall inspection 000031,270106 B1
    reject inspection 000031,270106 B1
    reject inspection 270106,270107 B3
    reject unreadable - B4
    reject wrong-lot 000031 B10

    """
  with_tool(() => {
    write_file("scans", input)
    expect run_command("gate --lot 270106", input) == CommandResult { exit_code: 1, stdout }
    expect run_command("gate --lot 270106 scans") == CommandResult { exit_code: 1, stdout }
  })
}

test "the line is stopped once, when enough different bottles are held back with no pass"
    with scenarios {
  input = concat([
    scan_of("B1", flat_rows([none])),
    scan_of("B1", flat_rows([none])),
    scan_of("B2", flat_rows([270_106, 270_106])),
    scan_of("B3", flat_rows([none])),
    scan_of("B2", flat_rows([270_107])),
    scan_of("B2", flat_rows([none])),
    scan_of("B4", flat_rows([none])),
    scan_of("B5", flat_rows([270_106, 270_106])),
    scan_of("B4", flat_rows([none])),
    scan_of("B6", flat_rows([270_107, 270_107])),
  ])

  stdout = """
    reject unreadable - B1
    reject unreadable - B1
    pass accepted 270106 B2
    reject unreadable - B3
    recall inspection 270106,270107 B2
    stop
    reject inspection 270106,270107 B2
    reject unreadable - B4
    pass accepted 270106 B5
    reject unreadable - B4
    reject wrong-lot 270107 B6
    stop

    """
  with_tool(() => {
    expect run_command("gate --stop-after 2 --lot 270106", input)
      == CommandResult { exit_code: 1, stdout }
  })
}

test "a stop doesn't change the exit code" with scenarios {
  input = concat([
    scan_of("  línea 2\tB7 ", flat_rows([270_106])),
    scan_of("línea 2\tB7", flat_rows([270_106, 270_106])),
    scan_of("B8", flat_rows([270_107, 270_107])),
  ])

  stdout = """
    reject unreadable - línea 2\tB7
    stop
    pass accepted 270106 línea 2\tB7
    pass accepted 270107 B8

    """
  with_tool(() => {
    expect run_command("gate --stop-after 1", input) == CommandResult { stdout }
  })
}

test "only a gate can stop the line, and only after one bottle or more" with scenarios {
  with_tool(() => {
    result =
      run_command(each("gate --stop-after 0", "read --stop-after 1"), scan_of("B1", good_rows))
    expect result.exit_code == 2 and result.stdout == "" and result.stderr.contains("--stop-after")
  })
}
