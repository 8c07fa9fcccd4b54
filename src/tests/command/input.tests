// Files and pipes, whole and damaged.
import random
import tasks
import server/scenarios { CommandResult, run_command, start_command, write_file }
import /src/helpers { curved_rows, flat_label, flat_rows, scan_of }
import /src/main { accepted_as, good_rows, run_on, with_tool }

test "no input is no bottles" with scenarios {
  stdout = "0 bottles: 0 accepted, 0 unreadable, 0 for inspection\n"
  with_tool(() => { expect run_command("read") == CommandResult { stdout } })
}

test "a bottle that's in two files is counted once" with scenarios {
  with_tool(() => {
    write_file("early", scan_of("a", curved_rows([7, 7])) + scan_of("b", curved_rows([7, none])))
    write_file("late", scan_of("b", curved_rows([7, 7])) + scan_of("a", curved_rows([7, 7])))
    result = run_command("read early late")
    expect result.exit_code == 0
    expect result.stdout.starts_with("2 bottles: 2 accepted, 0 unreadable, 0 for inspection\n")
  })
}

test "a bottle joins the trend in the file that gets it accepted" with scenarios {
  other_rows = flat_rows([270_107, 270_107])
  stdout = """
    2 bottles: 2 accepted, 0 unreadable, 0 for inspection

    Bottles by lot
      270106  1
      270107  1

    Ink spread, as a share of the narrowest bar (limit 10%)
      B1 to B2  0.0%

    """
  with_tool(() => {
    write_file("early", scan_of("B1", good_rows) + scan_of("B2", flat_rows([270_107, none])))
    write_file("late", scan_of("B2", other_rows) + scan_of("B1", good_rows))
    expect run_command("read early late") == CommandResult { stdout }
  })
}

test "a pipe reads as a file does, however its bytes arrive" (cuts: [u16; 6], is_torn: Bool)
    with scenarios {
  whole = concat([
    scan_of("a", curved_rows([7, 7])),
    "\n\n",
    scan_of("b", curved_rows([7, 8])),
    scan_of("c", curved_rows([7])),
    scan_of("a", curved_rows([7])),
  ])
  input = whole[..if is_torn { cuts[0] % whole.size } else { whole.size }]
  with_tool(() => {
    process = start_command("read")
    var at: Size = 0
    for cut in cuts {
      piece = input[at..].first_items(cut % 2000)
      process.type_bytes(piece)
      _ = tasks.sleep(1s)
      at += piece.size
    }

    process.type_bytes(input[at..])
    process.close_input()
    write_file("scans", input)
    expected = run_command("read scans")
    expect process.wait_for_exit(1m) == expected.exit_code
    expect process.stdout() == expected.stdout
    expect process.stderr() == expected.stderr.replace("scans:", "standard input:")
  })
}

test "pixels that look like a header with a long name are just pixels" with scenarios {
  row = concat(["P5\n# bottle {"x".repeat(300)}\n5 1\n127\n", [u8(110); 59]])
  with_tool(() => {
    expect run_on("read", [flat_label(270_106), row, flat_label(270_106)])
      == CommandResult { stdout: accepted_as(270_106, "0.0%") }
  })
}

test "bad input gives an error and no counts" with scenarios {
  with_tool(() => {
    write_file("torn", scan_of("a", curved_rows([7, 7])) + scan_of("b", curved_rows([7, 7]))[..700])
    stderr = "lotcode: torn: scan 2: the input ends in the middle of this scan\n"
    expect run_command("read torn") == CommandResult { exit_code: 2, stderr }
    expect run_command("read x")
      == CommandResult { exit_code: 2, stderr: "lotcode: x: no such file or folder\n" }
    expect run_command("read --period 0").exit_code == 2
  })
}

test "bad input stops the gate, after a line for each whole scan" with scenarios {
  whole = scan_of("B1", good_rows) + scan_of("B2", flat_rows([none]))
  torn = whole + scan_of("B3", flat_rows([270_106, 270_106, 270_106]))
  stdout = "pass accepted 270106 B1\nreject unreadable - B2\n"
  with_tool(() => {
    stderr = "lotcode: standard input: scan 3: the input ends in the middle of this scan\n"
    expect run_command("gate", torn[..torn.size - 1])
      == CommandResult { exit_code: 2, stdout, stderr }

    write_file("whole", whole)
    expect run_command("gate whole x whole")
      == CommandResult { exit_code: 2, stdout, stderr: "lotcode: x: no such file or folder\n" }
  })
}

test "a scan with no name stops the gate" with scenarios {
  unnamed = concat(["P5\n# camera 2\n380 2\n127\n", good_rows.join("")])
  stderr = "lotcode: standard input: scan 2: the header has no `# bottle NAME` comment\n"
  with_tool(() => {
    expect run_command("gate", scan_of("B1", good_rows) + unnamed)
      == CommandResult { exit_code: 2, stdout: "pass accepted 270106 B1\n", stderr }
  })
}

test "a scan that's cut short in mid-stream is named, since it may pass on the next one's label"
    with scenarios {
  // The rows have room for a label to move along by a header's length.
  room = List.filled(20, u8(110))
  rows = flat_rows([270_106, none, 270_107]).map(row => room + row + room)
  torn = scan_of("B0100", List.filled(8, rows[1]))
  input = concat([
    scan_of("B0099", List.filled(8, rows[0])),
    torn[..torn.size - 6 * 420],
    scan_of("B0101", List.filled(8, rows[2])),
  ])

  stdout = "pass accepted 270106 B0099\npass accepted 270107 B0100\n"
  problem = "scan 3: expected a binary PGM picture, which begins with P5; "
    + "the scan before it, of bottle B0100, may have been cut short\n"
  with_tool(() => {
    write_file("scans", input)
    (file, source) = each(("", "standard input"), (" scans", "scans"))
    stderr = "lotcode: {source}: {problem}"
    expect run_command("read{file}", input) == CommandResult { exit_code: 2, stderr }
    expect run_command("gate{file}", input) == CommandResult { exit_code: 2, stdout, stderr }
  })
}

test "wherever a scan is cut short in mid-stream, the error names its bottle and no other" (
  seed: u64,
) with scenarios {
  var rng = random.new(seed), input = List<u8>()
  count = rng.between(2, 5)
  torn = rng.below(count - 1)
  for number in 0..count {
    // Some pixels look like a header's first bytes, or like the spaces before one.
    pixels = List.filled_by(10, _ => ["P5nn", "PPnn", "\n\nnn", "nnnn"][rng.below(4)]).join("")
    scan = "P5\n# bottle B{number}\n20 2\n127\n{pixels}"
    input.extend(scan[..scan.size - if number == torn { rng.between(1, 40) } else { 0 }])
  }

  with_tool(() => {
    write_file("first", scan_of("A", good_rows))
    write_file("scans", input)
    for arguments in ["read", "gate", "read first scans", "gate first scans"] {
      result = run_command(arguments, input)
      expect result.exit_code == 2 and result.stderr.count("bottle") == 1
      expect result.stderr.contains("bottle B{torn}, may have been cut short")
    }
  })
}

test "the error for a scan that's cut short counts the scans of its own file" with scenarios {
  torn = scan_of("B3", flat_rows([none, none]))
  late = concat([
    scan_of("B2", flat_rows([270_107, 270_107])),
    torn[..torn.size - 100],
    scan_of("B4", flat_rows([270_108, 270_108])),
  ])

  stdout = "pass accepted 270106 B1\npass accepted 270107 B2\nreject unreadable - B3\n"
  stderr = "lotcode: late: scan 3: expected a binary PGM picture, which begins with P5; "
    + "the scan before it, of bottle B3, may have been cut short\n"
  with_tool(() => {
    write_file("early", scan_of("B1", good_rows))
    write_file("late", late)
    expect run_command("gate early late") == CommandResult { exit_code: 2, stdout, stderr }
  })
}

test "no bottle is blamed for the start of another file, or for a header that begins well"
    with scenarios {
  with_tool(() => {
    write_file("first", scan_of("B1", good_rows))
    write_file(
      "second",
      each(concat(["x"]), concat([scan_of("B1", good_rows), "P5\n# bottle B2\n0 "])),
    )
    result = run_command("read first second")
    expect result.exit_code == 2 and not result.stderr.contains("B1")
  })
}
