// Runs the real main on a simulated machine. Most of those tests are in tests/command/, by subject,
// and share the helpers here.
import random
import tasks
import server/scenarios { CommandResult, run_command, start_command, write_file }
import ./helpers { curved_rows, flat_rows, scan_of }
import ./symbology { Lot }

pub fn with_tool(scene: fn()) { scenarios.run(main, autostart: false, scene) }

// Runs a command on one scan, of bottle B1. `white` is the scan's top brightness.
pub fn run_on(command: Str, rows: [List<u8>], white: u8 = 255) -> CommandResult {
  run_command(command, scan_of("B1", rows, white))
}

// Enough to get a bottle accepted in lot 270106.
pub const good_rows = flat_rows([270_106, 270_106])

// The report on bottle B1 alone, if it's accepted.
pub fn accepted_as(lot: Lot, spread: Str) -> Text {
  """
    1 bottle: 1 accepted, 0 unreadable, 0 for inspection

    Bottles by lot
      {lot}  1

    Ink spread, as a share of the narrowest bar (limit 10%)
      B1 to B1  {spread}

    """
}

test "each kind of trouble is enough for exit code 1" with scenarios {
  with_tool(() => {
    expect run_command("read", scan_of("a", curved_rows([7]))).exit_code == 1
    expect run_command("read", scan_of("a", curved_rows([7, 8]))).exit_code == 1
    expect run_command("read", scan_of("a", curved_rows([7, 7], spread: 0.3))).exit_code == 1
    expect run_command("read --limit 40", scan_of("a", curved_rows([7, 7], spread: 0.3))).exit_code
      == 0
  })
}

test "a period over the limit gives exit code 1, though the ink recovers" with scenarios {
  input = scan_of("a", curved_rows([7, 7], spread: 0.3)) + scan_of("b", curved_rows([7, 7]))
  with_tool(() => { expect run_command("read --period 1", input).exit_code == 1 })
}

test "a report that can't be written gives exit code 3" with scenarios {
  with_tool(() => {
    write_file("scans", scan_of("a", curved_rows([7, 7])))
    process = start_command("read scans")
    process.close_output()
    expect process.wait_for_exit(1m) == 3
  })
}

test "so does a sample that can't be written" with scenarios {
  with_tool(() => {
    process = start_command("sample --bottles 1")
    process.close_output()
    expect process.wait_for_exit(1m) == 3
  })
}

test "a sample reads back as its three lots" with scenarios {
  with_tool(() => {
    process = start_command("sample --bottles 6 --spread 0")
    expect process.wait_for_exit(1m) == 0

    result = run_command("read", process.stdout_bytes())
    expect result.exit_code == 0
    expect result.stdout.contains("  270106  2\n  270107  2\n  270108  2\n")
  })
}

test "the gate judges each bottle on all of its scans so far" with scenarios {
  input = concat([
    scan_of("B1", flat_rows([270_106, 270_106])),
    scan_of("B2", flat_rows([none])),
    scan_of("B3", flat_rows([270_107, 270_107])),
    scan_of("B1", flat_rows([none])),
    scan_of("B4", flat_rows([270_107])),
    scan_of("B2", flat_rows([270_106, 270_106])),
    scan_of("B1", flat_rows([31])),
    scan_of("B1", flat_rows([270_106, 270_106])),
    scan_of("B3", flat_rows([270_106])),
    scan_of("B4", flat_rows([270_107])),
    scan_of("B10", flat_rows([31, 31])),
  ])

  stdout = """
    pass accepted 270106 B1
    reject unreadable - B2
    reject wrong-lot 270107 B3
    pass accepted 270106 B1
    reject unreadable - B4
    pass accepted 270106 B2
    recall inspection 000031,270106 B1
    reject inspection 000031,270106 B1
    reject inspection 270106,270107 B3
    reject unreadable - B4
    reject wrong-lot 000031 B10

    """
  with_tool(() => {
    write_file("scans", input)
    expect run_command("gate --lot 270106", input) == CommandResult { exit_code: 1, stdout }
    expect run_command("gate --lot 270106 scans") == CommandResult { exit_code: 1, stdout }
  })
}

test "a line that can't be written ends the gate, though its input is still open" with scenarios {
  with_tool(() => {
    process = start_command("gate")
    process.close_output()
    process.type_bytes(scan_of("B1", good_rows))
    expect process.wait_for_exit(1m) == 3
    expect process.stderr().starts_with("lotcode: the gate's lines are incomplete: ")
  })
}

test "the line is stopped once, when enough different bottles are held back with no pass"
    with scenarios {
  input = concat([
    scan_of("B1", flat_rows([none])),
    scan_of("B1", flat_rows([none])),
    scan_of("B2", flat_rows([270_106, 270_106])),
    scan_of("B3", flat_rows([none])),
    scan_of("B2", flat_rows([270_107])),
    scan_of("B2", flat_rows([none])),
    scan_of("B4", flat_rows([none])),
    scan_of("B5", flat_rows([270_106, 270_106])),
    scan_of("B4", flat_rows([none])),
    scan_of("B6", flat_rows([270_107, 270_107])),
  ])

  stdout = """
    reject unreadable - B1
    reject unreadable - B1
    pass accepted 270106 B2
    reject unreadable - B3
    recall inspection 270106,270107 B2
    stop
    reject inspection 270106,270107 B2
    reject unreadable - B4
    pass accepted 270106 B5
    reject unreadable - B4
    reject wrong-lot 270107 B6
    stop

    """
  with_tool(() => {
    expect run_command("gate --stop-after 2 --lot 270106", input)
      == CommandResult { exit_code: 1, stdout }
  })
}

test "a stop doesn't change the exit code" with scenarios {
  input = concat([
    scan_of("  línea 2\tB7 ", flat_rows([270_106])),
    scan_of("línea 2\tB7", flat_rows([270_106, 270_106])),
    scan_of("B8", flat_rows([270_107, 270_107])),
  ])

  stdout = """
    reject unreadable - línea 2\tB7
    stop
    pass accepted 270106 línea 2\tB7
    pass accepted 270107 B8

    """
  with_tool(() => {
    expect run_command("gate --stop-after 1", input) == CommandResult { stdout }
  })
}

test "only a gate can stop the line, and only after one bottle or more" with scenarios {
  with_tool(() => {
    result =
      run_command(each("gate --stop-after 0", "read --stop-after 1"), scan_of("B1", good_rows))
    expect result.exit_code == 2 and result.stdout == "" and result.stderr.contains("--stop-after")
  })
}

test "a misprinted label is counted with its true lot's own bottles" with scenarios {
  input = concat([
    scan_of("B1", flat_rows([270_106, 270_106])),
    scan_of("B2", flat_rows([270_160, 270_160])),
    scan_of("B3", flat_rows([270_107, 270_107])),
    scan_of("B2", flat_rows([270_160, 270_160])),
    scan_of("B4", flat_rows([270_160, 270_160])),
  ])
  stdout = """
    4 bottles: 4 accepted, 0 unreadable, 0 for inspection

    Bottles by lot
      270106  3
      270107  1

    Ink spread, as a share of the narrowest bar (limit 10%)
      B1 to B4  0.0%

    """
  with_tool(() => {
    expect run_command("read --misprint 270160=270106", input) == CommandResult { stdout }
  })
}

test "several misprints may belong to one lot, be repeated or never be seen" with scenarios {
  input = concat([
    scan_of("B1", flat_rows([270_107, 270_107])),
    scan_of("B2", flat_rows([310_000, 310_000])),
    scan_of("B3", flat_rows([13, 13])),
  ])
  pairs = ["310000=000031", "000013=000031", "310000=000031", "999999=270106"]
  stdout = """
    3 bottles: 3 accepted, 0 unreadable, 0 for inspection

    Bottles by lot
      000031  2
      270107  1

    Ink spread, as a share of the narrowest bar (limit 10%)
      B1 to B3  0.0%

    """
  with_tool(() => {
    expect run_command("read --misprint {pairs.join(" --misprint ")}", input)
      == CommandResult { stdout }
  })
}

test "the gate passes a misprinted label under its true lot" with scenarios {
  input = concat([
    scan_of("B1", flat_rows([270_160, 270_160])),
    scan_of("B2", flat_rows([none, none])),
    scan_of("B2", flat_rows([270_160, 270_160])),
    scan_of("B3", flat_rows([270_107, 270_107])),
    scan_of("B4", flat_rows([270_106, 270_106])),
    scan_of("B1", flat_rows([270_160, 270_160])),
  ])
  stdout = """
    pass accepted 270106 B1
    reject unreadable - B2
    pass accepted 270106 B2
    reject wrong-lot 270107 B3
    pass accepted 270106 B4
    pass accepted 270106 B1

    """
  with_tool(() => {
    expect run_command("gate --lot 270106 --stop-after 2 --misprint 270160=270106", input)
      == CommandResult { exit_code: 1, stdout }
  })
}

test "a misprinted label in a wrong lot shows its true lot" with scenarios {
  input = concat([
    scan_of("B1", flat_rows([270_107, 270_107])),
    scan_of("B2", flat_rows([270_160, 270_160])),
    scan_of("B3", flat_rows([270_106, 270_106])),
  ])
  options = "--lot 270107 --misprint 270160=270106"
  lines = "pass accepted 270107 B1\nreject wrong-lot 270106 B2\nreject wrong-lot 270106 B3\n"
  stdout = """
    3 bottles: 1 accepted, 0 unreadable, 0 for inspection, 2 in a wrong lot

    Bottles by lot
      270107  1

    Bottles in a wrong lot
      B2  reads as 270106
      B3  reads as 270106

    Ink spread, as a share of the narrowest bar (limit 10%)
      B1 to B3  0.0%

    """
  with_tool(() => {
    expect run_command("read {options}", input) == CommandResult { exit_code: 1, stdout }
    expect run_command("gate {options}", input) == CommandResult { exit_code: 1, stdout: lines }
  })
}

test "a misprint doesn't make rows agree, or clear a conflict" with scenarios {
  input = concat([
    scan_of("B1", flat_rows([270_160, 270_106])),
    scan_of("B2", flat_rows([270_160, 270_160])),
    scan_of("B2", flat_rows([270_106, 270_106])),
    scan_of("B3", flat_rows([270_160, 270_160, 270_601])),
    scan_of("B4", flat_rows([270_160, 270_107])),
    scan_of("B5", flat_rows([270_160])),
  ])

  options = "--misprint 270160=270106 --misprint 270601=270106"
  stdout = """
    reject inspection 270106,270160 B1
    pass accepted 270106 B2
    recall inspection 270106,270160 B2
    reject inspection 270160,270601 B3
    reject inspection 270107,270160 B4
    reject unreadable - B5

    """
  with_tool(() => {
    expect run_command("gate {options}", input) == CommandResult { exit_code: 1, stdout }
    expect run_command("read {options}", input) == run_command("read", input)
  })
}

test "a misprint has to be six digits, = and six digits" with scenarios {
  pair = each(
    "",
    "=",
    "270160",
    "270160=",
    "=270106",
    "270160=27010",
    "27016=270106",
    "270160=0270106",
    "+70160=270106",
    "270160=27010a",
    "270160:270106",
    "270160==270106",
    "270160=270106=270107",
  )
  stderr = "lotcode: --misprint must be six digits, = and six digits (see --help)\n"
  with_tool(() => {
    expect run_command("{each("read", "gate")} --misprint={pair}", scan_of("B1", good_rows))
      == CommandResult { exit_code: 2, stderr }
  })
}

test "misprints that clash are refused before any scan is read" with scenarios {
  (options, problem) = each(
    ("--misprint 270160=270106 --misprint 270160=270107", "270160 has two different true lots"),
    ("--misprint 270106=270107 --misprint 270160=270106", "270106 is also a true lot"),
    ("--misprint 000031=000031", "000031 is also a true lot"),
    ("--misprint 270160=270106 --lot 270160", "270160 is also named by --lot"),
  )

  command = "{each("read", "gate")} {options}"
  with_tool(() => {
    expect run_command(command, scan_of("B1", good_rows))
      == CommandResult { exit_code: 2, stderr: "lotcode: --misprint: {problem}\n" }
    expect start_command(command).wait_for_exit(1m) == 2
  })
}

data Drawn { name: Int, rows: List<Lot?> }

// They share five names and three lots. Most rows show their bottle's own lot, so many are
// accepted.
fn any_scans(edit rng: random.Rng) -> List<Drawn> {
  List.filled_by(rng.below(16), _ => {
    name = rng.between(1, 5)
    rows: List<Lot?> = List.filled_by(rng.between(1, 3), _ => {
      if rng.chance(0.25) { return none }
      Lot.of(7 + if rng.chance(0.1) { rng.below(3) } else { name % 3 })
    })

    Drawn { name, rows }
  })
}

// What the gate writes for each scan, worked out afresh from the scans and the lines before it.
fn plain_gate(
  scans: [Drawn],
  expected: [Int],
  true_lots: Map<Int, Int>,
  stop_after: Int?,
) -> List<Text> {
  var said = List<Text>()
  for index, scan in scans {
    own = scans[..index + 1].filter(each => each.name == scan.name)
    lots = Set.of(own.flat_map(each => each.rows.filter_map(row => row))).keys().sorted()
    shown = lots.map(lot => "00000{lot}").join(",")
    verdict: Text = if lots.size > 1 {
      "inspection {shown}"
    } else if own.all(each => each.rows.count(row => row is not none) < 2) {
      "unreadable -"
    } else {
      lot = true_lots.get(lots[0]) else lots[0]
      "{if expected.is_empty() or expected.has(lot) { "accepted" } else { "wrong-lot" }} 00000{lot}"
    }

    previous = scans[..index].find_last_where(each => each.name == scan.name)
    action = if verdict.starts_with("accepted") {
      "pass"
    } else if previous is some(at) and said[at].starts_with("pass") {
      "recall"
    } else {
      "reject"
    }

    said.push("{action} {verdict} B{scan.name}\n")
    start = said.find_last_where(line => line.starts_with("pass")).map(at => at + 1) else 0
    has_stopped = said[start..].any(line => line.ends_with("stop\n"))
    held = Set.of(scans[start..index + 1].map(each => each.name))
    if held.size == stop_after and not has_stopped { said[index].add("stop\n") }
  }

  said
}

fn bytes_of(scan: Drawn) -> List<u8> { scan_of("B{scan.name}", flat_rows(scan.rows)) }

fn any_lots(edit rng: random.Rng) -> List<Int> { [7, 8, 9].filter(_ => rng.chance(0.5)) }

fn lot_options(lots: [Int]) -> Text { lots.map(lot => " --lot 00000{lot}").join("") }

// Each misprinted number has its true lot, which may be 6, though no label shows that.
fn any_misprints(expected: [Int], edit rng: random.Rng) -> Map<Int, Int> {
  printed = [7, 8, 9].filter(number => not expected.has(number) and rng.chance(0.5))
  others = [6, 7, 8, 9].filter(number => not printed.has(number))
  Map.of_pairs(printed.map(number => (number, others[rng.below(others.size)])))
}

fn misprint_options(true_lots: Map<Int, Int>) -> Text {
  true_lots.map((printed, lot) => " --misprint 00000{printed}=00000{lot}").join("")
}

test "the gate says what a plain one does, as each scan's last byte comes" (seed: u64)
    with scenarios {
  var rng = random.new(seed)
  (scans, expected) = (any_scans(edit rng), any_lots(edit rng))
  stop_after = if rng.chance(0.8) { some(rng.between(1, 4)) } else { none }
  true_lots = any_misprints(expected, edit rng)
  lines = plain_gate(scans, expected, true_lots, stop_after)

  var input = List<u8>(), ends = List<Size>(), pauses = List<Size>()
  for scan in scans {
    input.append(bytes_of(scan))
    ends.push(input.size)
    if rng.chance(0.7) {
      pauses.push(input.size + [-1, 0, 0, 1, 10, 100][rng.below(6)])
    }
  }

  options = lot_options(expected) + (stop_after.map(count => " --stop-after {count}") else "")
  with_tool(() => {
    process = start_command("gate{options}{misprint_options(true_lots)}")
    var sent: Size = 0
    for pause in pauses + [input.size] {
      piece = input[sent..].first_items(pause - sent)
      process.type_bytes(piece)
      sent += piece.size
      _ = tasks.sleep(1s)
      expect process.stdout() == lines[..ends.count(end => end <= sent)].join("")
    }

    process.close_input()
    expect process.wait_for_exit(1m) is some(0 | 1)
    expect process.stdout() == lines.join("")
  })
}

test "the gate passes just what read would accept, and ends as read does" (seed: u64)
    with scenarios {
  var rng = random.new(seed)
  scans = any_scans(edit rng)
  expected = any_lots(edit rng)
  options = lot_options(expected) + misprint_options(any_misprints(expected, edit rng))
  input = scans.flat_map(bytes_of)
  with_tool(() => {
    (gated, counted) = (run_command("gate{options}", input), run_command("read{options}", input))
    expect gated.exit_code == counted.exit_code and gated.stderr == counted.stderr

    // The report lists each bottle that isn't accepted, before the trend.
    lists = counted.stdout.cut_text("Ink spread").0
    latest = Map.of_pairs(gated.stdout.lines().map(line => ("{line.last_bytes(2)}", "{line}")))
    for name, line in latest {
      expect line.starts_with("pass") == not lists.contains("\n  {name}  ")
    }

    (passed, wrong) = (
      latest.count((_, line) => line.starts_with("pass")),
      latest.count((_, line) => line.contains("wrong-lot")),
    )
    expect lists.contains(": {passed} accepted,")
    expect lists.contains(", {wrong} in a wrong lot\n") == not expected.is_empty()

    // A lot has a line just if bottles were passed under it, and it counts those.
    for lot in 6..=9 {
      count = latest.count((_, line) => line.starts_with("pass accepted 00000{lot} "))
      expect lists.contains("\n  00000{lot}  {count}\n") == (count > 0)
      expect lists.contains("\n  00000{lot}  ") == (count > 0)
    }
  })
}

test "misprints change no reject, trend or warning, and nothing is counted under one" (seed: u64)
    with scenarios {
  var rng = random.new(seed)
  input = any_scans(edit rng)
    .flat_map(scan => scan_of("B{scan.name}", curved_rows(scan.rows, spread: 0.3 * rng.float())))
  true_lots = any_misprints([], edit rng)
  with_tool(() => {
    plain = run_command("read --period 2", input)
    merged = run_command("read --period 2{misprint_options(true_lots)}", input)
    expect merged.exit_code == plain.exit_code and merged.stderr == plain.stderr

    // Only the lines under "Bottles by lot" begin with a digit.
    expect merged.stdout.lines().filter(line => not line.starts_with("  0"))
      == plain.stdout.lines().filter(line => not line.starts_with("  0"))
    for printed, _ in true_lots { expect not merged.stdout.contains("\n  00000{printed}") }
  })
}
