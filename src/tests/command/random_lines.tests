// Random lines of bottles with random options. The gate is compared with a plain one, which must
// share none of its code, and with `read`.
import random
import tasks
import server/scenarios { run_command, start_command }
import /src/helpers { curved_rows, flat_rows, scan_of }
import /src/main { with_tool }
import /src/symbology { Lot }

data Drawn { name: Int, rows: List<Lot?> }

// They share five names and three lots. Most rows show their bottle's own lot, so many are
// accepted.
fn any_scans(edit rng: random.Rng) -> List<Drawn> {
  List.filled_by(rng.below(16), _ => {
    name = rng.between(1, 5)
    rows: List<Lot?> = List.filled_by(rng.between(1, 3), _ => {
      if rng.chance(0.25) { return none }
      Lot.of(7 + if rng.chance(0.1) { rng.below(3) } else { name % 3 })
    })

    Drawn { name, rows }
  })
}

fn bytes_of(scan: Drawn) -> List<u8> { scan_of("B{scan.name}", flat_rows(scan.rows)) }

fn any_lots(edit rng: random.Rng) -> List<Int> { [7, 8, 9].filter(_ => rng.chance(0.5)) }

fn lot_options(lots: [Int]) -> Text { lots.map(lot => " --lot 00000{lot}").join("") }

// Each misprinted number has its true lot, which may be 6, though no label shows that.
fn any_misprints(expected: [Int], edit rng: random.Rng) -> Map<Int, Int> {
  printed = [7, 8, 9].filter(number => not expected.has(number) and rng.chance(0.5))
  others = [6, 7, 8, 9].filter(number => not printed.has(number))
  Map.of_pairs(printed.map(number => (number, others[rng.below(others.size)])))
}

fn misprint_options(true_lots: Map<Int, Int>) -> Text {
  true_lots.map((printed, lot) => " --misprint 00000{printed}=00000{lot}").join("")
}

// What the gate writes for each scan, worked out afresh from the scans and the lines before it.
fn plain_gate(
  scans: [Drawn],
  expected: [Int],
  true_lots: Map<Int, Int>,
  stop_after: Int?,
) -> List<Text> {
  var said = List<Text>()
  for index, scan in scans {
    own = scans[..index + 1].filter(each => each.name == scan.name)
    lots = Set.of(own.flat_map(each => each.rows.filter_map(row => row))).keys().sorted()
    shown = lots.map(lot => "00000{lot}").join(",")
    verdict: Text = if lots.size > 1 {
      "inspection {shown}"
    } else if own.all(each => each.rows.count(row => row is not none) < 2) {
      "unreadable -"
    } else {
      lot = true_lots.get(lots[0]) else lots[0]
      "{if expected.is_empty() or expected.has(lot) { "accepted" } else { "wrong-lot" }} 00000{lot}"
    }

    previous = scans[..index].find_last_where(each => each.name == scan.name)
    action = if verdict.starts_with("accepted") {
      "pass"
    } else if previous is some(at) and said[at].starts_with("pass") {
      "recall"
    } else {
      "reject"
    }

    said.push("{action} {verdict} B{scan.name}\n")
    start = said.find_last_where(line => line.starts_with("pass")).map(at => at + 1) else 0
    has_stopped = said[start..].any(line => line.ends_with("stop\n"))
    held = Set.of(scans[start..index + 1].map(each => each.name))
    if held.size == stop_after and not has_stopped { said[index].add("stop\n") }
  }

  said
}

test "the gate says what a plain one does, as each scan's last byte comes" (seed: u64)
    with scenarios {
  var rng = random.new(seed)
  (scans, expected) = (any_scans(edit rng), any_lots(edit rng))
  stop_after = if rng.chance(0.8) { some(rng.between(1, 4)) } else { none }
  true_lots = any_misprints(expected, edit rng)
  lines = plain_gate(scans, expected, true_lots, stop_after)

  var input = List<u8>(), ends = List<Size>(), pauses = List<Size>()
  for scan in scans {
    input.append(bytes_of(scan))
    ends.push(input.size)
    if rng.chance(0.7) {
      pauses.push(input.size + [-1, 0, 0, 1, 10, 100][rng.below(6)])
    }
  }

  options = lot_options(expected) + (stop_after.map(count => " --stop-after {count}") else "")
  with_tool(() => {
    process = start_command("gate{options}{misprint_options(true_lots)}")
    var sent: Size = 0
    for pause in pauses + [input.size] {
      piece = input[sent..].first_items(pause - sent)
      process.type_bytes(piece)
      sent += piece.size
      _ = tasks.sleep(1s)
      expect process.stdout() == lines[..ends.count(end => end <= sent)].join("")
    }

    process.close_input()
    expect process.wait_for_exit(1m) is some(0 | 1)
    expect process.stdout() == lines.join("")
  })
}

test "the gate passes just what read would accept, and ends as read does" (seed: u64)
    with scenarios {
  var rng = random.new(seed)
  scans = any_scans(edit rng)
  expected = any_lots(edit rng)
  options = lot_options(expected) + misprint_options(any_misprints(expected, edit rng))
  input = scans.flat_map(bytes_of)
  with_tool(() => {
    (gated, counted) = (run_command("gate{options}", input), run_command("read{options}", input))
    expect gated.exit_code == counted.exit_code and gated.stderr == counted.stderr

    // The report lists each bottle that isn't accepted, before the trend.
    lists = counted.stdout.cut_text("Ink spread").0
    latest = Map.of_pairs(gated.stdout.lines().map(line => ("{line.last_bytes(2)}", "{line}")))
    for name, line in latest {
      expect line.starts_with("pass") == not lists.contains("\n  {name}  ")
    }

    (passed, wrong) = (
      latest.count((_, line) => line.starts_with("pass")),
      latest.count((_, line) => line.contains("wrong-lot")),
    )
    expect lists.contains(": {passed} accepted,")
    expect lists.contains(", {wrong} in a wrong lot\n") == not expected.is_empty()

    // A lot has a line just if bottles were passed under it, and it counts those.
    for lot in 6..=9 {
      count = latest.count((_, line) => line.starts_with("pass accepted 00000{lot} "))
      expect lists.contains("\n  00000{lot}  {count}\n") == (count > 0)
      expect lists.contains("\n  00000{lot}  ") == (count > 0)
    }
  })
}

test "misprints change no reject, trend or warning, and nothing is counted under one" (seed: u64)
    with scenarios {
  var rng = random.new(seed)
  input = any_scans(edit rng)
    .flat_map(scan => scan_of("B{scan.name}", curved_rows(scan.rows, spread: 0.3 * rng.float())))
  true_lots = any_misprints([], edit rng)
  with_tool(() => {
    plain = run_command("read --period 2", input)
    merged = run_command("read --period 2{misprint_options(true_lots)}", input)
    expect merged.exit_code == plain.exit_code and merged.stderr == plain.stderr

    // Only the lines under "Bottles by lot" begin with a digit.
    expect merged.stdout.lines().filter(line => not line.starts_with("  0"))
      == plain.stdout.lines().filter(line => not line.starts_with("  0"))
    for printed, _ in true_lots { expect not merged.stdout.contains("\n  00000{printed}") }
  })
}
