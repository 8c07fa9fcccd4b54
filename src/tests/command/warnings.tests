// When the warning of spreading bars comes.
import random
import tasks
import server/scenarios { CommandResult, becomes_true, run_command, start_command }
import /src/helpers { any_size, curved_rows, flat_label, scan_of }
import /src/main { accepted_as, with_tool }

test "the warning comes while the line is still running" with scenarios {
  with_tool(() => {
    process = start_command("read --period 1")
    next = scan_of("b", curved_rows([7, 7]))[..each(0, 5, 700)]
    process.type_bytes(scan_of("a", curved_rows([7, 7], spread: 0.3)) + next)
    expect becomes_true(1s, () => process.stderr().contains("the bars are spreading"))
  })
}

test "the gate warns of spread, even in a wrong lot" with scenarios {
  row = flat_label(270_107, pitch: 10, extra: 2)
  input = scan_of("B1", [row, row])
  stderr = "lotcode: warning: the bars are spreading: 20.0% on bottles B1 to B1\n"
  with_tool(() => {
    expect run_command("gate --lot 270106 --period 1", input)
      == CommandResult { exit_code: 1, stdout: "reject wrong-lot 270107 B1\n", stderr }
    expect run_command("gate", input)
      == CommandResult { exit_code: 1, stdout: "pass accepted 270107 B1\n", stderr }
  })
}

test "a long header that comes in two parts doesn't hold up the warning" with scenarios {
  row = flat_label(270_106, pitch: 10, extra: 2)
  scan = concat(["P5\n# {"x".repeat(5000)}", scan_of("B1", [row, row])["P5".size..]])
  stderr = "lotcode: warning: the bars are spreading: 20.0% on bottles B1 to B1\n"
  with_tool(() => {
    process = start_command("read --period 1")
    process.type_bytes(scan[..4990])
    _ = tasks.sleep(1s)
    process.type_bytes(scan[4990..])
    expect becomes_true(1s, () => process.stderr() == stderr)

    process.close_input()
    expect process.wait_for_exit(1m) == 1
    expect process.stdout() == accepted_as(270_106, "20.0%  ########## over the limit")
  })
}

// What a header may hold any amount of, before a number.
fn any_padding(edit rng: random.Rng) -> Text {
  size = any_size(edit rng)
  match rng.below(4) {
    0 => "#{"x".repeat(size)}\n"
    1 => "# x\r".repeat(size / 4)
    2 => " ".repeat(size)
    else => "0".repeat(size)
  }
}

// A few are too large to be held whole.
fn padded_scan(name: Str, row: [u8], edit rng: random.Rng) -> List<u8> {
  width = if rng.chance(0.03) { 600_000 } else { row.size }
  var bytes = concat(["\n".repeat(rng.below(3)), "P5\n# bottle {name}\n"])
  for number in [width, 2, 127] { bytes.extend("{any_padding(edit rng)}{number}\n") }
  for _ in 0..2 {
    bytes.extend(row)
    bytes.grow_by(width - row.size, 110)
  }

  bytes
}

test "each warning comes with its scan's last byte, whatever the headers and the pauses" (seed: u64)
    with scenarios {
  var rng = random.new(seed), input = List<u8>(), warnings_due = List<Size>(), pauses = List<Size>()

  // Every other bottle has spread, so each of those brings a warning.
  for index in 0..3 {
    has_spread = index % 2 == 0
    row = flat_label(7, pitch: 6, extra: 2 * Int(has_spread))
    start = input.size
    input.append(padded_scan("B{index}", row, edit rng))
    if has_spread { warnings_due.push(input.size) }

    for _ in 0..rng.below(4) { pauses.push(rng.between(start, input.size)) }
    pauses.push(input.size + any_size(edit rng) * Int(rng.chance(0.5)))
  }

  with_tool(() => {
    process = start_command("read --period 1")
    var sent: Size = 0
    for pause in pauses.sorted() {
      piece = input[sent..].first_items(pause - sent)
      process.type_bytes(piece)
      sent += piece.size
      _ = tasks.sleep(1s)
      expect process.stderr().count("spreading") == warnings_due.count(end => end <= sent)
    }
  })
}
