// Labels in gray or pale ink, and at the limits of size and focus.
import random
import server/scenarios { CommandResult }
import /src/camera { View }
import /src/helpers { flat_code, flat_label }
import /src/main { accepted_as, run_on, with_tool }

fn on_glass(label: [u8]) -> List<u8> { concat([[u8(2); 20], label, [u8(2); 20]]) }

test "gray ink on dark glass reads, in either direction" with scenarios {
  small = on_glass(flat_label(270_106, pitch: 8))
  large = on_glass(flat_label(916_491, pitch: 20)).reversed()
  with_tool(() => {
    expect run_on("read", [small, small]) == CommandResult { stdout: accepted_as(270_106, "0.0%") }
    expect run_on("read", [large, large]) == CommandResult { stdout: accepted_as(916_491, "0.0%") }
  })
}

test "gray ink on dark glass brings the warning when it spreads" with scenarios {
  row = on_glass(flat_label(270_106, pitch: 6, extra: 2))
  stdout = accepted_as(270_106, "33.3%  ################# over the limit")
  stderr = "lotcode: warning: the bars are spreading: 33.3% on bottles B1 to B1\n"
  with_tool(() => {
    expect run_on("read", [row, row]) == CommandResult { exit_code: 1, stdout, stderr }
  })
}

test "a row of gray ink that disagrees sends the bottle for inspection" with scenarios {
  row = on_glass(flat_label(270_235, pitch: 8))
  other = on_glass(flat_label(270_106, pitch: 8))
  stdout = """
    1 bottle: 0 accepted, 0 unreadable, 1 for inspection

    Bottles for inspection
      B1  reads as 270106 and 270235

    """
  with_tool(() => {
    expect run_on("read", [row, row, other]) == CommandResult { exit_code: 1, stdout }
  })
}

test "gray ink with the wrong check symbol is unreadable" with scenarios {
  row = on_glass(flat_code([2, 7, 0, 1, 0, 6, 2], pitch: 8))
  stdout = """
    1 bottle: 0 accepted, 1 unreadable, 0 for inspection

    Unreadable bottles
      B1  no row has a valid code

    """
  with_tool(() => {
    expect run_on("read", [row, row]) == CommandResult { exit_code: 1, stdout }
  })
}

test "a good row doesn't vouch for one with the same digits and the wrong check symbol"
    with scenarios {
  good = flat_label(270_106)
  bad = flat_code([2, 7, 0, 1, 0, 6, 2])
  with_tool(() => {
    expect run_on("read", [good, bad]).stdout.contains("B1  only one row has a valid code")
    expect run_on("read", [bad, good, good])
      == CommandResult { stdout: accepted_as(270_106, "0.0%") }
  })
}

// Each pixel becomes the mean of the five around it.
fn softened(row: [u8]) -> List<u8> {
  List.filled_by(row.size, x => {
    near = row[max(x - 2, 0)..min(x + 3, row.size)]
    u8(near.sum() / near.size)
  })
}

test "pale ink with soft edges brings the warning when it spreads" with scenarios {
  row = softened(flat_label(270_106, pitch: 10, ink: 60, extra: 2))
  stdout = accepted_as(270_106, "20.0%  ########## over the limit")
  stderr = "lotcode: warning: the bars are spreading: 20.0% on bottles B1 to B1\n"
  with_tool(() => {
    expect run_on("read", [row, row]) == CommandResult { exit_code: 1, stdout, stderr }
  })
}

test "clean print in pale ink with soft edges shows no spread" with scenarios {
  row = softened(flat_label(270_106, pitch: 10, ink: u8(each(56..=64))))
  with_tool(() => {
    expect run_on("read", [row, row]) == CommandResult { stdout: accepted_as(270_106, "0.0%") }
  })
}

test "bars that spread by under half a pixel on each side bring the warning" with scenarios {
  view = View { width: 441, pitch: 4.0, wrap_degrees: 5.0, spread: 0.2, ink: each(25.0, 140.0) }
  row = camera.scan_label(270_106, view)
  with_tool(() => {
    expect run_on("read", [row, row]).stdout.contains("over the limit")
  })
}

test "the smallest label reads at the steepest curve" with scenarios {
  view = View { width: 440, pitch: 4.0, wrap_degrees: 107.0, turn_degrees: 5.0 * 107.0 / 110.0 }
  row = camera.scan_label(420_000, View {
    ..view,
    spread: 0.38,
    paper: 220.0,
    ink: 0.0,
    margin: 10.0,
  })

  with_tool(() => {
    expect run_on("read", [row, row]).stdout.contains("  420000  1\n")
  })
}

// At 40 pixels a module, with edges that are half a module wide.
const close_up = View { width: 4400, pitch: 40.0, margin: 10.0, blur: 10.0 }

test "a dim close-up reads against a bright backdrop" with scenarios {
  row = camera.scan_label(270_106, View {
    ..close_up,
    paper: 60.0,
    ink: 20.0,
    backdrop: each(5, 255),
  })

  with_tool(() => {
    expect run_on("read", [row, row]).stdout.contains("  270106  1\n")
  })
}

test "a noisy close-up in gray ink reads, and conflicts with another lot" with scenarios {
  var gray = camera.scan_label(270_106, View { ..close_up, ink: 105.0 }), rng = random.new(1)
  camera.add_noise(edit gray, edit rng)
  black = camera.scan_label(270_235, close_up)
  with_tool(() => {
    expect run_on("read", [black, black, gray]).stdout.contains("B1  reads as 270106 and 270235")
    expect run_on("read", [gray, gray]).stdout.contains("  270106  1\n")
  })
}
