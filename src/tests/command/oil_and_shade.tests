// Labels under stains and in dim light, alone and beside another.
import random
import server/scenarios { CommandResult }
import /src/camera { Stain, View }
import /src/helpers { flat_label }
import /src/main { run_on, with_tool }
import /src/symbology { Lot }

// A flat label with its margins, whose edges are half a module wide.
fn soft_label(lot: Lot, pitch: Size, paper: Int, ink: Int, spread: F64 = 0.0) -> List<u8> {
  // The camera rounds down, so half a level more makes that the nearest.
  view = View {
    width: 95 * pitch,
    pitch: F64(pitch),
    wrap_degrees: 0.01,
    spread,
    paper: F64(paper) + 0.5,
    ink: F64(ink) + 0.5,
    blur: F64(pitch) / 4.0,
  }

  camera.scan_label(lot, view)
}

fn stained_label(stain: Stain) -> List<u8> {
  var row = soft_label(270_107, pitch: 6, paper: 120, ink: 33)
  camera.add_stain(edit row, stain)
  row
}

test "a label reads under a stain with a distinct rim, and under a small drop" with scenarios {
  row = stained_label(
    each(
      Stain { from: 60.0, to: 999.0, rim: 6.0 },
      Stain { from: 137.0, to: 999.0, rim: 6.0 },
      Stain { from: 368.0, to: 999.0, rim: 6.0 },
      Stain { from: 236.0, to: 386.0, rim: 1.0 },
      Stain { from: 158.0, to: 174.0, rim: 1.0 },
      Stain { from: 382.0, to: 398.0, rim: 1.0 },
    )
  )

  passed = CommandResult { stdout: "pass accepted 270107 B1\n" }
  with_tool(() => {
    expect run_on("gate", [row, row], white: 127) == passed
    expect run_on("gate", [row.reversed(), row.reversed()], white: 127) == passed
  })
}

test "a stained label isn't read through glare, which is as bright as the scan's top brightness"
    with scenarios {
  var row = stained_label(Stain { from: 368.0, to: 999.0, rim: 6.0 })
  row[200..202].fill(127)
  with_tool(() => {
    expect run_on("gate", [row, row], white: 127).stdout == "reject unreadable - B1\n"
    expect run_on("read", [row, row], white: 255).stdout.contains("  270107  1\n")
  })
}

test "paper that's white beside a stain isn't taken for glare" with scenarios {
  var row = soft_label(270_107, pitch: 6, paper: 127, ink: 35)
  camera.add_stain(edit row, Stain { from: F64(each(50..170)), to: 999.0, rim: 1.0 })
  with_tool(() => {
    expect run_on("gate", [row, row.reversed()], white: 127).stdout == "pass accepted 270107 B1\n"
  })
}

test "a stained label conflicts with a clean one beside it" with scenarios {
  row = soft_label(270_106, pitch: 6, paper: 120, ink: 33)
    + stained_label(Stain { from: 368.0, to: 999.0, rim: 6.0 })
  stdout = "reject inspection 270106,270107 B1\n"
  with_tool(() => {
    expect run_on("gate", [row, row], white: 127) == CommandResult { exit_code: 1, stdout }
  })
}

test "a label in deep shade conflicts with a bright one beside it" with scenarios {
  shaded = camera.scan_label(270_106, View { paper: 26.0, ink: 11.0 })
  both = camera.scan_label(270_235, View {}) + shaded
  with_tool(() => {
    expect run_on("read", [shaded, shaded]).stdout.contains("  270106  1\n")
    expect run_on("read", [both, both]).stdout.contains("B1  reads as 270106 and 270235")
  })
}

test "a label in shade that starts at another's end bar is a conflict" with scenarios {
  bright = flat_label(270_235, pitch: 6, ink: 20)[..84 * 6]
  row = concat([bright, camera.scan_label(270_106, View { paper: 30.0, ink: 10.0 }), [u8(110); 60]])
  with_tool(() => {
    expect run_on("read", [row, row]).stdout.contains("B1  reads as 270106 and 270235")
  })
}

// Checks the gate's verdict on a dim label of 270107, with something else on each side of it.
fn check_surroundings(dim: [u8], noise: Int) {
  var rng = random.new(1)
  (beside, stdout) = each(
    (List.filled(40, u8(10)), "pass accepted 270107 B1\n"),
    (List.filled(40, u8(127)), "pass accepted 270107 B1\n"),
    (soft_label(270_106, pitch: 9, paper: 127, ink: 15), "reject inspection 270106,270107 B1\n"),
  )

  with_tool(() => {
    for _ in 0..10 {
      noisy = List.filled_by(2, _ => dim.map(pixel => u8(rng.between(-noise, noise) + pixel)))
      expect run_on("gate", noisy.map(row => beside + row + beside), white: 127).stdout == stdout
    }
  })
}

test "a dim, noisy label reads on any backdrop, and conflicts with a bright one" with scenarios {
  check_surroundings(soft_label(270_107, pitch: 9, paper: 50, ink: 24), noise: 4)
}

test "so does a dim one under a stain" with scenarios {
  var dim = soft_label(270_107, pitch: 6, paper: 21, ink: 7)
  camera.add_stain(edit dim, Stain { from: 368.0, to: 999.0, rim: 6.0 })
  check_surroundings(dim, noise: 0)
}

test "a dim label brings the warning when it spreads" with scenarios {
  (paper, ink, spread) = each((30, 14, 0.15), (40, 28, 0.2))
  row = soft_label(270_106, pitch: 12, paper, ink, spread)
  with_tool(() => {
    result = run_on("gate", [row, row])
    expect result.stdout == "pass accepted 270106 B1\n"
    expect result.exit_code == 1 and result.stderr.contains("spreading")
  })
}

test "a dim label with a little spread brings none" with scenarios {
  row = soft_label(270_106, pitch: 6, paper: 40, ink: 19, spread: 0.05)
  with_tool(() => {
    expect run_on("gate", [row, row]) == CommandResult { stdout: "pass accepted 270106 B1\n" }
  })
}
