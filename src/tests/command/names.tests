// How bottles' names are compared, shown and limited.
import random
import server/scenarios { CommandResult, run_command, write_file }
import /src/helpers { any_size, curved_rows, flat_label, flat_rows, scan_of }
import /src/main { accepted_as, good_rows, with_tool }

test "names are compared exactly, apart from spaces at their ends" with scenarios {
  long = "x".repeat(199)
  names = ["a7", "A7", "a07", "a007", "a 7", "a  7", " a7 ", "{long}a", "{long}b", "é", "e\u{301}"]
  input = names.flat_map(name => scan_of(name, curved_rows([7, 7])))
  with_tool(() => {
    expect run_command("read", input + input).stdout.starts_with("10 bottles: 10 accepted,")
  })
}

test "a name can't put control characters in the warning" with scenarios {
  with_tool(() => {
    stderr = run_command("read", scan_of("a\u{1b}[8m", curved_rows([7, 7], spread: 0.3))).stderr
    expect stderr.contains("spreading") and not stderr.contains("\u{1b}")
  })
}

test "the gate gives a name byte for byte" with scenarios {
  name =
    each("a  b\tc", "\u{feff}é\u{1b}[8m\u{0}", "e\u{301}\u{a0}", "stop", "B007", "x".repeat(200))
  with_tool(() => {
    expect run_command("gate", scan_of(" {name} ", good_rows))
      == CommandResult { stdout: "pass accepted 270106 {name}\n" }
  })
}

test "a name that sticks makes all its bottles one, so an unreadable one passes" with scenarios {
  input = concat([
    scan_of("B1", flat_rows([270_106, 270_106])),
    scan_of("B1", flat_rows([none, none])),
    scan_of("B1", flat_rows([270_107, 270_107])),
    scan_of("B1", flat_rows([270_108, 270_108])),
  ])

  stdout = """
    pass accepted 270106 B1
    pass accepted 270106 B1
    recall inspection 270106,270107 B1
    reject inspection 270106,270107,270108 B1

    """
  with_tool(() => {
    expect run_command("gate --stop-after 2", input) == CommandResult { exit_code: 1, stdout }
  })
}

fn refusal_of_name(source: Str, number: Int) -> CommandResult {
  stderr = "lotcode: {source}: scan {number}: the bottle's name is over 200 bytes\n"
  CommandResult { exit_code: 2, stderr }
}

test "a name of over 200 bytes stops the run" with scenarios {
  with_tool(() => {
    expect run_command("read", scan_of("B1", good_rows) + scan_of("{"A".repeat(199)}12", good_rows))
      == refusal_of_name("standard input", 2)
    expect run_command("read", scan_of("{"é".repeat(100)}1", good_rows))
      == refusal_of_name("standard input", 1)
  })
}

test "names of 200 bytes that differ in the last are two bottles" with scenarios {
  (stem, blank) = ("A".repeat(199), List.filled(380, u8(110)))
  input = concat([
    scan_of("{stem}1", [blank]),
    scan_of("{stem}2", [flat_label(270_106)]),
    scan_of("B3", [blank]),
  ])

  stdout = """
    3 bottles: 0 accepted, 3 unreadable, 0 for inspection

    Unreadable bottles
      {stem}1  no row has a valid code
      {stem}2  only one row has a valid code
      {"B3".pad_end(200)}  no row has a valid code

    """
  with_tool(() => {
    expect run_command("read", input) == CommandResult { exit_code: 1, stdout }
  })
}

test "the spaces at a name's ends don't count toward its limit" with scenarios {
  (name, spaces) = ("é".repeat(100), " ".repeat(300))
  stdout = accepted_as(270_106, "0.0%").replace("B1", name)
  with_tool(() => {
    expect run_command(
      "read",
      scan_of(spaces + name + spaces, good_rows) + scan_of(name, good_rows),
    ) == CommandResult { stdout }
  })
}

// It has exactly `size` bytes, and no space at either end.
fn any_name(size: Size, edit rng: random.Rng) -> Text {
  var name = ""
  while name.size < size {
    part = ["a", "7", "#", "é", "€", "a  b"][rng.below(6)]
    if name.size + part.size <= size { name.add(part) }
  }

  name
}

test "a name is kept whole up to 200 bytes and refused beyond, from a file or a pipe" (seed: u64)
    with scenarios {
  var rng = random.new(seed)
  size = if rng.chance(0.5) { rng.between(198, 203) } else { 1 + any_size(edit rng) }
  name = any_name(size, edit rng)
  padded = " ".repeat(any_size(edit rng)) + name + " \t".repeat(any_size(edit rng))
  before = rng.below(3)
  input = concat([
    scan_of("B1", good_rows).repeat(before),
    scan_of(padded, [flat_label(270_106)]),
    scan_of("B2", good_rows),
  ])
  with_tool(() => {
    write_file("scans", input)
    from_file = run_command("read scans")
    from_pipe = run_command("read", input)
    if size <= 200 {
      expect from_file.stdout.contains("\n  {name}  only one row has a valid code\n")
      expect from_file.exit_code == 1 and from_pipe == from_file
    } else {
      expect from_file == refusal_of_name("scans", before + 1)
      expect from_pipe == refusal_of_name("standard input", before + 1)
    }
  })
}
