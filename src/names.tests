import random

test "names get the numbers that a plain list would give them" (seed: u64) {
  var rng = random.new(seed), names = Names.new(), model = List<Text>()
  for _ in 0..rng.below(60) {
    stem = ["", "B", "B1", "é"][rng.below(4)]
    (width, first) = (rng.below(6), [0, 95, 995, 1995][rng.below(4)] + rng.below(12))
    for serial in first..first + rng.below(6) {
      name = "{stem}{serial.zero_pad(width)}{if rng.chance(0.1) { "x" } else { "" }}"
      expect names.number_of(name) == model.find(name)
      if not model.has(name) {
        names.add(name)
        model.push(name)
      }
    }
  }

  expect names.size() == model.size
  for number, name in model {
    expect names.name_of(number) == name and names.number_of(name) == number
  }
}

test "names that count up take one series for each hundred" {
  var names = Names.new()
  for serial in 0..300 { names.add("B{serial.zero_pad(6)}") }
  firsts = List.filled_by(names.list.ends.size - 1, index => "{names.list.first_name(index + 1)}")
  expect firsts == ["B000000", "B000100", "B000200"]
}
