test turns_in {
  [9], 3                          => [0]
  [9, 20, 17, 21, 5, 8, 4, 30], 3 => [3, 6, 7]
  [9, 20, 16, 21], 3              => [1, 2, 3]
}

test "the vector code counts the turns that there are" (pixels: List<(u8, u8)>, noise: u8) {
  row = pixels.flat_map(((width, level)) => List.filled(1 + width % 9, level)).repeat(3) + [0; 64]
  for shown in [row, row.reversed()] {
    expect runs.count_turns(shown, noise) + 1 == turns_in(shown, noise).size
  }
}
