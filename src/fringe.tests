test overhang {
  100, 100, 2 => 0
  100, 98, 2  => 0
  100, 0, 2   => 50
  0, 100, 2   => -50
  1, 100, 2   => -48
  76, 24, 2   => 25
  1, 0, 2     => 0
  1, 0, 0     => 50
  3, 1, 0     => 25
}
