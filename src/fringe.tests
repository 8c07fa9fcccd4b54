test overhang {
  28, 228  => 0
  28, 226  => 0
  28, 128  => 50
  128, 28  => 50
  127, 228 => -48
  52, 152  => 25
  127, 128 => 0
}
