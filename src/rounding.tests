test is_faithful {
  255, 254, 8 => false
  0, 1, 255   => false
  100, 108, 8 => true
  100, 109, 8 => false
  100, 91, 8  => false
  3, 0, 8     => true
}

test "a tolerance of 8 leaves sixteen levels" {
  expect top_level(8) == 15
  expect [to_level(8, 8), to_level(9, 8), to_level(247, 8)] == [0, 1, 15]
  expect [from_level(1, 8), from_level(15, 8)] == [17, 255]
}

test "a tolerance of 0 rounds nothing" (pixel: u8) {
  expect from_level(to_level(pixel, 0), 0) == pixel
}
