import ../test/plain/pixels { Levels }

test is_faithful {
  255, 254, 8 => false
  0, 1, 255   => false
  100, 108, 8 => true
  100, 109, 8 => false
  100, 91, 8  => false
  3, 0, 8     => true
}

test "a tolerance of 8 leaves sixteen levels" {
  rounding = Rounding { tolerance: 8 }
  expect top_level(rounding) == 15
  expect [to_level(8, rounding), to_level(9, rounding), to_level(247, rounding)] == [0, 1, 15]
  expect [from_level(1, rounding), from_level(15, rounding)] == [17, 255]
}

test "an anchor moves all the levels but clear and solid" {
  rounding = Rounding { tolerance: 30, anchor: 126 }
  expect List.filled_by(top_level(rounding) + 1, level => from_level(u8(level), rounding))
    == [0, 4, 65, 126, 187, 248, 255]
}

test "a tolerance of 0 rounds nothing" (pixel: u8, anchor: u8) {
  rounding = Rounding { tolerance: 0, anchor }
  expect from_level(to_level(pixel, rounding), rounding) == pixel
}

test "the levels are the plain version's" (pixel: u8, rounding: Rounding) {
  (plain, level) = (Levels(rounding.tolerance, rounding.anchor), to_level(pixel, rounding))
  expect level == plain.level_of(pixel) and top_level(rounding) == plain.top()
  expect from_level(level, rounding) == plain.pixel_of(level)
}
