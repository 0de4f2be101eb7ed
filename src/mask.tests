test "pixels go row by row, and it's clear beyond the frame" {
  mask = Mask.filled_by(3, 2, (x, y) => u8(10 * y + x + 1))
  expect mask == Mask.new(3, 2, [1, 2, 3, 11, 12, 13])
  expect mask.row(1) == [11, 12, 13]
  expect mask.at(2, 0) == 3
  expect [mask.at(-1, 1), mask.at(3, 0), mask.at(0, -1), mask.at(0, 2)] == [0, 0, 0, 0]
}

test "a mask's size has to fit its pixels" {
  expect Mask.new(2, 2, [0, 0, 0]) fails :wrong_pixel_count(3)
  expect Mask.new(-1, -1, [0]) fails :side_out_of_range(-1)
  expect Mask.new(0, 65_536, []) fails :side_out_of_range(65_536)
  expect Mask.new(0, 65_535, []) succeeds
}
