test "a pinhole, a speck or a pixel that's too far off is a broken promise" {
  mask = Mask.new(3, 1, [254, 0, 17])
  stored = store_and_open(mask, 8)
  expect broken_promise(stored, mask, 8) is none
  expect broken_promise(store_and_open(Mask.new(1, 1, [254]), 0), Mask.new(1, 1, [255]), 0)
    == "the pixel at 0, 0 is wrong"
  expect broken_promise(stored, Mask.new(3, 1, [254, 0, 0]), 8) == "the pixel at 2, 0 is wrong"
  expect broken_promise(stored, Mask.new(3, 1, [254, 0, 26]), 8) == "the pixel at 2, 0 is wrong"
}
