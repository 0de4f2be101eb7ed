// A soft edge along the frame has to need next to no patches, as it does anywhere else.

import matte { Mask }

test "a solid prop whose outermost pixels are gray has next to no patches" {
  mask = Mask.filled_by(300, 200, (x, y) => if 0 < x < 299 and 0 < y < 199 { 255 } else { 180 })
  expect matte.decode(matte.encode(mask, 8)).patched_pixel_count() <= 50
}
