// A clean cutout has to keep its outlines when a rough shape stands apart from it.

import matte
import ./grainy_masks { distance, edge_level, patched_left_of, rounded_mask }

test "a hard disk keeps its outline beside a rough-edged one" {
  set_time_limit(120s)
  mask = rounded_mask(1920, 1080, (x, y, chance) => {
    if distance(x - 480, y - 540) < 400.0 { return 255.0 }
    edge_level(400.0 + F64(chance % 9 - 4) / 4.0 - distance(x - 1400, y - 540), 1.0)
  })

  file = matte.encode(mask, 16)
  expect file.size <= 4460
  expect patched_left_of(matte.decode(file), 960) <= 100
}

test "an antialiased disk keeps its outline beside one whose pixels were doubled" {
  set_time_limit(120s)
  mask = rounded_mask(1920, 1080, (x, y, _) => {
    edge_level(150.0 - distance(x - 480, y - 540), 1.0)
      + edge_level(200.0 - distance(x / 2 - 700, y / 2 - 270), 3.0)
  })

  file = matte.encode(mask, 8)
  expect file.size <= 4052
  expect patched_left_of(matte.decode(file), 960) <= 100
}
