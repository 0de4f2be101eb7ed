// Glass that's all within the tolerance of one gray has to be small, whichever gray that is.

import matte { Mask }
import ./grainy_masks { disk_level, glass_level, patched_left_of, rounded_mask }

fn glass(darkest: Int) -> Mask {
  rounded_mask(1920, 1080, (x, y, chance) => glass_level(x, y, chance, darkest))
}

test "glass stays small at a looser tolerance" {
  set_time_limit(120s)
  expect matte.encode(glass(122), each(5, 8, 11, 25)).size <= 4096
}

test "glass of another gray is small too" {
  set_time_limit(120s)
  (darkest, tolerance) = each((126, u8(4)), (72, 8), (192, 8))
  expect matte.encode(glass(darkest), tolerance).size <= 4096
}

test "a cutout beside such glass is small, and keeps its outline" {
  set_time_limit(120s)
  mask =
    rounded_mask(1920, 1080, (x, y, chance) => disk_level(x, y) + glass_level(x, y, chance, 122))
  file = matte.encode(mask, 8)
  expect file.size <= 4096
  expect patched_left_of(matte.decode(file), 960) <= 100
}
