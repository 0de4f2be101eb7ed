// Glass that's all within the tolerance of one gray has to be small, whichever gray that is.

import matte { Mask }
import random
import /demo/scenes { Scene }
import /test/plain/compare { agrees_with_plain }
import ./grainy_masks { disk_level, glass_level, patched_left_of, rounded_mask }

fn glass(darkest: Int) -> Mask {
  rounded_mask(1920, 1080, (x, y, chance) => glass_level(x, y, chance, darkest))
}

test "glass stays small at a looser tolerance" {
  set_time_limit(120s)
  expect matte.encode(glass(122), each(5, 8, 11, 25)).size <= 4096
}

test "glass of another gray is small too" {
  set_time_limit(120s)
  (darkest, tolerance) = each((126, u8(4)), (72, 8), (192, 8))
  expect matte.encode(glass(darkest), tolerance).size <= 4096
}

test "a cutout beside such glass is small, and keeps its outline" {
  set_time_limit(120s)
  mask =
    rounded_mask(1920, 1080, (x, y, chance) => disk_level(x, y) + glass_level(x, y, chance, 122))
  file = matte.encode(mask, 8)
  expect file.size <= 4096
  expect patched_left_of(matte.decode(file), 960) <= 100
}

// A pane of glass in a square of 120 pixels, with another mask to its right.
data Pane { gray: Int, radius: F64, is_round: Bool, beside: Mask }

fn Pane.mask(self, grain_at: fn(Int, Int) -> Int) -> Mask {
  rounded_mask(120 + @beside.width, 120, (x, y, _) => {
    if x >= 120 { return F64(@beside.at(x - 120, y)) }
    (across, down) = (F64(x - 60).abs(), F64(y - 60).abs())
    depth = @radius - if @is_round { across.hypot(down) } else { max(across, down) }
    F64(@gray + grain_at(x, y)) * depth.clamp(0.0, 1.0)
  })
}

test "grain that's within the tolerance adds little to a pane of any gray" (seed: u32) {
  set_time_limit(120s)
  var rng = random.new(seed)
  tolerance = rng.between(1, if rng.chance(0.7) { 10 } else { 60 })
  strength = if rng.chance(0.5) { tolerance } else { rng.between(1, tolerance) }

  // No pixel is within the tolerance of clear or solid. Grain around halfway has outlines too.
  from_halfway = if rng.chance(0.3) { min(strength, 6) } else { 126 - tolerance - strength }
  pane = Pane {
    gray: rng.between(127 - from_halfway, 128 + from_halfway),
    radius: 40.0 + 30.0 * rng.float(),
    is_round: rng.chance(0.5),
    beside: Scene.presenter.mask(if rng.chance(0.3) { 120 } else { 0 }),
  }

  cell = rng.between(1, 3)
  grain = List.filled_by(120 * 120, _ => rng.between(-strength, strength))
  grainy = pane.mask((x, y) => grain[y / cell * 120 + x / cell])
  flat_size = matte.encode(pane.mask((_, _) => 0), u8(tolerance)).size
  expect matte.encode(grainy, u8(tolerance)).size <= flat_size * 5 / 4 + 100
  expect agrees_with_plain(grainy, u8(tolerance))
}
