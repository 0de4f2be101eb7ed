// Glass that's all within the tolerance of one gray has to be small, whichever gray that is.

import matte { Bounds, Mask }
import random
import /demo/scenes { Scene }
import /test/plain/compare { agrees_with_plain }
import ./helpers/drawing { rounded_mask }
import ./helpers/grainy_masks { disk_level, glass_level }
import ./helpers/storing { patched_left_of, store_and_open }

fn glass(darkest: Int) -> Mask {
  rounded_mask(1920, 1080, (x, y, chance) => glass_level(x, y, chance, darkest))
}

test "glass stays small at a looser tolerance" {
  set_time_limit(120s)
  expect matte.encode(glass(122), each(5, 8, 11, 25)).size <= 4096
}

test "glass of another gray is small too" {
  set_time_limit(120s)
  (darkest, tolerance) = each((126, u8(4)), (72, 8), (192, 8))
  expect matte.encode(glass(darkest), tolerance).size <= 4096
}

test "a cutout beside such glass is small, and keeps its outline" {
  set_time_limit(120s)
  mask =
    rounded_mask(1920, 1080, (x, y, chance) => disk_level(x, y) + glass_level(x, y, chance, 122))
  file = matte.encode(mask, 8)
  expect file.size <= 4096
  expect patched_left_of(matte.decode(file), 960) <= 100
}

// A pane of glass in a square of 120 pixels, with another mask to its right. A round pane is
// antialiased, and a square one is hard.
data Pane { gray: Int, radius: F64, is_round: Bool, beside: Mask }

fn Pane.mask(self, grain_at: fn(Int, Int) -> Int) -> Mask {
  rounded_mask(120 + @beside.width, 120, (x, y, _) => {
    if x >= 120 { return F64(@beside.at(x - 120, y)) }
    (across, down) = (F64(x - 60).abs(), F64(y - 60).abs())
    depth = if @is_round {
      @radius - across.hypot(down)
    } else {
      @radius.floor() - max(across, down)
    }

    F64(@gray + grain_at(x, y)) * depth.clamp(0.0, 1.0)
  })
}

test "grain that's within the tolerance adds little to a pane of any gray" (seed: u32) {
  set_time_limit(120s)
  var rng = random.new(seed)
  tolerance = rng.between(1, if rng.chance(0.7) { 10 } else { 60 })
  strength = if rng.chance(0.5) { tolerance } else { rng.between(1, tolerance) }

  // No pixel is within the tolerance of clear or solid. Grain around halfway has outlines too.
  from_halfway = if rng.chance(0.3) { min(strength, 6) } else { 126 - tolerance - strength }
  pane = Pane {
    gray: rng.between(127 - from_halfway, 128 + from_halfway),
    radius: 40.0 + 30.0 * rng.float(),
    is_round: rng.chance(0.5),
    beside: Scene.presenter.mask(if rng.chance(0.3) { 120 } else { 0 }),
  }

  // An average of several draws seldom gets to the ends of its range, like a camera's grain.
  (cell, draws) = (rng.between(1, 3), rng.between(1, 3))
  grain = List.filled_by(120 * 120, _ => {
    var total = draws / 2
    for _ in 0..draws { total += rng.between(-strength, strength) }
    total.floor_div(draws)
  })

  grainy = pane.mask((x, y) => grain[y / cell * 120 + x / cell])
  flat_size = matte.encode(pane.mask((_, _) => 0), u8(tolerance)).size
  expect matte.encode(grainy, u8(tolerance)).size <= flat_size * 5 / 4 + 100
  expect agrees_with_plain(grainy, u8(tolerance))
}

test "a wire keeps its outline when a small pane beside it loses its own" {
  wire = Mask.filled_by(9, 120, (x, _) => if x == 4 { 255 } else { 0 })
  var rng = random.new(1)
  pane = Pane { gray: each(126, 132, 200), radius: 30.0, is_round: true, beside: wire }
  both = store_and_open(pane.mask((_, _) => rng.between(-4, 4)), 4)
  expect both.stretch_count() == store_and_open(wire, 4).stretch_count() > 0
}

test "a mask with no grainy glass is still stored in version 1" {
  expect matte.encode(each(Scene.all).mask(270), each(2, 8))[4] == 1
}

test "glass in version 2 has views and bounds like any other matte" {
  mask = rounded_mask(100, 60, (x, y, chance) => {
    if 20 <= x < 80 and 10 <= y < 50 { F64(72 + chance % 9) } else { 0.0 }
  })

  file = matte.encode(mask, 4)
  stored = matte.decode(file)
  expect file[4] == 2 and stored.tolerance == 4
  expect stored.render()
    == Mask.filled_by(100, 60, (x, y) => if mask.at(x, y) > 0 { 76 } else { 0 })
  expect stored.bounds(75) == Bounds { left: 20, top: 10, width: 60, height: 40 }
  expect stored.bounds(76) is none
  expect stored.view(stored.whole_frame(), 5, 3).render()
    == Mask.new(5, 3, [0, 38, 38, 38, 0, 0, 76, 76, 76, 0, 0, 38, 38, 38, 0])
}
