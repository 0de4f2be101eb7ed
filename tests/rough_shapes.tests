// A clean cutout has to keep its outlines when a rough shape stands apart from it.

import matte { Mask }
import random
import /test/plain/plain
import ./helpers/drawing { distance, edge_level, rounded_mask }
import ./helpers/storing { patched_left_of, store_and_open }

test "a hard disk keeps its outline beside a rough-edged one" {
  set_time_limit(120s)
  mask = rounded_mask(1920, 1080, (x, y, chance) => {
    if distance(x - 480, y - 540) < 400.0 { return 255.0 }
    edge_level(400.0 + F64(chance % 9 - 4) / 4.0 - distance(x - 1400, y - 540), 1.0)
  })

  file = matte.encode(mask, 16)
  expect file.size <= 4460
  expect patched_left_of(matte.decode(file), 960) <= 100
}

test "an antialiased disk keeps its outline beside one whose pixels were doubled" {
  set_time_limit(120s)
  mask = rounded_mask(1920, 1080, (x, y, _) => {
    edge_level(150.0 - distance(x - 480, y - 540), 1.0)
      + edge_level(200.0 - distance(x / 2 - 700, y / 2 - 270), 3.0)
  })

  file = matte.encode(mask, 8)
  expect file.size <= 4052
  expect patched_left_of(matte.decode(file), 960) <= 100
}

// A disk or a box of any softness, in a frame of 160 by 160.
fn clean_cutout(edit rng: random.Rng) -> Mask {
  (radius, feather) = (10.0 + 55.0 * rng.float(), 0.01 + 8.0 * rng.float().powi(2))
  is_round = rng.chance(0.7)
  rounded_mask(160, 160, (x, y, _) => {
    (across, down) = ((x - 80).abs(), (y - 80).abs())
    edge_level(
      radius - if is_round { distance(across, down) } else { F64(max(across, down)) },
      feather,
    )
  })
}

type Roughness = ragged | wavy | doubled | tripled

// A row of twelve disks, which are too many for a small file.
fn Roughness.mask(self, edit rng: random.Rng) -> Mask {
  (radius, amount) = (60.0 + 10.0 * rng.float(), 1.0 + rng.float())
  rounded_mask(12 * 160, 160, (x, y, _) => {
    (across, down) = (x % 160 - 80, y - 80)
    own_radius = radius - F64(x / 160) / 3.0
    depth = own_radius - distance(across, down)
    match self {
      :ragged => edge_level(depth + amount * (2.0 * rng.float() - 1.0), 1.0)
      :wavy => edge_level(depth + amount * (80.0 * F64(down).atan2(F64(across))).sin(), 1.0)
      :doubled => edge_level(own_radius - distance(across - x % 2, down - y % 2), 3.0 * amount)
      :tripled => edge_level(own_radius - distance(across - x % 3, down - y % 3), 3.0 * amount)
    }
  })
}

test "no rough shapes beside a cutout add to its patches" {
  set_time_limit(120s)
  var rng = random.new(each(0..24))
  cutout = clean_cutout(edit rng)
  rough = Roughness.all[rng.below(Roughness.all.size)].mask(edit rng)
  both = Mask.filled_by(160 + rough.width, 160, (x, y) => cutout.at(x, y) + rough.at(x - 160, y))
  tolerance = u8(rng.between(2, 20))
  file = matte.encode(both, tolerance)
  expect patched_left_of(matte.decode(file), 160)
    == store_and_open(cutout, tolerance).patched_pixel_count()
  expect file == plain.encode(both, tolerance)
}
