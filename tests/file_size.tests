// How large a file may be, when its mask has grain.

import matte { Mask }
import random
import /demo/scenes { Scene }
import /test/plain/compare { picture_of }
import /test/plain/plain
import ./helpers/grainy_masks { Grain, Sample }
import ./helpers/storing { patched_left_of, store_and_open }

table most_bytes(sample: Sample) -> Int {
  :glass          => 4096
  :clean_disk     => 1044
  :disk_and_glass => 7007
  :checkerboard   => 15_540
  :dithered_ramp  => 14_640
  :noise          => 47_105
}

test "glass, dither and noise take few bytes" {
  set_time_limit(120s)
  sample = each(Sample.all)
  mask = sample.mask()
  file = matte.encode(mask, sample.tolerance)
  expect file.size <= most_bytes(sample)

  stored = matte.decode(file)
  if sample is :checkerboard | :dithered_ramp { expect stored.render() == mask }
  if sample is :clean_disk { expect stored.patched_pixel_count() <= 24 }
}

test "patches alone take what they did when the bound was set" {
  set_time_limit(120s)
  (sample, bytes) = each(
    (Sample.glass, 2682),
    (:disk_and_glass, 5606),
    (:checkerboard, 12_432),
    (:dithered_ramp, 11_712),
    (:noise, 37_684),
  )

  expect plain.patches_alone(sample.mask(), sample.tolerance).size == bytes
}

test "no grain makes a file over a quarter larger than patches alone, unless it's small" (
  seed: u32,
) {
  set_time_limit(120s)
  var rng = random.new(seed)
  mask = Grain.all[rng.below(Grain.all.size)].mask(edit rng, u16(rng.between(60, 160)))
  tolerance = u8(rng.below(if rng.chance(0.8) { 12 } else { 256 }))
  file = matte.encode(mask, tolerance)
  expect file.size <= max(plain.patches_alone(mask, tolerance).size * 5 / 4, 4096)
  expect file == plain.encode(mask, tolerance)
}

test "a clean disk beside grainy glass keeps its outline" {
  set_time_limit(120s)
  expect patched_left_of(store_and_open(Sample.disk_and_glass.mask(), 4), 960) <= 100
}

test "no grain beside a presenter adds to the presenter's patches" (seed: u32) {
  set_time_limit(120s)
  var rng = random.new(seed)
  presenter = Scene.presenter.mask(126)
  grain = Grain.all[rng.below(Grain.all.size)].mask(edit rng, presenter.height)
  both = Mask.filled_by(presenter.width + grain.width, presenter.height, (x, y) => {
    presenter.at(x, y) + grain.at(x - presenter.width, y)
  })

  // The presenter ends before column 190, and a grainy edge's softness may reach into the gap.
  tolerance = u8(rng.below(12))
  expect patched_left_of(store_and_open(both, tolerance), 190)
    == store_and_open(presenter, tolerance).patched_pixel_count()
}

test "a box in the middle of grain keeps its outline, even if a solid border goes around both" {
  set_time_limit(120s)
  var rng = random.new(each(0..3))
  (grain, border) = (each(Grain.all).mask(edit rng, 200), each(0, 10))
  mask = Mask.filled_by(200, 200, (x, y) => {
    inward = min(min(x, y), 199 - max(x, y))
    if inward < border or inward >= 80 { 255 } else if inward < 60 { grain.at(x, y) } else { 0 }
  })

  drawn = picture_of(store_and_open(mask, 4)).unpatched
  for y in 70..130 { expect drawn.row(y)[70..130] == mask.row(y)[70..130] }
}

test "the bound wins over clean shapes too, where patches alone suit them better" {
  set_time_limit(120s)
  mask = Mask.filled_by(1200, 1200, (x, y) => u8(255 * Int(x % 16 < 8 and y % 16 < 8)))
  expect matte.encode(mask, 8).size <= max(plain.patches_alone(mask, 8).size * 5 / 4, 4096)
  expect store_and_open(mask, 8).stretch_count() == 0
}
