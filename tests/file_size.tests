// How large a file may be, when its mask has grain.

import matte
import random
import /test/plain/plain
import ./grainy_masks { Grain, Sample }

table most_bytes(sample: Sample) -> Int {
  :glass          => 4096
  :clean_disk     => 1044
  :disk_and_glass => 7007
  :checkerboard   => 15_540
  :dithered_ramp  => 14_640
  :noise          => 47_105
}

test "glass, dither and noise take few bytes" {
  set_time_limit(120s)
  sample = each(Sample.all)
  mask = sample.mask()
  file = matte.encode(mask, sample.tolerance)
  expect file.size <= most_bytes(sample)

  stored = matte.decode(file)
  if sample is :checkerboard | :dithered_ramp { expect stored.render() == mask }
  if sample is :clean_disk { expect stored.patched_pixel_count() <= 24 }
}

test "patches alone take what they did when the bound was set" {
  set_time_limit(120s)
  (sample, bytes) = each(
    (Sample.glass, 2682),
    (:disk_and_glass, 5606),
    (:checkerboard, 12_432),
    (:dithered_ramp, 11_712),
    (:noise, 37_684),
  )

  expect plain.patches_alone(sample.mask(), sample.tolerance).size == bytes
}

test "no grain makes a file over a quarter larger than patches alone, unless it's small" (
  seed: u32,
) {
  set_time_limit(120s)
  var rng = random.new(seed)
  mask = Grain.all[rng.below(Grain.all.size)].mask(edit rng, u16(rng.between(60, 160)))
  tolerance = u8(rng.below(if rng.chance(0.8) { 12 } else { 256 }))
  file = matte.encode(mask, tolerance)
  expect file.size <= max(plain.patches_alone(mask, tolerance).size * 5 / 4, 4096)
  expect file == plain.encode(mask, tolerance)
}
