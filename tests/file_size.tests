// How large a file may be, when its mask has grain.

import matte
import ./grainy_masks { Sample }

table most_bytes(sample: Sample) -> Int {
  :glass          => 4096
  :clean_disk     => 1044
  :disk_and_glass => 7007
  :checkerboard   => 15_540
  :dithered_ramp  => 14_640
  :noise          => 47_105
}

test "glass, dither and noise take few bytes" {
  set_time_limit(120s)
  sample = each(Sample.all)
  mask = sample.mask()
  file = matte.encode(mask, sample.tolerance)
  expect file.size <= most_bytes(sample)

  stored = matte.decode(file)
  if sample is :checkerboard | :dithered_ramp { expect stored.render() == mask }
  if sample is :clean_disk { expect stored.patched_pixel_count() <= 24 }
}
