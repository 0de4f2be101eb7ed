// Stores each scene at 1920 by 1080, and the longest and tallest masks, as a user's program would.

import matte { Mask }
import ../demo/scenes { Scene }
import ../tests/helpers/drawing { stripes }
import ../tests/helpers/storing { broken_promise }

// These are the sizes in README.md's table.
table most_bytes(scene: Scene) -> Int {
  :presenter  => 1034
  :defocused  => 1536
  :hard_cut   => 728
  :noisy_key  => 1226
  :loose_hair => 9864
  :glass      => 2628
  :smoke      => 5974
}

fn main() {
  for scene in Scene.all {
    mask = scene.mask(1080)
    (bytes, patched) = store_and_check(mask, 8)
    if bytes > most_bytes(scene) { panic("{scene} takes {bytes} bytes") }
    is_clean = scene is :presenter | :hard_cut | :noisy_key
    if is_clean and patched > mask.pixels.count(pixel => 0 < pixel < 255) / 100 {
      panic("{scene} has {patched} patched pixels")
    }
  }

  _ = store_and_check(Scene.loose_hair.mask(1080), 0)
  _ = store_and_check(Mask.filled_by(65_535, 6, stripes), 2)
  _ = store_and_check(Mask.filled_by(6, 65_535, stripes), 2)
  _ = store_and_check(Mask.filled_by(65_535, 2, (_, _) => 100), 2)
}

// Returns the size of a mask's file, and how many of its pixels are patched.
fn store_and_check(mask: Mask, tolerance: u8) -> (Size, Size) {
  file = matte.encode(mask, tolerance)
  stored = matte.decode(file)
  if broken_promise(stored, mask, tolerance) is some(fault) { panic("{fault}") }
  (file.size, stored.patched_pixel_count())
}
