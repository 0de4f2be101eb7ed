// A soft edge along the frame has to need next to no patches, as it does anywhere else.

import matte { Mask }
import random
import /demo/scenes { smoothstep }
import /test/plain/compare { agrees_with_plain }
import ./helpers/drawing { rounded_mask }
import ./helpers/storing { store_and_open }

fn patched(mask: Mask, tolerance: u8) -> Size {
  store_and_open(mask, tolerance).patched_pixel_count()
}

test "a solid prop whose outermost pixels are gray has next to no patches" {
  mask = Mask.filled_by(300, 200, (x, y) => if 0 < x < 299 and 0 < y < 199 { 255 } else { 180 })
  expect patched(mask, 8) <= 50
}

// A box with a straight or a smooth feather of 1 to 8 pixels. Each side is halfway somewhere from
// the frame to a pixel within it.
fn cropped_box(edit rng: random.Rng) -> Mask {
  (feather, is_smooth) = (1.0 + 7.0 * rng.float().powi(2), rng.chance(0.5))
  insets = List.filled_by(4, _ => rng.float() - 0.5)
  rounded_mask(200, 150, (x, y, _) => {
    across = min(F64(x) - insets[0], F64(199 - x) - insets[1])
    down = min(F64(y) - insets[2], F64(149 - y) - insets[3])
    cover = (0.5 + min(across, down) / feather).clamp(0.0, 1.0)
    255.0 * if is_smooth { smoothstep(cover) } else { cover }
  })
}

// The shortest side has 150 pixels. The search for outlines isn't exact, and now and then loses a
// side wherever a box is, so this allows for one box in a hundred.
test "next to no side of a tightly cropped box is left to the patches" {
  set_time_limit(120s)
  var rng = random.new(1), lost = 0
  for _ in 0..400 {
    (mask, tolerance) = (cropped_box(edit rng), u8(rng.between(8, 16)))
    lost += Int(patched(mask, tolerance) > 100)
    expect agrees_with_plain(mask, tolerance)
  }

  expect lost <= 4
}

test "a feather that the frame cuts short is drawn, whichever end of it is lost" {
  (slope, halfway) = (each(-12, 12), each(0, 1, 3, 6))
  mask = Mask.filled_by(60, 200, (x, _) => u8((130 + slope * (x - halfway)).clamp(0, 255)))
  expect patched(mask, 8) <= mask.pixels.count(pixel => 0 < pixel < 255) / 50
}
