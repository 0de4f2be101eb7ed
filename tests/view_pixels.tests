// What views showed before they had points. A value may be rounded either way, so only these
// numbers would notice if a view without points began to round differently. Never rewrite them.

import crc
import matte { Window }
import ./helpers/golden { golden_file }

// The last column is the CRC-32 of the pixels.
table PinnedView | file: Str   | width: Int | height: Int | shown: u32 {
  enlarged       | "glass"     | 333        | 200         | 0xacf8e117
  halved         | "smoke"     | 480        | 270         | 0xc370c76c
  shrunk         | "presenter" | 201        | 113         | 0xc377b6eb
  long_boxes     | "widest"    | 7          | 11          | 0x8ae774c6
  tall_boxes     | "tallest"   | 900        | 7           | 0x324db3cc
}

test "a view without points, or with 0 and 255, shows the pixels that it always has" {
  pinned = each(PinnedView.all)
  stored = matte.decode(golden_file(pinned.file))
  whole = stored.whole_frame()
  window = Window { ..whole, left: -77, top: 30 }
  without_points = stored.view(window, pinned.width, pinned.height).render()
  expect crc.crc32(0, without_points.pixels) == pinned.shown
  expect stored.view(window, pinned.width, pinned.height, black_point: 0, white_point: 255).render()
    == without_points
}
