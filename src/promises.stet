// The spec's three promises. They're only for claims, and share no rule with the encoder.

part of matte

pub spec fn Matte.stands_for(self, mask: Mask, tolerance: u8) -> Bool {
  opaque

  (@width(), @height(), @tolerance) == (mask.width, mask.height, tolerance)
    and (every y in 0..@height() { @row_stands_for(mask, y) })
    and @patched_pixel_count() == range_list(0, @height()).sum(y => @broken_count(mask, y))
}

// Whether each pixel of a row will do, and is as the outlines draw it wherever that would do.
spec fn Matte.row_stands_for(self, mask: Mask, y: Int) -> Bool {
  require 0 <= y < @height()

  every x in 0..@width() {
    will_do(mask.at(x, y), @pixel(x, y), @tolerance)
      and (@pixel(x, y) == @unpatched_pixel(x, y) or @is_broken(mask, x, y))
  }
}

spec fn Matte.broken_count(self, mask: Mask, y: Int) -> Int {
  range_list(0, @width()).count(x => @is_broken(mask, x, y))
}

// Whether the outlines alone would break a promise at a pixel.
spec fn Matte.is_broken(self, mask: Mask, x: Int, y: Int) -> Bool {
  0 <= x < @width()
    and 0 <= y < @height()
    and not will_do(mask.at(x, y), @unpatched_pixel(x, y), @tolerance)
}

spec fn will_do(original: u8, shown: u8, tolerance: u8) -> Bool {
  if original is 0 | 255 {
    shown == original
  } else {
    original - tolerance <= shown <= original + tolerance
  }
}
