// Finds a matte's subject.

part of matte

// A rectangle of whole pixels.
pub data Bounds { left: u16, top: u16, width: u16, height: u16 }

// The same rectangle, as a window for a view.
pub fn Bounds.window(self) -> Window {
  Window {
    left: subpixels * Int(@left),
    top: subpixels * Int(@top),
    width: subpixels * Int(@width),
    height: subpixels * Int(@height),
  }
}

// Returns the smallest rectangle that holds every pixel that's shown above `level`, or none if no
// pixel is.
pub simd fn Matte.bounds(self, level: u8) -> Bounds? {
  claim never panics
  claim terminates
  claim if result is some(bounds) { @are_bounds(bounds, level) } else { @is_blank(level) }

  var row = List.filled(@width(), masks.clear)
  var left = @width(), top = @height(), right: Size = 0, bottom: Size = 0
  for y in 0..@height() {
    invariant left <= @width() and right <= @width() and bottom <= y
    invariant bottom > 0 or (left, top, right) == (@width(), @height(), 0)
    invariant @is_within(level, y, left, top, right, bottom)
    invariant bottom == 0 or @reaches(level, left, top, right, bottom)

    @render_row(y, edit row)
    first = row.find_where(pixel => pixel > level) else continue
    last = row.find_last_where(pixel => pixel > level) else never
    (left, right) = (min(left, first), max(right, last + 1))
    (top, bottom) = (min(top, y), y + 1)
  }

  if bottom == 0 { return none }
  Bounds { left: u16(left), top: u16(top), width: u16(right - left), height: u16(bottom - top) }
}

pub spec fn Matte.is_blank(self, level: u8) -> Bool {
  every y in 0..@height() {
    every x in 0..@width() { @pixel(x, y) <= level }
  }
}

// Whether a rectangle holds every pixel above the level, and has one on each of its sides.
pub spec fn Matte.are_bounds(self, bounds: Bounds, level: u8) -> Bool {
  Bounds { left, top, width, height } = bounds
  @is_within(level, @height(), left, top, left + width, top + height)
    and @reaches(level, left, top, left + width, top + height)
}

spec fn Matte.is_above(self, level: u8, x: Int, y: Int) -> Bool {
  0 <= x < @width() and 0 <= y < @height() and @pixel(x, y) > level
}

// This is about the first `rows` rows.
spec fn Matte.is_within(
  self,
  level: u8,
  rows: Int,
  left: Int,
  top: Int,
  right: Int,
  bottom: Int,
) -> Bool {
  every y in 0..rows {
    every x in 0..@width() {
      if @is_above(level, x, y) { left <= x < right and top <= y < bottom }
    }
  }
}

spec fn Matte.reaches(self, level: u8, left: Int, top: Int, right: Int, bottom: Int) -> Bool {
  (any y in top..bottom { @is_above(level, left, y) })
    and (any y in top..bottom { @is_above(level, right - 1, y) })
    and (any x in left..right { @is_above(level, x, top) })
    and (any x in left..right { @is_above(level, x, bottom - 1) })
}
