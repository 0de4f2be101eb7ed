// Finds a matte's subject.

part of matte

// A rectangle of whole pixels.
pub data Bounds { left: u16, top: u16, width: u16, height: u16 }

// Returns the smallest rectangle that holds every pixel that's shown above `level`, or none if no
// pixel is.
pub simd fn Matte.bounds(self, level: u8) -> Bounds? {
  var row = List.filled(@width(), masks.clear)
  var left = @width(), top = @height(), right: Size = 0, bottom: Size = 0
  for y in 0..@height() {
    @render_row(y, edit row)
    first = row.find_where(pixel => pixel > level) else continue
    last = row.find_last_where(pixel => pixel > level) else never
    (left, right) = (min(left, first), max(right, last + 1))
    (top, bottom) = (min(top, y), y + 1)
  }

  if bottom == 0 { return none }
  Bounds { left: u16(left), top: u16(top), width: u16(right - left), height: u16(bottom - top) }
}
