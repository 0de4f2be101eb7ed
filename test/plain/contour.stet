// Traces the halfway contour of a mask, to a fraction of a pixel.

import /src/mask { Mask }
import ./outline { Point, units_per_pixel }
import ./pixels { clear, is_inside, solid }

// The border between the pixel at x and y, which is inside, and its neighbor that's outside.
pub data Crack { x: Int, y: Int, out_x: Int, out_y: Int }

// Where the contour passes between a crack's two pixels.
pub data Crossing { crack: Crack, point: Point }

// Each loop's crossings are in order, with the inside on the right. `loop_ends` has the position in
// `crossings` just after each loop.
pub data Contour { crossings: List<Crossing>, loop_ends: List<Size> }

// A shape that reaches the frame is closed along it. Points are only as exact as the tolerance
// needs them to be, since round ones take fewer bits.
pub fn trace_contour(mask: Mask, tolerance: u8) -> Contour {
  var contour = Contour { crossings: [], loop_ends: [] }

  // Every loop passes the left side of some pixel, so only those cracks are searched and marked.
  var is_traced = List.filled(mask.pixels.size, false)
  for y in 0..Int(mask.height) {
    row = mask.row(y)
    var x = find_side(row, 0, true)
    while x < row.size {
      if not is_traced[y * mask.width + x] {
        start = Crack { x, y, out_x: -1, out_y: 0 }
        var crack = start
        loop {
          if crack.out_x == -1 { is_traced[crack.y * mask.width + crack.x] = true }
          contour.crossings.push(Crossing { crack, point: crack.halfway_point(mask, tolerance) })
          crack = crack.next(mask)
          if crack == start { break }
        }

        contour.loop_ends.push(contour.crossings.size)
      }

      x = find_side(row, find_side(row, x, false), true)
    }
  }

  contour
}

// Returns the first position from `start` on whose pixel is on the given side, or the row's size.
fn find_side(row: [u8], start: Size, inside: Bool) -> Size {
  top_bits: u64 = 0x8080_8080_8080_8080
  all_other_side = if inside { 0 } else { top_bits }
  var x = start
  while x + 8 <= row.size and row.load_le64(x) & top_bits == all_other_side { x += 8 }
  while x < row.size and is_inside(row[x]) != inside { x += 1 }
  x
}

// Pixels that touch at a corner are joined, which keeps a slanting hair in one piece.
fn Crack.next(self, mask: Mask) -> Crack {
  (ahead_x, ahead_y) = (-@out_y, @out_x)
  (x, y) = (@x + ahead_x, @y + ahead_y)
  if is_inside(mask.at(x + @out_x, y + @out_y)) {
    Crack { x: x + @out_x, y: y + @out_y, out_x: -ahead_x, out_y: -ahead_y }
  } else if is_inside(mask.at(x, y)) {
    Crack { ..self, x, y }
  } else {
    Crack { ..self, out_x: ahead_x, out_y: ahead_y }
  }
}

fn Crack.pixel(self, mask: Mask, steps_out: Int) -> Int {
  mask.at(@x + steps_out * @out_x, @y + steps_out * @out_y)
}

fn Crack.is_on_frame(self, mask: Mask) -> Bool {
  not (0 <= @x + @out_x < mask.width and 0 <= @y + @out_y < mask.height)
}

// Whether the frame cuts a shape off sharply here, so that any gray belongs to some other edge.
// It's a soft edge instead if the gray rises inward over twice as fast as it changes along the
// frame.
pub fn Crack.is_cut_off(self, mask: Mask) -> Bool {
  if not @is_on_frame(mask) { return false }
  sideways = Int(mask.at(@x + @out_y, @y + @out_x)) - mask.at(@x - @out_y, @y - @out_x)
  @pixel(mask, -1) - @pixel(mask, 0) <= sideways.abs()
}

// How much darker an edge gets for each pixel outward. One along the frame is measured within it.
pub fn Crack.slope(self, mask: Mask) -> Int {
  inner = if @is_on_frame(mask) and not @is_cut_off(mask) { -1 } else { 0 }
  @pixel(mask, inner) - @pixel(mask, inner + 1)
}

fn Crack.halfway_point(self, mask: Mask, tolerance: u8) -> Point {
  offset = @halfway_offset(mask, tolerance)
  Point { x: @x * units_per_pixel + offset * @out_x, y: @y * units_per_pixel + offset * @out_y }
}

// How far the contour is from the center of the inner pixel, toward the outer one.
fn Crack.halfway_offset(self, mask: Mask, tolerance: u8) -> Int {
  half = units_per_pixel / 2
  if @is_cut_off(mask) { return half }
  (inner, outer) = (@pixel(mask, 0), @pixel(mask, 1))
  drop = inner - outer

  // A sharp edge levels off between the two centers, so interpolating would misplace it. The area
  // that it covers doesn't.
  is_sharp = @pixel(mask, -1) == solid and @pixel(mask, 2) == clear
  exact = if is_sharp {
    ((inner + outer) * units_per_pixel + solid / 2) / solid - half
  } else if @is_on_frame(mask) {
    // The fade would go on at the same slope, but an outline can't leave the frame.
    min((2 * inner - solid) * half / @slope(mask), half)
  } else {
    ((2 * inner - solid) * half + drop / 2) / drop
  }

  // Rounding may use up a quarter of the tolerance.
  var grid = half
  while grid > 1 and grid * drop > Int(tolerance) * half { grid /= 2 }
  (exact + grid / 2).round_down(grid)
}
