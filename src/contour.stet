// Traces the halfway contour of a mask, to a fraction of a pixel.

part frame_edge

import masks { bitmask_x64, first_set_bit }
import parallel
import ./blocks { load_padded }
import ./mask { Mask, clear, is_inside, solid }
import ./outline { Point, units_per_pixel }

// The border between the pixel at x and y, which is inside, and its neighbor that's outside.
pub data Crack { x: Int, y: Int, out_x: Int, out_y: Int }

// Where the contour passes between a crack's two pixels.
pub data Crossing { crack: Crack, point: Point }

// Each loop's crossings are in order, with the inside on the right. `loop_ends` has the position in
// `crossings` just after each loop.
pub data Contour { crossings: List<Crossing>, loop_ends: List<Size> }

// A shape that reaches the frame is closed along it, as frame_edge.stet says. Points are only as
// exact as the tolerance needs them to be, since round ones take fewer bits.
pub fn trace_contour(mask: Mask, tolerance: u8) -> Contour {
  if mask.pixels.is_empty() { return Contour { crossings: [], loop_ends: [] } }

  // Every loop passes the left side of some pixel, so only those cracks are searched and marked.
  words = Int(mask.width).ceil_div(64)
  var untraced = List.filled(words * mask.height, u64(0))
  parallel.each_index(Int(mask.height).ceil_div(rows_per_pass), pass => {
    find_left_sides(
      mask,
      pass * rows_per_pass,
      edit untraced.chunk_up_to(pass, rows_per_pass * words),
    )
  })

  var contour = Contour { crossings: [], loop_ends: [] }
  for word in 0..untraced.size {
    while untraced[word] != 0 {
      x = word % words * 64 + first_set_bit(untraced[word])
      start = Crack { x, y: word / words, out_x: -1, out_y: 0 }
      var crack = start
      loop {
        if crack.out_x == -1 {
          untraced[crack.y * words + (crack.x >> 6)] &= ~(u64(1) << (crack.x & 63))
        }

        contour.crossings.push(Crossing { crack, point: Point { x: 0, y: 0 } })
        crack = crack.next(mask)
        if crack == start { break }
      }

      contour.loop_ends.push(contour.crossings.size)
    }
  }

  contour.place_points(mask, tolerance)
  contour
}

// Works out each crossing's point. That's all that the tolerance changes about a contour.
pub fn Contour.place_points(edit self, mask: Mask, tolerance: u8) {
  @crossings.parallel_chunks(1024, (_, edit chunk) => {
    for edit crossing in chunk {
      crossing.point = crossing.crack.halfway_point(mask, tolerance)
    }
  })
}

// The loop whose crossings are those in first..end.
pub data Ring { first: Size, end: Size }

pub fn Contour.ring(self, number: Size) -> Ring {
  Ring { first: if number == 0 { 0 } else { @loop_ends[number - 1] }, end: @loop_ends[number] }
}

pub fn Contour.crossings_of(self, number: Size) -> [Crossing] {
  Ring { first, end } = @ring(number)
  @crossings[first..end]
}

// Where each loop starts, which tells it from a mask's other loops.
pub fn Contour.first_cracks(self) -> List<Crack> {
  List.filled_by(@loop_ends.size, number => @crossings_of(number)[0].crack)
}

// The numbers of the loops that one surrounds. Loops are in the reading order of their first
// cracks, so those all come after it.
pub fn Contour.loops_within(self, number: Size) -> List<Size> {
  borders = @crossings_of(number).filter_map(crossing => crossing.crack.reading_place()).sorted()
  var within = List<Size>()
  for span in borders.chunks(2) {
    for inner in @loops_before(span[0] + 1)..@loops_before(span[1]) { within.push(inner) }
  }

  within
}

fn Contour.loops_before(self, place: Int) -> Size {
  @loop_ends.size.partition_point(number => {
    (@crossings_of(number)[0].crack.reading_place() else panic("a loop starts at a side")) < place
  })
}

// Where a crack comes in reading order, if it's at the left or the right side of its pixel.
fn Crack.reading_place(self) -> Int? {
  if @out_x == 0 { none } else { @y * 65_536 + max(@x, @x + @out_x) }
}

const rows_per_pass = 64

// Sets a bit for each pixel that's inside while the one to its left isn't, in rows from `top` on.
simd fn find_left_sides(mask: Mask, top: Int, edit sides: [u64]) {
  var word = 0
  for y in top..min(top + rows_per_pass, mask.height) {
    row = mask.row(y)
    var carry: u64 = 0
    for x in 0..row.size by 64 {
      block = load_padded<64>(row, x)
      inside = bitmask_x64(k => is_inside(block[k]))
      sides[word] = inside & ~((inside <<% 1) | carry)
      carry = inside >> 63
      word += 1
    }
  }
}

// Pixels that touch at a corner are joined, which keeps a slanting hair in one piece.
inline fn Crack.next(self, mask: Mask) -> Crack {
  (ahead_x, ahead_y) = (-@out_y, @out_x)
  (x, y) = (@x + ahead_x, @y + ahead_y)
  if is_inside(mask.at(x + @out_x, y + @out_y)) {
    Crack { x: x + @out_x, y: y + @out_y, out_x: -ahead_x, out_y: -ahead_y }
  } else if is_inside(mask.at(x, y)) {
    Crack { ..self, x, y }
  } else {
    Crack { ..self, out_x: ahead_x, out_y: ahead_y }
  }
}

pub inline fn Crack.pixel(self, mask: Mask, steps_out: Int) -> Int {
  mask.at(@x + steps_out * @out_x, @y + steps_out * @out_y)
}

// How much darker the outer pixel is than the inner one.
inline fn Crack.drop(self, mask: Mask) -> Int { @pixel(mask, 0) - @pixel(mask, 1) }

// The difference between the inner pixel's two neighbors along the edge, which are two pixels
// apart.
pub inline fn Crack.twice_sideways_slope(self, mask: Mask) -> Int {
  Int(mask.at(@x + @out_y, @y + @out_x)) - mask.at(@x - @out_y, @y - @out_x)
}

fn Crack.halfway_point(self, mask: Mask, tolerance: u8) -> Point {
  offset = @halfway_offset(mask, tolerance)
  Point { x: @x * units_per_pixel + offset * @out_x, y: @y * units_per_pixel + offset * @out_y }
}

const half_pixel = units_per_pixel / 2

// How far the contour is from the center of the inner pixel, toward the outer one.
fn Crack.halfway_offset(self, mask: Mask, tolerance: u8) -> Int {
  drop = @drop(mask)
  exact = if @is_on_frame(mask) {
    @offset_at_frame(mask)
  } else if @is_sharp(mask) {
    @offset_by_area(mask)
  } else {
    ((2 * @pixel(mask, 0) - solid) * half_pixel + drop / 2) / drop
  }

  // Rounding may use up a quarter of the tolerance.
  var grid = half_pixel
  while grid > 1 and grid * drop > Int(tolerance) * half_pixel { grid /= 2 }
  (exact + grid / 2) & -grid
}

// A sharp edge levels off between the two centers, so interpolating would misplace it. The area
// that it covers doesn't.
inline fn Crack.is_sharp(self, mask: Mask) -> Bool {
  @pixel(mask, -1) == solid and @pixel(mask, 2) == clear
}

inline fn Crack.offset_by_area(self, mask: Mask) -> Int {
  ((@pixel(mask, 0) + @pixel(mask, 1)) * units_per_pixel + solid / 2) / solid - half_pixel
}
