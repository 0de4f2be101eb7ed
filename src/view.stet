// Shows any part of a matte at any size. README.md says what a view's pixels are.

part of matte

import ./axis {
  Axis, Span, Whole, WindowEdge, a_blend_is_within_its_values, only_taps_count, subpixels,
}
import ./points { Points }
import ./scaling { Columns, add_fine_row, add_row, as_numbers, coarsen, gray_under }
import ./view_scales { fine_whole, fineness, row_whole, solid_sum }

// A rectangle on a matte, in 256ths of a pixel. It may lie partly or wholly beyond the frame.
pub data Window { left: Int, top: Int, width: Int, height: Int }

pub type Edge = left | top | right | bottom

pub type ViewError =
  | window_side_not_positive(Int)
  | edge_too_far(Edge)
  | side_out_of_range(Int)
  | black_not_below_white(u8, u8)

ViewError is Shown {
  fn text(self) -> Text {
    match self {
      :window_side_not_positive(side) => "a window's sides have to be over 0, and one is {side}"
      :edge_too_far(edge) => "the window's {edge.name} edge is over 1000000 pixels from 0"
      :side_out_of_range(side) => "a view's sides go from 0 to 65535 pixels, and one is {side}"
      :black_not_below_white(black, white) =>
        "the black point has to be below the white point, and they're {black} and {white}"
    }
  }
}

// A window that's scaled to a size. It borrows its matte, and has its own room to work in, so
// rendering edits the view and only reads the matte.
pub type View { framing: Framing, scratch: Scratch }
  claim @scratch.suits(@framing)

// All that decides a view's pixels.
type Framing {
  matte: read Matte,
  columns: Columns,
  rows: Axis,
  is_mirrored: Bool,
  is_flipped: Bool,
  points: Points?,
}
  claim @columns.axis.frame == @matte.width() and @rows.frame == @matte.height()

// A scanline of the matte, and the sums of several. Only a view with points has fine sums.
type Scratch { pixels: List<u8>, sums: List<u32>, fine_sums: List<u64> }
  where pixels.size == sums.size

fn Scratch.new(framing: Framing) -> Scratch {
  width = framing.matte.width()
  Scratch {
    pixels: List.filled(width, masks.clear),
    sums: List.filled(width, u32(0)),
    fine_sums: List.filled(if framing.points is none { 0 } else { width }, u64(0)),
  }
}

fn Scratch.suits(self, framing: Framing) -> Bool {
  @sums.size == framing.matte.width() and (framing.points is none or @fine_sums.size == @sums.size)
}

// The window that's just the frame.
pub fn Matte.whole_frame(self) -> Window {
  Window { left: 0, top: 0, width: subpixels * @width(), height: subpixels * @height() }
}

// Makes a view of `width` by `height` pixels, which the window is scaled to fill. `mirror`
// reverses it from left to right, and `flip` from top to bottom. Last of all, values up to
// `black_point` become clear, those from `white_point` on become solid, and the rest are spread
// between the two.
pub fn Matte.view(
  self,
  window: Window,
  width: Int,
  height: Int,
  mirror: Bool = false,
  flip: Bool = false,
  black_point: u8 = 0,
  white_point: u8 = 255,
) -> View fails ViewError {
  claim never panics
  claim terminates
  claim succeeds
    == (window.is_allowed()
      and 0 <= width <= 65_535
      and 0 <= height <= 65_535
      and black_point < white_point)
  claim if succeeds { result.width() == width and result.height() == height }
  claim if succeeds {
    every y in 0..height {
      every x in 0..width {
        @is_near_value(
          result.pixel(x, y),
          @cut_across(window, width),
          @cut_down(window, height),
          if mirror { width - 1 - x } else { x },
          if flip { height - 1 - y } else { y },
          black_point,
          white_point,
        )
      }
    }
  }

  if window.width <= 0 { fail :window_side_not_positive(window.width) }
  if window.height <= 0 { fail :window_side_not_positive(window.height) }
  left = WindowEdge.of(window.left) else fail :edge_too_far(:left)
  top = WindowEdge.of(window.top) else fail :edge_too_far(:top)
  right = far_edge(left, window.width) else fail :edge_too_far(:right)
  bottom = far_edge(top, window.height) else fail :edge_too_far(:bottom)
  columns = u16.of(width) else fail :side_out_of_range(width)
  rows = u16.of(height) else fail :side_out_of_range(height)
  if black_point >= white_point { fail :black_not_below_white(black_point, white_point) }
  framing = Framing {
    matte: self,
    columns: Columns(Axis { start: left, end: right, frame: @raster.width, size: columns }),
    rows: Axis { start: top, end: bottom, frame: @raster.height, size: rows },
    is_mirrored: mirror,
    is_flipped: flip,
    points: Points.of(black_point, white_point),
  }

  prove every y in 0..height {
    every x in 0..width {
      @is_near_value(
        framing.pixel(x, y),
        @cut_across(window, width),
        @cut_down(window, height),
        if mirror { width - 1 - x } else { x },
        if flip { height - 1 - y } else { y },
        black_point,
        white_point,
      )
    }
  } by {
    a_row_is_near_its_values(
      self,
      framing.columns.axis,
      framing.rows,
      framing.points,
      u16(if flip { height - 1 - y } else { y }),
    )
  }

  scratch = Scratch(framing)
  View { framing, scratch }
}

// Mirroring and flipping give exactly the same pixels in reverse order.
pub proof fn reversing_keeps_the_pixels(
  matte: Matte,
  window: Window,
  width: Int,
  height: Int,
  mirror: Bool,
  flip: Bool,
  black: u8,
  white: u8,
) {
  claim if matte.view(window, width, height, false, false, black, white) returns upright
      and matte.view(window, width, height, mirror, flip, black, white) returns turned {
    every y in 0..height {
      every x in 0..width {
        turned.pixel(x, y) == upright.pixel(
          if mirror { width - 1 - x } else { x },
          if flip { height - 1 - y } else { y },
        )
      }
    }
  }
}

// Neither scaling nor any points make pinholes or haze in the mask that a matte was encoded from.
pub proof fn solid_and_clear_stay_so(
  matte: Matte,
  mask: Mask,
  window: Window,
  width: Int,
  height: Int,
  x: Int,
  y: Int,
  gray: u8,
  black: u8,
  white: u8,
) {
  require matte.stands_for(mask, matte.tolerance), gray is 0 | 255
  require 0 <= x < width, 0 <= y < height
  require is_flat_under(
    mask,
    gray,
    matte.cut_across(window, width),
    matte.cut_down(window, height),
    x,
    y,
  )

  claim if matte.view(window, width, height, false, false, black, white) returns view {
    view.pixel(x, y) == gray
  }

  if matte.view(window, width, height, false, false, black, white) returns view {
    a_flat_box_has_its_gray(
      view.pixel(x, y),
      matte,
      mask,
      gray,
      matte.cut_across(window, width),
      matte.cut_down(window, height),
      x,
      y,
      black,
      white,
    )
  }
}

pub spec fn Window.is_allowed(self) -> Bool {
  -256_000_000 <= @left < @left + @width <= 256_000_000
    and -256_000_000 <= @top < @top + @height <= 256_000_000
}

fn far_edge(near: WindowEdge, side: Int) -> WindowEdge? {
  WindowEdge.of(try side.checked_add(near))
}

pub fn View.width(self) -> Size { @framing.columns.axis.size }

pub fn View.height(self) -> Size { @framing.rows.size }

// The pixel that a view shows. It's only for claims.
pub spec fn View.pixel(self, x: Int, y: Int) -> Int {
  require 0 <= x < @width(), 0 <= y < @height()

  @framing.pixel(x, y)
}

// Fills `row` with scanline y. Rows can be rendered in any order.
pub fn View.render_row(edit self, y: Int, edit row: [u8]) {
  require 0 <= y < @height(), row.size == @width()

  claim never panics
  claim terminates
  claim never allocates
  claim every x in 0..row.size { row[x] == (old self).pixel(x, y) }
  claim @width() == (old self).width() and @height() == (old self).height()
  claim every any_y in 0..@height() {
    every x in 0..@width() { @pixel(x, any_y) == (old self).pixel(x, any_y) }
  }

  @framing.draw_row(y, edit @scratch, edit row)
}

// Renders every scanline.
pub fn View.render(self) -> Mask {
  claim never panics
  claim terminates
  claim result.width == @width() and result.height == @height()
  claim every y in 0..@height() {
    every x in 0..@width() { result.at(x, y) == @pixel(x, y) }
  }

  var scratch = Scratch(@framing)
  Mask.filled_by_row(@framing.columns.axis.size, @framing.rows.size, (y, edit row) => {
    @framing.draw_row(y, edit scratch, edit row)
  })
}

spec fn Framing.pixel(self, x: Int, y: Int) -> Int {
  require 0 <= x < @columns.axis.size, 0 <= y < @rows.size

  across = @columns.axis.span(u16(if @is_mirrored { @columns.axis.size - 1 - x } else { x }))
  down = @rows.span(u16(if @is_flipped { @rows.size - 1 - y } else { y }))
  gray_under(across, @matte.sums_under(down, precision_for(down, @points)), @points)
}

fn Framing.draw_row(self, y: Int, edit scratch: Scratch, edit row: [u8]) {
  require 0 <= y < @rows.size, row.size == @columns.axis.size, scratch.suits(self)

  claim never panics
  claim terminates
  claim scratch.suits(self)
  claim every x in 0..row.size { row[x] == @pixel(x, y) }

  span = @rows.span(u16(if @is_flipped { @rows.size - 1 - y } else { y }))
  @matte.add_up_rows(span, precision_for(span, @points), edit scratch)
  @columns.draw_row(scratch.sums, @points, edit row)
  if @is_mirrored { row.reverse() }
}

// How finely the rows under a box are weighed.
table Precision | whole: Whole {
  quick         | row_whole
  fine          | fine_whole
}

// Points make a sum's error up to 255 times as large, so a view that has them needs fine sums. But
// quick ones are near enough if they're of two rows at most, as they are whenever a view enlarges.
fn precision_for(span: Span, points: Points?) -> Precision {
  if points is not none and span.stop() - span.first() > 2 { :fine } else { :quick }
}

spec fn Matte.column(self, x: Int) -> [Int] {
  opaque

  require 0 <= x < @width()

  claim result.size == @height() and every y in 0..@height() { result[y] == @pixel(x, y) }

  range_list(0, @height()).map(y => Int(@pixel(x, y)))
}

// The sum of each column under a span. A fine one has lost its extra bits.
spec fn Matte.sums_under(self, span: Span, precision: Precision) -> [Int] {
  opaque

  claim result.size == @width()
  claim every x in 0..@width() { result[x] == @sum_under(span, precision, x) }

  range_list(0, @width()).map(x => @sum_under(span, precision, x))
}

spec fn Matte.sum_under(self, span: Span, precision: Precision, x: Int) -> Int {
  require 0 <= x < @width()

  sum = span.blended(@column(x), @height(), precision.whole)
  if precision is :fine { sum / fineness } else { sum }
}

// What a column has come to, while the rows are being added up.
spec fn Scratch.running_sum(self, precision: Precision, x: Int) -> Int {
  if precision is :fine { @fine_sums[x] } else { @sums[x] }
}

// Leaves the result in `scratch.sums`, whatever the precision.
fn Matte.add_up_rows(self, span: Span, precision: Precision, edit scratch: Scratch) {
  require span.stop() <= @height(), scratch.sums.size == @width()
  require precision is :quick or scratch.fine_sums.size == @width()

  claim never panics
  claim terminates
  claim as_numbers(scratch.sums) == @sums_under(span, precision)
  claim every sum in scratch.sums { sum <= solid_sum }

  whole = precision.whole
  prove every x in 0..@width() {
    span.blended(@column(x), span.first(), whole) == 0
      and span.blended(@column(x), span.stop(), whole)
        == span.blended(@column(x), @height(), whole)
        <= 255 * whole
  } by {
    only_taps_count(span, @column(x), span.first(), whole)
    only_taps_count(span, @column(x), @height(), whole)
    a_blend_is_within_its_values(span, @column(x), @height(), whole, 0, 255)
  }

  if precision is :fine { scratch.fine_sums.fill(0) } else { scratch.sums.fill(0) }
  for y in Int(span.first())..span.stop() {
    invariant every x in 0..@width() {
      scratch.running_sum(precision, x) == span.blended(@column(x), y, whole)
    }

    @render_row(y, edit scratch.pixels)
    weight = span.weight(u16(y), whole)
    prove every x in 0..@width() {
      scratch.running_sum(precision, x) + scratch.pixels[x] * weight
        == span.blended(@column(x), y + 1, whole)
        <= 255 * whole
    } by {
      a_blend_is_within_its_values(span, @column(x), y + 1, whole, 0, 255)
    }

    match precision {
      :quick => add_row(edit scratch.sums, scratch.pixels, u32(weight))
      :fine => add_fine_row(edit scratch.fine_sums, scratch.pixels, u64(weight))
    }
  }

  if precision is :fine { coarsen(edit scratch.sums, scratch.fine_sums) }
}
