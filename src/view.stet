// Shows any part of a matte at any size. README.md says what a view's pixels are.

part of matte

import ./axis { Axis, Span, WindowEdge, a_blend_is_within_its_values, only_taps_count, subpixels }
import ./points { Points }
import ./scaling { Columns, add_fine_row, add_row, as_numbers, coarsen, gray_under }
import ./view_scales { fine_whole, fineness, row_whole, solid_sum }

// A rectangle on a matte, in 256ths of a pixel. It may lie partly or wholly beyond the frame.
pub data Window { left: Int, top: Int, width: Int, height: Int }

pub type Edge = left | top | right | bottom

pub type ViewError =
  | window_side_not_positive(Int)
  | edge_too_far(Edge)
  | side_out_of_range(Int)
  | black_not_below_white(u8, u8)

ViewError is Shown {
  fn text(self) -> Text {
    match self {
      :window_side_not_positive(side) => "a window's sides have to be over 0, and one is {side}"
      :edge_too_far(edge) => "the window's {edge.name} edge is over 1000000 pixels from 0"
      :side_out_of_range(side) => "a view's sides go from 0 to 65535 pixels, and one is {side}"
      :black_not_below_white(black, white) =>
        "the black point has to be below the white point, and they're {black} and {white}"
    }
  }
}

// A window that's scaled to a size. It borrows its matte, and has its own room to work in, so
// rendering edits the view and only reads the matte.
pub type View { framing: Framing, scratch: Scratch }
  claim @scratch.suits(@framing)

// All that decides a view's pixels.
type Framing {
  matte: read Matte,
  columns: Columns,
  rows: Axis,
  is_mirrored: Bool,
  is_flipped: Bool,
  points: Points?,
}
  claim @columns.axis.frame == @matte.width() and @rows.frame == @matte.height()

// A scanline of the matte, and the sums of several. Only a view with points has fine sums.
type Scratch { pixels: List<u8>, sums: List<u32>, fine_sums: List<u64> }
  where pixels.size == sums.size

fn Scratch.new(framing: Framing) -> Scratch {
  width = framing.matte.width()
  Scratch {
    pixels: List.filled(width, masks.clear),
    sums: List.filled(width, u32(0)),
    fine_sums: List.filled(if framing.points is none { 0 } else { width }, u64(0)),
  }
}

fn Scratch.suits(self, framing: Framing) -> Bool {
  @sums.size == framing.matte.width() and (framing.points is none or @fine_sums.size == @sums.size)
}

// The window that's just the frame.
pub fn Matte.whole_frame(self) -> Window {
  Window { left: 0, top: 0, width: subpixels * @width(), height: subpixels * @height() }
}

// Makes a view of `width` by `height` pixels, which the window is scaled to fill. `mirror`
// reverses it from left to right, and `flip` from top to bottom. Last of all, values up to
// `black_point` become clear, those from `white_point` on become solid, and the rest are spread
// between the two.
pub fn Matte.view(
  self,
  window: Window,
  width: Int,
  height: Int,
  mirror: Bool = false,
  flip: Bool = false,
  black_point: u8 = 0,
  white_point: u8 = 255,
) -> View fails ViewError {
  claim never panics
  claim terminates
  claim succeeds
    == (window.is_allowed()
      and 0 <= width <= 65_535
      and 0 <= height <= 65_535
      and black_point < white_point)
  claim if succeeds { result.width() == width and result.height() == height }
  claim if succeeds {
    every y in 0..height {
      every x in 0..width {
        @is_near_value(
          result.pixel(x, y),
          @cut_across(window, width),
          @cut_down(window, height),
          if mirror { width - 1 - x } else { x },
          if flip { height - 1 - y } else { y },
          black_point,
          white_point,
        )
      }
    }
  }

  if window.width <= 0 { fail :window_side_not_positive(window.width) }
  if window.height <= 0 { fail :window_side_not_positive(window.height) }
  left = WindowEdge.of(window.left) else fail :edge_too_far(:left)
  top = WindowEdge.of(window.top) else fail :edge_too_far(:top)
  right = far_edge(left, window.width) else fail :edge_too_far(:right)
  bottom = far_edge(top, window.height) else fail :edge_too_far(:bottom)
  columns = u16.of(width) else fail :side_out_of_range(width)
  rows = u16.of(height) else fail :side_out_of_range(height)
  if black_point >= white_point { fail :black_not_below_white(black_point, white_point) }
  framing = Framing {
    matte: self,
    columns: Columns(Axis { start: left, end: right, frame: @raster.width, size: columns }),
    rows: Axis { start: top, end: bottom, frame: @raster.height, size: rows },
    is_mirrored: mirror,
    is_flipped: flip,
    points: Points.of(black_point, white_point),
  }

  prove every y in 0..height {
    every x in 0..width {
      @is_near_value(
        framing.pixel(x, y),
        @cut_across(window, width),
        @cut_down(window, height),
        if mirror { width - 1 - x } else { x },
        if flip { height - 1 - y } else { y },
        black_point,
        white_point,
      )
    }
  } by {
    a_row_is_near_its_values(
      self,
      framing.columns.axis,
      framing.rows,
      framing.points,
      u16(if flip { height - 1 - y } else { y }),
    )
  }

  scratch = Scratch(framing)
  View { framing, scratch }
}

// Mirroring and flipping give exactly the same pixels in reverse order.
pub proof fn reversing_keeps_the_pixels(
  matte: Matte,
  window: Window,
  width: Int,
  height: Int,
  mirror: Bool,
  flip: Bool,
  black: u8,
  white: u8,
) {
  claim if matte.view(window, width, height, false, false, black, white) returns upright
      and matte.view(window, width, height, mirror, flip, black, white) returns turned {
    every y in 0..height {
      every x in 0..width {
        turned.pixel(x, y) == upright.pixel(
          if mirror { width - 1 - x } else { x },
          if flip { height - 1 - y } else { y },
        )
      }
    }
  }
}

// Neither scaling nor any points make pinholes or haze in the mask that a matte was encoded from.
pub proof fn solid_and_clear_stay_so(
  matte: Matte,
  mask: Mask,
  window: Window,
  width: Int,
  height: Int,
  x: Int,
  y: Int,
  gray: u8,
  black: u8,
  white: u8,
) {
  require matte.stands_for(mask, matte.tolerance), gray is 0 | 255
  require 0 <= x < width, 0 <= y < height
  require is_flat_under(
    mask,
    gray,
    matte.cut_across(window, width),
    matte.cut_down(window, height),
    x,
    y,
  )

  claim if matte.view(window, width, height, false, false, black, white) returns view {
    view.pixel(x, y) == gray
  }

  if matte.view(window, width, height, false, false, black, white) returns view {
    a_flat_box_has_its_gray(
      view.pixel(x, y),
      matte,
      mask,
      gray,
      matte.cut_across(window, width),
      matte.cut_down(window, height),
      x,
      y,
      black,
      white,
    )
  }
}

pub spec fn Window.is_allowed(self) -> Bool {
  -256_000_000 <= @left < @left + @width <= 256_000_000
    and -256_000_000 <= @top < @top + @height <= 256_000_000
}

fn far_edge(near: WindowEdge, side: Int) -> WindowEdge? {
  WindowEdge.of(try side.checked_add(near))
}

pub fn View.width(self) -> Size { @framing.columns.axis.size }

pub fn View.height(self) -> Size { @framing.rows.size }

// The pixel that a view shows. It's only for claims.
pub spec fn View.pixel(self, x: Int, y: Int) -> Int {
  require 0 <= x < @width(), 0 <= y < @height()

  @framing.pixel(x, y)
}

// Fills `row` with scanline y. Rows can be rendered in any order.
pub fn View.render_row(edit self, y: Int, edit row: [u8]) {
  require 0 <= y < @height(), row.size == @width()

  claim never panics
  claim terminates
  claim never allocates
  claim every x in 0..row.size { row[x] == (old self).pixel(x, y) }
  claim @width() == (old self).width() and @height() == (old self).height()
  claim every any_y in 0..@height() {
    every x in 0..@width() { @pixel(x, any_y) == (old self).pixel(x, any_y) }
  }

  @framing.draw_row(y, edit @scratch, edit row)
}

// Renders every scanline.
pub fn View.render(self) -> Mask {
  claim never panics
  claim terminates
  claim result.width == @width() and result.height == @height()
  claim every y in 0..@height() {
    every x in 0..@width() { result.at(x, y) == @pixel(x, y) }
  }

  var scratch = Scratch(@framing)
  Mask.filled_by_row(@framing.columns.axis.size, @framing.rows.size, (y, edit row) => {
    @framing.draw_row(y, edit scratch, edit row)
  })
}

spec fn Framing.pixel(self, x: Int, y: Int) -> Int {
  require 0 <= x < @columns.axis.size, 0 <= y < @rows.size

  across = @columns.axis.span(u16(if @is_mirrored { @columns.axis.size - 1 - x } else { x }))
  down = @rows.span(u16(if @is_flipped { @rows.size - 1 - y } else { y }))
  gray_under(across, @matte.sums_for(down, @points), @points)
}

fn Framing.draw_row(self, y: Int, edit scratch: Scratch, edit row: [u8]) {
  require 0 <= y < @rows.size, row.size == @columns.axis.size, scratch.suits(self)

  claim never panics
  claim terminates
  claim scratch.suits(self)
  claim every x in 0..row.size { row[x] == @pixel(x, y) }

  span = @rows.span(u16(if @is_flipped { @rows.size - 1 - y } else { y }))
  if needs_fine_sums(span, @points) {
    @matte.add_up_rows_finely(span, edit scratch.pixels, edit scratch.fine_sums)
    coarsen(edit scratch.sums, scratch.fine_sums)
  } else {
    @matte.add_up_rows(span, edit scratch.pixels, edit scratch.sums)
  }

  @columns.draw_row(scratch.sums, @points, edit row)
  if @is_mirrored { row.reverse() }
}

// Points make a sum's error up to 255 times as large, so a view that has them needs fine sums.
// But the quicker sums are near enough for any points if they're of two rows at most, as they are
// whenever a view enlarges.
fn needs_fine_sums(span: Span, points: Points?) -> Bool {
  points is not none and span.stop() - span.first() > 2
}

spec fn Matte.column(self, x: Int) -> [Int] {
  opaque

  require 0 <= x < @width()

  claim result.size == @height() and every y in 0..@height() { result[y] == @pixel(x, y) }

  range_list(0, @height()).map(y => Int(@pixel(x, y)))
}

spec fn Matte.sums_under(self, span: Span) -> [Int] {
  opaque

  claim result.size == @width()
  claim every x in 0..@width() { result[x] == span.blended(@column(x), @height(), row_whole) }

  range_list(0, @width()).map(x => span.blended(@column(x), @height(), row_whole))
}

spec fn Matte.sums_for(self, span: Span, points: Points?) -> [Int] {
  claim result.size == @width()

  if not needs_fine_sums(span, points) { return @sums_under(span) }
  range_list(0, @width()).map(x => span.blended(@column(x), @height(), fine_whole) / fineness)
}

fn Matte.add_up_rows(self, span: Span, edit pixels: [u8], edit sums: [u32]) {
  require span.stop() <= @height(), pixels.size == sums.size == @width()

  claim never panics
  claim terminates
  claim as_numbers(sums) == @sums_under(span) and every sum in sums { sum <= solid_sum }

  prove every x in 0..@width() {
    span.blended(@column(x), span.first(), row_whole) == 0
      and span.blended(@column(x), span.stop(), row_whole) == @sums_under(span)[x] <= solid_sum
  } by {
    only_taps_count(span, @column(x), span.first(), row_whole)
    only_taps_count(span, @column(x), @height(), row_whole)
    a_blend_is_within_its_values(span, @column(x), @height(), row_whole, 0, 255)
  }

  sums.fill(0)
  for y in Int(span.first())..span.stop() {
    invariant every x in 0..sums.size { sums[x] == span.blended(@column(x), y, row_whole) }

    @render_row(y, edit pixels)
    weight = u32(span.weight(u16(y), row_whole))
    prove every x in 0..sums.size {
      sums[x] + pixels[x] * weight == span.blended(@column(x), y + 1, row_whole) <= solid_sum
    } by {
      a_blend_is_within_its_values(span, @column(x), y + 1, row_whole, 0, 255)
    }

    add_row(edit sums, pixels, weight)
  }
}

fn Matte.add_up_rows_finely(self, span: Span, edit pixels: [u8], edit sums: [u64]) {
  require span.stop() <= @height(), pixels.size == sums.size == @width()

  claim never panics
  claim terminates
  claim every x in 0..sums.size {
    sums[x] == span.blended(@column(x), @height(), fine_whole) <= 255 * fine_whole
  }

  prove every x in 0..@width() {
    span.blended(@column(x), span.first(), fine_whole) == 0
      and span.blended(@column(x), span.stop(), fine_whole)
        == span.blended(@column(x), @height(), fine_whole)
        <= 255 * fine_whole
  } by {
    only_taps_count(span, @column(x), span.first(), fine_whole)
    only_taps_count(span, @column(x), @height(), fine_whole)
    a_blend_is_within_its_values(span, @column(x), @height(), fine_whole, 0, 255)
  }

  sums.fill(0)
  for y in Int(span.first())..span.stop() {
    invariant every x in 0..sums.size { sums[x] == span.blended(@column(x), y, fine_whole) }

    @render_row(y, edit pixels)
    weight = u64(span.weight(u16(y), fine_whole))
    prove every x in 0..sums.size {
      sums[x] + pixels[x] * weight
        == span.blended(@column(x), y + 1, fine_whole)
        <= 255 * fine_whole
    } by {
      a_blend_is_within_its_values(span, @column(x), y + 1, fine_whole, 0, 255)
    }

    add_fine_row(edit sums, pixels, weight)
  }
}
