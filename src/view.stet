// Shows any part of a matte at any size. README.md says what a view's pixels are.

part of matte

// A rectangle on a matte, in 256ths of a pixel. It may lie partly or wholly beyond the frame.
pub data Window { left: Int, top: Int, width: Int, height: Int }

pub type Edge = left | top | right | bottom

pub type ViewError = window_side_not_positive(Int) | edge_too_far(Edge) | side_out_of_range(Int)

ViewError is Shown {
  fn text(self) -> Text {
    match self {
      :window_side_not_positive(side) => "a window's sides have to be over 0, and one is {side}"
      :edge_too_far(edge) => "the window's {edge.name} edge is over 1000000 pixels from 0"
      :side_out_of_range(side) => "a view's sides go from 0 to 65535 pixels, and one is {side}"
    }
  }
}

// A window that's stretched to a size. It borrows its matte, and has its own room to work in, so
// rendering edits the view and only reads the matte.
pub type View {
  matte: read Matte,
  columns: Columns,
  rows: Axis,
  is_mirrored: Bool,
  is_flipped: Bool,
  scratch: Scratch,
}

// A scanline of the matte, and the sums of several.
data Scratch { pixels: List<u8>, sums: List<u32> }

// The window that's just the frame.
pub fn Matte.whole_frame(self) -> Window {
  Window { left: 0, top: 0, width: subpixels * @width(), height: subpixels * @height() }
}

// Makes a view of `width` by `height` pixels, which the window is stretched to fill. `mirror`
// reverses it from left to right, and `flip` from top to bottom.
pub fn Matte.view(
  self,
  window: Window,
  width: Int,
  height: Int,
  mirror: Bool = false,
  flip: Bool = false,
) -> View fails ViewError {
  if window.width <= 0 { fail :window_side_not_positive(window.width) }
  if window.height <= 0 { fail :window_side_not_positive(window.height) }
  left = WindowEdge.of(window.left) else fail :edge_too_far(:left)
  top = WindowEdge.of(window.top) else fail :edge_too_far(:top)
  right = far_edge(left, window.width) else fail :edge_too_far(:right)
  bottom = far_edge(top, window.height) else fail :edge_too_far(:bottom)
  columns = u16.of(width) else fail :side_out_of_range(width)
  rows = u16.of(height) else fail :side_out_of_range(height)
  View {
    matte: self,
    columns: Columns(Axis { start: left, end: right, frame: @raster.width, size: columns }),
    rows: Axis { start: top, end: bottom, frame: @raster.height, size: rows },
    is_mirrored: mirror,
    is_flipped: flip,
    scratch: Scratch { pixels: List.filled(@width(), u8(0)), sums: List.filled(@width(), u32(0)) },
  }
}

fn far_edge(near: WindowEdge, side: Int) -> WindowEdge? {
  WindowEdge.of(try side.checked_add(near))
}

pub fn View.width(self) -> Size { @columns.axis.size }

pub fn View.height(self) -> Size { @rows.size }

// Fills `row` with scanline y. Rows can be rendered in any order.
pub fn View.render_row(edit self, y: Int, edit row: [u8]) {
  require 0 <= y < @height(), row.size == @width()

  span = @rows.span(u16(if @is_flipped { @height() - 1 - y } else { y }))
  @scratch.sums.fill(0)
  for source in span.first()..span.stop() {
    @matte.render_row(source, edit @scratch.pixels)
    add_row(edit @scratch.sums, @scratch.pixels, u32(span.weight(u16(source), row_whole)))
  }

  @columns.draw_row(@scratch.sums, edit row)
  if @is_mirrored { row.reverse() }
}

// Renders every scanline.
pub fn View.render(edit self) -> Mask {
  Mask.filled_by_row(@columns.axis.size, @rows.size, (y, edit row) => @render_row(y, edit row))
}
