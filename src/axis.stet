// How much each column of a matte counts toward each column of a view. Rows work the same way.
//
// Positions are exact. They're in *units*, of which a matte pixel has 512 for each of the view's
// columns, so that every footprint's edges and center are whole numbers.

// A window is given in 256ths of a matte pixel.
pub const subpixels = 256

// No edge of a window is further from 0 than this.
pub const farthest_edge = 1_000_000 * subpixels

pub type WindowEdge = Int where -farthest_edge <= it <= farthest_edge

// A window from `start` to `end`, on a matte of `frame` columns, that's cut into `size` footprints.
pub data Axis { start: WindowEdge, end: WindowEdge, frame: u16, size: u16 } where start < end

// What the weights of a footprint that's within the frame add up to.
pub type Whole = Int where 1 <= it <= 1 << 32

// The part of a box that's within the frame, and how much of its footprint is.
pub data Span { start: Int, end: Int, inside: Int, footprint: Int, pixel: Int }

// The weights of the columns from `first` on. Every other column's is 0.
pub data Taps { first: u16, weights: List<u64> }

fn Axis.pixel(self) -> Int { 2 * subpixels * Int(@size) }

fn Axis.footprint(self) -> Int { 2 * (@end - @start) }

// How far a box reaches beyond each end of its footprint.
fn Axis.margin(self) -> Int { max(@pixel() - @footprint(), 0) / 2 }

fn Axis.footprint_start(self, at: u16) -> Int { 2 * @start * @size + at * @footprint() }

pub fn Axis.span(self, at: u16) -> Span {
  require at < @size

  frame_end = @frame * @pixel()
  start = @footprint_start(at)
  end = start + @footprint()
  Span {
    start: (start - @margin()).clamp(0, frame_end),
    end: (end + @margin()).clamp(0, frame_end),
    inside: end.clamp(0, frame_end) - start.clamp(0, frame_end),
    footprint: @footprint(),
    pixel: @pixel(),
  }
}

// How many footprints end at or before a position.
fn Axis.ended_by(self, position: Int) -> Size {
  (position - @footprint_start(0)).floor_div(@footprint()).clamp(0, @size)
}

// The first footprint that has some share within the frame, and the one after the last.
pub fn Axis.visible(self) -> (Size, Size) {
  if @frame == 0 { return (0, 0) }
  (@ended_by(0), @ended_by(@frame * @pixel() + @footprint() - 1))
}

// From `at` up to the result, each footprint is within the frame, and its span ends by `column`.
pub fn Axis.whole_until(self, at: u16, column: u16) -> Size {
  if @footprint_start(at) < 0 { return at }
  max(at, @ended_by(column * @pixel() - if column < @frame { @margin() } else { 0 }))
}

// The columns from `first` up to `stop` are the ones that the span touches.
pub fn Span.first(self) -> Int { @start / @pixel }

pub fn Span.stop(self) -> Int { @end.ceil_div(@pixel) }

// It's the running total that's rounded, so that the weights add up exactly.
pub fn Span.weight(self, column: u16, whole: Whole) -> Int {
  @weight_before(Int(column) + 1, whole) - @weight_before(column, whole)
}

fn Span.weight_before(self, column: Int, whole: Whole) -> Int {
  if @inside == 0 { return 0 }
  covered = (column * @pixel).clamp(@start, @end) - @start
  whole.mul_div(@inside * covered, @footprint * (@end - @start), :floor) else never
}

pub fn Span.taps(self, whole: Whole) -> Taps {
  first = @first()
  weights = List.filled_by(@stop() - first, tap => u64(@weight(u16(first + tap), whole)))
  Taps { first: u16(first), weights }
}
