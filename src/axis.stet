// How much each column of a matte counts toward each column of a view. Rows work the same way.
//
// Positions are exact. They're in *units*, of which a matte pixel has 512 for each of the view's
// columns, so that every footprint's edges and center are whole numbers.

part weight_facts

// A window is given in 256ths of a matte pixel.
pub const subpixels = 256

// No edge of a window is further from 0 than this.
const farthest_edge = 1_000_000 * subpixels

pub type WindowEdge = Int where -farthest_edge <= it <= farthest_edge

// A window from `start` to `end`, on a matte of `frame` columns, that's cut into `size` footprints.
pub data Axis { start: WindowEdge, end: WindowEdge, frame: u16, size: u16 } where start < end

// What the weights of a footprint that's within the frame add up to.
pub type Whole = Int where 1 <= it <= 1 << 48

// The part of a box that's within the frame, and how much of its footprint is.
pub data Span { start: Int, end: Int, inside: Int, footprint: Int, pixel: Int }
  where 1 <= pixel <= 1 << 25
    and 0 <= start <= end <= 65_535 * pixel
    and 0 <= inside <= end - start <= 1 << 30
    and max(inside, 1) <= footprint <= 1 << 30

// The weights of the columns from `first` on. Every other column's is 0.
pub data Taps { first: u16, weights: List<u64> }

fn Axis.pixel(self) -> Int { 2 * subpixels * Int(@size) }

fn Axis.footprint(self) -> Int { 2 * (@end - @start) }

// How far a box reaches beyond each end of its footprint.
fn Axis.margin(self) -> Int { max(@pixel() - @footprint(), 0) / 2 }

fn Axis.footprint_start(self, at: u16) -> Int { 2 * @start * @size + at * @footprint() }

pub fn Axis.span(self, at: u16) -> Span {
  require at < @size

  claim never panics
  claim result.stop() <= @frame

  frame_end = @frame * @pixel()
  start = @footprint_start(at)
  end = start + @footprint()
  Span {
    start: (start - @margin()).clamp(0, frame_end),
    end: (end + @margin()).clamp(0, frame_end),
    inside: end.clamp(0, frame_end) - start.clamp(0, frame_end),
    footprint: @footprint(),
    pixel: @pixel(),
  }
}

// How many footprints end at or before a position.
fn Axis.ended_by(self, position: Int) -> Size {
  require -(1 << 42) <= position <= 1 << 42

  claim never panics
  claim result <= @size
  claim every at in 0..Int(@size) {
    (at < result) == (@footprint_start(u16(at)) + @footprint() <= position)
  }

  (position - @footprint_start(0)).floor_div(@footprint()).clamp(0, @size)
}

// The first footprint that has some share within the frame, and the one after the last.
pub fn Axis.visible(self) -> (Size, Size) {
  claim never panics
  claim result.0 <= result.1 <= @size
  claim every at in 0..Int(@size) { (result.0 <= at < result.1) == (@span(u16(at)).inside > 0) }

  if @frame == 0 { return (0, 0) }
  (@ended_by(0), @ended_by(@frame * @pixel() + @footprint() - 1))
}

// From `at` up to the result, each footprint is within the frame, and its span ends by `column`.
pub fn Axis.whole_until(self, at: u16, column: u16) -> Size {
  require at < @size, column <= @frame

  claim never panics
  claim at <= result <= @size
  claim every later in Int(at)..result {
    @span(u16(later)).is_whole_within(@span(at).first(), column)
  }

  prove every later in Int(at)..Int(@size) {
    @footprint_start(at) <= @footprint_start(u16(later))
      and @span(at).first() <= @span(u16(later)).first()
  } by {
    scaling_keeps_order(@span(at).first(), @span(u16(later)).first() + 1, @pixel())
  }

  if @footprint_start(at) < 0 { return at }
  max(at, @ended_by(column * @pixel() - if column < @frame { @margin() } else { 0 }))
}

pub spec fn Span.is_whole_within(self, first: Int, stop: Int) -> Bool {
  @inside == @footprint and first <= @first() and @stop() <= stop
}

// The columns from `first` up to `stop` are the ones that the span touches.
pub fn Span.first(self) -> u16 {
  claim never panics
  claim result * @pixel <= @start < (result + 1) * @pixel

  u16(@start / @pixel)
}

pub fn Span.stop(self) -> u16 {
  claim never panics
  claim (result - 1) * @pixel < @end <= result * @pixel
  claim @first() <= result and (@inside == 0 or @first() < result)

  u16(@end.ceil_div(@pixel))
}

// It's the running total that's rounded, so that the weights add up exactly.
pub fn Span.weight(self, column: u16, whole: Whole) -> Int {
  claim never panics
  claim result == @rounded_weight(column, whole) and 0 <= result <= whole

  @weight_before(Int(column) + 1, whole) - @weight_before(column, whole)
}

fn Span.weight_before(self, column: Int, whole: Whole) -> Int {
  require 0 <= column <= 65_536

  claim never panics
  claim result == @total_before(column, whole)

  if @inside == 0 { return 0 }
  covered = (column * @pixel).clamp(@start, @end) - @start
  whole.mul_div(@inside * covered, @footprint * (@end - @start), :floor) else never
}

pub fn Span.taps(self, whole: Whole) -> Taps {
  claim never panics
  claim @has_taps(result, whole)

  first = @first()
  weights = List.filled_by(@stop() - first, tap => u64(@weight(u16(first + tap), whole)))
  Taps { first, weights }
}

pub spec fn Span.has_taps(self, taps: Taps, whole: Whole) -> Bool {
  taps.first == @first()
    and taps.first + taps.weights.size == @stop()
    and every tap, weight in taps.weights { weight == @rounded_weight(taps.first + tap, whole) }
}

// How much of the span is before a column.
pub spec fn Span.covered(self, column: Int) -> Int {
  min(max(column * @pixel, @start), @end) - @start
}

// A column's exact weight is `inside` times how much of the span it covers, over this.
pub spec fn Span.divisor(self) -> Int { @footprint * (@end - @start) }

pub spec fn Span.total_before(self, column: Int, whole: Whole) -> Int {
  opaque

  claim 0 <= result <= whole

  if @inside == 0 { 0 } else { whole * (@inside * @covered(column)) / @divisor() }
}

pub spec fn Span.rounded_weight(self, column: Int, whole: Whole) -> Int {
  @total_before(column + 1, whole) - @total_before(column, whole)
}

// The first `count` values, added up by their rounded weights.
pub spec fn Span.blended(self, values: [Int], count: Int, whole: Whole) -> Int {
  require count <= values.size

  if count <= 0 { return 0 }
  @blended(values, count - 1, whole) + @rounded_weight(count - 1, whole) * values[count - 1]
}
