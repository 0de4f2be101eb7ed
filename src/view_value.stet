// What a view's pixel should be, in the steps that README.md gives. It's only for claims, and
// shares no arithmetic with the code.

part of matte

// One direction of a window, in 256ths of a pixel, that's cut into `count` equal parts. `frame` is
// the matte's side. Its methods measure in units of which a matte pixel has 512 times `count`.
pub spec data Cut { start: Int, length: Int, count: Int, frame: Int }

spec data Interval { from: Int, to: Int }

spec fn Interval.length(self) -> Int { max(@to - @from, 0) }

spec fn Interval.within(self, other: Interval) -> Interval {
  Interval { from: max(@from, other.from), to: min(@to, other.to) }
}

// The matte's pixels from `first` up to `stop`.
spec fn Cut.pixels(self, first: Int, stop: Int) -> Interval {
  Interval { from: first * 512 * @count, to: stop * 512 * @count }
}

spec fn Cut.footprint(self, at: Int) -> Interval {
  from = 2 * (@start * @count + at * @length)
  Interval { from, to: from + 2 * @length }
}

spec fn Cut.footprint_in_frame(self, at: Int) -> Interval {
  @footprint(at).within(@pixels(0, @frame))
}

spec fn Cut.box_in_frame(self, at: Int) -> Interval {
  center = @footprint(at).from + @length
  reach = max(@length, 256 * @count)
  Interval { from: center - reach, to: center + reach }.within(@pixels(0, @frame))
}

// How much of a matte pixel is under a box.
spec fn Cut.overlap(self, at: Int, pixel: Int) -> Int {
  @box_in_frame(at).within(@pixels(pixel, pixel + 1)).length()
}

pub spec fn Matte.cut_across(self, window: Window, width: Int) -> Cut {
  Cut { start: window.left, length: window.width, count: width, frame: @width() }
}

pub spec fn Matte.cut_down(self, window: Window, height: Int) -> Cut {
  Cut { start: window.top, length: window.height, count: height, frame: @height() }
}

// Whether `shown` is less than one level from the value of pixel (x, y), with a black and a white
// point. So it's the value rounded up or down, and a whole value is exact.
pub spec fn Matte.is_near_value(
  self,
  shown: Int,
  across: Cut,
  down: Cut,
  x: Int,
  y: Int,
  black: u8,
  white: u8,
) -> Bool {
  opaque

  inside = across.footprint_in_frame(x).length() * down.footprint_in_frame(y).length()
  if inside == 0 { return shown == 0 }

  // Before the points, the value is total / box * inside / footprint.
  total = @gray_by_area(across, down, x, y)
  box = across.box_in_frame(x).length() * down.box_in_frame(y).length()
  footprint = across.footprint(x).length() * down.footprint(y).length()
  is_near_new_value(shown, total * inside, box * footprint, black, white)
}

// The same for what the points make of the value `numerator` / `denominator`.
spec fn is_near_new_value(
  shown: Int,
  numerator: Int,
  denominator: Int,
  black: Int,
  white: Int,
) -> Bool {
  if numerator <= black * denominator { return shown == 0 }
  if numerator >= white * denominator { return shown == 255 }
  divisor = (white - black) * denominator
  (shown - 1) * divisor < (numerator - black * denominator) * 255 < (shown + 1) * divisor
}

// Each pixel's gray, times its area under the box.
spec fn Matte.gray_by_area(self, across: Cut, down: Cut, x: Int, y: Int) -> Int {
  opaque

  range_list(0, @width())
    .sum(column => across.overlap(x, column) * @column_by_area(column, down, y))
}

spec fn Matte.column_by_area(self, column: Int, down: Cut, y: Int) -> Int {
  opaque

  if column < 0 or column >= @width() { return 0 }
  range_list(0, @height()).sum(row => down.overlap(y, row) * @pixel(column, row))
}

// Whether a footprint is within the frame, and a mask is one gray throughout the frame's part of
// its box.
pub spec fn is_flat_under(mask: Mask, gray: u8, across: Cut, down: Cut, x: Int, y: Int) -> Bool {
  across.footprint_in_frame(x) == across.footprint(x)
    and down.footprint_in_frame(y) == down.footprint(y)
    and every row in 0..Int(mask.height) {
      every column in 0..Int(mask.width) {
        across.overlap(x, column) == 0 or down.overlap(y, row) == 0 or mask.at(column, row) == gray
      }
    }
}
