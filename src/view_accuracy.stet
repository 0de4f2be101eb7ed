// Why each pixel of a view is less than one gray level from its value.

part of matte

import ./axis {
  a_blend_is_nearly_exact, a_product_is_within, a_short_blend_is_nearer, totals_keep_proportion,
}
import ./points { a_remap_is_nearly_exact, gray_of }
import ./view_scales { column_whole, solid_total, total_level }

spec fn cut_of(axis: Axis) -> Cut {
  Cut { start: axis.start, length: axis.end - axis.start, count: axis.size, frame: axis.frame }
}

// Whether a span has the measures that the definition gives.
spec fn is_span_of(span: Span, cut: Cut, at: Int) -> Bool {
  span.pixel == 512 * cut.count
    and span.inside == cut.footprint_in_frame(at).length()
    and span.footprint == cut.footprint(at).length()
    and (span.inside == 0 or cut.box_in_frame(at) == Interval { from: span.start, to: span.end })
}

proof fn a_span_is_as_defined(axis: Axis, at: u16) {
  require at < axis.size

  claim is_span_of(axis.span(at), cut_of(axis), at)
}

proof fn a_total_is_as_defined(span: Span, cut: Cut, at: Int, values: [Int], count: Int) {
  require is_span_of(span, cut, at), span.inside > 0, 0 <= count <= values.size

  claim span.exact_total(values, count)
    == range_list(0, count).sum(k => cut.overlap(at, k) * values[k])

  if count > 0 {
    a_total_is_as_defined(span, cut, at, values, count - 1)
    prove cut.overlap(at, count - 1) == span.covered(count) - span.covered(count - 1)
  }
}

spec fn Matte.exact_sums(self, down: Span) -> [Int] {
  opaque

  claim result.size == @width()
  claim every x in 0..@width() { result[x] == down.exact_total(@column(x), @height()) }

  range_list(0, @width()).map(x => down.exact_total(@column(x), @height()))
}

proof fn the_area_total_is_as_defined(
  matte: Matte,
  across: Span,
  down: Span,
  columns: Cut,
  rows: Cut,
  x: Int,
  y: Int,
) {
  require is_span_of(across, columns, x),
    is_span_of(down, rows, y),
    across.inside > 0,
    down.inside > 0

  claim across.exact_total(matte.exact_sums(down), matte.width())
    == matte.gray_by_area(columns, rows, x, y)

  prove every column in 0..matte.width() {
    matte.exact_sums(down)[column] == matte.column_by_area(column, rows, y)
  } by {
    a_total_is_as_defined(down, rows, y, matte.column(column), matte.height())
  }

  a_total_is_as_defined(across, columns, x, matte.exact_sums(down), matte.width())
}

// How far a sum can be from exact, where a level is `row_whole`.
spec fn row_error(points: Points?) -> Int {
  if points is none { 32_768 * 255 } else { 255 }
}

// The same for a total, where it's `total_level`. Without points it's 255 * 257 / 2^17 of a level,
// which is just under a half. With them it's just under a 255th of that half.
spec fn blend_error(points: Points?) -> Int {
  column_whole * row_error(points) + 32_768 * solid_sum
}

proof fn a_sum_is_nearly_exact(matte: Matte, down: Span, points: Points?, x: Int) {
  require down.inside > 0, down.stop() <= matte.height(), 0 <= x < matte.width()

  spec sum = matte.sums_under(down, precision_for(down, points))[x]
  spec exact = down.inside * matte.exact_sums(down)[x]

  claim 0 <= sum <= solid_sum
  claim (row_whole * exact - down.divisor() * sum).abs() <= row_error(points) * down.divisor()

  if precision_for(down, points) is :fine {
    a_blend_is_within_its_values(down, matte.column(x), matte.height(), fine_whole, 0, 255)
    a_blend_is_nearly_exact(down, matte.column(x), fine_whole, 255)
    fine = down.blended(matte.column(x), matte.height(), fine_whole)

    // A fine sum is off by as many of its own units as a quick one, and coarsening loses under one.
    prove (fine_whole * exact - fine * down.divisor()).abs() <= 32_768 * 255 * down.divisor()
    a_product_is_within(fine - fineness * sum, down.divisor(), fineness, down.divisor())
  } else {
    a_blend_is_within_its_values(down, matte.column(x), matte.height(), row_whole, 0, 255)
    a_blend_is_nearly_exact(down, matte.column(x), row_whole, 255)
    if points is not none {
      a_short_blend_is_nearer(down, matte.column(x), row_whole, 255)
    }
  }
}

proof fn two_errors_add_up(
  points: Points?,
  blend: Int,
  middle: Int,
  total: Int,
  inside_x: Int,
  inside_y: Int,
  length_x: Int,
  divisor_x: Int,
  divisor_y: Int,
) {
  require inside_x > 0, divisor_x > 0, divisor_y > 0, inside_x * length_x <= divisor_x
  require (column_whole * inside_x * middle - blend * divisor_x).abs()
    <= 32_768 * (solid_sum * divisor_x)
  require (row_whole * inside_y * total - divisor_y * middle).abs()
    <= length_x * (row_error(points) * divisor_y)

  claim (total_level * (total * (inside_x * inside_y)) - blend * (divisor_x * divisor_y)).abs()
    <= blend_error(points) * (divisor_x * divisor_y)

  a_product_is_within(
    row_whole * inside_y * total - divisor_y * middle,
    inside_x,
    length_x * (row_error(points) * divisor_y),
    inside_x,
  )
}

spec fn black_of(points: Points?) -> u8 { points?.black else 0 }

spec fn white_of(points: Points?) -> u8 { points?.white else 255 }

// With the points, the blend is still less than half a level from the value, and rounding moves it
// by at most a half.
proof fn a_blend_rounds_near_its_value(
  points: Points?,
  blend: Int,
  numerator: Int,
  denominator: Int,
) {
  require 0 <= blend <= solid_total, denominator > 0
  require (total_level * numerator - blend * denominator).abs() <= blend_error(points) * denominator

  claim is_near_new_value(
    gray_of(blend, points),
    numerator,
    denominator,
    black_of(points),
    white_of(points),
  )

  (shown, half_level) = (gray_of(blend, points), total_level / 2)
  if points is some(given) {
    divisor = (Int(given.white) - given.black) * denominator
    above = min(max(numerator - given.black * denominator, 0), divisor)
    a_remap_is_nearly_exact(given, blend, numerator, denominator, blend_error(points))

    // The points have multiplied the error, and it's still under half a level.
    prove (solid_total * above - given.remapped(blend) * divisor).abs() < half_level * divisor
    a_product_is_within(total_level * shown - given.remapped(blend), divisor, half_level, divisor)
    prove (shown - 1) * divisor < 255 * above < (shown + 1) * divisor
  } else {
    a_product_is_within(total_level * shown - blend, denominator, half_level, denominator)
  }
}

proof fn a_gray_is_near_its_value(
  matte: Matte,
  across: Span,
  down: Span,
  points: Points?,
  columns: Cut,
  rows: Cut,
  x: Int,
  y: Int,
) {
  require is_span_of(across, columns, x), is_span_of(down, rows, y)
  require across.stop() <= matte.width(), down.stop() <= matte.height()

  claim matte.is_near_value(
    gray_under(across, matte.sums_under(down, precision_for(down, points)), points),
    columns,
    rows,
    x,
    y,
    black_of(points),
    white_of(points),
  )

  (sums, exact) = (matte.sums_under(down, precision_for(down, points)), matte.exact_sums(down))
  (width, height) = (matte.width(), matte.height())
  if across.inside == 0 {
    only_taps_count(across, sums, width, column_whole)
  } else if down.inside == 0 {
    prove every k in 0..width { sums[k] == 0 } by {
      only_taps_count(down, matte.column(k), height, row_whole)
      only_taps_count(down, matte.column(k), height, fine_whole)
    }

    a_blend_is_within_its_values(across, sums, width, column_whole, 0, 0)
  } else {
    error = row_error(points) * down.divisor()
    prove every k in 0..width {
      0 <= sums[k] <= solid_sum
        and (row_whole * down.inside * exact[k] - down.divisor() * sums[k]).abs() <= error
    } by {
      a_sum_is_nearly_exact(matte, down, points, k)
    }

    totals_keep_proportion(
      across,
      exact,
      sums,
      width,
      row_whole * down.inside,
      down.divisor(),
      error,
    )
    a_blend_is_within_its_values(across, sums, width, column_whole, 0, solid_sum)
    a_blend_is_nearly_exact(across, sums, column_whole, solid_sum)
    two_errors_add_up(
      points,
      across.blended(sums, width, column_whole),
      across.exact_total(sums, width),
      across.exact_total(exact, width),
      across.inside,
      down.inside,
      across.end - across.start,
      across.divisor(),
      down.divisor(),
    )
    a_blend_rounds_near_its_value(
      points,
      across.blended(sums, width, column_whole),
      across.exact_total(exact, width) * (across.inside * down.inside),
      across.divisor() * down.divisor(),
    )
    the_area_total_is_as_defined(matte, across, down, columns, rows, x, y)
    prove columns.box_in_frame(x).length() == across.end - across.start
    prove rows.box_in_frame(y).length() == down.end - down.start
    prove across.divisor() * down.divisor()
      == (columns.box_in_frame(x).length() * rows.box_in_frame(y).length())
        * (columns.footprint(x).length() * rows.footprint(y).length())
  }
}

proof fn a_row_is_near_its_values(
  matte: Matte,
  columns: Axis,
  rows: Axis,
  points: Points?,
  y: u16,
) {
  require columns.frame == matte.width(), rows.frame == matte.height(), y < rows.size

  claim every x in 0..Int(columns.size) {
    matte.is_near_value(
      gray_under(
        columns.span(u16(x)),
        matte.sums_under(rows.span(y), precision_for(rows.span(y), points)),
        points,
      ),
      cut_of(columns),
      cut_of(rows),
      x,
      y,
      black_of(points),
      white_of(points),
    )
  } by {
    a_span_is_as_defined(columns, u16(x))
    a_gray_is_near_its_value(
      matte,
      columns.span(u16(x)),
      rows.span(y),
      points,
      cut_of(columns),
      cut_of(rows),
      x,
      y,
    )
  }
}

proof fn overlaps_fill_the_box(cut: Cut, at: Int, values: [Int], count: Int, value: Int) {
  require cut.count > 0, 0 <= count <= values.size
  require every k in 0..values.size { cut.overlap(at, k) == 0 or values[k] == value }

  claim range_list(0, count).sum(k => cut.overlap(at, k) * values[k])
    == cut.box_in_frame(at).within(cut.pixels(0, count)).length() * value

  if count > 0 {
    overlaps_fill_the_box(cut, at, values, count - 1, value)
    prove cut.box_in_frame(at).within(cut.pixels(0, count)).length()
      == cut.box_in_frame(at).within(cut.pixels(0, count - 1)).length() + cut.overlap(at, count - 1)
  }
}

proof fn a_flat_box_has_its_gray(
  shown: Int,
  matte: Matte,
  mask: Mask,
  gray: u8,
  across: Cut,
  down: Cut,
  x: Int,
  y: Int,
  black: u8,
  white: u8,
) {
  require matte.stands_for(mask, matte.tolerance), gray is 0 | 255, black < white
  require across.frame == matte.width(), across.count > 0, across.length > 0
  require down.frame == matte.height(), down.count > 0, down.length > 0
  require is_flat_under(mask, gray, across, down, x, y)
  require matte.is_near_value(shown, across, down, x, y, black, white)

  claim shown == gray

  (box_width, box_height) = (across.box_in_frame(x).length(), down.box_in_frame(y).length())
  columns = range_list(0, matte.width()).map(column => matte.column_by_area(column, down, y))
  prove every column in 0..matte.width() {
    across.overlap(x, column) == 0 or columns[column] == box_height * gray
  } by {
    if across.overlap(x, column) != 0 {
      prove every row in 0..matte.height() {
        down.overlap(y, row) == 0 or matte.column(column)[row] == gray
      } by {
        prove matte.row_stands_for(mask, row)
      }

      overlaps_fill_the_box(down, y, matte.column(column), matte.height(), gray)
    }
  }

  overlaps_fill_the_box(across, x, columns, matte.width(), box_height * gray)
  prove matte.gray_by_area(across, down, x, y) == box_width * (box_height * gray)
  inside = across.footprint(x).length() * down.footprint(y).length()
  prove box_width > 0 and box_height > 0 and inside > 0
}
