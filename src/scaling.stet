// Works out a view's scanline. The matte's rows are first added up into one row of sums, and each
// of the view's pixels then adds up some of those.

import masks { bitmask_x64 }
import cpu/simd512
import ./axis {
  Axis, Span, Taps, a_blend_is_within_its_values, only_taps_count, totals_are_level_outside,
}
import ./blocks { load }
import ./mask { clear }
import ./points { Points, gray_of, nearest_gray }
import ./view_scales { column_whole, fine_whole, fineness, row_whole, solid_sum }

// This many clear pixels in a row are passed over together.
const skipped_at_once = 64

// After a run, this many pixels are blended before looking for another.
const blended_at_once = 8

// The taps of each of a view's columns.
pub type Columns { pub readonly axis: Axis, taps: List<Taps> }
  claim @taps.size == @axis.size
  claim every x, taps in @taps { @axis.span(u16(x)).has_taps(taps, column_whole) }

pub fn Columns.new(axis: Axis) -> Columns {
  claim never panics
  claim result.axis == axis

  Columns { axis, taps: List.filled_by(axis.size, x => axis.span(u16(x)).taps(column_whole)) }
}

// The gray that some sums come to under a span.
pub spec fn gray_under(span: Span, sums: [Int], points: Points?) -> Int {
  opaque

  gray_of(span.blended(sums, sums.size, column_whole), points)
}

pub spec fn as_numbers(sums: [u32]) -> [Int] { sums.map(sum => Int(sum)) }

// Adds a row of the matte to the sums, passing over its clear blocks.
pub simd fn add_row(edit sums: [u32], pixels: [u8], weight: u32) {
  require sums.size == pixels.size, weight <= row_whole
  proved require every x in 0..sums.size { sums[x] + pixels[x] * weight <= solid_sum }

  claim never panics
  claim every x in 0..sums.size { sums[x] == (old sums)[x] + pixels[x] * weight }

  blocks_end = sums.size.round_down(skipped_at_once)
  for start in 0..blocks_end by skipped_at_once {
    invariant every x in 0..sums.size {
      sums[x] == (old sums)[x] + if x < start { pixels[x] * weight } else { 0 }
    }

    block = load<skipped_at_once>(pixels, start)
    if bitmask_x64(k => block[k] != clear) == 0 { continue }
    add_pixels(edit sums[start..start + skipped_at_once], block, weight)
  }

  add_pixels(edit sums[blocks_end..], pixels[blocks_end..], weight)
}

inline fn add_pixels(edit sums: [u32], pixels: [u8], weight: u32) {
  proved require sums.size == pixels.size
  proved require every x in 0..sums.size { sums[x] + pixels[x] * weight <= solid_sum }

  claim never panics
  claim every x in 0..sums.size { sums[x] == (old sums)[x] + pixels[x] * weight }

  for x in 0..sums.size { sums[x] += pixels[x] * weight }
}

// This is `add_pixels` for fine sums. It has to be a copy, since generic code can't multiply, and
// holding every sum in a u64 would halve how many fit in a vector.
pub simd fn add_fine_row(edit sums: [u64], pixels: [u8], weight: u64) {
  require sums.size == pixels.size, weight <= fine_whole
  proved require every x in 0..sums.size { sums[x] + pixels[x] * weight <= 255 * fine_whole }

  claim never panics
  claim every x in 0..sums.size { sums[x] == (old sums)[x] + pixels[x] * weight }

  for x in 0..sums.size { sums[x] += pixels[x] * weight }
}

// Drops the extra bits of fine sums, once they're complete.
pub simd fn coarsen(edit sums: [u32], fine_sums: [u64]) {
  require sums.size == fine_sums.size
  proved require every sum in fine_sums { sum <= 255 * fine_whole }

  claim never panics
  claim every x in 0..sums.size { sums[x] == fine_sums[x] / fineness }

  for x in 0..sums.size { sums[x] = u32(fine_sums[x] / fineness) }
}

pub fn Columns.draw_row(self, sums: [u32], points: Points?, edit row: [u8]) {
  require sums.size == @axis.frame, row.size == @axis.size
  proved require every sum in sums { sum <= solid_sum }

  claim never panics
  claim terminates
  claim every x in 0..row.size {
    row[x] == gray_under(@axis.span(u16(x)), as_numbers(sums), points)
  }

  match points {
    some(given) => @draw_with_points(sums, given, edit row)
    none => @draw_without_points(sums, edit row)
  }
}

// These two each get their own copy of the loops, so a view without points doesn't pay for them.
simd fn Columns.draw_with_points(self, sums: [u32], points: Points, edit row: [u8]) {
  require sums.size == @axis.frame, row.size == @axis.size
  proved require every sum in sums { sum <= solid_sum }

  simd512.enable()
  @draw_pixels(sums, points, edit row)
}

simd fn Columns.draw_without_points(self, sums: [u32], edit row: [u8]) {
  require sums.size == @axis.frame, row.size == @axis.size
  proved require every sum in sums { sum <= solid_sum }

  simd512.enable()
  @draw_pixels(sums, none, edit row)
}

// Most of a matte is flat, and a run of equal sums gives equal pixels with no need to blend them.
inline fn Columns.draw_pixels(self, sums: [u32], points: Points?, edit row: [u8]) {
  proved require sums.size == @axis.frame and row.size == @axis.size
  proved require every sum in sums { sum <= solid_sum }

  claim never panics
  claim terminates
  claim every x in 0..row.size {
    row[x] == gray_under(@axis.span(u16(x)), as_numbers(sums), points)
  }

  (start, end) = @axis.visible()
  row[..start].fill(clear)
  row[end..].fill(clear)
  prove every x in 0..row.size {
    start <= x < end or gray_under(@axis.span(u16(x)), as_numbers(sums), points) == 0
  } by {
    only_taps_count(@axis.span(u16(x)), as_numbers(sums), sums.size, column_whole)
  }

  var x = start
  while x < end {
    invariant start <= x <= end
    invariant every k in 0..row.size {
      x <= k < end or row[k] == gray_under(@axis.span(u16(k)), as_numbers(sums), points)
    }

    decreases end - x

    flat_end = @draw_run(sums, points, u16(x), edit row)
    x = min(flat_end + blended_at_once, end)
    for at in flat_end..x { row[at] = @blend(sums, points, u16(at)) }
  }
}

// Fills in the pixels from x on that have only one sum under them, and returns where they end.
inline fn Columns.draw_run(self, sums: [u32], points: Points?, x: u16, edit row: [u8]) -> Size {
  proved require sums.size == @axis.frame and x < row.size == @axis.size
  proved require @axis.span(x).inside > 0 and every sum in sums { sum <= solid_sum }

  claim never panics
  claim x <= result <= row.size
  claim every k in 0..row.size {
    row[k]
      == if x <= k < result {
        gray_under(@axis.span(u16(k)), as_numbers(sums), points)
      } else {
        (old row)[k]
      }
  }

  first = @taps[x].first
  sum = sums[first]
  run = sums[first..].find_where(other => other != sum) else (sums.size - first)
  end = @axis.whole_until(x, u16(first + run))
  gray = nearest_gray(u64(sum) * column_whole, points)
  prove every k in Int(x)..end {
    gray_under(@axis.span(u16(k)), as_numbers(sums), points) == gray
  } by {
    a_blend_is_within_its_values(
      @axis.span(u16(k)),
      as_numbers(sums),
      sums.size,
      column_whole,
      sum,
      sum,
    )
    totals_are_level_outside(@axis.span(u16(k)), sums.size, column_whole)
  }

  row[x..end].fill(gray)
  end
}

inline fn Columns.blend(self, sums: [u32], points: Points?, x: u16) -> u8 {
  proved require sums.size == @axis.frame and x < @axis.size
  proved require every sum in sums { sum <= solid_sum }

  claim never panics
  claim result == gray_under(@axis.span(x), as_numbers(sums), points)

  Taps { first, weights } = @taps[x]
  spec span = @axis.span(x)
  spec values = as_numbers(sums)
  proof only_taps_count(span, values, first, column_whole)
  proof only_taps_count(span, values, sums.size, column_whole)
  prove every count in 0..=sums.size {
    span.blended(values, count, column_whole) <= solid_sum * column_whole
  } by {
    a_blend_is_within_its_values(span, values, count, column_whole, 0, solid_sum)
  }

  // When enlarging, nearly every pixel has two taps.
  if weights is [left, right] {
    return nearest_gray(left * sums[first] + right * sums[Int(first) + 1], points)
  }

  var total: u64 = 0
  for tap, weight in weights {
    invariant total == span.blended(values, first + tap, column_whole)

    prove span.blended(values, first + tap + 1, column_whole) == total + weight * sums[first + tap]
    total += weight * sums[first + tap]
  }

  nearest_gray(total, points)
}
