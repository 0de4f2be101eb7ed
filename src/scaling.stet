// Works out a view's scanline. The matte's rows are first added up into one row of sums, and each
// of the view's pixels then adds up some of those.

import ./axis { Axis, Taps }

// What the weights add up to, down and across. A sum just fits in a u32, and a total in a u64.
// Neither can be smaller: under a box of 65,535 by 65,535, the weights' rounding can add up to very
// nearly half a gray level.
pub const row_whole = 1 << 24
const column_whole = 1 << 32

// The taps of each of a view's columns.
pub type Columns { pub readonly axis: Axis, taps: List<Taps> }

pub fn Columns.new(axis: Axis) -> Columns {
  Columns { axis, taps: List.filled_by(axis.size, x => axis.span(u16(x)).taps(column_whole)) }
}

pub simd fn add_row(edit sums: [u32], pixels: [u8], weight: u32) {
  require sums.size == pixels.size

  for x in 0..sums.size { sums[x] += pixels[x] * weight }
}

pub fn Columns.draw_row(self, sums: [u32], edit row: [u8]) {
  require sums.size == @axis.frame, row.size == @axis.size

  for x in 0..row.size { row[x] = blend(@taps[x], sums) }
}

inline fn blend(taps: Taps, sums: [u32]) -> u8 {
  var total: u64 = 0
  for tap, weight in taps.weights { total += weight * sums[taps.first + tap] }
  nearest_gray(total)
}

inline fn nearest_gray(total: u64) -> u8 { u8((total + (1 << 55)) >> 56) }
