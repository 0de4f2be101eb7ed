// Works out a view's scanline. The matte's rows are first added up into one row of sums, and each
// of the view's pixels then adds up some of those.

import masks { bitmask_x64 }
import cpu/simd512
import ./axis { Axis, Taps }
import ./blocks { load }
import ./mask { clear }

// What the weights add up to, down and across. A sum just fits in a u32, and a total in a u64.
// Neither can be smaller: under a box of 65,535 by 65,535, the weights' rounding can add up to very
// nearly half a gray level.
pub const row_whole = 1 << 24
const column_whole = 1 << 32

const block_size = 64

// After a run, this many pixels are blended before looking for another.
const blended_at_once = 8

// The taps of each of a view's columns.
pub type Columns { pub readonly axis: Axis, taps: List<Taps> }

pub fn Columns.new(axis: Axis) -> Columns {
  Columns { axis, taps: List.filled_by(axis.size, x => axis.span(u16(x)).taps(column_whole)) }
}

// Adds a row of the matte to the sums, passing over its clear blocks.
pub simd fn add_row(edit sums: [u32], pixels: [u8], weight: u32) {
  require sums.size == pixels.size, weight <= row_whole

  blocks_end = sums.size.round_down(block_size)
  for start in 0..blocks_end by block_size {
    block = load<block_size>(pixels, start)
    if bitmask_x64(k => block[k] != clear) == 0 { continue }
    add_pixels(edit sums[start..start + block_size], block, weight)
  }

  add_pixels(edit sums[blocks_end..], pixels[blocks_end..], weight)
}

inline fn add_pixels(edit sums: [u32], pixels: [u8], weight: u32) {
  for x in 0..sums.size { sums[x] += pixels[x] * weight }
}

// Most of a matte is flat, and a run of equal sums gives equal pixels with no need to blend them.
pub simd fn Columns.draw_row(self, sums: [u32], edit row: [u8]) {
  require sums.size == @axis.frame, row.size == @axis.size

  simd512.enable()
  (start, end) = @axis.visible()
  row[..start].fill(clear)
  row[end..].fill(clear)
  var x = start
  while x < end {
    first = @taps[x].first
    sum = sums[first]
    run = sums[first..].find_where(other => other != sum) else (sums.size - first)
    flat_end = @axis.whole_until(u16(x), u16(first + run))
    row[x..flat_end].fill(nearest_gray(u64(sum) * column_whole))
    x = min(flat_end + blended_at_once, end)
    for at in flat_end..x { row[at] = blend(@taps[at], sums) }
  }
}

inline fn blend(taps: Taps, sums: [u32]) -> u8 {
  // When enlarging, nearly every pixel has two taps.
  if taps.weights is [left, right] {
    return nearest_gray(left * sums[taps.first] + right * sums[Int(taps.first) + 1])
  }

  var total: u64 = 0
  for tap, weight in taps.weights { total += weight * sums[taps.first + tap] }
  nearest_gray(total)
}

inline fn nearest_gray(total: u64) -> u8 { u8((total + (1 << 55)) >> 56) }
