// Which patches a mask needs, for proofs. The writer is proved to store just these.

part of patch_coding

// A row of a mask, and what the outlines draw for it.
pub spec data Need { original: [u8], drawn: [u8], rounding: Rounding }

pub spec fn need_of(mask: Mask, raster: Raster, y: Int, rounding: Rounding) -> Need {
  opaque

  if not (0 <= y < min(mask.height, raster.drawn_height())) {
    return Need { original: [], drawn: [], rounding }
  }

  Need { original: mask.row(y), drawn: raster.row(y), rounding }
}

pub spec fn Need.is_miss(self, x: Int) -> Bool {
  0 <= x < min(@original.size, @drawn.size)
    and not is_faithful(@original[x], @drawn[x], @rounding.tolerance)
}

pub spec fn Need.misses(self, start: Int, end: Int) -> Int {
  range_list(start, end).count(x => @is_miss(x))
}

spec fn Need.has_miss(self, start: Int, end: Int) -> Bool {
  any x in start..end { @is_miss(x) }
}

// A miss is shown rounded, and any other pixel as it's drawn.
pub spec fn Need.shown(self, x: Int) -> u8 {
  if not @is_miss(x) { return @drawn.get(x) else clear }
  from_level(to_level(@original[x], @rounding), @rounding)
}

spec fn Need.block(self, x: Int) -> [u8; patch_width] {
  opaque

  claim every k in 0..patch_width { result[k] == @shown(x + k) }

  var pixels = [clear; patch_width]
  for k in 0..patch_width { pixels[k] = @shown(x + k) }
  pixels
}

// Those of the first `count` blocks that have a miss.
spec fn Need.blocks(self, count: Int) -> [Patch] {
  if not (0 < count <= most_blocks) { return [] }
  x = (count - 1) * patch_width
  if not @has_miss(x, x + patch_width) { return @blocks(count - 1) }
  @blocks(count - 1) + [Patch { x: u16(x), pixels: @block(x) }]
}

pub spec fn Need.patches(self) -> [Patch] { @blocks(@original.size.ceil_div(patch_width)) }

// The blocks that each of a mask's first rows needs.
pub spec fn needed_rows(mask: Mask, raster: Raster, rounding: Rounding, height: Int) -> [[Patch]] {
  range_list(0, height).map(y => need_of(mask, raster, y, rounding).patches())
}

// How many misses those rows have.
pub spec fn miss_count(mask: Mask, raster: Raster, rounding: Rounding, height: Int) -> Int {
  range_list(0, height).sum(y => need_of(mask, raster, y, rounding).misses(0, mask.width))
}

proof fn a_sound_row_needs_nothing(need: Need, count: Int) {
  require not need.has_miss(0, need.original.size)

  claim need.blocks(count) == []
}

proof fn a_miss_is_counted(need: Need, start: Int, end: Int) {
  decreases end - start

  claim need.has_miss(start, end) == (need.misses(start, end) > 0)

  if start < end { a_miss_is_counted(need, start, end - 1) }
}

pub proof fn blocks_mend_their_row(need: Need, x: Int, count: Int) {
  require 0 <= x < need.drawn.size, 0 <= count <= most_blocks
  decreases count

  claim covered(need.drawn[x], x, need.blocks(count))
    == if x < count * patch_width { need.shown(x) } else { need.drawn[x] }

  if count > 0 { blocks_mend_their_row(need, x, count - 1) }
}
