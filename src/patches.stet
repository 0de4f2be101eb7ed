// Blocks of pixels that have patches, which are laid over what the outlines draw.

import ./blocks { store }

// How many pixels a block has.
pub const patch_width = 32

// No row has more blocks than this.
pub const most_blocks = 65_536 / patch_width

pub type Pixels = [u8; patch_width]

// A block as it's shown, so its pixels that aren't patched are as the outlines draw them.
pub data Patch { x: u16, pixels: Pixels }

// It's built a row at a time, from the top. `row_starts` says where each row's blocks begin.
pub type Patches {
  pub readonly width: u16,
  blocks: List<Patch>,
  row_starts: List<u32>,
  pub readonly pixel_count: Size,
}
  claim @row_starts.size > 0 and every y, start in @row_starts {
    start <= min(@blocks.size, y * most_blocks) and (y == 0 or @row_starts[y - 1] <= start)
  }
  claim every block in @blocks { block.x < @width }
  claim @pixel_count <= patch_width * @blocks.size

// The blocks of each row that has been ended.
pub spec fn Patches.rows(self) -> [[Patch]] {
  range_list(0, @row_starts.size - 1).map(y => @blocks[@row_starts[y]..@row_starts[y + 1]])
}

// Those of the row that's being built.
pub spec fn Patches.open_row(self) -> [Patch] { @blocks[@row_starts[@row_starts.size - 1]..] }

// What column x has once a row's blocks are laid over it, in order.
pub spec fn covered(under: u8, x: Int, blocks: [Patch]) -> u8 {
  last = blocks.last() else return under
  if last.x <= x < last.x + patch_width { return last.pixels[x - last.x] }
  covered(under, x, blocks[..blocks.size - 1])
}

pub fn Patches.new(width: u16, height: u16) -> Patches {
  claim result.width == width and result.pixel_count == 0
  claim result.rows() == [] and result.open_row() == []

  var row_starts: List<u32> = [0]
  row_starts.reserve_exact(height)
  Patches { width, blocks: [], row_starts, pixel_count: 0 }
}

// Adds a block to the row that's being built. `patched` is how many of its pixels are patched.
pub inline fn Patches.add_block(edit self, x: u16, pixels: Pixels, patched: Size) {
  proved require x < @width and patched <= patch_width

  claim never panics
  claim @rows() == (old self).rows()
    and @open_row() == (old self).open_row() + [Patch { x, pixels }]
  claim @pixel_count == old @pixel_count + patched

  @blocks.push(Patch { x, pixels })
  @pixel_count += patched
}

pub inline fn Patches.end_row(edit self) {
  proved require @rows().size < 65_535 and @open_row().size <= most_blocks

  claim never panics
  claim @rows() == (old self).rows() + [(old self).open_row()] and @open_row() == []

  @row_starts.push(u32(@blocks.size))
}

// Gives back the room that was kept for more blocks.
pub fn Patches.finish(edit self) {
  claim self == old self

  @blocks.shrink_to_fit()
}

pub inline fn Patches.draw_row(self, y: Int, edit row: [u8]) {
  require 0 <= y <= 65_535
  proved require y < @rows().size and row.size == @width

  claim never panics
  claim every x in 0..row.size { row[x] == covered((old row)[x], x, @rows()[y]) }

  (end, start) = (@row_starts[y + 1], @row_starts[y])
  if start == end { return }
  blocks = @blocks[start..end]
  for done, Patch { x, pixels } in blocks {
    invariant every k in 0..row.size { row[k] == covered((old row)[k], k, blocks[..done]) }

    if Int(x) + patch_width <= row.size {
      store(edit row, x, pixels)
    } else {
      row[x..].copy_from(pixels[..row.size - x])
    }
  }
}
