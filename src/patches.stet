// Blocks of pixels that have patches, which are laid over what the outlines draw.

import ./blocks { store }

pub const block_size = 32

// A block as it's shown, so its pixels that aren't patched are as the outlines draw them.
data Block { x: u16, pixels: [u8; block_size] }

// It's built a row at a time, from the top. `row_starts` says where each row's blocks begin.
pub type Patches { blocks: List<Block>, row_starts: List<u32>, pixel_count: Size }

pub fn Patches.new(height: u16) -> Patches {
  var row_starts: List<u32> = [0]
  row_starts.reserve_exact(height)
  Patches { blocks: [], row_starts, pixel_count: 0 }
}

// Adds a block to the row that's being built. `patched` is how many of its pixels are patched.
pub inline fn Patches.add_block(edit self, x: u16, pixels: [u8; block_size], patched: Size) {
  @blocks.push(Block { x, pixels })
  @pixel_count += patched
}

pub inline fn Patches.end_row(edit self) { @row_starts.push(u32(@blocks.size)) }

// Gives back the room that was kept for more blocks.
pub fn Patches.finish(edit self) { @blocks.shrink_to_fit() }

pub fn Patches.pixel_count(self) -> Size { @pixel_count }

pub inline fn Patches.draw_row(self, y: Int, edit row: [u8]) {
  require 0 <= y <= 65_535

  (end, start) = (@row_starts[y + 1], @row_starts[y])
  if start == end { return }
  for Block { x, pixels } in @blocks[start..end] {
    if Int(x) + block_size <= row.size {
      store(edit row, x, pixels)
    } else {
      row[x..].copy_from(pixels[..row.size - x])
    }
  }
}
