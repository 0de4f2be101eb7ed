// Rows of pixels that are mostly solid or clear, in a form that's small and quick to unpack.
//
// A row is cut into blocks of 64 pixels. Each has a *side*, which is solid or clear, and a block
// that isn't all on its side has a piece with the pixels that differ.

import masks { bitmask_x64 }
import ./blocks { load, store }
import ./mask { clear, solid }

pub const block_size = 64

pub type PackedRows {
  width: u16,
  // A row whose blocks have the same sides as the last row's shares them.
  sides: List<u8> = [],
  // Once rows are stacked, there's one more of these. The largest frame has under 2^32 pixels.
  starts: List<RowStart> = [],
  pieces: List<Piece> = [],
  pixels: List<u8> = [],
}

data RowStart { side: u32, piece: u32, pixel: u32 }

// `size` pixels from column x. The rest of their block is `after`, as the next block starts out.
data Piece { x: u16, size: u8, after: u8 }

// Packs `height` rows that are clear apart from the columns in left..right. `canvas` has those
// columns of each row, and then a spare block.
pub simd fn PackedRows.new(
  width: u16,
  height: Size,
  left: u16,
  right: u16,
  canvas: [u8],
) -> PackedRows {
  require left % block_size == 0, left <= right <= width

  stride = canvas_stride(left, right)
  var rows = PackedRows { width, sides: List.filled(Int(width).ceil_div(block_size), clear) }
  var sides = copy rows.sides
  rows.starts.reserve(height)
  rows.pieces.reserve(8 * height)
  rows.pixels.reserve(canvas.size / 4)
  for y in 0..height {
    row = canvas.chunk(y, stride)
    (piece, pixel) = (u32(rows.pieces.size), u32(rows.pixels.size))
    var changed: u8 = 0
    for x in Int(left)..right by block_size {
      block = load<block_size>(row, x - left)
      side = side_of(block[0])
      changed |= replace(edit sides[x / block_size], side) ^ side
      differs = bitmask_x64(k => block[k] != side)
      if differs == 0 { continue }

      after = side_of(row[x - left + block_size])
      start = differs.trailing_zeros()
      end = min(bitmask_x64(k => block[k] != after).bit_width(), right - x)
      if start >= right - x { continue }
      rows.pieces.push(Piece { x: u16(x + start), size: u8(end - start), after })
      filled = rows.pixels.size + end - start
      rows.pixels.extend(load<block_size>(row, x - left + start))
      rows.pixels.truncate(filled)
    }

    if changed != 0 and y == 0 { rows.sides.clear() }
    if changed != 0 { rows.sides.extend(sides) }
    rows.starts.push(RowStart { side: u32(rows.sides.size - sides.size), piece, pixel })
  }

  rows
}

inline fn side_of(first_pixel: u8) -> u8 {
  if first_pixel == solid { solid } else { clear }
}

// How many bytes each row of a canvas takes.
pub fn canvas_stride(left: u16, right: u16) -> Size {
  require left <= right

  Int(right - left).round_up(block_size) + block_size
}

// Puts parts one below the other, with no room to spare.
pub fn PackedRows.stacked(width: u16, parts: [PackedRows]) -> PackedRows {
  var rows = PackedRows { width }
  rows.sides.reserve_exact(parts.sum(part => part.sides.size))
  rows.starts.reserve_exact(parts.sum(part => part.starts.size) + 1)
  rows.pieces.reserve_exact(parts.sum(part => part.pieces.size))
  rows.pixels.reserve_exact(parts.sum(part => part.pixels.size) + block_size)
  for part in parts {
    base = rows.end()
    for RowStart { side, piece, pixel } in part.starts {
      rows.starts.push(RowStart {
        side: base.side + side,
        piece: base.piece + piece,
        pixel: base.pixel + pixel,
      })
    }

    rows.sides.extend(part.sides)
    rows.pieces.extend(part.pieces)
    rows.pixels.extend(part.pixels)
  }

  rows.starts.push(rows.end())
  rows.pixels.grow_by(block_size, clear)
  rows
}

fn PackedRows.end(self) -> RowStart {
  RowStart { side: u32(@sides.size), piece: u32(@pieces.size), pixel: u32(@pixels.size) }
}

// A piece is copied as a whole block, whatever its size, and a flat block then covers the excess.
// That saves the branches that copying an exact size would take.
pub inline fn PackedRows.unpack(self, y: Int, edit row: [u8]) {
  require 0 <= y <= 65_535, row.size == @width

  (last, first) = (@starts[y + 1], @starts[y])
  whole_blocks = row.size / block_size
  for number, side in @sides[first.side..Int(first.side) + whole_blocks] {
    store(edit row, number * block_size, [side; block_size])
  }

  if row.size % block_size != 0 {
    fill_last_block(edit row, @sides[Int(first.side) + whole_blocks])
  }

  pieces = @pieces[first.piece..last.piece]
  pixels = @pixels[..]
  var at = Int(first.pixel), done: Size = 0
  while done < pieces.size {
    Piece { x, size, after } = pieces[done]
    if Int(x) + size + block_size > row.size { break }
    store(edit row, x, load<block_size>(pixels, at))
    store(edit row, Int(x) + size, [after; block_size])
    at += size
    done += 1
  }

  if done < pieces.size { unpack_exactly(pieces[done..], pixels[at..], edit row) }
}

fn fill_last_block(edit row: [u8], side: u8) { row[row.size.round_down(block_size)..].fill(side) }

// Near the end of a row, there's no room for any excess.
fn unpack_exactly(pieces: [Piece], pixels: [u8], edit row: [u8]) {
  var at: Size = 0
  for Piece { x, size, after } in pieces {
    row[x..Int(x) + size].copy_from(pixels[at..at + size])
    row[Int(x) + size..].first_items(block_size).fill(after)
    at += size
  }
}
