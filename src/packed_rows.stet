// Rows of pixels that are mostly solid or clear, in a form that's small and quick to unpack.
//
// A row is cut into blocks of 64 pixels. A bit for each says whether it starts out solid or clear,
// and a block that doesn't stay that way has a piece with the pixels that differ.

import masks { bitmask_x64 }
import ./blocks { load, store }
import ./mask { clear, solid }

pub const block_size = 64

const blocks_per_word = 64
const flat_blocks: [[u8; block_size]; 2] = [[clear; block_size], [solid; block_size]]

pub type PackedRows {
  width: u16,
  // Each row has a whole number of words.
  solid_bits: List<u64> = [],
  // There's one more of these than there are rows. The largest frame has under 2^32 pixels.
  starts: List<RowStart> = [RowStart { piece: 0, pixel: 0 }],
  pieces: List<Piece> = [],
  pixels: List<u8> = [],
}

data RowStart { piece: u32, pixel: u32 }

// `size` pixels from column x. The rest of their block is `after`, as the next block starts out.
data Piece { x: u16, size: u8, after: u8 }

// Packs `height` rows that are clear apart from the columns in left..right. `canvas` has those
// columns of each row, and then a spare block.
pub simd fn PackedRows.new(
  width: u16,
  height: Size,
  left: u16,
  right: u16,
  canvas: [u8],
) -> PackedRows {
  require left % block_size == 0, left <= right <= width

  words = words_per_row(width)
  stride = canvas_stride(left, right)
  var rows = PackedRows { width, solid_bits: List.filled(height * words, u64(0)) }
  rows.starts.reserve(height)
  rows.pieces.reserve(8 * height)
  rows.pixels.reserve(canvas.size / 4)
  for y in 0..height {
    row = canvas.chunk(y, stride)
    for x in Int(left)..right by block_size {
      block = load<block_size>(row, x - left)
      is_solid = block[0] == solid
      number = x / block_size
      rows.solid_bits[y * words + number / blocks_per_word] |= u64(is_solid) << (number % 64)

      before = if is_solid { solid } else { clear }
      changes = bitmask_x64(k => block[k] != before)
      if changes == 0 { continue }

      after = if row[x - left + block_size] == solid { solid } else { clear }
      start = changes.trailing_zeros()
      end = min(bitmask_x64(k => block[k] != after).bit_width(), right - x)
      if start >= right - x { continue }
      rows.pieces.push(Piece { x: u16(x + start), size: u8(end - start), after })
      filled = rows.pixels.size + end - start
      rows.pixels.extend(load<block_size>(row, x - left + start))
      rows.pixels.truncate(filled)
    }

    rows.starts.push(RowStart { piece: u32(rows.pieces.size), pixel: u32(rows.pixels.size) })
  }

  rows
}

// How many bytes each row of a canvas takes.
pub fn canvas_stride(left: u16, right: u16) -> Size {
  require left <= right

  Int(right - left).round_up(block_size) + block_size
}

// Puts parts one below the other, with no room to spare.
pub fn PackedRows.stacked(width: u16, parts: [PackedRows]) -> PackedRows {
  var rows = PackedRows { width }
  rows.solid_bits.reserve_exact(parts.sum(part => part.solid_bits.size))
  rows.starts.reserve_exact(parts.sum(part => part.starts.size - 1))
  rows.pieces.reserve_exact(parts.sum(part => part.pieces.size))
  rows.pixels.reserve_exact(parts.sum(part => part.pixels.size) + block_size)
  for part in parts {
    (pieces, pixels) = (u32(rows.pieces.size), u32(rows.pixels.size))
    for start in part.starts[1..] {
      rows.starts.push(RowStart { piece: pieces + start.piece, pixel: pixels + start.pixel })
    }

    rows.solid_bits.extend(part.solid_bits)
    rows.pieces.extend(part.pieces)
    rows.pixels.extend(part.pixels)
  }

  rows.pixels.grow_by(block_size, clear)
  rows
}

inline fn words_per_row(width: u16) -> Int { Int(width).ceil_div(block_size * blocks_per_word) }

// A piece is copied as a whole block, whatever its size, and a flat block then covers the excess.
// That saves the branches that copying an exact size would take.
pub inline fn PackedRows.unpack(self, y: Int, edit row: [u8]) {
  require 0 <= y <= 65_535, row.size == @width

  @unpack_flat_blocks(y, edit row)
  (first, last) = (@starts[y], @starts[y + 1])
  var at = Int(first.pixel)
  for Piece { x, size, after } in @pieces[first.piece..last.piece] {
    end = Int(x) + size
    if end + block_size <= row.size and at + block_size <= @pixels.size {
      store(edit row, x, load<block_size>(@pixels, at))
      store(edit row, end, [after; block_size])
    } else {
      row[x..end].copy_from(@pixels[at..at + size])
      row[end..].first_items(block_size).fill(after)
    }

    at += size
  }
}

inline fn PackedRows.unpack_flat_blocks(self, y: Int, edit row: [u8]) {
  require 0 <= y <= 65_535, row.size == @width

  var word = y * words_per_row(@width), x: Size = 0
  while x < row.size {
    var bits = @solid_bits[word]
    end = min(x + block_size * blocks_per_word, row.size)
    while x + 2 * block_size <= end {
      store(edit row, x, flat_blocks[Int(bits & 1)])
      store(edit row, x + block_size, flat_blocks[Int((bits >> 1) & 1)])
      bits >>= 2
      x += 2 * block_size
    }

    while x < end {
      row[x..].first_items(block_size).fill(if bits & 1 == 1 { solid } else { clear })
      bits >>= 1
      x += block_size
    }

    word += 1
  }
}
