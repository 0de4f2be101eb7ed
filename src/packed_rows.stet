// Rows of pixels that are mostly solid or clear, in a form that's small and quick to unpack.
//
// A row is cut into blocks of 64 pixels. Each has a *side*, which is solid or clear, and a block
// that isn't all on its side has a piece with the pixels that differ.

import masks { bitmask_x64 }
import ./blocks { load, store }
import ./mask { clear, solid }

pub const packed_block_size = 64

// These keep every position within a u32.
const most_rows = 32
const most_strips = 8

// A few rows, which `PackedRows.new` puts together with others.
pub type PackedStrip {
  pub readonly width: u16,
  // A row whose blocks have the same sides as the last row's shares them.
  sides: List<u8>,
  starts: List<RowStart>,
  pieces: List<Piece>,
  pixels: List<u8>,
}
  claim are_rows(@width, @sides.size, @starts, @pieces) and @pixels.size == size_of(@pieces)
  claim @starts.size <= most_rows and @sides.size <= 1 << 16 and @pieces.size <= 1 << 15
  claim @pixels.size <= 1 << 21

// The same lists, but with one more start and a spare block of pixels.
pub type PackedRows {
  pub readonly width: u16,
  sides: List<u8>,
  starts: List<RowStart>,
  pieces: List<Piece>,
  pixels: List<u8>,
}
  claim @starts.size > 0 and @starts[@height()].piece == @pieces.size
  claim are_rows(@width, @sides.size, @starts[..@height()], @pieces)
  claim @pixels.size == size_of(@pieces) + packed_block_size

data RowStart { side: u32, piece: u32, pixel: u32 }

// `size` pixels from column x. The rest of their block is `after`, as the next block starts out.
data Piece { x: u16, size: PieceSize, after: u8 }

type PieceSize = u8 where it <= packed_block_size

pub spec fn PackedStrip.height(self) -> Int { @starts.size }

pub spec fn PackedRows.height(self) -> Int { @starts.size - 1 }

spec fn size_of(pieces: [Piece]) -> Int { pieces.sum(piece => Int(piece.size)) }

// Whether all that the rows refer to is there, and every piece is within its row.
spec fn are_rows(width: u16, sides: Int, starts: [RowStart], pieces: [Piece]) -> Bool {
  (every piece in pieces { piece.x + piece.size <= width })
    and (every y in 1..starts.size { starts[y - 1].piece <= starts[y].piece })
    and every start in starts {
      start.side + Int(width).ceil_div(packed_block_size) <= sides
        and start.piece <= pieces.size
        and start.pixel == size_of(pieces[..start.piece])
    }
}

// Packs `height` rows that are clear apart from the columns in left..right. `canvas` has those
// columns of each row, and then a spare block.
pub simd fn PackedStrip.new(
  width: u16,
  height: Size,
  left: u16,
  right: u16,
  canvas: [u8],
) -> PackedStrip {
  require left % packed_block_size == 0, left <= right <= width
  require height <= most_rows, height * canvas_stride(left, right) <= canvas.size

  claim never panics
  claim result.width == width and result.height() == height

  stride = canvas_stride(left, right)
  var row_sides = List.filled(Int(width).ceil_div(packed_block_size), clear)
  var sides = copy row_sides, starts = List<RowStart>(), pieces = List<Piece>(), pixels = List<u8>()
  starts.reserve(height)
  pieces.reserve(8 * height)
  pixels.reserve(canvas.size / 4)
  for y in 0..height {
    invariant starts.size == y and are_rows(width, sides.size, starts, pieces)
    invariant row_sides.size <= sides.size <= 1024 * (y + 1) and pieces.size <= 1024 * y
    invariant pixels.size == size_of(pieces) <= packed_block_size * pieces.size

    row = canvas.chunk(y, stride)
    (piece, pixel) = (u32(pieces.size), u32(pixels.size))
    var changed: u8 = 0
    for x in Int(left)..right by packed_block_size {
      block = load<packed_block_size>(row, x - left)
      side = side_of(block[0])
      changed |= replace(edit row_sides[x / packed_block_size], side) ^ side
      differs = bitmask_x64(k => block[k] != side)
      if differs == 0 { continue }

      after = side_of(row[x - left + packed_block_size])
      start = differs.trailing_zeros()
      unlike_after = bitmask_x64(k => block[k] != after)
      end = min(unlike_after.bit_width(), right - x)
      if start >= right - x { continue }

      // Either the first pixel that differs isn't `after`, or the one before it isn't.
      proof set_bits_are_within(differs)
      proof set_bits_are_within(unlike_after)  // So the piece doesn't end before it starts.
      prove start == 0 or has_bit(unlike_after, if after == side { start } else { start - 1 })

      pieces.push(Piece { x: u16(x + start), size: u8(end - start), after })
      filled = pixels.size + end - start
      pixels.extend(load<packed_block_size>(row, x - left + start))
      pixels.truncate(filled)
    }

    if changed != 0 and y == 0 { sides.clear() }
    if changed != 0 { sides.extend(row_sides) }
    starts.push(RowStart { side: u32(sides.size - row_sides.size), piece, pixel })
  }

  PackedStrip { width, sides, starts, pieces, pixels }
}

proof fn set_bits_are_within(word: u64) {
  claim word == 0 or has_bit(word, word.trailing_zeros())
  claim every k in 0..64 {
    if has_bit(word, k) { word.trailing_zeros() <= k < word.bit_width() }
  }
}

inline fn side_of(first_pixel: u8) -> u8 {
  if first_pixel == solid { solid } else { clear }
}

// How many bytes each row of a canvas takes.
pub fn canvas_stride(left: u16, right: u16) -> Size {
  require left <= right

  Int(right - left).round_up(packed_block_size) + packed_block_size
}

// Puts strips one below the other, with no room to spare.
pub fn PackedRows.new(width: u16, strips: [PackedStrip]) -> PackedRows {
  proved require strips.size <= most_strips and every strip in strips { strip.width == width }

  claim never panics
  claim result.width == width and result.height() == strips.sum(strip => strip.height())

  var sides = List<u8>(), starts = List<RowStart>(), pieces = List<Piece>(), pixels = List<u8>()
  sides.reserve_exact(strips.sum(strip => strip.sides.size))
  starts.reserve_exact(strips.sum(strip => strip.starts.size) + 1)
  pieces.reserve_exact(strips.sum(strip => strip.pieces.size))
  pixels.reserve_exact(strips.sum(strip => strip.pixels.size) + packed_block_size)
  for done, strip in strips {
    invariant starts.size == strips[..done].sum(each => each.height())
    invariant are_rows(width, sides.size, starts, pieces) and pixels.size == size_of(pieces)
    invariant sides.size <= done << 16 and pieces.size <= done << 15 and pixels.size <= done << 21

    base = RowStart { side: u32(sides.size), piece: u32(pieces.size), pixel: u32(pixels.size) }
    spec above = starts.size
    for y, RowStart { side, piece, pixel } in strip.starts {
      invariant starts.size == above + y
      invariant are_rows(width, sides.size + strip.sides.size, starts, pieces + strip.pieces)
      invariant starts.is_empty()
        or starts[starts.size - 1].piece
          <= base.piece + if y == 0 { 0 } else { strip.starts[y - 1].piece }

      prove (pieces + strip.pieces)[..base.piece + piece] == pieces + strip.pieces[..piece]
      starts.push(RowStart {
        side: base.side + side,
        piece: base.piece + piece,
        pixel: base.pixel + pixel,
      })
    }

    sides.extend(strip.sides)
    pieces.extend(strip.pieces)
    pixels.extend(strip.pixels)
  }

  starts.push(RowStart { side: u32(sides.size), piece: u32(pieces.size), pixel: u32(pixels.size) })
  pixels.grow_by(packed_block_size, clear)
  PackedRows { width, sides, starts, pieces, pixels }
}

// The pixel that `unpack` gives for a column of a row.
pub spec fn PackedRows.pixel(self, x: Int, y: Int) -> u8 {
  require 0 <= x < @width, 0 <= y < @height()

  first = @starts[y]
  pieces = @pieces[first.piece..@starts[y + 1].piece]
  overlaid(@sides[first.side + x / packed_block_size], x, pieces, @pixels, first.pixel)
}

// What column x has once some pieces are laid over it, in order. Their pixels begin at `at`.
spec fn overlaid(under: u8, x: Int, pieces: [Piece], pixels: [u8], at: Int) -> u8 {
  piece = pieces.first() else return under
  over = if piece.x <= x < piece.x + piece.size {
    pixels.get(at + x - piece.x) else 0
  } else if piece.x <= x < piece.x + piece.size + packed_block_size {
    piece.after
  } else {
    under
  }

  overlaid(over, x, pieces[1..], pixels, at + piece.size)
}

// A piece is copied as a whole block, whatever its size, and a flat block then covers the excess.
// That saves the branches that copying an exact size would take.
pub inline fn PackedRows.unpack(self, y: Int, edit row: [u8]) {
  require 0 <= y <= 65_535, row.size == @width
  proved require y < @height()

  claim never panics
  claim every x in 0..row.size { row[x] == @pixel(x, y) }

  (last, first) = (@starts[y + 1], @starts[y])
  whole_blocks = row.size / packed_block_size
  for number, side in @sides[first.side..Int(first.side) + whole_blocks] {
    invariant every x in 0..number * packed_block_size {
      row[x] == @sides[first.side + x / packed_block_size]
    }

    store(edit row, number * packed_block_size, [side; packed_block_size])
  }

  if row.size % packed_block_size != 0 {
    fill_last_block(edit row, @sides[Int(first.side) + whole_blocks])
  }

  pieces = @pieces[first.piece..last.piece]
  pixels = @pixels[..]
  var at = Int(first.pixel), done: Size = 0
  while done < pieces.size {
    invariant at + size_of(pieces[done..]) + packed_block_size <= pixels.size
    invariant every x in 0..row.size {
      overlaid(row[x], x, pieces[done..], pixels, at) == @pixel(x, y)
    }

    Piece { x, size, after } = pieces[done]
    if Int(x) + size + packed_block_size > row.size { break }
    store(edit row, x, load<packed_block_size>(pixels, at))
    store(edit row, Int(x) + size, [after; packed_block_size])
    at += size
    done += 1
  }

  if done < pieces.size { unpack_exactly(pieces[done..], pixels, at, edit row) }
}

fn fill_last_block(edit row: [u8], side: u8) {
  row[row.size.round_down(packed_block_size)..].fill(side)
}

// Near the end of a row, there's no room for any excess.
fn unpack_exactly(pieces: [Piece], pixels: [u8], start: Size, edit row: [u8]) {
  proved require start + size_of(pieces) <= pixels.size
  proved require every piece in pieces { piece.x + piece.size <= row.size }

  claim never panics
  claim every x in 0..row.size { row[x] == overlaid((old row)[x], x, pieces, pixels, start) }

  var at = start
  for done, Piece { x, size, after } in pieces {
    invariant 0 <= at <= pixels.size - size_of(pieces[done..])
    invariant every k in 0..row.size {
      overlaid(row[k], k, pieces[done..], pixels, at)
        == overlaid((old row)[k], k, pieces, pixels, start)
    }

    row[x..Int(x) + size].copy_from(pixels[at..at + size])
    row[Int(x) + size..].first_items(packed_block_size).fill(after)
    at += size
  }
}
