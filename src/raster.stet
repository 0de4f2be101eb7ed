// Draws outlines once, and keeps the rows packed so that any of them can be had quickly.
//
// A strip of rows is first filled with solid and clear runs, and then each stretch that's near it
// softens its own part. Patches are coded against these exact pixels, so the order of the
// arithmetic here is part of the file format.

import masks { clear_first_set_bit, first_set_bit }
import parallel
import ./blocks { store }
import ./mask { clear, solid }
import ./outline { Outline, Point, Segment, fraction_bits, units_per_pixel }
import ./packed_rows { PackedRows, block_size, canvas_stride }
import ./softness { Falloff, Profile, fade_at, reach_in_pixels }

const strip_height = 32
const lanes = 16

// A stretch softens whole, aligned groups of this many pixels. That's part of the format too.
const group_size = 8

pub type Raster {
  pub readonly width: u16,
  pub readonly height: u16,
  stretch_count: Size,
  rows: PackedRows,
}

pub fn Raster.new(width: u16, height: u16, outlines: [Outline]) -> Raster {
  var strips = List.filled(Int(height).ceil_div(strip_height), List<Edge>())
  for outline in outlines {
    for index, stretch in outline.stretches {
      edge = Edge(stretch.start, outline.end_of(index), stretch.profile, width, height)
      for strip in edge.top / strip_height..Int(edge.bottom).ceil_div(strip_height) {
        strips[strip].push(edge)
      }
    }
  }

  parts = parallel.filled_by(strips.size, strip => {
    top = strip * strip_height
    draw_strip(width, u16(top), u16(min(top + strip_height, height)), strips[strip])
  })

  stretch_count = outlines.sum(outline => outline.stretches.size)
  Raster { width, height, stretch_count, rows: PackedRows.stacked(width, parts) }
}

pub fn Raster.stretch_count(self) -> Size { @stretch_count }

pub inline fn Raster.draw_row(self, y: Int, edit row: [u8]) {
  require 0 <= y < @height, row.size == @width

  @rows.unpack(y, edit row)
}

// A stretch, which touches only the pixels in left..right and top..bottom.
data Edge {
  start: Point,
  end: Point,
  profile: Profile,
  left: u16,
  right: u16,
  top: u16,
  bottom: u16,
}

fn Edge.new(start: Point, end: Point, profile: Profile, width: u16, height: u16) -> Edge {
  margin = (profile.reach() * F32(units_per_pixel) + 1.0).to_int() else panic("a reach is finite")
  Edge {
    start,
    end,
    profile,
    left: first_pixel_from(min(start.x, end.x) - margin, width),
    right: first_pixel_from(max(start.x, end.x) + margin, width),
    top: first_pixel_from(min(start.y, end.y) - margin, height),
    bottom: first_pixel_from(max(start.y, end.y) + margin, height),
  }
}

// Returns the first of `count` pixels whose center isn't before a position, or else `count`.
inline fn first_pixel_from(position: Int, count: u16) -> u16 {
  u16(((position + units_per_pixel - 1) >> fraction_bits).clamp(0, count))
}

// The part of a strip that its stretches touch. Each row has a spare block after it.
data Canvas {
  left: u16,
  top: u16,
  bottom: u16,
  stride: Int where 0 <= it <= 1 << 17,
  pixels: List<u8>,
}

fn draw_strip(width: u16, top: u16, bottom: u16, edges: [Edge]) -> PackedRows {
  var left = width, right: u16 = 0
  for edge in edges {
    (left, right) = (min(left, edge.left), max(right, edge.right))
  }

  right = u16(min(Int(right).round_up(block_size), width))
  left = min(left, right).round_down(block_size)
  stride = canvas_stride(left, right)
  var canvas = Canvas {
    left,
    top,
    bottom,
    stride,
    pixels: List.filled(stride * (bottom - top), clear),
  }

  canvas.fill_inside(edges, width)
  for edge in edges { canvas.soften(edge, width) }
  PackedRows(width, bottom - top, left, right, canvas.pixels)
}

// Marks each pixel at which a row changes between outside and inside, and then fills between them.
simd fn Canvas.fill_inside(edit self, edges: [Edge], width: u16) {
  var flips = List.filled(@pixels.size / block_size, u64(0))
  for Edge { start, end, .. } in edges {
    // A row through a stretch's upper end counts and one through its lower end doesn't, so a
    // closed outline gives each row an even number of flips.
    (upper, lower) = if start.y < end.y { (start, end) } else { (end, start) }
    rise = lower.y - upper.y
    for y in max(first_pixel_from(upper.y, @bottom), @top)..first_pixel_from(lower.y, @bottom) {
      x = upper.x + ((Int(y) * units_per_pixel - upper.y) * (lower.x - upper.x)).ceil_div(rise)
      at = Int(y - @top) * @stride + (first_pixel_from(x, width) - @left)
      flips[at >> 6] ^= u64(1) << (at & 63)
    }
  }

  // A flip may spill into the next block, which is filled after it.
  edit pixels = @pixels[..]
  var side = clear
  for number, word in flips {
    store(edit pixels, number * block_size, [side; block_size])
    var rest = word
    while rest != 0 {
      side = ~side
      at = number * block_size + first_set_bit(rest)
      store(edit pixels, at, [side; block_size])
      rest = clear_first_set_bit(rest)
    }
  }
}

data Brush { inverse_reach: F32, factors: [F32; 4] }

inline fn Brush.new(falloff: Falloff) -> Brush {
  Brush { inverse_reach: 1.0 / reach_in_pixels(falloff.reach), factors: falloff.curve.factors }
}

// In each row, a stretch touches only the pixels within `half_run` of its line.
simd fn Canvas.soften(edit self, edge: Edge, width: u16) {
  segment = Segment(edge.start, edge.end)
  (inner, outer) = (Brush(edge.profile.inner), Brush(edge.profile.outer))
  is_level = edge.start.y == edge.end.y
  slope: F32 = if is_level { 0.0 } else { segment.along_x / segment.along_y }
  half_run = 1.0 + if is_level { F32(width) } else { edge.profile.reach() / segment.along_y.abs() }
  (left, right) = (Int(edge.left), Int(edge.right))
  if left > right { panic("an edge's sides are in order") }
  edit pixels = @pixels[..]
  for y in max(edge.top, @top)..min(edge.bottom, @bottom) {
    middle = segment.x + (F32(y) - segment.y) * slope
    start = (middle - half_run).to_int_clamped(left, right) & -group_size
    end = ((middle + half_run).to_int_clamped(left, right) + group_size - 1) & -group_size
    origin = Int(y - @top) * @stride - @left
    for x in start..end by lanes {
      edit block = pixels[origin + x..origin + x + lanes]
      soften_block(segment, inner, outer, F32(x), F32(y), F32(end), edit block)
    }
  }
}

const lane_offsets: [F32; lanes] = [
  0.0, 1.0, 2.0, 3.0, 4.0, 5.0, 6.0, 7.0, 8.0, 9.0, 10.0, 11.0, 12.0, 13.0, 14.0, 15.0,
]

inline fn soften_block(
  segment: Segment,
  inner: Brush,
  outer: Brush,
  x: F32,
  y: F32,
  end: F32,
  edit block: [u8],
) {
  require block.size == lanes

  var pixels = [i32(0); lanes]
  for k in 0..lanes { pixels[k] = block[k] }
  for k in 0..lanes {
    inside = pixels[k] >= 128
    inverse_reach = if inside { inner.inverse_reach } else { outer.inverse_reach }
    nearness = 1.0 - segment.distance_to(x + lane_offsets[k], y) * inverse_reach
    fade = fade_at(
      if (nearness > 0.0) & (x + lane_offsets[k] < end) { nearness } else { 0.0 },
      if inside { inner.factors[0] } else { outer.factors[0] },
      if inside { inner.factors[1] } else { outer.factors[1] },
      if inside { inner.factors[2] } else { outer.factors[2] },
      if inside { inner.factors[3] } else { outer.factors[3] },
    )

    // Flipping the bits of a pixel that's inside turns it into its fade, and back.
    flip: i32 = if inside { 255 } else { 0 }
    pixels[k] = max(pixels[k] ^ flip, i32(fade.to_int_clamped(0, 127))) ^ flip
  }

  for k in 0..lanes { block[k] = u8.wrap(pixels[k]) }
}
