// Draws outlines once, and keeps the rows packed so that any of them can be had quickly.
//
// A strip of rows is first filled with solid and clear runs, and then each stretch that's near it
// softens its own part. Patches are coded against these exact pixels, so the order of the
// arithmetic here is part of the file format.

import masks { clear_first_set_bit, first_set_bit }
import parallel
import ./blocks { load, store }
import ./mask { clear, solid }
import ./outline { Outline, Point, Position, Segment, fraction_bits, units_per_pixel }
import ./packed_rows { PackedRows, PackedStrip, canvas_stride, packed_block_size }
import ./softness {
  Falloff, Profile, ShortProfile, for_each_reach, max_fade, reach_in_pixels, unlimited_fade_at,
}

const strip_height = 32
const lanes = 16
const rows_at_once = 2

// A stretch softens whole, aligned groups of this many pixels. That's part of the format too.
const group_size = 8

// Strips are drawn at the same time, and kept together in slabs.
const strips_per_slab = 8
pub const slab_height = strips_per_slab * strip_height

// It's built a slab at a time, from the top.
pub type Raster {
  pub readonly width: u16,
  pub readonly height: u16,
  stretch_count: Size,
  slabs: List<PackedRows>,
}
  claim every number, slab in @slabs { is_slab(slab, number, @width, @height) }

pub spec fn is_slab(slab: PackedRows, number: Int, width: u16, height: u16) -> Bool {
  slab.width == width and slab.height() == min(height - number * slab_height, slab_height)
}

pub spec fn Raster.slab_count(self) -> Int { @slabs.size }

// How many rows its slabs have so far.
pub spec fn Raster.drawn_height(self) -> Int { min(@slabs.size * slab_height, @height) }

pub spec fn Raster.pixel(self, x: Int, y: Int) -> u8 {
  require 0 <= x < @width, 0 <= y < @drawn_height()

  @slabs[y / slab_height].pixel(x, y % slab_height)
}

pub spec fn Raster.row(self, y: Int) -> [u8] {
  opaque

  require 0 <= y < @drawn_height()

  claim result.size == @width and every x in 0..Int(@width) { result[x] == @pixel(x, y) }

  range_list(0, @width).map(x => @pixel(x, y))
}

pub spec fn Raster.is_top_of(self, whole: Raster) -> Bool {
  whole.width == @width
    and whole.drawn_height() == whole.height == @height
    and every y in 0..@drawn_height() { @row(y) == whole.row(y) }
}

// Outlines that are ready to draw. Each strip has the stretches that may touch it.
pub type Plan {
  pub readonly width: u16,
  pub readonly height: u16,
  stretch_count: Size,
  strips: List<List<Edge>>,
}
  claim are_strips(@strips, @width, @height)

spec fn are_strips(strips: [List<Edge>], width: u16, height: u16) -> Bool {
  strips.size == Int(height).ceil_div(strip_height) and every number, edges in strips {
    every edge in edges { edge.fits(width, number * strip_height) }
  }
}

// Whether a raster's slabs so far are those that this plan draws.
pub spec fn Plan.has_drawn(self, raster: Raster) -> Bool {
  (raster.width, raster.height, raster.stretch_count) == (@width, @height, @stretch_count)
    and raster.slabs.size <= @slab_count()
    and every number, slab in raster.slabs { slab == @draw(number) }
}

pub proof fn a_plan_draws_one_picture(plan: Plan, part: Raster, whole: Raster) {
  require plan.has_drawn(part), plan.has_drawn(whole), whole.drawn_height() == whole.height

  claim part.is_top_of(whole)
  claim if part.drawn_height() == part.height { part == whole }
}

pub fn Raster.new(width: u16, height: u16, outlines: [Outline]) -> Raster {
  Plan(width, height, outlines).raster()
}

pub fn Plan.raster(self) -> Raster {
  claim never panics
  claim terminates
  claim result.width == @width and result.height == @height and result.drawn_height() == @height
  claim @has_drawn(result)

  Raster { ..@blank(), slabs: parallel.filled_by(@slab_count(), slab => @draw(slab)) }
}

pub simd fn Plan.new(width: u16, height: u16, outlines: [Outline]) -> Plan {
  claim result.width == width and result.height == height

  var strips = List.filled(Int(height).ceil_div(strip_height), List<Edge>())
  for outline in outlines {
    invariant are_strips(strips, width, height)

    for index, stretch in outline.stretches {
      invariant are_strips(strips, width, height)

      edge = Edge(stretch.start, outline.end_of(index), stretch.profile, width, height)
      for strip in edge.top / strip_height..Int(edge.bottom).ceil_div(strip_height) {
        invariant are_strips(strips, width, height)

        strips[strip].push(edge)
      }
    }
  }

  Plan { width, height, stretch_count: outlines.sum(outline => outline.stretches.size), strips }
}

pub fn Plan.slab_count(self) -> Size { @strips.size.ceil_div(strips_per_slab) }

// Returns a raster that has no slabs yet.
pub fn Plan.blank(self) -> Raster {
  Raster { width: @width, height: @height, stretch_count: @stretch_count, slabs: [] }
}

pub fn Plan.draw(self, slab: Size) -> PackedRows {
  require slab < @slab_count()

  claim never panics
  claim terminates
  claim is_slab(result, slab, @width, @height)

  strips = @strips[slab * strips_per_slab..].first_items(strips_per_slab)
  PackedRows(@width, parallel.filled_by(strips.size, strip => {
    top = slab * slab_height + strip * strip_height
    draw_strip(@width, u16(top), u16(min(top + strip_height, @height)), strips[strip])
  }))
}

pub fn Raster.add_slab(edit self, take slab: PackedRows) {
  proved require is_slab(slab, @slab_count(), @width, @height)

  @slabs.push(slab)
}

pub fn Raster.stretch_count(self) -> Size { @stretch_count }

pub inline fn Raster.draw_row(self, y: Int, edit row: [u8]) {
  require 0 <= y < @height, row.size == @width
  proved require y < @drawn_height()

  claim never panics
  claim row == @row(y)

  @slabs[y / slab_height].unpack(y % slab_height, edit row)
}

// A stretch, which touches only the pixels in left..right and top..bottom.
data Edge {
  start: Point,
  end: Point,
  profile: ShortProfile,
  left: u16,
  right: u16,
  top: u16,
  bottom: u16,
}

// Whether it's within the frame's columns, covers both of its ends and comes down to a strip's top.
spec fn Edge.fits(self, width: u16, strip_top: Int) -> Bool {
  @left <= first_pixel_from(min(@start.x, @end.x), width)
    and first_pixel_from(max(@start.x, @end.x), width) <= @right <= width
    and strip_top < @bottom
}

// How far beyond its ends a stretch may touch a pixel, for each reach.
const margins = for_each_reach(pixels => pixels * F32(units_per_pixel) + 1.0)

inline fn Edge.new(start: Point, end: Point, profile: Profile, width: u16, height: u16) -> Edge {
  margin = Int(margins[max(profile.inner.reach, profile.outer.reach)])
  Edge {
    start,
    end,
    profile: profile.short(),
    left: first_pixel_from(min(start.x, end.x) - margin, width),
    right: first_pixel_from(max(start.x, end.x) + margin, width),
    top: first_pixel_from(min(start.y, end.y) - margin, height),
    bottom: first_pixel_from(max(start.y, end.y) + margin, height),
  }
}

// Returns the first of `count` pixels whose center isn't before a position, or else `count`.
inline fn first_pixel_from(position: Int, count: u16) -> u16 {
  u16(((position + units_per_pixel - 1) >> fraction_bits).clamp(0, count))
}

// The part of a strip that its stretches touch. Each row has a spare block after it.
data Canvas {
  left: u16,
  top: u16,
  bottom: u16,
  stride: Int where 0 <= it <= 1 << 17,
  pixels: List<u8>,
}

// Whether every pixel that an edge may touch is on the canvas, with a block to spare.
spec fn Canvas.has_room(self, edge: Edge, width: u16) -> Bool {
  edge.fits(width, @top)
    and @left <= edge.left
    and edge.right - @left + packed_block_size <= @stride
}

spec fn Canvas.is_whole(self) -> Bool {
  @left % packed_block_size == 0
    and @stride % packed_block_size == 0
    and @top < @bottom <= @top + strip_height
    and @pixels.size == @stride * (@bottom - @top).round_up(rows_at_once)
}

fn draw_strip(width: u16, top: u16, bottom: u16, edges: [Edge]) -> PackedStrip {
  proved require top < bottom <= top + strip_height
  proved require every edge in edges { edge.fits(width, top) }

  claim never panics
  claim result.width == width and result.height() == bottom - top

  var left = width, right: u16 = 0
  for done, edge in edges {
    invariant every each in edges[..done] { left <= each.left and each.right <= right }

    (left, right) = (min(left, edge.left), max(right, edge.right))
  }

  right = u16(min(Int(right).round_up(packed_block_size), width))
  left = min(left, right).round_down(packed_block_size)
  stride = canvas_stride(left, right)
  var canvas = Canvas {
    left,
    top,
    bottom,
    stride,
    pixels: List.filled(stride * Int(bottom - top).round_up(rows_at_once), clear),
  }

  canvas.fill_inside(edges, width)
  for edge in edges { canvas.soften(edge, width) }
  PackedStrip(width, bottom - top, left, right, canvas.pixels)
}

// Marks each pixel at which a row changes between outside and inside, and then fills between them.
simd fn Canvas.fill_inside(edit self, edges: [Edge], width: u16) {
  proved require @is_whole() and every edge in edges { @has_room(edge, width) }

  claim never panics

  var flips = List.filled(@pixels.size / packed_block_size, u64(0))
  for Edge { start, end, .. } in edges {
    invariant flips.is_empty() or flips[flips.size - 1] <= 1

    // A row through a stretch's upper end counts and one through its lower end doesn't, so a
    // closed outline gives each row an even number of flips.
    (upper, lower) = if start.y < end.y { (start, end) } else { (end, start) }
    rise = lower.y - upper.y
    for y in max(first_pixel_from(upper.y, @bottom), @top)..first_pixel_from(lower.y, @bottom) {
      x = upper.x + ((Int(y) * units_per_pixel - upper.y) * (lower.x - upper.x)).ceil_div(rise)
      prove min(start.x, end.x) <= x <= max(start.x, end.x)
      at = Int(y - @top) * @stride + (first_pixel_from(x, width) - @left)
      prove 0 <= at <= @pixels.size - packed_block_size
      flips[at >> 6] ^= u64(1) << (at & 63)
    }
  }

  // A flip may spill into the next block, which is filled after it.
  edit pixels = @pixels[..]
  var side = clear
  for number, word in flips {
    store(edit pixels, number * packed_block_size, [side; packed_block_size])
    var rest = word
    while rest != 0 {
      side = ~side
      at = number * packed_block_size + first_set_bit(rest)
      store(edit pixels, at, [side; packed_block_size])
      rest = clear_first_set_bit(rest)
    }
  }
}

data Brush { inverse_reach: F32, factors: [F32; 4] }

inline fn Brush.new(falloff: Falloff) -> Brush {
  Brush { inverse_reach: 1.0 / reach_in_pixels(falloff.reach), factors: falloff.curve.factors }
}

// A pixel takes a long chain of arithmetic, so several rows are softened side by side.
simd fn Canvas.soften(edit self, edge: Edge, width: u16) {
  proved require @is_whole() and @has_room(edge, width)

  claim never panics

  segment = Segment(edge.start, edge.end)
  (inner, outer) = (Brush(edge.profile.full().inner), Brush(edge.profile.full().outer))
  spans = edge.spans(segment, @top, width)
  (first, last) = (max(edge.top, @top) - @top, min(edge.bottom, @bottom) - @top)
  edit pixels = @pixels[..]
  for top in Int(first.round_down(rows_at_once))..last by rows_at_once {
    var start = i32.max_value(), end: i32 = 0, rows = Rows {}
    for row in 0..rows_at_once {
      (start, end) = (min(start, spans.starts[top + row]), max(end, spans.ends[top + row]))
      for k in 0..lanes {
        rows.ys[row * lanes + k] = F32(top + row + @top)
        rows.starts[row * lanes + k] = spans.starts[top + row]
        rows.ends[row * lanes + k] = spans.ends[top + row]
      }
    }

    for x in Int(start)..end by lanes {
      at = top * @stride + x - @left
      var block = [i32(0); block_lanes]
      for row in 0..rows_at_once {
        loaded = load<lanes>(pixels, at + row * @stride)
        for k in 0..lanes { block[row * lanes + k] = loaded[k] }
      }

      soften_block(segment, inner, outer, u16(x), rows, edit block)
      for row in 0..rows_at_once {
        var softened = [u8(0); lanes]
        for k in 0..lanes { softened[k] = u8.wrap(block[row * lanes + k]) }
        store(edit pixels, at + row * @stride, softened)
      }
    }
  }
}

const block_lanes = rows_at_once * lanes

// For each lane of a block, its row and that row's span.
data Rows {
  ys: [F32; block_lanes] = [0.0; block_lanes],
  starts: [i32; block_lanes] = [0; block_lanes],
  ends: [i32; block_lanes] = [0; block_lanes],
}

// For each row of a strip, the columns that a stretch touches. If there are none, it starts late.
data Spans { starts: [i32; strip_height], ends: [i32; strip_height] }

// In each row, a stretch touches only the groups within `half_run` of its line.
inline fn Edge.spans(self, segment: Segment, strip_top: u16, width: u16) -> Spans {
  proved require @left <= @right

  claim every row in 0..strip_height {
    result.starts[row] >= Int(@left).round_down(group_size)
      and result.ends[row] <= Int(@right).round_up(group_size)
  }

  is_level = @start.y == @end.y
  slope: F32 = if is_level { 0.0 } else { segment.along_x / segment.along_y }
  half_run = 1.0
    + if is_level { F32(width) } else { @profile.full().reach() / segment.along_y.abs() }
  (left, right) = (i32(@left), i32(@right))
  var starts = [i32(0); strip_height], ends = [i32(0); strip_height]
  for row in 0..strip_height {
    y = i32(strip_top) + i32(row)
    middle = segment.x + (F32(y) - segment.y) * slope
    start = min(max(i32((middle - half_run).to_int_clamped(0, 65_535)), left), right)
    end = min(max(i32((middle + half_run).to_int_clamped(0, 65_535)), left), right)
    is_touched = (i32(@top) <= y) & (y < i32(@bottom))
    starts[row] = if is_touched { start & -group_size } else { i32.max_value() }
    ends[row] = if is_touched { (end + group_size - 1) & -group_size } else { 0 }
  }

  Spans { starts, ends }
}

inline fn soften_block(
  segment: Segment,
  inner: Brush,
  outer: Brush,
  left: u16,
  rows: Rows,
  edit block: [i32; block_lanes],
) {
  for k in 0..block_lanes {
    x = i32(left) + i32(k % lanes)
    inside = block[k] >= 128
    inverse_reach = if inside { inner.inverse_reach } else { outer.inverse_reach }
    nearness = 1.0 - segment.distance_to(F32(x), rows.ys[k]) * inverse_reach
    fade = unlimited_fade_at(
      if (rows.starts[k] <= x) & (x < rows.ends[k]) & (nearness > 0.0) { nearness } else { 0.0 },
      if inside { inner.factors[0] } else { outer.factors[0] },
      if inside { inner.factors[1] } else { outer.factors[1] },
      if inside { inner.factors[2] } else { outer.factors[2] },
      if inside { inner.factors[3] } else { outer.factors[3] },
    )

    // Flipping the bits of a pixel that's inside turns it into its fade, and back.
    flip: i32 = if inside { 255 } else { 0 }
    block[k] = max(block[k] ^ flip, i32(fade.to_int_clamped(0, max_fade))) ^ flip
  }
}
