// Draws outlines a scanline at a time.
//
// A row is first filled with solid and clear runs, and then each stretch that's near it softens its
// own part. Patches are coded against these exact pixels, so the order of the arithmetic here is
// part of the file format.

import ./outline { Outline, Point, Segment, units_per_pixel }
import ./pixels { clear, solid }
import ./softness { Falloff, Profile, fade_at, reach_in_pixels }

const lanes = 8
const strip_height = 4

// Outlines, indexed so that any row can be drawn by itself.
pub type Raster {
  pub readonly width: u16,
  pub readonly height: u16,
  // For each row, the columns at which it changes between outside and inside, in order.
  flips: List<List<u16>>,
  strokes: List<Stroke>,
  // For each strip of rows, the strokes that may touch it.
  strips: List<List<Size>>,
}

// A stretch that's ready to draw. It touches only the pixels in left..right and top..bottom that
// are within `half_run` of where its line, which moves `slope` columns in a row, meets their row.
data Stroke {
  segment: Segment,
  left: Int,
  right: Int,
  top: Int,
  bottom: Int,
  slope: F32,
  half_run: F32,
  inner: Brush,
  outer: Brush,
}

data Brush { inverse_reach: F32, factors: [F32; 4] }

pub fn Raster.new(width: u16, height: u16, outlines: [Outline]) -> Raster {
  var raster = Raster {
    width,
    height,
    flips: List.filled(height, List<u16>()),
    strokes: [],
    strips: List.filled(Int(height).ceil_div(strip_height), List<Size>()),
  }

  for outline in outlines {
    for index, stretch in outline.stretches {
      end = outline.end_of(index)
      raster.add_flips(stretch.start, end)
      raster.add_stroke(stretch.start, end, stretch.profile)
    }
  }

  for edit columns in raster.flips { columns.sort() }
  raster
}

pub fn Raster.stretch_count(self) -> Size { @strokes.size }

// A row through a stretch's upper end counts and one through its lower end doesn't, so a closed
// outline gives each row an even number of flips.
fn Raster.add_flips(edit self, start: Point, end: Point) {
  (upper, lower) = if start.y < end.y { (start, end) } else { (end, start) }
  rise = lower.y - upper.y
  for y in first_pixel_from(upper.y, @height)..first_pixel_from(lower.y, @height) {
    x = upper.x + ((y * units_per_pixel - upper.y) * (lower.x - upper.x)).ceil_div(rise)
    @flips[y].push(u16(first_pixel_from(x, @width)))
  }
}

fn Raster.add_stroke(edit self, start: Point, end: Point, profile: Profile) {
  segment = Segment(start, end)
  reach = reach_in_pixels(max(profile.inner.reach, profile.outer.reach))
  margin = (reach * F32(units_per_pixel) + 1.0).to_int() else panic("a reach is finite")
  is_level = start.y == end.y
  stroke = Stroke {
    segment,
    left: first_pixel_from(min(start.x, end.x) - margin, @width),
    right: first_pixel_from(max(start.x, end.x) + margin, @width),
    top: first_pixel_from(min(start.y, end.y) - margin, @height),
    bottom: first_pixel_from(max(start.y, end.y) + margin, @height),
    slope: if is_level { 0.0 } else { segment.along_x / segment.along_y },
    half_run: 1.0 + if is_level { F32(@width) } else { reach / segment.along_y.abs() },
    inner: Brush(profile.inner),
    outer: Brush(profile.outer),
  }

  for strip in stroke.top / strip_height..stroke.bottom.ceil_div(strip_height) {
    @strips[strip].push(@strokes.size)
  }

  @strokes.push(stroke)
}

// Returns the first of `count` pixels whose center isn't before a position, or else `count`.
fn first_pixel_from(position: Int, count: u16) -> Int {
  position.ceil_div(units_per_pixel).clamp(0, count)
}

fn Brush.new(falloff: Falloff) -> Brush {
  Brush { inverse_reach: 1.0 / reach_in_pixels(falloff.reach), factors: falloff.curve.factors }
}

pub simd fn Raster.draw_row(self, y: Int, edit row: [u8]) {
  require 0 <= y < @height, row.size == @width

  var filled = 0
  for index, column in @flips[y] {
    row[filled..column].fill(if index % 2 == 0 { clear } else { solid })
    filled = column
  }

  row[filled..].fill(clear)
  for index in @strips[y / strip_height] {
    stroke = @strokes[index]
    if stroke.top <= y < stroke.bottom { stroke.soften_row(F32(y), edit row) }
  }
}

// It does no harm to soften a pixel that's out of reach, so this works in whole, aligned blocks.
inline fn Stroke.soften_row(self, y: F32, edit row: [u8]) {
  middle = @segment.x + (y - @segment.y) * @slope
  end = (middle + @half_run).to_int_clamped(@left, @right)
  var x = (middle - @half_run).to_int_clamped(@left, @right) / lanes * lanes
  while x < end {
    if x + lanes <= row.size {
      @soften_block(F32(x), y, edit row[x..x + lanes])
    } else {
      var block = [clear; lanes]
      block[..row.size - x].copy_from(row[x..])
      @soften_block(F32(x), y, edit block)
      row[x..].copy_from(block[..row.size - x])
    }

    x += lanes
  }
}

inline fn Stroke.soften_block(self, x: F32, y: F32, edit block: [u8]) {
  require block.size == lanes

  var pixels = [i32(0); lanes]
  for k in 0..lanes { pixels[k] = block[k] }
  for k in 0..lanes {
    inside = pixels[k] >= 128
    inverse_reach = if inside { @inner.inverse_reach } else { @outer.inverse_reach }
    nearness = 1.0 - @segment.distance_to(x + F32(k), y) * inverse_reach
    fade = fade_at(
      if nearness > 0.0 { nearness } else { 0.0 },
      if inside { @inner.factors[0] } else { @outer.factors[0] },
      if inside { @inner.factors[1] } else { @outer.factors[1] },
      if inside { @inner.factors[2] } else { @outer.factors[2] },
      if inside { @inner.factors[3] } else { @outer.factors[3] },
    )

    // Flipping the bits of a pixel that's inside turns it into its fade, and back.
    flip: i32 = if inside { 255 } else { 0 }
    pixels[k] = max(pixels[k] ^ flip, i32(fade.to_int_clamped(0, 127))) ^ flip
  }

  for k in 0..lanes { block[k] = u8.wrap(pixels[k]) }
}
