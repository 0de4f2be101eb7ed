// The outline model of a matte.
//
// A pixel is inside if an odd number of outlines surround its center. Each stretch gives it a fade,
// by its distance from that stretch and the falloff for its side, and the largest fade wins.

import ./softness { Profile }

pub const fraction_bits = 6
pub const units_per_pixel = 1 << fraction_bits

// The most pixels that a stretch may span in either direction.
pub const max_step = 255

// A position in 64ths of a pixel, from the center of the top left pixel. y grows downward.
pub data Point { x: Position, y: Position }

// There's room for the largest frame, and as much again on each side.
pub type Position = Int where -65_536 * units_per_pixel <= it <= 2 * 65_536 * units_per_pixel

// A straight piece of the contour, which ends where the next one starts.
pub data Stretch { start: Point, profile: Profile }

// A closed loop. Its last stretch ends where its first starts.
pub data Outline { stretches: List<Stretch> }

pub fn Outline.end_of(self, index: Size) -> Point {
  @stretches[(index + 1) % @stretches.size].start
}

// The line between two points, measured in pixels. `along` is its direction, and has a length of 1.
pub data Segment { x: F32, y: F32, along_x: F32, along_y: F32, length: F32 }

pub fn Segment.new(start: Point, end: Point) -> Segment {
  (dx, dy) = (in_pixels(end.x - start.x), in_pixels(end.y - start.y))
  length = (dx * dx + dy * dy).sqrt()
  (along_x, along_y) = if start == end { (F32(1), F32(0)) } else { (dx / length, dy / length) }
  Segment { x: in_pixels(start.x), y: in_pixels(start.y), along_x, along_y, length }
}

// How far a position is to the right of the segment's line.
pub inline fn Segment.offset_of(self, x: F32, y: F32) -> F32 {
  (y - @y) * @along_x - (x - @x) * @along_y
}

pub inline fn Segment.distance_to(self, x: F32, y: F32) -> F32 {
  half = @length * 0.5
  past_end = ((x - @x) * @along_x + (y - @y) * @along_y - half).abs() - half
  beyond = if past_end > 0.0 { past_end } else { 0.0 }
  across = @offset_of(x, y)
  (across * across + beyond * beyond).sqrt()
}

fn in_pixels(units: Int) -> F32 { F32(units) / F32(units_per_pixel) }
