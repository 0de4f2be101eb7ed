// What's promised of each pixel, and the rounded values by which a patch keeps that promise.

import ./mask { clear, solid }

// Whether `shown` may stand for `original`.
pub fn is_faithful(original: u8, shown: u8, tolerance: u8) -> Bool {
  claim if original == 0 or original == 255 {
    result == (shown == original)
  } else {
    result == (-Int(tolerance) <= Int(shown) - Int(original) <= tolerance)
  }

  allowed = if original == clear or original == solid { 0 } else { tolerance }
  max(original, shown) - min(original, shown) <= allowed
}

// Rounds a pixel to a level. Levels count up from 0, and are as far apart as the tolerance allows.
pub fn to_level(pixel: u8, tolerance: u8) -> u8 {
  claim result <= top_level(tolerance)
  claim is_faithful(pixel, from_level(result, tolerance), tolerance)

  if pixel == solid { return top_level(tolerance) }
  u8((Int(pixel) + tolerance) / spacing(tolerance))
}

// The top level is solid, so it may be nearer to the one below than the others are.
pub fn from_level(level: u8, tolerance: u8) -> u8 {
  claim never panics

  u8(min(level * spacing(tolerance), solid))
}

pub fn top_level(tolerance: u8) -> u8 { u8(Int(solid).ceil_div(spacing(tolerance))) }

fn spacing(tolerance: u8) -> Int { 2 * Int(tolerance) + 1 }

// Returns the level to store for a pixel, or none if what the outlines have drawn will do.
pub fn patch_level(original: u8, drawn: u8, tolerance: u8) -> u8? {
  claim (result is none) == is_faithful(original, drawn, tolerance)
  claim never panics

  if is_faithful(original, drawn, tolerance) { none } else { to_level(original, tolerance) }
}

// Whatever the outlines draw, there's no pinhole, no speck and no pixel that's too far off.
pub proof fn no_pixel_is_spoiled(original: u8, drawn: u8, tolerance: u8) {
  spec shown = match patch_level(original, drawn, tolerance) {
    some(level) => from_level(level, tolerance)
    none => drawn
  }

  claim if original == 255 { shown == 255 }
  claim if original == 0 { shown == 0 }
  claim (Int(shown) - Int(original)).abs() <= tolerance
}
