// What's promised of each pixel, and the rounded values by which a patch keeps that promise.

import ./mask { clear, solid }

// Whether `shown` may stand for `original`.
pub fn is_faithful(original: u8, shown: u8, tolerance: u8) -> Bool {
  claim if original == 0 or original == 255 {
    result == (shown == original)
  } else {
    result == (-Int(tolerance) <= Int(shown) - Int(original) <= tolerance)
  }

  allowed = if original == clear or original == solid { 0 } else { tolerance }
  max(original, shown) - min(original, shown) <= allowed
}

// The levels that patches round to. They count up from 0, are as far apart as the tolerance allows,
// and include the gray `anchor`. The first is clear and the top one is solid, so those two may be
// nearer to their neighbors than the others are.
pub data Rounding { tolerance: u8, anchor: u8 = clear }

pub fn to_level(pixel: u8, rounding: Rounding) -> u8 {
  claim result <= top_level(rounding)
  claim is_faithful(pixel, from_level(result, rounding), rounding.tolerance)

  if pixel == clear { return 0 }
  if pixel == solid { return top_level(rounding) }
  u8((Int(pixel) + shift(rounding) + rounding.tolerance) / spacing(rounding))
}

pub fn from_level(level: u8, rounding: Rounding) -> u8 {
  claim never panics

  u8((level * spacing(rounding) - shift(rounding)).clamp(clear, solid))
}

pub fn top_level(rounding: Rounding) -> u8 {
  u8((solid + shift(rounding)).ceil_div(spacing(rounding)))
}

// Two levels are neighbors just if their grays are no farther apart than this.
pub fn widest_step(rounding: Rounding) -> u8 {
  if top_level(rounding) == 1 { solid } else { u8(min(spacing(rounding), solid - 1)) }
}

fn spacing(rounding: Rounding) -> Int { 2 * Int(rounding.tolerance) + 1 }

// How far the levels are moved down, so that one falls on the anchor.
fn shift(rounding: Rounding) -> Int { (-Int(rounding.anchor)).floor_mod(spacing(rounding)) }

// Returns the level to store for a pixel, or none if what the outlines have drawn will do.
pub fn patch_level(original: u8, drawn: u8, rounding: Rounding) -> u8? {
  claim (result is none) == is_faithful(original, drawn, rounding.tolerance)
  claim never panics

  if is_faithful(original, drawn, rounding.tolerance) { none } else { to_level(original, rounding) }
}

// Grain that's within the tolerance of the anchor is patched as one flat gray.
pub proof fn grain_rounds_to_its_anchor(pixel: u8, rounding: Rounding) {
  require 0 < pixel < 255, (Int(pixel) - rounding.anchor).abs() <= rounding.tolerance

  claim from_level(to_level(pixel, rounding), rounding) == rounding.anchor
}
