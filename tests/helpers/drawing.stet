// Helps to draw the masks that the tests use.

import matte { Mask }

// Asks for the level at each x and y, with a new random number each time, and rounds it.
pub fn rounded_mask(width: u16, height: u16, level_at: fn(Int, Int, Int) -> F64) -> Mask {
  var chance = 1
  Mask.filled_by(width, height, (x, y) => {
    chance = chance * 48_271 % 2_147_483_647
    u8((level_at(x, y, chance) + 0.5).to_int_clamped(0, 255))
  })
}

pub fn distance(across: Int, down: Int) -> F64 { F64(across * across + down * down).sqrt() }

// The level at a depth inside an edge, which fades straight from clear to solid over `feather`
// pixels.
pub fn edge_level(depth: F64, feather: F64) -> F64 {
  255.0 * (0.5 + depth / feather).clamp(0.0, 1.0)
}

// Slanting stripes for the longest masks. Each fades in over about 28 pixels, and ends sharply.
pub fn stripes(x: Int, y: Int) -> u8 { u8((((x + y) % 700 - 350) * 9).clamp(0, 255)) }
