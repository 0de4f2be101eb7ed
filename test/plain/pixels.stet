// What a pixel means, and how a patch rounds one.

pub const clear: u8 = 0
pub const solid: u8 = 255

pub fn is_inside(pixel: u8) -> Bool { pixel >= 128 }

pub fn is_gray(pixel: u8) -> Bool { 0 < pixel < 255 }

pub fn is_faithful(original: u8, shown: u8, tolerance: u8) -> Bool {
  (Int(shown) - original).abs() <= if is_gray(original) { Int(tolerance) } else { 0 }
}

pub fn to_level(pixel: u8, tolerance: u8) -> u8 {
  if pixel == solid { return top_level(tolerance) }
  u8((Int(pixel) + tolerance) / spacing(tolerance))
}

pub fn from_level(level: u8, tolerance: u8) -> u8 { u8(min(level * spacing(tolerance), 255)) }

pub fn top_level(tolerance: u8) -> u8 { u8(Int(solid).ceil_div(spacing(tolerance))) }

fn spacing(tolerance: u8) -> Int { 2 * Int(tolerance) + 1 }

pub fn patch_level(original: u8, drawn: u8, tolerance: u8) -> u8? {
  if is_faithful(original, drawn, tolerance) { none } else { to_level(original, tolerance) }
}
