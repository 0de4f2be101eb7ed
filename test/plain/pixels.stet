// What a pixel means, and how a patch rounds one.

pub const clear: u8 = 0
pub const solid: u8 = 255

pub fn is_inside(pixel: u8) -> Bool { pixel >= 128 }

pub fn is_gray(pixel: u8) -> Bool { 0 < pixel < 255 }

pub fn is_faithful(original: u8, shown: u8, tolerance: u8) -> Bool {
  (Int(shown) - original).abs() <= if is_gray(original) { Int(tolerance) } else { 0 }
}

// The grays that patches round to, in order. They're evenly spaced through the anchor, from the
// last that isn't above clear to the first that isn't below solid.
pub type Levels { grays: List<Int> }

pub fn Levels.new(tolerance: u8, anchor: u8) -> Levels {
  spacing = 2 * Int(tolerance) + 1
  var grays: List<Int> = [anchor]
  while grays[0] > clear { grays.insert(0, grays[0] - spacing) }
  while grays[grays.size - 1] < solid { grays.push(grays[grays.size - 1] + spacing) }
  Levels { grays }
}

pub fn Levels.top(self) -> u8 { u8(@grays.size - 1) }

pub fn Levels.level_of(self, pixel: u8) -> u8 {
  if pixel == clear { return 0 }
  if pixel == solid { return @top() }
  u8(@grays.find_min_by(gray => (gray - pixel).abs()) else panic("the anchor is there"))
}

pub fn Levels.pixel_of(self, level: u8) -> u8 { u8(@grays[level].clamp(0, 255)) }
