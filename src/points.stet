// The last step of a view's pixel, which remaps its total by the black and white points and rounds
// it. The points act first, since they can turn one level into 255.

import ./view_scales { gain_whole, solid_total, total_level, trimmed_level }

// `gain` is how many levels they make of each one that's between them.
pub type Points { pub readonly black: u8, pub readonly white: u8, gain: u32 } where black < white
  claim @gain == 255 * gain_whole / (@white - @black)

// Returns none for 0 and 255, which leave every value as it is.
pub fn Points.of(black: u8, white: u8) -> Points? {
  require black < white

  if black == 0 and white == 255 { return none }
  Points { black, white, gain: 255 * gain_whole / u32(white - black) }
}

// These two say in exact numbers what `nearest_gray` and `remap` work out in a u64. They're for
// the proofs, and have to stay apart from the code that they check.
pub spec fn gray_of(total: Int, points: Points?) -> Int {
  remapped = if points is some(given) { given.remapped(total) } else { total }
  (remapped + total_level / 2) / total_level
}

pub spec fn Points.remapped(self, total: Int) -> Int {
  claim 0 <= result <= solid_total

  above = max(total / gain_whole - @black * trimmed_level, 0)
  min(above, (@white - @black) * trimmed_level) * @gain
}

pub inline fn nearest_gray(total: u64, points: Points?) -> u8 {
  proved require total <= solid_total

  claim never panics
  claim result == gray_of(total, points)

  remapped = if points is some(given) { given.remap(total) } else { total }
  u8((remapped + total_level / 2) / total_level)
}

inline fn Points.remap(self, total: u64) -> u64 {
  (black, white) = (u64(@black) * trimmed_level, u64(@white) * trimmed_level)
  ((total / gain_whole).clamp(black, white) - black) * @gain
}

// Say that a total is within `error` of the value `numerator` / `denominator`. Once it's remapped,
// it's within 255 times the error of the new value, and a little more for the trimming and for the
// gain's rounding.
pub proof fn a_remap_is_nearly_exact(
  points: Points,
  total: Int,
  numerator: Int,
  denominator: Int,
  error: Int,
) {
  require total >= 0,
    denominator > 0,
    (total_level * numerator - total * denominator).abs() <= error * denominator

  spec gap = Int(points.white) - points.black
  spec above = min(max(numerator - points.black * denominator, 0), gap * denominator)

  claim (solid_total * above - points.remapped(total) * (gap * denominator)).abs()
    <= 255 * (error + gain_whole + trimmed_level) * (gap * denominator)

  trimmed = total / gain_whole
  kept = min(max(trimmed - points.black * trimmed_level, 0), gap * trimmed_level)
  prove (total_level * numerator - gain_whole * (trimmed * denominator)).abs()
    <= (error + gain_whole) * denominator
  prove kept * denominator == min(
    max(trimmed * denominator - trimmed_level * (points.black * denominator), 0),
    trimmed_level * (gap * denominator),
  )
  lost = 255 * gain_whole - points.gain * gap
  prove 0 <= lost <= 255
}
