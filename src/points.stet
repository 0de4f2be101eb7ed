// The last step of a view's pixel, which gives its value the black and white points and rounds it.
//
// A *total* is a value in 2^56ths of a gray level. The points act before it's rounded, since they
// can stretch one level to 255.

// `gain` is how much they stretch the levels between them, in 2^24ths.
pub type Points { pub readonly black: u8, pub readonly white: u8, gain: u32 } where black < white
  claim @gain == (255 << 24) / (@white - @black)

// Returns none for 0 and 255, which leave every value as it is.
pub fn Points.of(black: u8, white: u8) -> Points? {
  require black < white

  if black == 0 and white == 255 { return none }
  Points { black, white, gain: (255 << 24) / u32(white - black) }
}

pub spec fn gray_of(total: Int, points: Points?) -> Int {
  stretched = if points is some(given) { given.stretched(total) } else { total }
  (stretched + (1 << 55)) / (1 << 56)
}

pub spec fn Points.stretched(self, total: Int) -> Int {
  claim 0 <= result <= 255 << 56

  min(max(total / (1 << 24) - @black * (1 << 32), 0), (@white - @black) * (1 << 32)) * @gain
}

pub inline fn nearest_gray(total: u64, points: Points?) -> u8 {
  proved require total <= 255 << 56

  claim never panics
  claim result == gray_of(total, points)

  stretched = if points is some(given) { given.stretch(total) } else { total }
  u8((stretched + (1 << 55)) >> 56)
}

inline fn Points.stretch(self, total: u64) -> u64 {
  (black, white) = (u64(@black) << 32, u64(@white) << 32)
  ((total >> 24).clamp(black, white) - black) * @gain
}

// Say that a total is within `error` of the value `numerator` / `denominator`. Its stretch is then
// within 255 times the error, and a little for the stretch's own rounding, of the new value.
pub proof fn a_stretch_is_nearly_exact(
  points: Points,
  total: Int,
  numerator: Int,
  denominator: Int,
  error: Int,
) {
  require total >= 0,
    denominator > 0,
    ((1 << 56) * numerator - total * denominator).abs() <= error * denominator

  spec gap = Int(points.white) - points.black
  spec above = min(max(numerator - points.black * denominator, 0), gap * denominator)

  claim ((255 << 56) * above - points.stretched(total) * (gap * denominator)).abs()
    <= 255 * (error + (1 << 24) + (1 << 32)) * (gap * denominator)

  top = total / (1 << 24)
  kept = min(max(top - points.black * (1 << 32), 0), gap * (1 << 32))
  prove ((1 << 56) * numerator - (1 << 24) * (top * denominator)).abs()
    <= (error + (1 << 24)) * denominator
  prove kept * denominator == min(
    max(top * denominator - (1 << 32) * (points.black * denominator), 0),
    (1 << 32) * (gap * denominator),
  )
  lost = (255 << 24) - points.gain * gap
  prove 0 <= lost <= 255
  prove 0 <= kept * denominator <= (1 << 32) * (gap * denominator)
}
