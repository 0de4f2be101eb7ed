// How an edge fades from halfway at its contour to solid on one side and clear on the other.
//
// A pixel's *fade* is how many gray levels it is from solid if it's inside, or from clear if it's
// outside. Its *nearness* is 1 on the contour, and 0 where the softness ends.

pub const max_fade = 127

// Each curve is a polynomial from nearness to fade, given by its factors from the first power up.
pub table Curve | factors: [F32; 4] {
  linear        | [1.0, 0.0, 0.0, 0.0]
  eased         | [0.5, 0.75, -0.25, 0.0]
  smoothstep    | [0.0, 1.5, -0.5, 0.0]
  gaussian      | [0.15625, -0.6875, 2.5625, -1.03125]  // This ends at 2.8 standard deviations.
}

// A code for how far the softness extends from the contour. 0 is a hard edge and 1 is a quarter of
// a pixel. From there the distance doubles every 16 codes, up to 256 pixels.
pub type Reach = Int where 0 <= it <= max_reach

pub const max_reach = 161

// The codes are the top bits of an F32, counted from just below 0.25.
const reach_shift = 19
const reach_bias = (125 << 4) - 1

// One side of an edge.
pub data Falloff { reach: Reach, curve: Curve }

pub data Profile { inner: Falloff, outer: Falloff }

pub const hard_side = Falloff { reach: 0, curve: :linear }
pub const hard_edge = Profile { inner: hard_side, outer: hard_side }

// A profile in four bytes, for long lists.
pub data ShortProfile {
  inner_reach: ShortReach,
  outer_reach: ShortReach,
  inner_curve: Curve,
  outer_curve: Curve,
}

type ShortReach = u8 where it <= max_reach

pub inline fn Profile.short(self) -> ShortProfile {
  ShortProfile {
    inner_reach: u8(@inner.reach),
    outer_reach: u8(@outer.reach),
    inner_curve: @inner.curve,
    outer_curve: @outer.curve,
  }
}

pub inline fn ShortProfile.full(self) -> Profile {
  Profile {
    inner: Falloff { reach: @inner_reach, curve: @inner_curve },
    outer: Falloff { reach: @outer_reach, curve: @outer_curve },
  }
}

// A hard edge's distance isn't quite 0, so that it can be divided by.
pub fn reach_in_pixels(reach: Reach) -> F32 {
  if reach == 0 { 1.0 / 4096.0 } else { F32.from_bits(u32((reach + reach_bias) << reach_shift)) }
}

// How far the softer side extends, in pixels.
pub fn Profile.reach(self) -> F32 { reach_in_pixels(max(@inner.reach, @outer.reach)) }

// How much of a matte's `area_budget` one stretch uses. A hard edge uses none.
pub fn Profile.area(self) -> Int { areas[max(@inner.reach, @outer.reach)] }

const areas = for_each_reach(pixels => pixels * pixels)

// Makes a table of whole numbers from each reach in pixels. The build works it out, so that reading
// a file converts no float that could be out of range.
pub fn for_each_reach(measure: fn(F32) -> F32) -> [u32; max_reach + 1] {
  var all = [u32(0); max_reach + 1]
  for reach, edit item in all {
    item = u32(measure(reach_in_pixels(reach)).to_int() else panic("a reach is finite"))
  }

  all
}

// Without this limit, a tiny file could pile up wide stretches that take minutes to draw.
pub fn area_budget(width: u16, height: u16) -> Int { 16 * Int(width) * Int(height) }

// Returns the longest reach that's no more than a distance, or 0 if there's none.
pub fn reach_within(pixels: F32) -> Reach {
  ((Int(pixels.abs().bits()) >> reach_shift) - reach_bias).clamp(0, max_reach)
}

// The same for a distance that isn't negative, but not limited to the reaches that there are.
pub inline fn reach_code(pixels: F32) -> i32 { i32(pixels.bits() >> reach_shift) - reach_bias }

// Returns a fade that's rounded by dropping its fraction.
pub inline fn fade_at(nearness: F32, a: F32, b: F32, c: F32, d: F32) -> F32 {
  fade = unlimited_fade_at(nearness, a, b, c, d)
  if fade < F32(max_fade) { fade } else { F32(max_fade) }
}

// The same, but it may be above `max_fade`.
pub inline fn unlimited_fade_at(nearness: F32, a: F32, b: F32, c: F32, d: F32) -> F32 {
  nearness * (a + nearness * (b + nearness * (c + nearness * d))) * 127.5 + 0.5
}
