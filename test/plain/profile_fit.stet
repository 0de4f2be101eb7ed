// Finds the softness profile that suits a stretch best.
//
// For each curve, a pixel comes out well enough over one interval of reaches. Each pixel votes for
// its intervals, so a single pass counts the misses of every falloff.

import /src/mask { Mask }
import ./band { Sample }
import ./outline { Segment }
import ./pixels { is_gray, is_inside, solid }
import ./softness {
  Curve, Falloff, Profile, fade_at, hard_side, max_fade, max_reach, reach_in_pixels, reach_within,
}

// `misses` estimates how many pixels the profile would leave to be patched.
pub data Fit { profile: Profile, misses: Int }

const curve_count = Curve.all.size

// A pixel's fade is at least f if the reach is at least its distance times
// `reach_ratios[f][curve]`.
const reach_ratios = make_reach_ratios()

fn make_reach_ratios() -> [[F32; curve_count]; max_fade + 1] {
  var ratios = [[F32(0); curve_count]; max_fade + 1]
  for curve in Curve.all {
    [a, b, c, d] = curve.factors
    for fade in 1..=max_fade {
      steps = 1 << 24  // This is all the precision that an F32 has.
      least = steps.partition_point(step => fade_at(F32(step) / F32(steps), a, b, c, d) < F32(fade))
      ratios[fade][Int(curve)] = F32(steps) / F32(steps - least)
    }
  }

  ratios
}

// The votes on one stretch's profile. The outer side's ballot is first.
pub type Poll {
  segment: Segment,
  tolerance: u8,
  samples: Size,
  ballots: [Ballot; 2],
  // Whether the stretch has left the contour, so that a sample is over a pixel on the wrong side.
  pub readonly strays: Bool = false,
}

pub fn Poll.new(segment: Segment, samples: [Sample], tolerance: u8) -> Poll {
  var poll = Poll { segment, tolerance, samples: samples.size, ballots: [Ballot {}; 2] }
  for Sample { x, y, pixel } in samples {
    offset = segment.offset_of(x, y)
    (low, high) = allowed_fades(pixel, offset > 0.0, tolerance)
    poll.ballots[Int(offset > 0.0)].vote(offset.abs(), low, high)
    if low > max_fade and offset.abs() > 1.0 { poll.strays = true }
  }

  poll
}

// The frame may cut one side's samples short. That side may then reach as far as the other does.
pub fn Poll.allow_for_frame(edit self, mask: Mask) {
  for side, sign in [F32(-1), F32(1)] {
    (along, across) =
      (@segment.length * 0.5, sign * reach_in_pixels(@ballots[1 - side].longest_reach()))
    x = floor(@segment.x + along * @segment.along_x - across * @segment.along_y + 0.5)
    y = floor(@segment.y + along * @segment.along_y + across * @segment.along_x + 0.5)
    if not (0 <= x < mask.width and 0 <= y < mask.height) {
      @ballots[side].farthest = max(@ballots[0].farthest, @ballots[1].farthest)
    }
  }
}

// Softness also spreads around a stretch's ends and across thin shapes, onto pixels that belong to
// other stretches. This lets every pixel in reach vote against the falloffs that would spoil it.
pub fn Poll.hear_bystanders(edit self, mask: Mask) {
  radius = reach_in_pixels(max(@ballots[0].longest_reach(), @ballots[1].longest_reach()))

  // Around a wide edge, one pixel speaks for a square of them.
  spacing = 1 + floor(radius / 16.0)
  margin = floor(radius).round_up(spacing)
  for along in -margin..=floor(@segment.length) + margin + 1 by spacing {
    for across in -margin..=margin by spacing {
      x = floor(@segment.x + F32(along) * @segment.along_x - F32(across) * @segment.along_y + 0.5)
      y = floor(@segment.y + F32(along) * @segment.along_y + F32(across) * @segment.along_x + 0.5)
      if not (0 <= x < mask.width and 0 <= y < mask.height) { continue }
      pixel = mask.at(x, y)
      (_, high) = allowed_fades(pixel, is_inside(pixel), @tolerance)
      distance = @segment.distance_to(F32(x), F32(y))
      @ballots[Int(is_inside(pixel))].object(distance, high, i32(spacing * spacing))
    }
  }
}

// Of the profiles that do about as well, this prefers one like `previous`, which takes fewer bits.
pub fn Poll.winner(self, previous: Profile) -> Fit {
  (outer, outer_hits) = @ballots[0].winner(previous.outer)
  (inner, inner_hits) = @ballots[1].winner(previous.inner)
  Fit { profile: Profile { inner, outer }, misses: @samples - inner_hits - outer_hits }
}

// The least and the most fade that a pixel may get, if it's drawn on the given side of the contour.
fn allowed_fades(pixel: u8, inside: Bool, tolerance: u8) -> (Int, Int) {
  fade = Int(if inside { solid - pixel } else { pixel })
  if is_gray(pixel) { (fade - tolerance, fade + tolerance) } else { (fade, fade) }
}

fn floor(pixels: F32) -> Int { pixels.floor().to_int() else panic("a position is finite") }

// The votes from one side of a stretch. The arrays hold the change from each reach to the next.
type Ballot {
  // The pixels that come out well enough.
  hits: [[i32; curve_count]; max_reach + 2] = [[0; curve_count]; max_reach + 2],
  // The pixels that need some fade and are within reach.
  touched: [i32; max_reach + 2] = [0; max_reach + 2],
  // The bystanders that get too much fade.
  spoiled: [[i32; curve_count]; max_reach + 2] = [[0; curve_count]; max_reach + 2],
  farthest: F32 = 0.0,
}

// Votes for the falloffs whose fade at this distance is in low..=high.
inline fn Ballot.vote(edit self, distance: F32, low: Int, high: Int) {
  // On the contour itself, every falloff is at its largest.
  if low > max_fade or (distance < 0.001 and high < max_fade) { return }
  @farthest = max(@farthest, distance)
  if low > 0 { @touched[reach_within(distance) + 1] += 1 }
  for curve in 0..curve_count {
    @hits[if low > 0 { shortest_reach(distance, low, curve) } else { 0 }][curve] += 1
    if high < max_fade { @hits[shortest_reach(distance, high + 1, curve)][curve] -= 1 }
  }
}

// Votes against the falloffs whose fade at this distance is above `high`.
fn Ballot.object(edit self, distance: F32, high: Int, weight: i32) {
  if high >= max_fade { return }
  for curve in 0..curve_count {
    @spoiled[shortest_reach(distance, high + 1, curve)][curve] += weight
  }
}

// The first reach that gives a pixel this much fade. It's one past the last if none does.
inline fn shortest_reach(distance: F32, fade: Int, curve: Int) -> Int {
  reach_within(distance * reach_ratios[fade][curve]) + 1
}

// The samples say nothing about a reach that goes far beyond them.
fn Ballot.longest_reach(self) -> Int { reach_within(@farthest * 1.1 + 0.5) }

// Returns the best falloff, and how many pixels it draws well enough.
fn Ballot.winner(self, previous: Falloff) -> (Falloff, Int) {
  var best = (hard_side, 0), best_score = Int.min_value()
  var hits = [0; curve_count], spoiled = [0; curve_count], touched = 0
  for reach in 0..=@longest_reach() {
    touched += @touched[reach]
    change_bits = (reach - previous.reach).abs().bit_width()
    for curve in Curve.all {
      hits[Int(curve)] += @hits[reach][Int(curve)]
      spoiled[Int(curve)] += @spoiled[reach][Int(curve)]

      // A falloff has to get most of what it touches right. A few lucky hits in glass or smoke
      // would only break one patch into many.
      votes = 2 * (hits[Int(curve)] - spoiled[Int(curve)]) - touched
      score = 4 * votes - change_bits - 2 * Int(curve != previous.curve)
      if score > best_score {
        best = (Falloff { reach, curve }, hits[Int(curve)])
        best_score = score
      }
    }
  }

  best
}
