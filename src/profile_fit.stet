// Finds the softness profile that suits a stretch best.
//
// For each curve, a pixel comes out well enough over one interval of reaches. Each pixel votes for
// its intervals, so a single pass counts the misses of every falloff.

import ./band { Sample }
import ./mask { is_gray, solid }
import ./outline { Segment }
import ./softness { Curve, Falloff, Profile, fade_at, hard_side, max_fade, max_reach, reach_within }

// `misses` estimates how many pixels the profile would leave to be patched.
pub data Fit { profile: Profile, misses: Int }

const curve_count = Curve.all.size

// A pixel's fade is at least f if the reach is at least its distance times
// `reach_ratios[f][curve]`.
const reach_ratios = make_reach_ratios()

fn make_reach_ratios() -> [[F32; curve_count]; max_fade + 1] {
  var ratios = [[F32(0); curve_count]; max_fade + 1]
  for curve in Curve.all {
    [a, b, c, d] = curve.factors
    for fade in 1..=max_fade {
      steps = 1 << 24  // This is all the precision that an F32 has.
      least = steps.partition_point(step => fade_at(F32(step) / F32(steps), a, b, c, d) < F32(fade))
      ratios[fade][Int(curve)] = F32(steps) / F32(steps - least)
    }
  }

  ratios
}

// Of the profiles that do about as well, this prefers one like `previous`, which takes fewer bits.
pub fn fit_profile(segment: Segment, samples: [Sample], tolerance: u8, previous: Profile) -> Fit {
  var ballots = [Ballot {}; 2], cut_off = 0
  for Sample { x, y, pixel } in samples {
    offset = segment.offset_of(x, y)
    distance = offset.abs()
    fade = Int(if offset > 0.0 { solid - pixel } else { pixel })
    allowed = if is_gray(pixel) { Int(tolerance) } else { 0 }
    ballots[Int(offset > 0.0)].vote(distance, fade - allowed, fade + allowed)

    // A solid or clear sample on the wrong side also stands for those between it and the stretch.
    if fade == solid {
      cut_off += distance.to_int() else panic("a distance is finite")
    }
  }

  (outer, outer_hits) = ballots[0].winner(previous.outer)
  (inner, inner_hits) = ballots[1].winner(previous.inner)
  Fit {
    profile: Profile { inner, outer },
    misses: samples.size - inner_hits - outer_hits + cut_off,
  }
}

// The votes from one side of a stretch. The arrays hold the change from each reach to the next.
type Ballot {
  // The pixels that come out well enough.
  hits: [[i32; curve_count]; max_reach + 2] = [[0; curve_count]; max_reach + 2],
  // The pixels that need some fade and are within reach.
  touched: [i32; max_reach + 2] = [0; max_reach + 2],
  farthest: F32 = 0.0,
}

// Votes for the falloffs whose fade at this distance is in low..=high.
inline fn Ballot.vote(edit self, distance: F32, low: Int, high: Int) {
  // On the contour itself, every falloff is at its largest.
  if low > max_fade or (distance < 0.001 and high < max_fade) { return }
  @farthest = max(@farthest, distance)
  if low > 0 { @touched[reach_within(distance) + 1] += 1 }
  for curve in 0..curve_count {
    first = if low > 0 { reach_within(distance * reach_ratios[low][curve]) + 1 } else { 0 }
    @hits[first][curve] += 1
    if high < max_fade {
      @hits[reach_within(distance * reach_ratios[high + 1][curve]) + 1][curve] -= 1
    }
  }
}

// Returns the best falloff, and how many pixels it draws well enough.
fn Ballot.winner(self, previous: Falloff) -> (Falloff, Int) {
  var best = (hard_side, 0), best_score = Int.min_value()
  var hits = [0; curve_count], touched = 0

  // A longer reach would touch pixels that had no vote.
  for reach in 0..=reach_within(@farthest * 1.1 + 0.5) {
    touched += @touched[reach]
    change_bits = (reach - previous.reach).abs().bit_width()
    for curve in Curve.all {
      hits[Int(curve)] += @hits[reach][Int(curve)]

      // A falloff has to get most of what it touches right. A few lucky hits in glass or smoke
      // would only break one patch into many.
      score = 4 * (2 * hits[Int(curve)] - touched) - change_bits - 2 * Int(curve != previous.curve)
      if score > best_score {
        best = (Falloff { reach, curve }, hits[Int(curve)])
        best_score = score
      }
    }
  }

  best
}
