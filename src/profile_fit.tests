import random
import ./outline { Outline, Point, Stretch }
import ./raster { Raster }
import ./rounding { is_faithful }
import ./softness { hard_edge }

// One slanting side of a triangle crosses a frame of 40 by 40 pixels.
const corners = [Point { x: 900, y: 9000 }, Point { x: 1700, y: -7000 }, Point { x: 20_000, y: 0 }]
const edge = Segment(corners[0], corners[1])

fn drawn_samples(profile: Profile) -> List<Sample> {
  raster = Raster(40, 40, [Outline { stretches: corners.map(start => Stretch { start, profile }) }])
  var samples = List<Sample>(), row = [u8(0); 40]
  for y in 0..40 {
    raster.draw_row(y, edit row)
    for x, pixel in row { samples.push(Sample { x: F32(x), y: F32(y), pixel }) }
  }

  samples
}

test "an edge that was drawn from a profile is fitted with no misses" {
  inner = Falloff { reach: each(0, 30, 55, 90), curve: each(Curve.all) }
  samples = drawn_samples(Profile { inner, outer: Falloff { reach: 70, curve: :smoothstep } })
  expect Poll(edge, samples, 1).winner(hard_edge).misses == 0
}

test "the misses that are counted are those that drawing would give" (seed: u32) {
  var rng = random.new(seed)
  falloff = Falloff { reach: 40 + rng.below(50), curve: :gaussian }
  var samples = drawn_samples(Profile { inner: falloff, outer: falloff })
  for edit sample in samples {
    if 10 < sample.pixel < 245 { sample.pixel = u8(Int(sample.pixel) + rng.below(19) - 9) }
  }

  fit = Poll(edge, samples, 6).winner(hard_edge)
  var misses = 0
  for at, drawn in drawn_samples(fit.profile) {
    misses += Int(not is_faithful(samples[at].pixel, drawn.pixel, 6))
  }

  // The fitter rounds differently, which can tip a pixel that's just at the tolerance.
  expect (fit.misses - misses).abs() <= 1
}

test "a profile that still fits is kept" {
  falloff = Falloff { reach: 60, curve: :smoothstep }
  previous = Profile { inner: Falloff { ..falloff, reach: 59 }, outer: falloff }
  samples = drawn_samples(Profile { inner: falloff, outer: falloff })
  expect Poll(edge, samples, 16).winner(previous) == Fit { profile: previous, misses: 0 }
}

test "a stretch strays if it leaves a sample well on the wrong side" {
  level = Segment(Point { x: 0, y: 32 }, Point { x: 640, y: 32 })
  expect not Poll(level, [Sample { x: 3.0, y: 0.0, pixel: 255 }], 8).strays
  expect Poll(level, [Sample { x: 3.0, y: -1.0, pixel: 255 }], 8).strays
}

test "bystanders keep a soft spot from spreading over the clear pixels beside it" {
  // A ramp that's one pixel wide rises from a hard edge.
  mask =
    Mask.filled_by(40, 20, (x, y) => if y >= 10 { 255 } else if x == 20 { u8(y * 13) } else { 0 })
  samples = List.filled_by(11, y => Sample { x: 20.0, y: F32(y), pixel: mask.at(20, y) })
  var poll = Poll(Segment(Point { x: 1280, y: 608 }, Point { x: 1344, y: 608 }), samples, 8)
  expect reach_in_pixels(poll.winner(hard_edge).profile.outer.reach) > 8.0
  poll.hear_bystanders(mask)
  expect reach_in_pixels(poll.winner(hard_edge).profile.outer.reach) < 1.0
}
