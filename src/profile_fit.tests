import random
import ./outline { Outline, Point, Stretch }
import ./raster { Raster }
import ./rounding { is_faithful }
import ./softness { hard_edge }

// One slanting side of a triangle crosses a frame of 40 by 40 pixels.
const corners = [Point { x: 900, y: 9000 }, Point { x: 1700, y: -7000 }, Point { x: 20_000, y: 0 }]
const edge = Segment(corners[0], corners[1])

fn drawn_samples(profile: Profile) -> List<Sample> {
  raster = Raster(40, 40, [Outline { stretches: corners.map(start => Stretch { start, profile }) }])
  var samples = List<Sample>(), row = [u8(0); 40]
  for y in 0..40 {
    raster.draw_row(y, edit row)
    for x, pixel in row { samples.push(Sample { x: F32(x), y: F32(y), pixel }) }
  }

  samples
}

test "an edge that was drawn from a profile is fitted with no misses" {
  inner = Falloff { reach: each(0, 30, 55, 90), curve: each(Curve.all) }
  samples = drawn_samples(Profile { inner, outer: Falloff { reach: 70, curve: :smoothstep } })
  expect fit_profile(edge, samples, 1, hard_edge).misses == 0
}

test "the misses that are counted are those that drawing would give" (seed: u32) {
  var rng = random.new(seed)
  falloff = Falloff { reach: 40 + rng.below(50), curve: :gaussian }
  var samples = drawn_samples(Profile { inner: falloff, outer: falloff })
  for edit sample in samples {
    if 10 < sample.pixel < 245 { sample.pixel = u8(Int(sample.pixel) + rng.below(19) - 9) }
  }

  fit = fit_profile(edge, samples, 6, hard_edge)
  var misses = 0
  for at, drawn in drawn_samples(fit.profile) {
    misses += Int(not is_faithful(samples[at].pixel, drawn.pixel, 6))
  }

  // The fitter rounds differently, which can tip a pixel that's just at the tolerance.
  expect (fit.misses - misses).abs() <= 1
}

test "a profile that still fits is kept" {
  falloff = Falloff { reach: 60, curve: :smoothstep }
  previous = Profile { inner: Falloff { ..falloff, reach: 59 }, outer: falloff }
  samples = drawn_samples(Profile { inner: falloff, outer: falloff })
  expect fit_profile(edge, samples, 16, previous) == Fit { profile: previous, misses: 0 }
}
