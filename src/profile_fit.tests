import random
import ./band { sample_padding }
import ./outline { Outline, Point, Stretch }
import ./raster { Raster }
import ./rounding { is_faithful }
import ./softness { hard_edge }

// One slanting side of a triangle crosses a frame of 40 by 40 pixels.
const corners = [Point { x: 900, y: 9000 }, Point { x: 1700, y: -7000 }, Point { x: 20_000, y: 0 }]
const edge = Segment(corners[0], corners[1])

fn drawn_samples(profile: Profile) -> List<Sample> {
  raster = Raster(40, 40, [Outline { stretches: corners.map(start => Stretch { start, profile }) }])
  var samples = List<Sample>(), row = [u8(0); 40]
  for y in 0..40 {
    raster.draw_row(y, edit row)
    for x, pixel in row { samples.push(Sample(x, y, pixel)) }
  }

  samples
}

fn counted(ratios: Ratios, segment: Segment, samples: [Sample]) -> Poll {
  padded = samples.list() + List.filled(sample_padding, Sample(9, 9, 99))
  var poll = Poll(ratios)
  half = samples.size / 2
  poll.measure(segment, [
    Samples { padded, size: half },
    Samples { padded: padded[half..], size: samples.size - half },
  ])
  poll.count_votes()
  poll
}

test "an edge that was drawn from a profile is fitted with no misses" {
  inner = Falloff { reach: each(0, 30, 55, 90), curve: each(Curve.all) }
  samples = drawn_samples(Profile { inner, outer: Falloff { reach: 70, curve: :smoothstep } })
  expect counted(Ratios(1), edge, samples).winner(hard_edge).misses == 0
}

test "the misses that are counted are those that drawing would give" (seed: u32) {
  var rng = random.new(seed)
  falloff = Falloff { reach: 40 + rng.below(50), curve: :gaussian }
  var samples = drawn_samples(Profile { inner: falloff, outer: falloff })
  for at, edit sample in samples {
    pixel = Int(sample.pixel())
    if 10 < pixel < 245 {
      sample = Sample(at % 40, at / 40, u8(pixel + rng.below(19) - 9))
    }
  }

  fit = counted(Ratios(6), edge, samples).winner(hard_edge)
  var misses = 0
  for at, drawn in drawn_samples(fit.profile) {
    misses += Int(not is_faithful(samples[at].pixel(), drawn.pixel(), 6))
  }

  // The fitter rounds differently, which can tip a pixel that's just at the tolerance.
  expect (fit.misses - misses).abs() <= 1
}

test "a profile that still fits is kept" {
  falloff = Falloff { reach: 60, curve: :smoothstep }
  previous = Profile { inner: Falloff { ..falloff, reach: 59 }, outer: falloff }
  samples = drawn_samples(Profile { inner: falloff, outer: falloff })
  expect counted(Ratios(16), edge, samples).winner(previous) == Fit { profile: previous, misses: 0 }
}

test "a stretch strays if it leaves a sample well on the wrong side" {
  level = Segment(Point { x: 0, y: 32 }, Point { x: 640, y: 32 })
  expect not counted(Ratios(8), level, [Sample(3, 0, 255)]).strays
  expect counted(Ratios(8), level, [Sample(3, -1, 255)]).strays
}

test "bystanders keep a soft spot from spreading over the clear pixels beside it" {
  // A ramp that's one pixel wide rises from a hard edge.
  mask =
    Mask.filled_by(40, 20, (x, y) => if y >= 10 { 255 } else if x == 20 { u8(y * 13) } else { 0 })
  samples = List.filled_by(11, y => Sample(20, y, mask.at(20, y)))
  ratios = Ratios(8)
  var poll = counted(ratios, Segment(Point { x: 1280, y: 608 }, Point { x: 1344, y: 608 }), samples)
  expect reach_in_pixels(poll.winner(hard_edge).profile.outer.reach) > 8.0
  poll.hear_bystanders(mask)
  expect reach_in_pixels(poll.winner(hard_edge).profile.outer.reach) < 1.0
}

test "a forecast agrees with the count" (seed: u32, previous: Profile) {
  var rng = random.new(seed)
  falloff = Falloff { reach: rng.below(80), curve: Curve.all[rng.below(4)] }
  drawn = drawn_samples(Profile { inner: falloff, outer: falloff })
  ratios = Ratios(u8(rng.below(9)))
  for _ in 0..20 {
    shift = rng.below(30)
    segment = Segment(Point { ..corners[0], x: corners[0].x + shift }, corners[1])
    poll = counted(ratios, segment, rng.sample(drawn, 1 + rng.below(60)))
    for last in [previous, Profile { inner: falloff, outer: falloff }] {
      misses = poll.winner(last).misses
      expect misses >= poll.sure_misses
      expect poll.forecast(last) != if misses == 0 { :some_misses } else { :no_misses }
    }
  }
}
