import random
import ../test/plain/compare { plain_outlines }
import ../test/plain/raster as plain
import ./outline { Stretch }
import ./softness { Curve, hard_edge }

fn polygon(corners: [(Int, Int)], profile: Profile) -> Outline {
  Outline { stretches: corners.map(((x, y)) => Stretch { start: Point { x, y }, profile }) }
}

fn Raster.drawn_row(self, y: Int) -> List<u8> {
  var row = List.filled(@width, u8(77))
  @draw_row(y, edit row)
  row
}

test "a hard outline is filled, apart from its hole" {
  box = polygon([(32, 32), (352, 32), (352, 224), (32, 224)], hard_edge)
  hole = polygon([(160, 96), (160, 160), (224, 160), (224, 96)], hard_edge)
  raster = Raster(7, 4, [box, hole])
  expect raster.drawn_row(0) == [0, 0, 0, 0, 0, 0, 0]
  expect raster.drawn_row(1) == [0, 255, 255, 255, 255, 255, 0]
  expect raster.drawn_row(2) == [0, 255, 255, 0, 255, 255, 0]
}

test "each side of an edge has its own softness" {
  two_pixels = Falloff { reach: 49, curve: :linear }
  four_pixels = Falloff { reach: 65, curve: :linear }
  profile = Profile { inner: two_pixels, outer: four_pixels }
  box = polygon([(352, -999), (999, -999), (999, 999), (352, 999)], profile)
  expect Raster(10, 1, [box]).drawn_row(0) == [0, 0, 16, 48, 80, 112, 159, 223, 255, 255]
}

// The model as outline.stet describes it, for one pixel, with no index and no rounding. `slip` is
// added to the pixel's distance from each hard side of a slanting stretch.
fn model_pixel(outlines: [Outline], x: Int, y: Int, slip: F64) -> F64 {
  var inside = false, inner_fade = 0.0, outer_fade = 0.0
  for outline in outlines {
    for index, Stretch { start, profile } in outline.stretches {
      end = outline.stretches[(index + 1) % outline.stretches.size].start
      (dx, dy) = (F64(end.x - start.x), F64(end.y - start.y))
      (px, py) = (F64(64 * x - start.x), F64(64 * y - start.y))
      if (start.y <= 64 * y) != (end.y <= 64 * y) and py * dx / dy <= px { inside = not inside }

      t = if start == end {
        0.0
      } else {
        ((px * dx + py * dy) / (dx * dx + dy * dy)).clamp(0.0, 1.0)
      }

      distance = (px - t * dx).hypot(py - t * dy) / 64.0
      hard_slip = if start.x != end.x and start.y != end.y { slip } else { 0.0 }
      inner_fade = max(inner_fade, model_fade(profile.inner, distance, hard_slip))
      outer_fade = max(outer_fade, model_fade(profile.outer, distance, hard_slip))
    }
  }

  if inside { 255.0 - inner_fade } else { outer_fade }
}

fn model_fade(falloff: Falloff, distance: F64, hard_slip: F64) -> F64 {
  slipped = if falloff.reach == 0 { max(distance + hard_slip, 0.0) } else { distance }
  nearness = max(1.0 - slipped / F64(reach_in_pixels(falloff.reach)), 0.0)
  var fade = 0.0
  for index, factor in falloff.curve.factors { fade += F64(factor) * nearness.powi(index + 1) }
  127.5 * fade
}

fn random_falloff(edit rng: random.Rng) -> Falloff {
  Falloff { reach: rng.below(80), curve: Curve.all[rng.below(4)] }
}

// In these frames, an F32 distance is off by less than this many pixels. That only shows on a hard
// side, whose whole fade is within a 4096th of a pixel.
const float_error = 1e-5

fn expect_rounded_model(seed: u32, is_on_grid: Bool) {
  var rng = random.new(seed), outlines = List<Outline>()
  (width, height) = (1 + rng.below(40), 1 + rng.below(24))

  // A coarse grid makes level and empty stretches, and puts pixels exactly on the contour.
  grid = if is_on_grid { 256 } else { 1 }
  for _ in 0..2 {
    var stretches = List<Stretch>()
    for _ in 0..=rng.below(5) {
      x = rng.below(64 * width).round_down(grid)
      y = rng.below(64 * height).round_down(grid)
      inner = random_falloff(edit rng)
      profile = Profile { inner, outer: random_falloff(edit rng) }
      stretches.push(Stretch { start: Point { x, y }, profile })
    }

    outlines.push(Outline { stretches })
  }

  raster = Raster(u16(width), u16(height), outlines)
  for y in 0..height {
    for x, pixel in raster.drawn_row(y) {
      nearer = model_pixel(outlines, x, y, -float_error)
      farther = model_pixel(outlines, x, y, float_error)
      expect min(nearer, farther) - 0.51 < F64(pixel) < max(nearer, farther) + 0.51
    }
  }
}

test "each pixel is the outline model's, rounded" (seed: u32, is_on_grid: Bool) {
  expect_rounded_model(seed, is_on_grid)
}

test "so is a pixel whose center is on a slanting hard edge" {
  expect_rounded_model(813_571_802, true)
}

// A file may hold outlines that no mask has, such as those that cross or are very soft.
test "any outlines give exactly the pixels that they did in the plain version" (seed: u32) {
  var rng = random.new(seed), outlines = List<Outline>()
  (width, height) = (u16(1 + rng.below(150)), u16(1 + rng.below(70)))
  for _ in 0..rng.below(3) {
    grid = 1 << rng.below(7)
    outlines.push(Outline {
      stretches: List.filled_by(1 + rng.below(4), _ => {
        x = rng.below(64 * Int(width) + 1).round_down(grid) - 32
        y = rng.below(64 * Int(height) + 1).round_down(grid) - 32
        outer = Falloff { reach: rng.below(1 + rng.below(162)), curve: Curve.all[rng.below(4)] }
        inner = if rng.chance(0.3) { hard_edge.inner } else { random_falloff(edit rng) }
        Stretch { start: Point { x, y }, profile: Profile { inner, outer } }
      }),
    })
  }

  raster = Raster(width, height, outlines)
  expected = plain.Raster(width, height, plain_outlines(outlines))
  var row = List.filled(width, u8(0))
  for y in 0..Int(height) {
    expected.draw_row(y, edit row)
    expect raster.drawn_row(y) == row
  }
}
