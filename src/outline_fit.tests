import math { tau }
import random
import ../demo/scenes { Scene }
import ../test/plain/compare { plain_outlines }
import ../test/plain/contour as plain_contour
import ../test/plain/grain as plain_grain
import ../test/plain/outline_fit as plain
import ./contour { Crack }
import ./mask { is_gray }
import ./raster { Raster }
import ./rounding { is_faithful }
import ./shapes { culled_contour }

// Returns how many stretches a mask gets, and how many pixels they fail to draw.
fn stretches_and_misses(mask: Mask, tolerance: u8) -> (Size, Int) {
  raster = Raster(mask.width, mask.height, fit_outlines(mask, tolerance))
  var row = List.filled(mask.width, u8(0)), misses = 0
  for y in 0..Int(mask.height) {
    raster.draw_row(y, edit row)
    for x, drawn in row {
      misses += Int(not is_faithful(mask.at(x, y), drawn, tolerance))
    }
  }

  (raster.stretch_count(), misses)
}

// A disk whose edge is a straight ramp of the given width.
fn disk(ramp: F64) -> Mask {
  Mask.filled_by(100, 100, (x, y) => {
    depth = 35.0 - (F64(x) - 50.3).hypot(F64(y) - 49.6)
    u8((128.0 + 255.0 * depth / ramp).to_int_clamped(0, 255))
  })
}

test "a hard box is drawn exactly, even where it meets the frame" {
  (left, top) = (each(0, 7), each(0, 5))
  mask = Mask.filled_by(60, 40, (x, y) => if left <= x < 50 and top <= y { 255 } else { 0 })
  (stretches, misses) = stretches_and_misses(mask, 0)
  expect stretches <= 9 and misses == 0
}

test "an antialiased box has no side left to the patches" {
  mask = Mask.filled_by(300, 200, (x, y) => {
    across = min(F64(x) - 20.3, 280.6 - F64(x)).clamp(0.0, 1.0)
    down = min(F64(y) - 20.5, 180.2 - F64(y)).clamp(0.0, 1.0)
    u8((255.0 * across * down + 0.5).to_int_clamped(0, 255))
  })

  // Each corner may miss a pixel or two.
  expect stretches_and_misses(mask, 8).1 <= 8
}

// A regular polygon or a hole of that shape, upright or turned, with an edge of 1 to 4 pixels.
fn random_polygon(edit rng: random.Rng, corners: Int) -> Mask {
  turn = if rng.chance(0.5) { 0.0 } else { tau * rng.float() }
  angles = List.filled_by(corners, side => turn + tau * F64(side) / F64(corners))
  normals = angles.map(angle => (angle.cos(), angle.sin()))
  (center_x, center_y) = (65.0 + rng.float(), 65.0 + rng.float())
  radius = (50.0 + 8.0 * rng.float()) * (tau / 2.0 / F64(corners)).cos()
  slope = (if rng.chance(0.5) { 255.0 } else { -255.0 }) / (1.0 + 3.0 * rng.float().powi(2))
  Mask.filled_by(130, 130, (x, y) => {
    var depth = radius
    for (across, down) in normals {
      depth = min(depth, radius - (F64(x) - center_x) * across - (F64(y) - center_y) * down)
    }

    u8((128.0 + slope * depth).to_int_clamped(0, 255))
  })
}

// Outlines can draw a straight side, and only round off its corners. The search for them isn't
// exact, so this takes an average.
test "shapes with straight sides miss only a few pixels for each corner" (seed: u32) {
  var rng = random.new(seed), corners = 0, misses = 0
  for count in [3, 3, 4, 4, 4, 4, 5, 6] {
    (mask, tolerance) = (random_polygon(edit rng, count), u8(rng.between(8, 16)))
    misses += stretches_and_misses(mask, tolerance).1
    corners += count
  }

  expect misses <= 7 * corners
}

test "such a shape gets the plain version's outlines" (seed: u32, tolerance: u8) {
  var rng = random.new(seed)
  mask = random_polygon(edit rng, rng.between(3, 6))
  expect plain_outlines(fit_outlines(mask, tolerance)) == plain.fit_outlines(mask, tolerance)
}

test "a lone pixel and a pinhole are drawn exactly" {
  background = each(u8(0), 255)
  mask =
    Mask.filled_by(9, 9, (x, y) => if x == 4 and y == 4 { 255 - background } else { background })
  expect stretches_and_misses(mask, 8).1 == 0
}

test "a disk takes few stretches and has next to no misses, however soft it is" {
  (stretches, misses) = stretches_and_misses(disk(each(0.001, 1.0, 3.0, 20.0)), 8)
  expect stretches <= 80
  expect misses <= 4
}

// The misses are where two edges run together, as under the arms.
test "outlines draw nearly all of a small presenter's edge" {
  mask = Scene.presenter.mask(270)
  expect stretches_and_misses(mask, 8).1 < mask.pixels.count(is_gray) / 30
}

test "no stretch is longer than the format allows" {
  [outline] = fit_outlines(Mask.filled_by(900, 2, (_, _) => 255), 8) else panic("it's one shape")
  for index, stretch in outline.stretches {
    expect (outline.end_of(index).x - stretch.start.x).abs() <= 64 * max_step
  }
}

test "a bright spot on a faint hair is left to the patches" {
  hair: List<u8> = [0, 60, 90, 110, 140, 150, 135, 100, 70, 40, 0]
  mask =
    Mask.filled_by(11, 11, (x, y) => if x == y { hair[x] } else if x == y + 1 { 50 } else { 0 })
  expect fit_outlines(mask, 8).is_empty()
}

test "the hole in a small ring isn't drawn solid when the ring is left to the patches" {
  mask = Mask.filled_by(20, 20, (x, y) => {
    radius = (F64(x) - 10.3).hypot(F64(y) - 9.6)
    u8((128.0 + 255.0 * min(6.0 - radius, radius - 2.0)).to_int_clamped(0, 255))
  })

  var row = List.filled(20, u8(77))
  Raster(20, 20, fit_outlines(mask, 2)).draw_row(10, edit row)
  expect mask.at(10, 10) == 0 and row[10] == 0
}

// Rings within rings, side by side and cut by the frame, on a solid or a clear ground, with grain.
fn nested_rings(edit rng: random.Rng) -> Mask {
  (pitch, radius) = (8.0 + 12.0 * rng.float(), 2.0 + 7.0 * rng.float())
  (thickness, ramp) = (1.0 + 3.0 * rng.float(), 0.5 + 2.0 * rng.float())
  (sign, grain) = (if rng.chance(0.5) { 1.0 } else { -1.0 }, 200.0 * rng.float().powi(4))
  Mask.filled_by(40, 30, (x, y) => {
    inward = radius - (F64(x) % pitch - pitch / 2.0).hypot(F64(y) % pitch - pitch / 2.0)
    depth = min(inward, thickness * (3.0 * inward / thickness).sin() / 3.0)
    u8((128.0 + sign * 255.0 * depth / ramp + grain * (rng.float() - 0.5)).to_int_clamped(0, 255))
  })
}

// The cracks of the loops that get an outline.
fn outlined_cracks(mask: Mask, tolerance: u8) -> List<Crack> {
  starts = fit_outlines(mask, tolerance).map(outline => outline.stretches[0].start)
  contour = trace_contour(mask, tolerance)
  var cracks = List<Crack>(), first = 0, found = 0
  for end in contour.loop_ends {
    if starts.has(contour.crossings[first].point) {
      cracks.extend(contour.crossings[first..end].map(crossing => crossing.crack))
      found += 1
    }

    first = end
  }

  expect found == starts.size
  cracks
}

// A row is drawn clear up to its first outline, and changes sides at each.
test "whichever loops are left out, no outline is drawn inside out" (seed: u32) {
  var rng = random.new(seed)
  (mask, tolerance) = (nested_rings(edit rng), u8(rng.below(20)))
  cracks = outlined_cracks(mask, tolerance).sorted_by(crack => (crack.x, crack.out_x))
  for y in 0..Int(mask.height) {
    for passed, crack in cracks.filter(crack => crack.y == y and crack.out_x != 0) {
      is_solid_after = crack.out_x == -1
      expect is_solid_after == (passed % 2 == 0)
    }
  }

  expect plain_outlines(fit_outlines(mask, tolerance)) == plain.fit_outlines(mask, tolerance)
}

test "softness is kept within its budget" {
  var outlines = fit_outlines(disk(20.0), 8)
  harden_beyond(edit outlines, 500)
  expect 300 < outlines[0].stretches.sum(stretch => stretch.profile.area()) <= 500
}

test "the outlines are the plain version's, however the contour is cut into parts" {
  (mask, tolerance) = (each(Scene.all).mask(72), each(u8(2), 8))
  expected = plain.fit_outlines(mask, tolerance)
  for part_work in [1, 2000, 1 << 40] {
    expect plain_outlines(fit_outlines(mask, tolerance, part_work)) == expected
  }
}

test "a part may be shorter than a stretch" {
  mask = Mask.filled_by(each(u16(1), 3, 40), 2, (_, _) => 255)
  expect plain_outlines(fit_outlines(mask, 0, part_work: 1)) == plain.fit_outlines(mask, 0)
}

// The pixels around a shape that's kept may belong to shapes that aren't.
test "a shape that grain comes right up to gets the plain version's outlines" (seed: u32) {
  var rng = random.new(seed)
  (shape, tone, grain) = (disk(0.5 + 9.0 * rng.float()), rng.between(60, 130), rng.below(60))
  mask =
    Mask.filled_by(60, 60, (x, y) => max(shape.at(x, y), u8(tone + rng.between(-grain, grain))))
  (tolerance, depth) = (u8(rng.below(12)), u8(rng.below(4)))
  contour = plain_grain.without_grain(plain_contour.trace_contour(mask, tolerance), mask, depth)
  expect plain_outlines(
    fit_contour(mask, culled_contour(mask, tolerance, :grain(depth)), tolerance)
  ) == plain.fit_contour(mask, contour, tolerance)
}
