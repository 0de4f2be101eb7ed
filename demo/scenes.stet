// Made-up mattes for the demo and the tests. They share no code with the package's own renderer.
//
// A scene is laid out on a frame of 1920 by 1080, and scaled to the height that's asked for.

import matte { Mask }
import random

pub type Scene = presenter | defocused | hard_cut | noisy_key | loose_hair | glass | smoke

pub fn Scene.mask(self, height: u16) -> Mask {
  width = u16(Int(height) * 16 / 9)
  scale = 1080.0 / F64(height)
  hair = if self is :loose_hair { hair_coverage(width, height, scale, 1) } else { [] }
  Mask.filled_by(width, height, (column, row) => {
    (x, y) = (F64(column) * scale, F64(row) * scale)
    depth = presenter_depth(x, y) / scale

    // The raised hand is moving, so its edge is softer.
    body = soft_edge(depth, 1.6 + 4.0 * smoothstep((x - 1250.0) / 250.0))
    coverage = match self {
      :presenter => body
      :defocused => soft_edge(depth, 24.0 / scale)
      :hard_cut => if depth > 0.0 { 1.0 } else { 0.0 }
      :noisy_key => body + (grain(column, row) - 0.5) * min(body * (1.0 - body), 0.03)
      :loose_hair => over(body, hair[row * width + column])
      :glass => over(body, glass_coverage(x, y, scale))
      :smoke => over(body, smoke_coverage(x, y))
    }

    u8((coverage * 255.0 + 0.5).to_int_clamped(0, 255))
  })
}

// About how far a point is inside the presenter. It's negative outside.
pub fn presenter_depth(x: F64, y: F64) -> F64 {
  var depth = 115.0 - distance_to_line(x, y, 900.0, 270.0, 905.0, 330.0)
  for (x0, y0, x1, y1, radius) in limbs {
    limb = radius - distance_to_line(x, y, x0, y0, x1, y1)
    blend = max(40.0 - (depth - limb).abs(), 0.0)
    depth = max(depth, limb) + blend * blend / 160.0
  }

  // These are the folds in the clothes.
  depth + 2.0 * (x / 31.0 + y / 23.0).sin() * smoothstep((y - 480.0) / 200.0)
}

const limbs = [
  (905.0, 400.0, 905.0, 540.0, 55.0),
  (720.0, 600.0, 1090.0, 590.0, 75.0),
  (905.0, 730.0, 890.0, 1200.0, 190.0),
  (690.0, 620.0, 540.0, 860.0, 62.0),
  (540.0, 860.0, 700.0, 1020.0, 48.0),
  (1110.0, 610.0, 1280.0, 820.0, 62.0),
  (1280.0, 820.0, 1460.0, 640.0, 44.0),
  (1480.0, 610.0, 1520.0, 550.0, 46.0),
]

pub fn glass_coverage(x: F64, y: F64, scale: F64) -> F64 {
  depth = 80.0 - distance_to_line(x, y, 1540.0, 320.0, 1535.0, 450.0)
  rim = 0.55 * (-max(depth, 0.0) / 7.0).exp()
  highlight = 0.5 * (-(distance_to_line(x, y, 1505.0, 310.0, 1500.0, 430.0) / 9.0).powi(2)).exp()
  soft_edge(depth / scale, 1.5) * (0.15 + 0.1 * noise(x / 50.0, y / 90.0) + rim + highlight)
}

pub fn smoke_coverage(x: F64, y: F64) -> F64 {
  plume = 1.0 - ((x - 330.0 - 50.0 * (y / 130.0).sin()) / 230.0).hypot((y - 500.0) / 460.0)
  if plume <= 0.0 { return 0.0 }
  var density = 0.0
  for size in [120.0, 55.0, 24.0, 11.0] { density += noise(x / size, y / size) * size / 210.0 }
  smoothstep(plume * 1.6) * density
}

// Draws curling strands, most of them thinner than a pixel, out from the top of the head.
pub fn hair_coverage(width: Int, height: Int, scale: F64, seed: Int) -> List<F64> {
  var coverage = List.filled(width * height, 0.0), rng = random.new(seed)
  for _ in 0..160 {
    var heading = -3.4 + 3.7 * rng.float(), curl = (rng.float() - 0.5) * 0.03
    var x = (900.0 + 110.0 * heading.cos()) / scale, y = (270.0 + 110.0 * heading.sin()) / scale
    heading += 2.0 * rng.float() - 1.0
    steps = rng.between(60, 200) * height / 1080
    weight = 0.2 + 0.5 * rng.float()
    for step in 0..steps {
      (left, top) = (x.to_int_clamped(0, width - 2), y.to_int_clamped(0, height - 2))
      for (column, row) in [(left, top), (left + 1, top), (left, top + 1), (left + 1, top + 1)] {
        share = max(1.0 - (F64(column) - x).hypot(F64(row) - y), 0.0)
        edit pixel = coverage[row * width + column]
        pixel = over(pixel, share * weight * F64(steps - step) / F64(steps))
      }

      heading += curl * scale
      (x, y) = (x + 0.5 * heading.cos(), y + 0.5 * heading.sin())
    }
  }

  coverage
}

pub fn distance_to_line(x: F64, y: F64, x0: F64, y0: F64, x1: F64, y1: F64) -> F64 {
  (dx, dy) = (x1 - x0, y1 - y0)
  t = (((x - x0) * dx + (y - y0) * dy) / (dx * dx + dy * dy)).clamp(0.0, 1.0)
  ((x - x0 - t * dx).powi(2) + (y - y0 - t * dy).powi(2)).sqrt()
}

pub fn soft_edge(depth: F64, reach: F64) -> F64 { smoothstep(0.5 + depth / (2.0 * reach)) }

pub fn smoothstep(position: F64) -> F64 {
  t = position.clamp(0.0, 1.0)
  t * t * (3.0 - 2.0 * t)
}

pub fn over(a: F64, b: F64) -> F64 { a + b - a * b }

// Smooth noise from 0 to 1, with about one bump to a unit.
fn noise(x: F64, y: F64) -> F64 {
  (column, row) = (x.to_int_clamped(0, 9999), y.to_int_clamped(0, 9999))
  (across, down) = (smoothstep(x - F64(column)), smoothstep(y - F64(row)))
  upper = grain(column, row) * (1.0 - across) + grain(column + 1, row) * across
  lower = grain(column, row + 1) * (1.0 - across) + grain(column + 1, row + 1) * across
  upper * (1.0 - down) + lower * down
}

pub fn grain(column: Int, row: Int) -> F64 {
  var rng = random.new(row * 65_536 + column)
  rng.float()
}
