// Tells a cutout from grain, by how much lies on each side of its edge.
//
// A side's *depth* adds up how far its pixels are from halfway, in a straight line from a crack
// until the contour comes again. A solid or a clear pixel counts as 1. Grain has little depth,
// because it's fine, as dither is, or because it's faint, as on half-clear glass.

import ./contour { Contour, Crack, Crossing }
import ./mask { Mask, is_inside, solid }

// Keeps the shapes that have this depth on both sides of most of their cracks.
pub fn without_grain(contour: Contour, mask: Mask, depth: u8) -> Contour {
  shapes_mostly(contour, crack => {
    has_depth(crack, mask, depth, inside: true) and has_depth(crack, mask, depth, inside: false)
  })
}

// Keeps the shapes that come within the tolerance of solid behind most of their cracks.
pub fn without_glass(contour: Contour, mask: Mask, tolerance: u8) -> Contour {
  shapes_mostly(contour, crack => leads_to_solid(crack, mask, tolerance))
}

// A shape's holes are counted with it and go with it, so whatever is left is never drawn inside
// out.
fn shapes_mostly(contour: Contour, is_good: fn(Crack) -> Bool) -> Contour {
  shapes = contour.shapes()
  var majorities = List.filled(shapes.size, 0)
  for number, shape in shapes {
    for Crossing { crack, .. } in contour.crossings_of(number) {
      majorities[shape] += if is_good(crack) { 1 } else { -1 }
    }
  }

  var kept = Contour { crossings: [], loop_ends: [] }
  for number, shape in shapes {
    if majorities[shape] <= 0 { continue }
    kept.crossings.extend(contour.crossings_of(number))
    kept.loop_ends.push(kept.crossings.size)
  }

  kept
}

fn has_depth(crack: Crack, mask: Mask, depth: u8, inside: Bool) -> Bool {
  var missing = Int(depth) * solid, steps = 0
  while missing > 0 {
    pixel = if inside { crack.pixel(mask, -steps) } else { solid - crack.pixel(mask, 1 + steps) }
    past_halfway = 2 * pixel - solid
    if past_halfway < 0 { return false }
    missing -= past_halfway
    steps += 1
  }

  true
}

fn leads_to_solid(crack: Crack, mask: Mask, tolerance: u8) -> Bool {
  var steps = 0
  loop {
    pixel = u8(crack.pixel(mask, -steps))
    if not is_inside(pixel) { return false }
    if pixel >= solid - tolerance { return true }
    steps += 1
  }
}
