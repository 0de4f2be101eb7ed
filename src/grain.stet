// Tells a cutout from grain, by how much lies on each side of its edge.
//
// A side's *depth* adds up how far its pixels are from halfway, in a straight line from a crack
// until the contour comes again. A solid or a clear pixel counts as 1. Grain has little depth,
// because it's fine, as dither is, or because it's faint, as on half-clear glass.

import ./contour { Contour, Crack }
import ./mask { Mask, is_inside, solid }

// Keeps the shapes that have this depth on both sides of most of their cracks.
pub fn without_grain(contour: Contour, mask: Mask, depth: u8) -> Contour {
  shapes_mostly(contour, crack => {
    has_depth(crack, mask, depth, inside: true) and has_depth(crack, mask, depth, inside: false)
  })
}

// Keeps the shapes that come within the tolerance of solid behind most of their cracks.
pub fn without_glass(contour: Contour, mask: Mask, tolerance: u8) -> Contour {
  shapes_mostly(contour, crack => leads_to_solid(crack, mask, tolerance))
}

fn shapes_mostly(contour: Contour, is_good: fn(Crack) -> Bool) -> Contour {
  contour.shapes_scoring(least: 1, score_of: number => {
    contour.crossings_of(number).sum(crossing => if is_good(crossing.crack) { 1 } else { -1 })
  })
}

fn has_depth(crack: Crack, mask: Mask, depth: u8, inside: Bool) -> Bool {
  var missing = Int(depth) * solid, steps = 0
  while missing > 0 {
    pixel = if inside { crack.pixel(mask, -steps) } else { solid - crack.pixel(mask, 1 + steps) }
    past_halfway = 2 * pixel - solid
    if past_halfway < 0 { return false }
    missing -= past_halfway
    steps += 1
  }

  true
}

fn leads_to_solid(crack: Crack, mask: Mask, tolerance: u8) -> Bool {
  var steps = 0
  loop {
    pixel = u8(crack.pixel(mask, -steps))
    if not is_inside(pixel) { return false }
    if pixel >= solid - tolerance { return true }
    steps += 1
  }
}
