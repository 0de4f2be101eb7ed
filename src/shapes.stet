// Decides which shapes lose their outlines, and are left to the patches.
//
// A *shape* is a joined area of pixels that are over halfway. Three kinds can take more bytes as
// outlines than as patches:
// - *Glass* stays short of solid. It's left out if it's grainy and that makes the file smaller.
// - *Grain* has little depth on one side of its edge, because it's fine, as dither is, or because
//   it's faint, as on half-clear glass.
// - A *rough* shape has depth, but an edge that stretches can't follow, such as a ragged one.
// The last two are left out only if the file is too large with them. Apart from all this, a speck
// may be dropped as it's fitted, by `Fitter.outlines_of`.

import ./contour { Contour, Crack, trace_contour }
import ./mask { Mask, is_inside, solid }
import ./outline_fit { measure_loops }

// Which shapes to leave out. The number is the depth that a shape needs, so as not to be grain.
pub type Cull = glass | grain(u8) | grain_and_rough(u8)

// What to try, in order, while a file is too large. The finest grain goes first.
pub const culls_for_size: [Cull; 8] = [
  :grain(2),
  :grain_and_rough(2),
  :grain(8),
  :grain_and_rough(8),
  :grain(32),
  :grain_and_rough(32),
  :grain(128),
  :grain_and_rough(128),
]

// Returns the contour of the shapes that are left.
pub fn culled_contour(mask: Mask, tolerance: u8, cull: Cull) -> Contour {
  contour = trace_contour(mask, tolerance)
  match cull {
    :glass => without_glass(contour, mask, tolerance)
    :grain(depth) => without_grain(contour, mask, depth)
    :grain_and_rough(depth) => without_rough(without_grain(contour, mask, depth), mask)
  }
}

// Keeps the shapes that come within the tolerance of solid behind most of their cracks.
fn without_glass(contour: Contour, mask: Mask, tolerance: u8) -> Contour {
  Shapes(contour).kept_if_mostly(crack => leads_to_solid(crack, mask, tolerance))
}

fn leads_to_solid(crack: Crack, mask: Mask, tolerance: u8) -> Bool {
  var steps = 0
  loop {
    pixel = u8(crack.pixel(mask, -steps))
    if not is_inside(pixel) { return false }
    if pixel >= solid - tolerance { return true }
    steps += 1
  }
}

// Keeps the shapes that have this depth on both sides of most of their cracks.
fn without_grain(contour: Contour, mask: Mask, depth: u8) -> Contour {
  Shapes(contour).kept_if_mostly(crack => {
    has_depth(crack, mask, depth, inside: true) and has_depth(crack, mask, depth, inside: false)
  })
}

// A side's *depth* adds up how far its pixels are from halfway, in a straight line from a crack
// until the contour comes again. A solid or a clear pixel counts as 1.
fn has_depth(crack: Crack, mask: Mask, depth: u8, inside: Bool) -> Bool {
  var missing = Int(depth) * solid, steps = 0
  while missing > 0 {
    pixel = if inside { crack.pixel(mask, -steps) } else { solid - crack.pixel(mask, 1 + steps) }
    past_halfway = 2 * pixel - solid
    if past_halfway < 0 { return false }
    missing -= past_halfway
    steps += 1
  }

  true
}

// Roughness is judged at one tolerance whatever the file's is, since every edge has misses at a
// tight one, and a loose one hides them.
const roughness_tolerance: u8 = 8

fn without_rough(take contour: Contour, mask: Mask) -> Contour {
  if contour.crossings.is_empty() { return contour }
  var judged = copy contour
  judged.place_points(mask, roughness_tolerance)
  fits = measure_loops(mask, judged, roughness_tolerance)
  shapes = Shapes(contour)
  samples = shapes.totals(number => fits[number].samples)
  flaws = shapes.totals(number => fits[number].misses + 2 * fits[number].stretches)
  shapes.kept_if(shape => not is_rough(flaws[shape], samples[shape]))
}

// Even a clean shape has some flaws, at its corners.
const spare_flaws = 32

// A miss is one flaw, and a stretch is two.
fn is_rough(flaws: Int, samples: Int) -> Bool { flaws > spare_flaws + samples / 4 }

// A shape has one outer loop, and a loop for each of its holes. It goes by the outer one's number,
// which `shape_of` has for each loop.
type Shapes { contour: read Contour, shape_of: List<Size> }

fn Shapes.new(contour: Contour) -> Shapes {
  var shape_of = List<Size>.filled_by(contour.loop_ends.size, number => number)
  for number in 0..shape_of.size {
    // The last loop to reach an inner one is the one that's just around it.
    is_outer = shape_of[number] == number
    for inner in contour.loops_within(number) {
      shape_of[inner] = if is_outer { number } else { inner }
    }
  }

  Shapes { contour, shape_of }
}

// For each shape, adds up an amount over its loops.
fn Shapes.totals(self, amount_of: fn(Size) -> Int) -> List<Int> {
  var totals = List.filled(@shape_of.size, 0)
  for number, shape in @shape_of { totals[shape] += amount_of(number) }
  totals
}

// A shape's holes go with it, so whatever is left is never drawn inside out.
fn Shapes.kept_if(self, is_kept: fn(Size) -> Bool) -> Contour {
  var kept = Contour { crossings: [], loop_ends: [] }
  for number, shape in @shape_of {
    if not is_kept(shape) { continue }
    kept.crossings.extend(@contour.crossings_of(number))
    kept.loop_ends.push(kept.crossings.size)
  }

  kept
}

// Keeps the shapes that have more good cracks than bad, counting those of their holes.
fn Shapes.kept_if_mostly(self, is_good: fn(Crack) -> Bool) -> Contour {
  margins = @totals(number => {
    @contour.crossings_of(number).sum(crossing => if is_good(crossing.crack) { 1 } else { -1 })
  })

  @kept_if(shape => margins[shape] > 0)
}
