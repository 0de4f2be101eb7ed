// Tells a cutout from grain, by how much lies on each side of its edge.

import /src/mask { Mask }
import ./contour { Contour, Crack }
import ./pixels { is_inside }

// Keeps the shapes that have this depth on both sides of most of their cracks.
pub fn without_grain(contour: Contour, mask: Mask, depth: Int) -> Contour {
  shapes_mostly(contour, mask, (Crack { x, y, out_x, out_y }) => {
    has_depth(mask, x, y, -out_x, -out_y, depth)
      and has_depth(mask, x + out_x, y + out_y, out_x, out_y, depth)
  })
}

// Keeps the shapes that come within the tolerance of solid behind most of their cracks.
pub fn without_glass(contour: Contour, mask: Mask, tolerance: u8) -> Contour {
  shapes_mostly(contour, mask, crack => {
    var x = crack.x, y = crack.y, lightest = 0
    while is_inside(mask.at(x, y)) {
      lightest = max(lightest, mask.at(x, y))
      (x, y) = (x - crack.out_x, y - crack.out_y)
    }

    lightest + tolerance >= 255
  })
}

fn shapes_mostly(contour: Contour, mask: Mask, is_good: fn(Crack) -> Bool) -> Contour {
  shapes_scoring(contour, mask, 1, (first, end) => {
    2 * contour.crossings[first..end].count(crossing => is_good(crossing.crack)) - (end - first)
  })
}

// Keeps the shapes whose loops score `least` or more in all. A loop is given as a range of
// crossings.
pub fn shapes_scoring(
  contour: Contour,
  mask: Mask,
  least: Int,
  score_of: fn(Size, Size) -> Int,
) -> Contour {
  shapes = number_shapes(mask)
  var scores = List.filled(shapes.size, 0), loops = List<(Size, Size, Int)>(), start: Size = 0
  for end in contour.loop_ends {
    Crack { x, y, .. } = contour.crossings[start].crack
    shape = shapes[y * mask.width + x]
    scores[shape] += score_of(start, end)
    loops.push((start, end, shape))
    start = end
  }

  var kept = Contour { crossings: [], loop_ends: [] }
  for (first, end, shape) in loops {
    if scores[shape] >= least {
      kept.crossings.extend(contour.crossings[first..end])
      kept.loop_ends.push(kept.crossings.size)
    }
  }

  kept
}

// Gives each pixel that's inside the position of the first that it's joined to, by sides or
// corners.
fn number_shapes(mask: Mask) -> List<Int> {
  var shapes = List.filled(mask.pixels.size, -1)
  for first in 0..shapes.size {
    var waiting: List<(Int, Int)> = [(first % mask.width, first / mask.width)]
    while waiting.pop() is some((x, y)) {
      if not is_inside(mask.at(x, y)) or shapes[y * mask.width + x] != -1 { continue }
      shapes[y * mask.width + x] = first
      for near in 0..9 { waiting.push((x + near % 3 - 1, y + near / 3 - 1)) }
    }
  }

  shapes
}

// Whether the pixels in a line from x and y, for as long as they stay on one side, are as far from
// halfway in all as `depth` solid ones would be.
fn has_depth(mask: Mask, x: Int, y: Int, step_x: Int, step_y: Int, depth: Int) -> Bool {
  var total = 0.0, steps = 0
  while total < F64(depth) * 127.5 {
    pixel = mask.at(x + steps * step_x, y + steps * step_y)
    if is_inside(pixel) != is_inside(mask.at(x, y)) { return false }
    total += (F64(pixel) - 127.5).abs()
    steps += 1
  }

  true
}
