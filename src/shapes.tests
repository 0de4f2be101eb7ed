import random
import ../test/plain/contour as plain_contour
import ../test/plain/grain as plain

fn kept_contour(mask: Mask, depth: u8) -> Contour {
  without_grain(trace_contour(mask, 0), mask, depth)
}

fn loops_kept(mask: Mask, depth: u8) -> Size { kept_contour(mask, depth).loop_ends.size }

// Upright stripes, with these pixels in every row.
fn stripes(row: [u8]) -> Mask { Mask.filled_by(u16(row.size), 40, (x, _) => row[x]) }

// Squares within squares, with these pixels from the frame to the center.
fn squares(inward: [u8]) -> Mask {
  side = u16(2 * inward.size)
  Mask.filled_by(side, side, (x, y) => inward[min(min(x, y), side - 1 - max(x, y))])
}

test "a shape needs its depth both inside and outside" {
  expect loops_kept(stripes([255]), 2) == 0
  expect loops_kept(stripes([255, 255]), 2) == 1
  expect loops_kept(stripes([255, 0, 255, 255, 0, 255]), 2) == 0
  expect loops_kept(stripes([255, 0, 0, 255, 255, 0, 0, 255]), 2) == 1
}

test "a pixel counts for less the nearer it is to halfway" {
  expect loops_kept(stripes([191; 4]), 2) == 0
  expect loops_kept(stripes([192; 4]), 2) == 1
  expect loops_kept(stripes([130; 30]), 2) == 0
}

test "a cutout keeps a pinhole, but a shape that's full of them is grain" {
  expect loops_kept(Mask.filled_by(41, 41, (x, y) => u8(255 * Int(x != 9 or y != 9))), 8) == 2
  expect loops_kept(Mask.filled_by(41, 41, (x, y) => u8(255 * Int(x % 4 != 2 or y % 4 != 2))), 8)
    == 0
}

test "a shape in another's hole is judged by itself" {
  expect kept_contour(squares([255, 0, 0, 255]), 2).loop_ends == [8]
  expect kept_contour(squares([255, 255, 0, 0, 130]), 2).loop_ends == [40, 40 + 24]
}

fn is_glass(mask: Mask, tolerance: u8) -> Bool {
  without_glass(trace_contour(mask, tolerance), mask, tolerance).crossings.is_empty()
}

test "a shape is glass if it stays short of solid, and not if it's only thin or soft" {
  expect is_glass(stripes([246, 246, 246]), 8)
  expect not is_glass(stripes([247]), 8)
  expect not is_glass(stripes([130, 190, 250, 190, 130]), 8)
}

test is_rough {
  32, 0    => false
  33, 3    => true
  33, 4    => false
  133, 403 => true
}

// Boxes within and across each other, some of them grainy.
fn random_boxes(edit rng: random.Rng) -> Mask {
  var pixels = List.filled(32 * 32, u8(0))
  for box in 0..rng.between(1, 7) {
    (left, right) = (2 * box + rng.below(3), 2 * box + rng.below(3))
    (top, bottom) = (2 * box + rng.below(3), 2 * box + rng.below(3))
    (tone, grain) =
      (if box % 2 == 0 { rng.between(128, 400) } else { rng.between(-150, 127) }, rng.below(150))
    for y in top..32 - bottom {
      for x in left..32 - right {
        pixels[32 * y + x] = u8((tone + rng.between(-grain, grain)).clamp(0, 255))
      }
    }
  }

  Mask.filled_by(32, 32, (x, y) => pixels[32 * y + x])
}

// A row is drawn clear up to its first outline, and changes sides at each.
test "whichever shapes are left out, no loop is inside out" (seed: u32) {
  var rng = random.new(seed)
  cracks =
    kept_contour(random_boxes(edit rng), u8(rng.below(4))).crossings.map(crossing => crossing.crack)
  for y in 0..32 {
    sides = cracks.filter(crack => crack.y == y and crack.out_x != 0)
    for passed, crack in sides.sorted_by(crack => (crack.x, crack.out_x)) {
      expect (crack.out_x == -1) == (passed % 2 == 0)
    }
  }
}

test "the plain version keeps the same loops" (seed: u32) {
  var rng = random.new(seed)
  (mask, depth) = (random_boxes(edit rng), u8(rng.below(4)))
  kept = kept_contour(mask, depth)
  expected = plain.without_grain(plain_contour.trace_contour(mask, 0), mask, depth)
  expect kept.loop_ends == expected.loop_ends
  expect kept.crossings.map(crossing => (crossing.crack.x, crossing.crack.y))
    == expected.crossings.map(crossing => (crossing.crack.x, crossing.crack.y))
}
