// Compares the package with its plain version at full size, on a studio's library and on odd masks.

import matte { Mask }
import parallel
import random
import ../demo/shots { Shot }
import ../tests/helpers/grainy_masks { Sample }
import ./plain/compare { agrees_with_plain }

fn main() {
  // These have every kind at each tolerance, and then a large feather and a large smoke.
  numbers = List.filled_by(30, number => number) + [55, 59]
  for batch in numbers.chunks(8) {
    shots = batch.map(number => Shot(number))
    for at, mask in parallel.map(shots, shot => shot.mask()) {
      expect_same("{shots[at]}", mask, shots[at].tolerance)
    }
  }

  for sample in Sample.all { expect_same(sample.name, sample.mask(), sample.tolerance) }
  expect_same("glass that needs an anchor", Sample.disk_and_glass.mask(), 8)

  // Floats are coarsest at the far end of the longest frame.
  for ramp in [0.01, 1.5, 9.0] {
    expect_same("a wide mask", Mask.filled_by(65_535, 24, (x, y) => waves(x, y, ramp)), 3)
    expect_same("a tall mask", Mask.filled_by(24, 65_535, (x, y) => waves(y, x, ramp)), 3)
  }

  var rng = random.new(1)
  expect_same(
    "the widest softness",
    Mask.filled_by(1100, 300, (x, y) => u8((x + y) * 255 / 1400)),
    2,
  )
  expect_same("noise", Mask.new(301, 301, rng.bytes(301 * 301)), 0)
  expect_same("a checkerboard", Mask.filled_by(301, 301, (x, y) => u8((x + y) % 2 * 255)), 8)
}

fn waves(along: Int, across: Int, ramp: F64) -> u8 {
  depth = F64(across) - 12.0 + 14.0 * (F64(along) / 170.0).sin()
  u8((128.0 + 255.0 * depth / ramp).to_int_clamped(0, 255))
}

fn expect_same(name: Str, mask: Mask, tolerance: u8) {
  if not agrees_with_plain(mask, tolerance) { panic("{name} differs") }
}
