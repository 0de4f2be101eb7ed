import random
import ../test/plain/flicker as plain
import ../test/plain/pixels { Levels }

fn flicker_of(row: [u8], tolerance: u8) -> Flicker {
  Flicker(Mask.filled_by(u16(row.size), 1, (x, _) => row[x]), tolerance)
}

test "edges, slopes and hairs have no flicker" {
  flicker = flicker_of([0, 3, 9, 130, 131, 255, 250, 90, 0, 40, 0, 70, 0, 20, 0], 8)
  expect flicker.amounts == [0; 255] and flicker.best_anchor().1 == 0
}

test "nor has a noisy ground or body, which needs no patches" {
  expect flicker_of([0, 1, 3, 1, 3, 1, 252, 254, 252, 254, 255], 4).amounts == [0; 255]
}

test "grain has it, and the best anchor puts a level in its middle" {
  flicker = flicker_of([0, 126, 134, 126, 134, 0], 4)
  expect flicker.most_from_halfway_up() == 2
  expect flicker.best_anchor() == (130 % 9, 2)
}

test "flicker is the plain version's, wherever a row ends in a block" (seed: u32, tolerance: u8) {
  var rng = random.new(seed)
  (width, gray) = (max(64 * rng.below(3) + rng.between(-1, 2), 0), rng.below(256))
  mask = Mask.filled_by(u16(width), 7, (_, _) => u8((gray + rng.between(-5, 5)).clamp(0, 255)))
  expect Flicker(mask, tolerance).amounts
    == plain.measure_flicker(plain.count_passes(mask), tolerance)
}

test "each anchor costs what it does in the plain version, even for grain near clear or solid" {
  (tolerance, gray) = (each(u8(1), 4), each(u8(2), 5, 8, 130, 246, 249, 252))
  flicker = flicker_of([0, gray, gray + 1, gray, gray + 1, 255], tolerance)
  if flicker.amounts == [0; 255] { return }
  for anchor in 0..=2 * tolerance {
    expect flicker.cost(anchor)
      == plain.cost_of_levels(Levels(tolerance, anchor), flicker.passes, flicker.amounts)
  }
}
