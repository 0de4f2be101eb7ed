// Finds the grays of grainy glass, which rows pass far more often than the grays near them.

import /src/mask { Mask }
import ./pixels { Levels }

// How often every third row passes between each gray and the next.
pub fn count_passes(mask: Mask) -> List<Int> {
  var passes = List.filled(255, 0)
  for y in 0..Int(mask.height) by 3 {
    row = mask.row(y)
    for x in 1..row.size {
      for gray in min(row[x - 1], row[x])..max(row[x - 1], row[x]) { passes[gray] += 1 }
    }
  }

  passes
}

// How far each of those counts stands out.
pub fn measure_flicker(passes: [Int], tolerance: u8) -> List<Int> {
  near = 2 * Int(tolerance) + 1
  List.filled_by(255, gray => {
    if gray <= tolerance or gray + 1 >= 255 - tolerance { return 0 }
    (darker, lighter) = (passes[..gray + 1].last_items(near), passes[gray..].first_items(near))
    passes[gray] - max(least(darker), least(lighter))
  })
}

fn least(counts: [Int]) -> Int { counts.min() else panic("the gray's own count is there") }

// The passes into and out of the level that has the most flicker, plus the flicker between others.
pub fn cost_of_levels(levels: Levels, passes: [Int], flicker: [Int]) -> Int {
  peak = levels.level_of(u8(flicker.find_min_by(amount => -amount) else panic("there are 255")))
  var total = 0
  for gray in 0..255 {
    (below, above) = (levels.level_of(u8(gray)), levels.level_of(u8(gray + 1)))
    if below != above {
      total += if below == peak or above == peak { passes[gray] } else { flicker[gray] }
    }
  }

  total
}
