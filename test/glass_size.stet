// Stores a disk of grainy glass at 1920 by 1080, at each tolerance and in many grays.

import matte
import parallel
import ../tests/helpers/drawing { rounded_mask }
import ../tests/helpers/grainy_masks { glass_level }

fn main() {
  var cases = List.filled_by(29, at => (122, u8(4 + at)))

  // Glass that's within the tolerance of clear or solid is left out. A step of 5 comes to each
  // place between two levels.
  for tolerance in [4, 8] {
    for darkest in tolerance + 1..255 - 8 - tolerance by 5 { cases.push((darkest, u8(tolerance))) }
  }

  sizes = parallel.map(cases, ((darkest, tolerance)) => {
    mask = rounded_mask(1920, 1080, (x, y, chance) => glass_level(x, y, chance, darkest))
    matte.encode(mask, tolerance).size
  })

  for at, size in sizes {
    if size > 4096 {
      panic("glass from gray {cases[at].0} takes {size} bytes at {cases[at].1}")
    }
  }
}
