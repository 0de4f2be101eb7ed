// Compares the package with its plain version on a studio's library, at full size.

import parallel
import ../demo/shots { Shot }
import ./plain/compare { agrees_with_plain }

fn main() {
  // These have every kind at each tolerance, and then a large feather and a large smoke.
  numbers = List.filled_by(30, number => number) + [55, 59]
  for batch in numbers.chunks(8) {
    shots = batch.map(number => Shot(number))
    for at, mask in parallel.map(shots, shot => shot.mask()) {
      if not agrees_with_plain(mask, shots[at].tolerance) { panic("{shots[at]} differs") }
    }
  }
}
