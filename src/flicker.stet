// Finds the grays of grainy glass.
//
// The rows of a mask pass from each gray to the next some number of times. An edge or a slope adds
// about as much to each of those counts, but grain within the tolerance of one gray makes a narrow
// peak. A gray's *flicker* is how far its count stands above the lowest near it on both sides. It
// takes bytes if two of the patches' levels meet there.

import masks { bitmask_x64, clear_first_set_bit, first_set_bit }
import ./blocks { load_padded }
import ./mask { Mask }

// Each item is for the step from that gray to the next. `peak` is the gray with the most flicker.
pub type Flicker { tolerance: u8, passes: [Int; 255], amounts: [Int; 255], peak: Size }

pub fn Flicker.new(mask: Mask, tolerance: u8) -> Flicker {
  passes = count_passes(mask)
  var amounts = [0; 255], peak: Size = 0

  // Grain that's within the tolerance of clear or solid needs no patches.
  for gray in Int(tolerance) + 1..254 - Int(tolerance) {
    var darker = passes[gray], lighter = passes[gray]
    for distance in 1..=2 * Int(tolerance) {
      if gray - distance >= 0 { darker = min(darker, passes[gray - distance]) }
      if gray + distance < passes.size { lighter = min(lighter, passes[gray + distance]) }
    }

    amounts[gray] = passes[gray] - max(darker, lighter)
    if amounts[gray] > amounts[peak] { peak = gray }
  }

  Flicker { tolerance, passes, amounts, peak }
}

// Glass of these grays has a halfway contour, which its grain makes ragged.
pub fn Flicker.most_from_halfway_up(self) -> Int {
  @amounts[127..].max() else panic("there are 128")
}

// Returns the first anchor that suits the glass best, and how much flicker it saves over an anchor
// of 0. Any above twice the tolerance would repeat another's levels.
pub fn Flicker.best_anchor(self) -> (u8, Int) {
  costs = List.filled_by(min(2 * Int(@tolerance), 255) + 1, anchor => @cost(anchor))
  best = costs.find_min_by(cost => cost) else panic("0 is an anchor")
  (u8(best), min(costs[0] - costs[best], @amounts[@peak]))
}

// Adds up the flicker at the grays where two levels meet. On each side of the peak's level it takes
// all the passes, since the pane's own edge would hide its rarest grays.
fn Flicker.cost(self, anchor: Int) -> Int {
  spacing = 2 * Int(@tolerance) + 1
  var total = 0
  for border in (anchor + @tolerance) % spacing - spacing..255 + spacing by spacing {
    gray = border.clamp(0, 254)  // Clear and solid always have levels of their own.
    total += if -spacing <= border - @peak < spacing { @passes[gray] } else { @amounts[gray] }
  }

  total
}

// Every mask is searched, so this saves time. It's odd, to take in both fields of a video frame.
const row_step = 3

simd fn count_passes(mask: Mask) -> [Int; 255] {
  // These are the changes from each gray's count to the next one's.
  var changes = [0; 256]
  for y in 0..Int(mask.height) by row_step {
    row = mask.row(y)
    for x in 0..row.size - 1 by 64 {
      (left, right) = (load_padded<64>(row[..row.size - 1], x), load_padded<64>(row[1..], x))
      var steps = bitmask_x64(k => left[k] != right[k])
      while steps != 0 {
        at = x + first_set_bit(steps)
        changes[min(row[at], row[at + 1])] += 1
        changes[max(row[at], row[at + 1])] -= 1
        steps = clear_first_set_bit(steps)
      }
    }
  }

  var passes = [0; 255], total = 0
  for gray, edit count in passes {
    total += changes[gray]
    count = total
  }

  passes
}
