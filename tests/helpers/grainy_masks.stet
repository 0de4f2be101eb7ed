// Made-up masks with grain in them, for the tests of how large a file may be.

import matte { Mask }
import random
import ./drawing { distance, rounded_mask }

pub table Sample | width: u16 | height: u16 | tolerance: u8 {
  glass          | 1920       | 1080        | 4
  clean_disk     | 1920       | 1080        | 4
  disk_and_glass | 1920       | 1080        | 4
  checkerboard   | 256        | 256         | 8
  dithered_ramp  | 256        | 256         | 0
  noise          | 256        | 256         | 8
}

pub fn Sample.mask(self) -> Mask {
  rounded_mask(@width, @height, (x, y, chance) => {
    match self {
      :glass => glass_level(x, y, chance)
      :clean_disk => disk_level(x, y)
      :disk_and_glass => disk_level(x, y) + glass_level(x, y, chance)
      :checkerboard => F64((x + y) % 2 * 255)
      :dithered_ramp => if chance % 256 < x { 255.0 } else { 0.0 }
      :noise => F64(chance % 256)
    }
  })
}

// A disk of glass with nine grays, from `darkest` up.
pub fn glass_level(x: Int, y: Int, chance: Int, darkest: Int = 122) -> F64 {
  F64(darkest + chance % 9) * cover(x - 1400, y - 540)
}

pub fn disk_level(x: Int, y: Int) -> F64 { 255.0 * cover(x - 480, y - 540) }

// How much a disk covers of the pixel that's this far from its center.
fn cover(across: Int, down: Int) -> F64 { (400.5 - distance(across, down)).clamp(0.0, 1.0) }

pub type Grain = glass | noise | dither | ordered_dither | halftone

// A square of grain, whose cells are 1 to 3 pixels wide and whose tone drifts from left to right.
pub fn Grain.mask(self, edit rng: random.Rng, side: u16) -> Mask {
  (cell, strength) = (max(rng.between(-1, 3), 1), rng.between(2, 20))
  (left_tone, right_tone) = (rng.below(256), rng.below(256))
  chances = rng.bytes(Int(side) * side)
  Mask.filled_by(side, side, (x, y) => {
    (column, row) = (x / cell, y / cell)
    (tone, chance) =
      (left_tone + (right_tone - left_tone) * x / side, Int(chances[row * side + column]))
    u8(match self {
      :glass => 128 + ((tone - chance) * strength).floor_div(128)
      :noise => (tone + 3 * chance) / 4
      :dither => 255 * Int(chance < tone)
      :ordered_dither => 255 * Int(16 * scattered_order[row % 4][column % 4] < tone)
      :halftone => 255 * Int(16 * clustered_order[row % 4][column % 4] < tone)
    })
  })
}

const scattered_order = [[0, 8, 2, 10], [12, 4, 14, 6], [3, 11, 1, 9], [15, 7, 13, 5]]
const clustered_order = [[12, 5, 6, 13], [4, 0, 1, 7], [11, 3, 2, 8], [15, 10, 9, 14]]
