// The fades that an outline's softness can't always draw, with the figures in NOTES.md.

import matte { Mask }
import parallel
import ./drawing { distance, edge_level, rounded_mask }

pub type Fade = exact_feather | other_feather | wide_feather | gamma | inverse_gamma

// The worst of some masks. `percent` is of the gray pixels, for the masks that got outlines.
data Figures { unoutlined: Int = 0, percent: Int = 0, bytes: Int = 0 }

// Each has a tolerance, and then its figures.
const limits: List<(Fade, u8, Int, Int, Int)> = [
  (:exact_feather, 1, 0, 13, 2514),
  (:exact_feather, 2, 0, 3, 1760),
  (:exact_feather, 3, 0, 2, 1318),
  (:exact_feather, 4, 0, 2, 1228),
  (:exact_feather, 8, 0, 1, 524),
  (:other_feather, 1, 34, 82, 8464),
  (:other_feather, 2, 5, 15, 8528),
  (:other_feather, 3, 0, 5, 3460),
  (:other_feather, 4, 0, 2, 2352),
  (:other_feather, 8, 0, 1, 522),
  (:wide_feather, 1, 141, 48, 27532),
  (:wide_feather, 2, 18, 21, 15958),
  (:wide_feather, 3, 0, 10, 9218),
  (:wide_feather, 4, 0, 9, 8466),
  (:wide_feather, 8, 0, 2, 1790),
  (:gamma, 2, 0, 98, 14492),
  (:gamma, 4, 3, 54, 10406),
  (:gamma, 8, 0, 31, 3842),
  (:gamma, 16, 0, 24, 3870),
  (:gamma, 32, 0, 7, 1760),
  (:inverse_gamma, 2, 0, 82, 11968),
  (:inverse_gamma, 4, 0, 14, 9046),
  (:inverse_gamma, 8, 0, 2, 1112),
]

// Prints a fade's figures, and panics if one has become worse.
pub fn Fade.hold_to_limits(self) {
  masks = @masks()
  for (_, tolerance, unoutlined, percent, bytes) in limits.filter(limit => limit.0 == self) {
    worst = measure(masks, tolerance)
    Console.print("{self} at {tolerance}, of {masks.size}: {worst}")
    if worst.unoutlined > unoutlined or worst.percent > percent or worst.bytes > bytes {
      panic("{self} has become worse at a tolerance of {tolerance}")
    }
  }
}

fn Fade.masks(self) -> List<Mask> {
  narrow = List.filled_by(99, at => 1 + at)
  match self {
    :exact_feather => parallel.map(narrow.filter(is_exact), feathered)
    :other_feather => parallel.map(narrow.filter(feather => not is_exact(feather)), feathered)
    :wide_feather => parallel.filled_by(413, at => feathered(100 + at))
    :gamma => with_gammas([1.8, 2.2, 2.4])
    :inverse_gamma => with_gammas([1.0 / 1.8, 1.0 / 2.2])
  }
}

// Whether a reach is just half of this feather.
fn is_exact(feather: Int) -> Bool {
  feather % (if feather <= 32 { 1 } else if feather <= 64 { 2 } else { 4 }) == 0
}

const gamma_feathers = [1, 2, 3, 4, 5, 7, 10, 20, 30, 90]

fn with_gammas(gammas: [F64]) -> List<Mask> {
  gammas.flat_map(gamma => parallel.map(gamma_feathers, feather => with_gamma(feather, gamma)))
}

pub fn feathered(feather: Int) -> Mask {
  rounded_mask(
    1920,
    1080,
    (x, y, _) => edge_level(280.0 - distance(x - 960, y - 540), F64(feather)),
  )
}

pub fn with_gamma(feather: Int, gamma: F64) -> Mask {
  rounded_mask(1920, 1080, (x, y, _) => {
    cover = 0.5 + (400.0 - distance(x - 960, y - 540)) / F64(feather)
    255.0 * cover.clamp(0.0, 1.0).pow(1.0 / gamma)
  })
}

fn measure(masks: [Mask], tolerance: u8) -> Figures {
  var worst = Figures {}
  for at, file in parallel.map(masks, mask => matte.encode(mask, tolerance)) {
    stored = matte.decode(file)
    worst.bytes = max(worst.bytes, file.size)
    if stored.stretch_count() == 0 {
      worst.unoutlined += 1
    } else {
      gray = masks[at].pixels.count(pixel => 0 < pixel < 255)
      worst.percent = max(worst.percent, (100 * stored.patched_pixel_count()).ceil_div(gray))
    }
  }

  worst
}
