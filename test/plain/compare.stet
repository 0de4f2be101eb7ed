// Compares the package with its plain version.

import matte { Mask, Matte, Window }
import /src/outline as fast
import /src/softness as fast_softness
import ./outline { Outline, Point, Stretch }
import ./plain { Picture }
import ./softness { Curve, Falloff, Profile }
import ./view { Cut, allowed_grays }

pub fn picture_of(stored: Matte) -> Picture {
  shown = stored.render()
  Picture {
    shown,
    unpatched: Mask.filled_by_row(shown.width, shown.height, (y, edit row) => {
      row.fill(77)
      stored.render_unpatched_row(y, edit row)
    }),
    stretch_count: stored.stretch_count(),
    patched_pixel_count: stored.patched_pixel_count(),
  }
}

// Whether both versions store a mask in the same bytes, and get the same pixels back from them.
pub fn agrees_with_plain(mask: Mask, tolerance: u8) -> Bool {
  file = plain.encode(mask, tolerance)
  matte.encode(mask, tolerance) == file and picture_of(matte.decode(file)) == plain.decode(file)
}

// The first pixel of a view that isn't its exact value, rounded up or down. `shown` is the matte.
pub fn wrong_view_pixel(
  view: Mask,
  shown: Mask,
  window: Window,
  black: u8 = 0,
  white: u8 = 255,
) -> (Int, Int)? {
  across = Cut { start: window.left, length: window.width, count: view.width }
  down = Cut { start: window.top, length: window.height, count: view.height }
  for y in 0..Int(view.height) {
    for x, pixel in view.row(y) {
      (low, high) = allowed_grays(shown, across, down, x, y, black, white)
      if pixel != low and pixel != high { return (x, y) }
    }
  }

  none
}

// The package's outlines, in the plain version's types.
pub fn plain_outlines(outlines: [fast.Outline]) -> List<Outline> {
  outlines.map(outline => Outline { stretches: outline.stretches.map(plain_stretch) })
}

fn plain_stretch(stretch: fast.Stretch) -> Stretch {
  fast.Stretch { start, profile } = stretch
  Stretch {
    start: Point { x: start.x, y: start.y },
    profile: Profile { inner: plain_falloff(profile.inner), outer: plain_falloff(profile.outer) },
  }
}

fn plain_falloff(falloff: fast_softness.Falloff) -> Falloff {
  Falloff { reach: falloff.reach, curve: Curve.all[Int(falloff.curve)] }
}
