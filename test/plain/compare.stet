// Compares the package with its plain version.

import matte { Mask, Matte }
import ./plain { Picture }

pub fn picture_of(stored: Matte) -> Picture {
  shown = stored.render()
  Picture {
    shown,
    unpatched: Mask.filled_by_row(shown.width, shown.height, (y, edit row) => {
      row.fill(77)
      stored.render_unpatched_row(y, edit row)
    }),
    stretch_count: stored.stretch_count(),
    patched_pixel_count: stored.patched_pixel_count(),
  }
}

// Whether both versions store a mask in the same bytes, and get the same pixels back from them.
pub fn agrees_with_plain(mask: Mask, tolerance: u8) -> Bool {
  file = plain.encode(mask, tolerance)
  matte.encode(mask, tolerance) == file and picture_of(matte.decode(file)) == plain.decode(file)
}
