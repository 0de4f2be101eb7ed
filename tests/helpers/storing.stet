// Stores masks, and looks at what comes back. It uses only the package's public calls.

import crc
import matte { Mask, Matte }
import /test/plain/compare { picture_of }

pub fn store_and_open(mask: Mask, tolerance: u8) -> Matte {
  matte.decode(matte.encode(mask, tolerance))
}

pub fn with_checksum(bytes: [u8]) -> List<u8> { concat([bytes, crc.crc32(0, bytes).le_bytes()]) }

// Holds a matte to the spec's three promises, in its own words, and says how it breaks one.
pub fn broken_promise(stored: Matte, mask: Mask, tolerance: u8) -> Text? {
  if stored.width() != mask.width or stored.height() != mask.height { return "the size is wrong" }
  if stored.tolerance != tolerance { return "the tolerance is wrong" }

  whole = stored.render()
  var shown = List.filled(mask.width, u8(0)), unpatched = List.filled(mask.width, u8(0)), broken = 0
  for y in 0..stored.height() {
    stored.render_row(y, edit shown)
    stored.render_unpatched_row(y, edit unpatched)
    if shown != whole.row(y) { return "row {y} is different when it's rendered alone" }
    for x, original in mask.row(y) {
      allowed = if original is 0 | 255 { 0 } else { Int(tolerance) }
      if (Int(shown[x]) - original).abs() > allowed { return "the pixel at {x}, {y} is wrong" }
      broken += Int((Int(unpatched[x]) - original).abs() > allowed)
    }
  }

  // Each broken pixel was mended, so if the counts agree, no other pixel has a patch.
  if stored.patched_pixel_count() != broken { return "a pixel has a patch that it doesn't need" }
  none
}

// How many pixels the patches change, to the left of a column.
pub fn patched_left_of(stored: Matte, column: Size) -> Int {
  picture = picture_of(stored)
  var count = 0
  for y in 0..stored.height() {
    for x in 0..column {
      count += Int(picture.shown.at(x, y) != picture.unpatched.at(x, y))
    }
  }

  count
}
