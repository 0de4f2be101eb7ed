// Why a file that has been written is read back as a matte that keeps the promises.

part of matte

import ./outline_coding { spec_outlines, stretches_of }
import ./patch_coding { blocks_mend_their_row, miss_count, need_of, needed_rows }
import ./patch_model { spec_patches }
import ./patches { patch_width }

// Whether a body holds these outlines, then the patches that they leave a mask needing, and no
// more.
spec fn body_holds(
  body: [u8],
  mask: Mask,
  outlines: [Outline],
  raster: Raster,
  rounding: Rounding,
) -> Bool {
  Encoder().leads_to(body)
    and spec_outlines(Encoder().reader(body), mask.width, mask.height) is some((stretches, rest))
    and stretches == stretches_of(outlines)
    and raster.drawn_height() == raster.height
    and spec_patches(rest, raster, rounding) is some((rows, count, end))
    and rows == needed_rows(mask, raster, rounding, mask.height)
    and count == miss_count(mask, raster, rounding, mask.height)
    and end.is_at_end()
}

proof fn a_file_is_read_back(
  file: [u8],
  body: [u8],
  mask: Mask,
  outlines: [Outline],
  raster: Raster,
  rounding: Rounding,
) {
  require raster == Raster(mask.width, mask.height, outlines)
  require wraps(file, Header(mask, rounding), body)
  require body_holds(body, mask, outlines, raster, rounding)

  claim decode(file, mask.pixels.size).stands_for(mask, rounding.tolerance)

  prove every others: [Outline] {
    if stretches_of(others) == stretches_of(outlines) { others == outlines }
  }

  matte = decode(file, mask.pixels.size)
  prove matte.raster == raster
  needed_patches_keep_the_promises(matte, mask, rounding)
}

proof fn needed_patches_keep_the_promises(matte: Matte, mask: Mask, rounding: Rounding) {
  require matte.tolerance == rounding.tolerance
  require matte.width() == mask.width, matte.height() == mask.height
  require matte.patches.rows() == needed_rows(mask, matte.raster, rounding, mask.height)
  require matte.patches.pixel_count == miss_count(mask, matte.raster, rounding, mask.height)

  claim matte.stands_for(mask, matte.tolerance)

  prove every y in 0..matte.height() {
    matte.row_stands_for(mask, y)
      and matte.broken_count(mask, y)
        == need_of(mask, matte.raster, y, rounding).misses(0, mask.width)
  } by {
    need = need_of(mask, matte.raster, y, rounding)
    prove need.original == mask.row(y)
      and need.drawn == matte.raster.row(y)
      and need.original.size == mask.width
    prove every x in 0..matte.width() {
      need.original[x] == mask.at(x, y) and matte.pixel(x, y) == need.shown(x)
    } by {
      blocks_mend_their_row(need, x, matte.width().ceil_div(patch_width))
    }
  }
}
