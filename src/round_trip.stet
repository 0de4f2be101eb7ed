// Why a file that has been written is read back as a matte that keeps the promises.

part of matte

// Whether a body holds these outlines, then the patches that they leave a mask needing, and no
// more.
spec fn body_holds(
  body: [u8],
  mask: Mask,
  outlines: [Outline],
  raster: Raster,
  tolerance: u8,
) -> Bool {
  Encoder().leads_to(body)
    and plain_outlines(Encoder().reader(body), mask.width, mask.height) is some((stretches, rest))
    and stretches == stretches_of(outlines)
    and raster.drawn_height() == raster.height
    and plain_patches(rest, raster, tolerance) is some((rows, count, end))
    and rows == needed_rows(mask, raster, tolerance, mask.height)
    and count == miss_count(mask, raster, tolerance, mask.height)
    and end.is_at_end()
}

spec fn wraps(file: [u8], body: [u8], width: u16, height: u16, tolerance: u8) -> Bool {
  is_sealed(file)
    and file[..4] == magic.bytes
    and file[4] == version
    and (little_endian(file[5..7]), little_endian(file[7..9]), file[9])
      == (width, height, tolerance)
    and file[header_size..file.size - checksum_size] == body
}

proof fn a_file_is_read_back(
  file: [u8],
  body: [u8],
  mask: Mask,
  outlines: [Outline],
  raster: Raster,
  tolerance: u8,
) {
  require raster == Raster(mask.width, mask.height, outlines)
  require wraps(file, body, mask.width, mask.height, tolerance)
  require body_holds(body, mask, outlines, raster, tolerance)

  claim decode(file, mask.pixels.size).stands_for(mask, tolerance)

  prove every others: [Outline] {
    if stretches_of(others) == stretches_of(outlines) { others == outlines }
  }

  matte = decode(file, mask.pixels.size)
  prove matte.raster == raster
  needed_patches_keep_the_promises(matte, mask)
}

proof fn needed_patches_keep_the_promises(matte: Matte, mask: Mask) {
  require matte.width() == mask.width, matte.height() == mask.height
  require matte.patches.rows() == needed_rows(mask, matte.raster, matte.tolerance, mask.height)
  require matte.patches.pixel_count == miss_count(mask, matte.raster, matte.tolerance, mask.height)

  claim matte.stands_for(mask, matte.tolerance)

  prove every y in 0..matte.height() {
    matte.row_stands_for(mask, y)
      and matte.broken_count(mask, y)
        == need_of(mask, matte.raster, y, matte.tolerance).misses(0, mask.width)
  } by {
    need = need_of(mask, matte.raster, y, matte.tolerance)
    prove need.original == mask.row(y)
      and need.drawn == matte.raster.row(y)
      and need.original.size == mask.width
    prove every x in 0..matte.width() {
      need.original[x] == mask.at(x, y) and matte.pixel(x, y) == need.shown(x)
    } by {
      blocks_mend_their_row(need, x, matte.width().ceil_div(block_size))
    }
  }
}
