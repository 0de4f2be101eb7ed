// The check that `encode` makes of its own file, before it returns it.

part of matte

import ./patch_coding { are_faithful }

const rows_per_check = 64

// Whether a file opens, and shows a mask within the tolerance.
fn reads_back(file: [u8], mask: Mask, tolerance: u8) -> Bool {
  claim if decode(file, mask.pixels.size) succeeds
      and decode(file, mask.pixels.size).stands_for(mask, tolerance) {
    result
  }

  matte = decode(file, mask.pixels.size) catch _ { return false }
  if matte.width() != mask.width or matte.height() != mask.height { return false }
  parts = parallel.filled_by(Int(mask.height).ceil_div(rows_per_check), part => {
    matte.rows_match(mask, part * rows_per_check, tolerance)
  })

  parts.all(is_sound => is_sound)
}

fn Matte.rows_match(self, mask: Mask, top: Size, tolerance: u8) -> Bool {
  require @width() == mask.width, @height() == mask.height

  claim if @stands_for(mask, tolerance) { result }

  var row = List.filled(mask.width, masks.clear)
  for y in top..min(top + rows_per_check, mask.height) {
    @render_row(y, edit row)
    if not are_faithful(mask.row(y), row, tolerance) { return false }
  }

  true
}
