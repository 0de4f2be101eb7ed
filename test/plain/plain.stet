// The plain version of the package, which the tests compare the fast one with. It has to give the
// same bytes and the same pixels. Keep this folder simple. It takes only the type Mask from src/,
// since a slip in anything that the two shared would change both.

import crc
import /src/mask { Mask }
import ./contour { trace_contour }
import ./flicker { cost_of_levels, count_passes, measure_flicker }
import ./grain { without_glass, without_grain }
import ./outline { Outline }
import ./outline_coding { read_outlines, write_outlines }
import ./outline_fit { fit_contour, fit_outlines, smooth_contour }
import ./patch_coding { read_patches, write_patches }
import ./pixels { Levels }
import ./range_coder { Decoder, Encoder, Malformed }
import ./raster { Raster }

// All that a caller can see of a stored matte.
pub data Picture { shown: Mask, unpatched: Mask, stretch_count: Size, patched_pixel_count: Size }

pub fn encode(mask: Mask, tolerance: u8) -> List<u8> {
  outlines = fit_outlines(mask, tolerance)
  var file = file_within_bound(mask, outlines, tolerance, 0)
  passes = count_passes(mask)
  flicker = measure_flicker(passes, tolerance)
  if flicker.all(amount => 24 * amount <= file.size) { return file }

  costs = List.filled_by(min(2 * Int(tolerance) + 1, 256), gray => {
    cost_of_levels(Levels(tolerance, u8(gray)), passes, flicker)
  })

  anchor = u8(costs.find_min_by(cost => cost) else panic("0 is an anchor"))
  if 24 * (costs[0] - costs[anchor]) > file.size {
    anchored = file_within_bound(mask, outlines, tolerance, anchor)
    if anchored.size < file.size { file = anchored }
  }

  if flicker[127..].any(amount => 24 * amount > file.size) {
    contour = without_glass(trace_contour(mask, tolerance), mask, tolerance)
    solid = file_within_bound(mask, fit_contour(mask, contour, tolerance), tolerance, anchor)
    if solid.size < file.size { file = solid }
  }

  file
}

fn file_within_bound(mask: Mask, outlines: [Outline], tolerance: u8, anchor: u8) -> List<u8> {
  alone = patches_alone(mask, tolerance, anchor)
  bound = max(alone.size + alone.size / 4, 4096)
  outlined = write_file(mask, outlines, tolerance, anchor)
  if outlined.size <= bound { return outlined }
  for depth in [2, 8, 32, 128] {
    for keeps_rough in [true, false] {
      contour = if keeps_rough {
        without_grain(trace_contour(mask, tolerance), mask, depth)
      } else {
        smooth_contour(mask, tolerance, depth)
      }

      file = write_file(mask, fit_contour(mask, contour, tolerance), tolerance, anchor)
      if file.size <= bound { return file }
    }
  }

  alone
}

pub fn patches_alone(mask: Mask, tolerance: u8, anchor: u8 = 0) -> List<u8> {
  write_file(mask, [], tolerance, anchor)
}

pub fn write_file(mask: Mask, outlines: [Outline], tolerance: u8, anchor: u8 = 0) -> List<u8> {
  var encoder = Encoder()
  write_outlines(edit encoder, outlines)
  write_patches(edit encoder, mask, Raster(mask.width, mask.height, outlines), tolerance, anchor)

  var file = concat(["SMAT", [1], mask.width.le_bytes(), mask.height.le_bytes(), [tolerance]])
  if anchor != 0 {
    file[4] = 2
    file.push(anchor)
  }

  file.append(encoder.finish())
  file.put_le32(crc.crc32(0, file))
  file
}

// Reads a file, without checking its name, its version or its checksum.
pub fn decode(file: [u8]) -> Picture fails Malformed {
  if file.size < 15 { fail Malformed {} }
  (width, height, tolerance) = (file.load_le16(5), file.load_le16(7), file[9])
  (anchor, body_start) = if file[4] == 2 { (file[10], 11) } else { (u8(0), 10) }
  var decoder = Decoder(file[body_start..file.size - 4])
  raster = Raster(width, height, read_outlines(edit decoder, width, height))
  patches = read_patches(edit decoder, raster, tolerance, anchor)
  if not decoder.is_at_end() { fail Malformed {} }
  Picture {
    shown: Mask.filled_by_row(width, height, (y, edit row) => {
      raster.draw_row(y, edit row)
      patches.draw_row(y, edit row)
    }),
    unpatched: Mask.filled_by_row(width, height, (y, edit row) => raster.draw_row(y, edit row)),
    stretch_count: raster.stretch_count(),
    patched_pixel_count: patches.pixel_count(),
  }
}
