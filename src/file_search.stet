// Writes a mask's file in several ways, to find a small one.

part of matte

import ./contour { Crack }
import ./flicker { Flicker }
import ./outline_fit { fit_contour, fit_outlines }
import ./patch_coding { patches_reach }
import ./shapes { culled_contour, culls_for_size }

// A file of up to this many bytes is small enough, whatever patches alone would take.
const small_file_size = 4096

// Another try takes about as long as the first, so it has to promise to save a few percent of the
// file. Flicker is counted on every third row and takes about two bits of patches, so each stands
// for about 3/4 of a byte, and one for every 24 bytes is about 3%. No promise rests on this.
const file_bytes_per_flicker = 24

// Where there's grainy glass, this also tries levels that suit it, and leaving out its outlines.
fn choose_file(mask: Mask, tolerance: u8) -> List<u8> fails Malformed {
  // Some steps of the fit leave a core idle.
  (outlines, flicker) =
    parallel.both_complete(() => fit_outlines(mask, tolerance), () => Flicker(mask, tolerance))
  var file = file_within_bound(mask, outlines, Rounding { tolerance })
  (anchor, saved) = flicker.best_anchor()
  rounding = Rounding { tolerance, anchor }
  if is_worth_a_try(saved, file) {
    file = smaller(file, file_within_bound(mask, outlines, rounding))
  }

  if is_worth_a_try(flicker.most_from_halfway_up(), file) {
    solid_outlines = fit_contour(mask, culled_contour(mask, tolerance, :glass), tolerance)
    file = smaller(file, file_within_bound(mask, solid_outlines, rounding))
  }

  file
}

// Whether losing this much flicker might shrink a file by enough to pay for writing it again.
fn is_worth_a_try(flicker: Int, file: [u8]) -> Bool { flicker > file.size / file_bytes_per_flicker }

fn smaller(take first: List<u8>, take second: List<u8>) -> List<u8> {
  if second.size < first.size { second } else { first }
}

// Leaves out the outlines of more and more shapes, until the file is small enough.
fn file_within_bound(mask: Mask, outlines: [Outline], rounding: Rounding) -> List<u8>
    fails Malformed {
  claim if succeeds {
    decode(result, mask.pixels.size).stands_for(mask, rounding.tolerance)
      and (result[4] == 1 or result[10] == rounding.anchor)
  }

  claim if succeeds and write_file(mask, [], rounding) returns alone {
    result.size <= 4096 or 4 * result.size <= 5 * alone.size
  }

  outlined = write_file(mask, outlines, rounding)
  if patches_alone_reach(least_patches_alone(outlined), mask, rounding) { return outlined }

  patches_alone = write_file(mask, [], rounding)
  var last_tried: List<Crack>? = none
  for cull in culls_for_size {
    contour = culled_contour(mask, rounding.tolerance, cull)
    loops = contour.first_cracks()
    if loops == last_tried { continue }  // The same loops would give the same file.
    file = write_file(mask, fit_contour(mask, contour, rounding.tolerance), rounding)
    if patches_alone.size >= least_patches_alone(file) { return file }
    last_tried = loops
  }

  patches_alone
}

// The bound on size. A file keeps it if patches alone take at least this many bytes.
fn least_patches_alone(file: [u8]) -> Int {
  if file.size <= small_file_size { 0 } else { (file.size * 4).ceil_div(5) }
}

// Whether a file with no outlines takes at least `size` bytes. Writing all of it to find out would
// take a large cutout many times as long as its outlines do.
fn patches_alone_reach(size: Int, mask: Mask, rounding: Rounding) -> Bool fails Malformed {
  claim if succeeds and result { write_file(mask, [], rounding).size >= size }

  if size == 0 { return true }
  var encoder = Encoder()
  write_outlines(edit encoder, [], mask.width, mask.height)
  blank = Raster(mask.width, mask.height, [])
  body_size = size - Header(mask, rounding).wrapping_size()
  patches_reach(body_size, encoder, mask, blank, rounding)
}
