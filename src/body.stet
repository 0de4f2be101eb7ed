// Writes and reads a file's body, which holds the outlines and then the patches.

part of matte

import ./outline_coding { read_outlines, write_outlines }
import ./patch_coding { read_patches, write_patches }
import ./range_coder { Decoder, Encoder, Malformed }
import ./raster { Plan }

// The promises hold for any outlines at all. It fails if they're beyond the format's limits.
fn write_file(mask: Mask, outlines: [Outline], rounding: Rounding) -> List<u8> fails Malformed {
  claim never panics
  claim terminates
  claim if outlines.is_empty() { succeeds }
  claim if succeeds {
    decode(result, mask.pixels.size).stands_for(mask, rounding.tolerance)
  }

  var encoder = Encoder()
  write_outlines(edit encoder, outlines, mask.width, mask.height)
  raster = Raster(mask.width, mask.height, outlines)
  write_patches(edit encoder, mask, raster, rounding)
  body = encoder.finish()
  file = Header(mask, rounding).wrap(body)
  proof a_file_is_read_back(file, body, mask, outlines, raster, rounding)
  file
}

fn read_body(header: Header, body: [u8]) -> Matte fails Malformed {
  Header { width, height, rounding } = header
  var decoder = Decoder(body)
  plan = Plan(width, height, read_outlines(edit decoder, width, height))
  (raster, patches) = read_patches(edit decoder, plan, rounding)
  if not decoder.is_at_end() { fail Malformed {} }
  Matte { raster, patches, tolerance: rounding.tolerance }
}
