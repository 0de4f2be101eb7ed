// Moves a fixed number of pixels at once, which takes a single vector instruction.

pub inline fn load<n>(pixels: [u8], at: Int) -> [u8; n] {
  require 0 <= at <= pixels.size - n

  claim every k in 0..n { result[k] == pixels[at + k] }

  var block = [u8(0); n]
  for k in 0..n { block[k] = pixels[at + k] }
  block
}

pub inline fn store<n>(edit pixels: [u8], at: Int, block: [u8; n]) {
  require 0 <= at <= pixels.size - n

  claim every x in 0..pixels.size {
    pixels[x] == if at <= x < at + n { block[x - at] } else { (old pixels)[x] }
  }

  for k in 0..n { pixels[at + k] = block[k] }
}

// The same as `load`, but a block that runs past the end is filled out with zeros.
pub inline fn load_padded<n>(pixels: [u8], at: Size) -> [u8; n] {
  require at <= pixels.size

  if at + n <= pixels.size { return load<n>(pixels, at) }
  var block = [u8(0); n]
  block[..pixels.size - at].copy_from(pixels[at..])
  block
}
