// A matte as raw pixels.

pub const clear: u8 = 0
pub const solid: u8 = 255

// The pixels go row by row from the top left, and say how much of each belongs to the foreground.
pub type Mask { pub readonly width: u16, pub readonly height: u16, pub readonly pixels: List<u8> }
  where pixels.size == Int(width) * Int(height)

pub type BadMask = side_out_of_range(Int) | wrong_pixel_count(Size)

BadMask is Shown {
  fn text(self) -> Text {
    match self {
      :side_out_of_range(side) => "a mask's sides go from 0 to 65535 pixels, and one is {side}"
      :wrong_pixel_count(count) => "{count} pixels isn't the mask's width times its height"
    }
  }
}

pub fn Mask.new(width: Int, height: Int, take pixels: List<u8>) -> Mask fails BadMask {
  columns = u16.of(width) else fail :side_out_of_range(width)
  rows = u16.of(height) else fail :side_out_of_range(height)
  if pixels.size != Int(columns) * Int(rows) { fail :wrong_pixel_count(pixels.size) }
  Mask { width: columns, height: rows, pixels }
}

// Makes a mask by asking for the pixel at each x and y.
pub fn Mask.filled_by(width: u16, height: u16, pixel_at: fn(Int, Int) -> u8) -> Mask {
  Mask.filled_by_row(width, height, (y, edit row) => {
    for x in 0..row.size { row[x] = pixel_at(x, y) }
  })
}

// Makes a mask by handing each y and its row of clear pixels to `fill`.
pub fn Mask.filled_by_row(width: u16, height: u16, fill: fn(Int, edit [u8])) -> Mask {
  var pixels = List.filled(Int(width) * Int(height), clear)
  for y in 0..Int(height) { fill(y, edit pixels[y * width..(y + 1) * width]) }
  Mask { width, height, pixels }
}

pub fn Mask.row(self, y: Int) -> [u8] {
  require 0 <= y < @height

  @pixels[y * @width..(y + 1) * @width]
}

// Everything beyond the frame counts as clear.
pub fn Mask.at(self, x: Int, y: Int) -> u8 {
  if 0 <= x < @width and 0 <= y < @height { @pixels[y * @width + x] } else { clear }
}

// Whether a pixel is on the solid side of the halfway contour.
pub fn is_inside(pixel: u8) -> Bool { pixel >= 128 }

pub fn is_gray(pixel: u8) -> Bool { pixel != clear and pixel != solid }
