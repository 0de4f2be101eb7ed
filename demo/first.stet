// Stores a soft disk, and draws it as text a scanline at a time.

import matte { Mask }

fn main() {
  mask = Mask.filled_by(48, 48, (x, y) => {
    depth = 20.0 - F64(x - 24).hypot(F64(y - 24))
    u8((depth * 40.0).to_int_clamped(0, 255))
  })

  file = matte.encode(mask, tolerance: 8)
  Console.print("{mask.pixels.size} pixels in {file.size} bytes")

  stored = matte.decode(file)
  var row = List.filled(stored.width(), u8(0))
  for y in 0..stored.height() by 2 {
    stored.render_row(y, edit row)
    Console.print(row.map(pixel => " .:+*#"[pixel / 51]).utf8_lossy())
  }
}
