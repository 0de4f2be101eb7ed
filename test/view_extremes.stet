// Makes views at the limits of size, as a user's program would, and checks the scenes at full size.

import matte { Bounds, Mask, Matte, Window }
import ../demo/scenes { Scene }
import ../tests/helpers/drawing { stripes }
import ../tests/helpers/storing { store_and_open }
import ./plain/compare { wrong_view_pixel }

fn main() {
  one_pixel = store_and_open(Mask.new(1, 1, [255]), 0)
  var row = List.filled(65_535, u8(0))
  for black_point in [u8(0), 254] {
    var largest = one_pixel.view(one_pixel.whole_frame(), 65_535, 65_535, black_point: black_point)
    for y in [0, 65_534] {
      row.fill(7)
      largest.render_row(y, edit row)
      if row.any(pixel => pixel != 255) { panic("row {y} of the largest view isn't solid") }
    }
  }

  fifth =
    store_and_open(Mask.filled_by_row(8000, 8000, (_, edit pixels) => pixels[..1600].fill(255)), 0)
  if fifth.view(fifth.whole_frame(), 1, 1).render().pixels != [51] { panic("a fifth isn't 51") }
  if fifth.view(fifth.whole_frame(), 1, 1, black_point: 50, white_point: 53).render().pixels
      != [85] {
    panic("a fifth isn't a third of the way from 50 to 53")
  }

  if fifth.bounds(0) != Bounds { left: 0, top: 0, width: 1600, height: 8000 } {
    panic("the fifth has the wrong bounds")
  }

  for scene in Scene.all {
    stored = store_and_open(scene.mask(1080), 8)
    check(scene.name, stored, stored.whole_frame(), 1280, 720)
    if scene is :presenter | :smoke { check(scene.name, stored, stored.whole_frame(), 3840, 2160) }
  }

  // Each of these windows is across a wide matte, and then down a tall one.
  wide = store_and_open(Mask.filled_by(65_535, 2, stripes), 2)
  tall = store_and_open(Mask.filled_by(2, 65_535, stripes), 2)
  end = 256 * 65_535
  for (start, length) in [(0, end), (-256_000_000, 512_000_000), (end - 1, 2), (77, 1)] {
    for size in [1, 3, 65_535] {
      check(
        "a wide matte",
        wide,
        Window { left: start, top: 9, width: length, height: 600 },
        size,
        3,
      )
      check(
        "a tall matte",
        tall,
        Window { left: 9, top: start, width: 600, height: length },
        3,
        size,
      )
    }
  }
}

fn check(name: Str, stored: Matte, window: Window, width: Int, height: Int) {
  for (black, white) in [(u8(0), u8(255)), (16, 235), (124, 125)] {
    view = stored.view(window, width, height, black_point: black, white_point: white).render()
    if wrong_view_pixel(view, stored.render(), window, black, white) is some(at) {
      panic("{name} at {width} by {height} is wrong at {at}, with {window}, {black} and {white}")
    }
  }
}
