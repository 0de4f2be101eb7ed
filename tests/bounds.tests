import matte { Bounds, Mask }
import /demo/scenes { Scene }
import ./helpers/storing { store_and_open }

// Looks at one pixel at a time.
fn bounds_by_pixel(shown: Mask, level: u8) -> Bounds? {
  var xs = List<u16>(), ys = List<u16>()
  for y in 0..Int(shown.height) {
    for x in 0..Int(shown.width) {
      if shown.at(x, y) <= level { continue }
      xs.push(u16(x))
      ys.push(u16(y))
    }
  }

  (left, top) = (try xs.min(), try ys.min())
  (last_x, last_y) = (try xs.max(), try ys.max())
  Bounds { left, top, width: last_x - left + 1, height: last_y - top + 1 }
}

test "the bounds hold just the pixels that are above the level" {
  mask = Mask.filled_by(8, 6, (x, y) => match (x, y) {
    (1, 4) => 3
    (5, 2) => 255
    (6, 3) => 90
    else => 0
  })

  stored = store_and_open(mask, 0)
  expect stored.bounds(0) == Bounds { left: 1, top: 2, width: 6, height: 3 }
  expect stored.bounds(3) == Bounds { left: 5, top: 2, width: 2, height: 2 }
  expect stored.bounds(90) == Bounds { left: 5, top: 2, width: 1, height: 1 }
  expect stored.bounds(255) is none
}

test "one hair has bounds" {
  mask = Mask.filled_by(1920, 1080, (x, _) => if x == 1000 { 255 } else { 0 })
  expect store_and_open(mask, 8).bounds(0) == Bounds { left: 1000, top: 0, width: 1, height: 1080 }
}

test "a matte with no pixels has no bounds, and a solid one has its frame" {
  (width, height) = each((u16(0), u16(0)), (0, 3), (3, 0), (1, 1), (65_535, 1), (1, 65_535))
  bounds = store_and_open(Mask.filled_by(width, height, (_, _) => 255), 0).bounds(254)
  if width == 0 or height == 0 {
    expect bounds is none
  } else {
    expect bounds == Bounds { left: 0, top: 0, width, height }
  }
}

test "a scene's bounds go by what's shown, patches included" {
  stored = store_and_open(each(Scene.all).mask(90), 8)
  for level in [u8(0), 16, 17, 128, 254] {
    expect stored.bounds(level) == bounds_by_pixel(stored.render(), level)
  }
}

test "the bounds of any specks are those found a pixel at a time" (
  specks: List<(u8, u8, u8)>,
  level: u8,
) {
  var pixels = List.filled(200 * 9, u8(0))
  for (x, y, gray) in specks { pixels[Int(y % 9) * 200 + x % 200] = gray }
  mask = Mask.new(200, 9, pixels)
  expect store_and_open(mask, 0).bounds(level) == bounds_by_pixel(mask, level)
}

test "a view of the bounds at their own size is the subject, cut out" {
  stored = store_and_open(Scene.glass.mask(90), 8)
  (bounds, shown) = (try stored.bounds(0), stored.render())
  expect stored.view(bounds.window(), bounds.width, bounds.height).render() == Mask.filled_by(
    bounds.width,
    bounds.height,
    (x, y) => shown.at(bounds.left + x, bounds.top + y),
  )
}
