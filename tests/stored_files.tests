// Files in each version of the format, with what the package showed for them when that was new.
//
// A studio may have deleted its masks, so never rewrite one of these files or numbers. If a test
// here fails, the change needs a new version of the format, and has to go on reading this one.

import crc
import matte
import /test/plain/compare { picture_of }
import /test/plain/plain
import ./helpers/golden { golden_count, golden_file }

// The last two are the CRC-32 of the pixels, with the patches and without.
table Stored     | width: u16 | height: u16 | stretches: Int | patched: Int | shown: u32 | drawn: u32 {
  // `encode` wrote these.
  box            | 1920       | 1080        | 21             | 0            | 0x2e627459 | 0x2e627459
  presenter      | 1920       | 1080        | 397            | 13           | 0x8456a52e | 0x351f39d0
  defocused      | 960        | 540         | 404            | 6012         | 0x388857b5 | 0xdbbfad37
  smoke          | 960        | 540         | 562            | 64_275       | 0x5c7f456b | 0xfb64b417
  glass          | 128        | 72          | 95             | 559          | 0xb9bb8f66 | 0x7ab1043e
  coarse_glass   | 480        | 270         | 49             | 0            | 0x71038e16 | 0x71038e16
  lossless_hair  | 320        | 180         | 178            | 3746         | 0xfb82e647 | 0xddc97a03
  noise          | 45         | 30          | 97             | 1299         | 0x192201a0 | 0x5c956812
  widest         | 65_535     | 8           | 499            | 23_453       | 0xfdd50c9c | 0x930ee9d3
  tallest        | 8          | 65_535      | 509            | 24_229       | 0x306a6692 | 0x6cdfdfdc
  empty          | 0          | 3           | 0              | 0            | 0x00000000 | 0x00000000
  // These have outlines that were made by hand. The last three are exactly at one of the limits.
  every_reach    | 23_857     | 24          | 648            | 24           | 0x75d669fe | 0x1578a42c
  longest_steps  | 255        | 255         | 4              | 255          | 0x819f9fd1 | 0x9d40b4ee
  most_softness  | 128        | 128         | 4              | 128          | 0x290d2cb0 | 0x3833b92a
  most_stretches | 9          | 9           | 200            | 9            | 0x931914e6 | 0xa9fe2607
  // These are in version 2, with anchors that were chosen by hand.
  anchored_smoke | 320        | 180         | 300            | 7486         | 0x0b39c527 | 0xfae402aa
  anchored_hair  | 320        | 180         | 183            | 515          | 0xcb1805f5 | 0xd8d31d4d
}

fn Stored.file(self) -> List<u8> { golden_file(@name) }

fn Stored.expect_picture(self, picture: plain.Picture) {
  expect (picture.shown.width, picture.shown.height) == (@width, @height)
  expect (picture.stretch_count, picture.patched_pixel_count) == (@stretches, @patched)
  expect crc.crc32(0, picture.shown.pixels) == @shown
  expect crc.crc32(0, picture.unpatched.pixels) == @drawn
}

expect golden_count == Stored.all.size

test "a stored file still gives the same pixels" {
  stored = each(Stored.all)
  stored.expect_picture(picture_of(matte.decode(stored.file())))
}

test "it gives them in the plain version too" {
  stored = each(Stored.all)
  stored.expect_picture(plain.decode(stored.file()))
}

test "the plain version refuses a file that has no room for a body" {
  expect plain.decode(Stored.box.file()[..each(0..=14)]) fails _
}

test "the stored box is still a solid box" {
  shown = matte.decode(Stored.box.file()).render()
  for y in 0..1080 {
    var expected = List.filled(1920, u8(0))
    if 190 <= y < 890 { expected[360..1560].fill(255) }
    expect shown.row(y) == expected
  }
}
