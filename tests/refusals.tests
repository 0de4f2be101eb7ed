// What a refused mask, file or view says, and which fault it names if there are several.

import matte { Mask, Window }
import ./helpers/storing { with_checksum }

fn small_file() -> List<u8> { matte.encode(Mask.new(3, 1, [0, 90, 255]), 0) }

fn in_version(file: [u8], version: u8) -> List<u8> { concat([file[..4], [version], file[5..]]) }

fn refusal_of(file: [u8], max_pixels: Size = 3) -> Text? {
  _ = matte.decode(file, max_pixels) catch e { return "{e}" }
  none
}

fn mask_refusal(width: Int, height: Int) -> Text? {
  _ = Mask.new(width, height, [0, 90, 255]) catch e { return "{e}" }
  none
}

test "a refused file says why, in words" {
  file = small_file()
  expect refusal_of(file) is none
  expect refusal_of("SMA") == "this isn't a stored matte"
  expect refusal_of(in_version(file, 3))
    == "the matte is in version 3 of the format, and not 1 or 2"
  expect refusal_of(file[..file.size - 1]) == "the matte is damaged or incomplete"
  expect refusal_of(file, max_pixels: 2) == "the matte has 3 pixels, which is more than max_pixels"
}

test "a refused mask says why, in words" {
  expect mask_refusal(2, 2) == "3 pixels isn't the mask's width times its height"
  expect mask_refusal(65_536, -1) == "a mask's sides go from 0 to 65535 pixels, and one is 65536"
}

test "a file that's too short for any version is damaged, whichever it names" {
  file = in_version(small_file(), 3)
  expect matte.decode(file[..13]) fails :damaged
  expect matte.decode(file[..14]) fails :unknown_version(3)
}

test "a wrong checksum is named before too many pixels" {
  var file = small_file()
  file[file.size - 1] ^= 1
  expect matte.decode(file, max_pixels: 2) fails :damaged
}

test "a file in version 2 isn't refused for an anchor of 0" {
  file = in_version(small_file(), 2)
  bytes = concat([file[..10], [0], file[10..file.size - 4]])
  stored = matte.decode(with_checksum(bytes))
  expect stored.tolerance == 0
  expect stored.render() == Mask.new(3, 1, [0, 90, 255])
}

test "a view's error names the window's size, then its edges, then the view's sides" {
  stored = matte.decode(small_file())
  too_far = Window { left: 256_000_001, top: 0, width: 256, height: 256 }
  expect stored.view(Window { ..too_far, height: 0 }, -1, 1) fails :window_side_not_positive(0)
  expect stored.view(too_far, -1, 1) fails :edge_too_far(:left)
  expect stored.view(stored.whole_frame(), -1, 1) fails :side_out_of_range(-1)
}
