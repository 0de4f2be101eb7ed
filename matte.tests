import random
import ./demo/scenes { Scene }
import ./test/plain/compare { agrees_with_plain, picture_of }
import ./test/plain/outline_fit as plain_fit
import ./test/plain/plain
import ./tests/helpers/golden { golden_file }
import ./tests/helpers/storing { broken_promise, store_and_open, with_checksum }

// The plain version has to give the same answers too.
fn expect_promises(mask: Mask, tolerance: u8) {
  expect broken_promise(store_and_open(mask, tolerance), mask, tolerance) is none
  expect agrees_with_plain(mask, tolerance)
}

// Disks of any softness and strength, which overlap each other and the frame, and some specks.
fn random_mask(seed: u32) -> Mask {
  var rng = random.new(seed)
  (width, height) = (1 + rng.below(70), 1 + rng.below(40))
  var pixels = List.filled(width * height, if rng.chance(0.3) { u8(255) } else { 0 })
  for _ in 0..rng.below(6) {
    (x, y) = (F64(width) * rng.float(), F64(height) * rng.float())
    (radius, ramp) = (20.0 * rng.float(), 0.01 + 12.0 * rng.float().powi(3))
    strength = F64(rng.between(-255, 400))
    for at in 0..pixels.size {
      depth = radius - (F64(at % width) - x).hypot(F64(at / width) - y)
      coverage = (depth / ramp).clamp(0.0, 1.0)
      pixels[at] = u8((F64(pixels[at]) + strength * coverage).to_int_clamped(0, 255))
    }
  }

  for _ in 0..rng.below(9) { pixels[rng.below(width * height)] = u8(rng.below(256)) }
  Mask.filled_by(u16(width), u16(height), (x, y) => pixels[y * width + x])
}

test "the promises hold for every scene" {
  expect_promises(each(Scene.all).mask(90), each(0, 2, 8, 127, 255))
}

test "the promises hold for overlapping shapes" (seed: u32, tolerance: u8) {
  expect_promises(random_mask(seed), tolerance)
}

test "the promises hold with any anchor" (seed: u32, rounding: Rounding) {
  (mask, Rounding { tolerance, anchor }) = (random_mask(seed), rounding)
  file = write_file(mask, fit_outlines(mask, tolerance), rounding)
  expect broken_promise(decode(file), mask, tolerance) is none
  expect file == plain.write_file(mask, plain_fit.fit_outlines(mask, tolerance), tolerance, anchor)
  expect picture_of(decode(file)) == plain.decode(file)
}

type Side = u16 where it <= 12

test "the promises hold for any pixels" (
  width: Side,
  height: Side,
  pixels: [u8; 144],
  tolerance: u8,
) {
  expect_promises(Mask.filled_by(width, height, (x, y) => pixels[12 * y + x]), tolerance)
}

test "the promises hold for every tiny mask of borderline pixels" {
  borderline: [u8; 6] = [0, 1, 127, 128, 254, 255]
  tolerance = each(u8(0), 8)
  for number in 0..6.pow(4) {
    expect_promises(
      Mask.filled_by(2, 2, (x, y) => borderline[number / 6.pow(2 * y + x) % 6]),
      tolerance,
    )
  }
}

test "the promises hold for flat masks and checkerboards, of any shape" {
  (width, height) = each((u16(0), u16(0)), (0, 3), (3, 0), (1, 600), (600, 1), (33, 17))
  (even, odd) = each((u8(0), u8(0)), (255, 255), (128, 128), (0, 255), (128, 127))
  expect_promises(
    Mask.filled_by(width, height, (x, y) => if (x + y) % 2 == 0 { even } else { odd }),
    4,
  )
}

test "the promises hold for any mask that Stet generates" (mask: Mask, tolerance: u8) {
  expect_promises(mask, tolerance)
}

test "a mask with no pixels can be as long as any other" {
  side = each(u16(65), 65_535)
  (width, height) = each((u16(0), side), (side, 0))
  expect_promises(Mask.new(width, height, []), 0)
}

// The work is split into blocks, strips, passes and slabs of 32, 64 and 256 pixels.
test "the promises hold for every pair of sides near where the work is split" {
  sides: [u16; 8] = [0, 1, 32, 33, 64, 65, 256, 257]
  mask = Mask.filled_by(each(sides), each(sides), (x, y) => u8(((x + y) % 150 * 9).clamp(0, 255)))
  expect_promises(mask, 3)
}

// A tall mask is drawn in several slabs, and with many patches it's read while they're drawn.
test "the promises hold for tall masks, with few patches and with many" {
  (height, grain) = (each(u16(256), 257, 530), each(1, 23))
  mask = Mask.filled_by(21, height, (x, y) => {
    u8((30 * (x - y % 97 / 8) + (x * y * y) % grain).clamp(0, 255))
  })

  expect_promises(mask, 3)
}

// A row is packed in blocks of 64 pixels, and patched in blocks of 32.
test "the promises hold wherever an edge or a row's end falls in a block" (seed: u32) {
  var rng = random.new(seed), pixels = List<u8>()
  width = 64 * rng.between(1, 3) + rng.between(-2, 2) + 32 * rng.below(2)
  while pixels.size < 3 * width {
    run = if rng.chance(0.5) { rng.between(1, 3) } else { rng.between(60, 68) }
    pixels.grow_by(run, u8(rng.between(-200, 455).clamp(0, 255)))
  }

  expect_promises(Mask.new(width, 3, pixels[..3 * width]), u8(rng.below(9)))
}

// `encode` leaves these outlines out, but files that have them all may be in a studio's library.
test "noise and a checkerboard with all their outlines are the plain version's" {
  set_time_limit(120s)
  var rng = random.new(1)
  (mask, tolerance) = each(
    (Mask.new(301, 301, rng.bytes(301 * 301)), u8(0)),
    (Mask.filled_by(301, 301, (x, y) => u8((x + y) % 2 * 255)), u8(8)),
  )

  file = write_file(mask, fit_outlines(mask, tolerance), Rounding { tolerance })
  expect file == plain.write_file(mask, plain_fit.fit_outlines(mask, tolerance), tolerance)
  expect picture_of(decode(file)) == plain.decode(file) and decode(file).render() == mask
}

test "a scanline is the same in any order, whatever its buffer held" (seed: u32, ys: List<u8>) {
  matte = store_and_open(random_mask(seed), 5)
  whole = matte.render()
  for y in ys {
    var row = List.filled(matte.width(), y)
    matte.render_row(y % matte.height(), edit row)
    expect row == whole.row(y % matte.height())
  }
}

test "even a small presenter takes under a hundredth of its mask" {
  mask = Scene.presenter.mask(270)
  expect encode(mask, 8).size < mask.pixels.size / 100
}

// Its claim would let it always say no, and then outlines that fit the bound would be left out.
test "the size of patches alone is judged to the byte" (seed: u32, tolerance: u8, gray: u8) {
  mask = random_mask(seed)
  for anchor in [0, gray] {
    size = plain.patches_alone(mask, tolerance, anchor).size
    expect patches_alone_reach(size, mask, Rounding { tolerance, anchor })
    expect not patches_alone_reach(size + 1, mask, Rounding { tolerance, anchor })
  }
}

test "the final check notices a pinhole, a pixel that's too far off and a wrong size" {
  file = encode(Mask.new(2, 1, [254, 100]), 0)
  expect reads_back(file, Mask.new(2, 1, [254, 108]), 8)
  expect not reads_back(file, Mask.new(2, 1, [255, 100]), 8)
  expect not reads_back(file, Mask.new(2, 1, [254, 109]), 8)
  expect not reads_back(file, Mask.new(1, 2, [254, 100]), 8)
  expect not reads_back(file[1..], Mask.new(2, 1, [254, 100]), 8)
}

test "the final check looks at every row" {
  file = encode(Mask.filled_by(1, 130, (_, _) => 0), 0)
  wrong = each(0..130)
  expect not reads_back(file, Mask.filled_by(1, 130, (_, y) => u8(y == wrong)), 0)
}

test "a refusal says why" {
  file = encode(Mask.filled_by(20, 10, (x, _) => u8(13 * x)), 4)
  expect decode("P5 20 10 255") fails :not_a_matte
  expect decode(concat([file[..4], [3], file[5..]])) fails :unknown_version(3)
  expect decode(concat([file[..4], [0], file[5..]])) fails :unknown_version(0)
  expect decode(file, max_pixels: 199) fails :too_many_pixels(200)
  expect decode(file, max_pixels: 200) succeeds
  expect decode(with_checksum(file)) fails :damaged
}

// The claim about `max_pixels` would also hold if the matte were drawn first and refused after.
test "a matte that's too large is refused before its body is read" {
  file = with_checksum(concat(["SMAT", [1, 255, 255, 255, 255, 8]]))
  expect decode(file) fails :damaged
  expect decode(file, max_pixels: 1920 * 1080) fails :too_many_pixels(4_294_836_225)
}

test "a file that's cut short is refused even if its checksum is right" {
  file = encode(each(Scene.presenter, :loose_hair).mask(45), 8)
  for at in 5..file.size - checksum_size { expect decode(with_checksum(file[..at])) fails :damaged }
}

test "so is one in version 2, whose header is longer" {
  file = write_file(Scene.glass.mask(18), [], Rounding { tolerance: 8, anchor: 5 })
  for at in 5..file.size - checksum_size { expect decode(with_checksum(file[..at])) fails :damaged }
}

test "a file that's cut short or has a flipped bit is refused" {
  file = encode(Scene.loose_hair.mask(45), 8)
  for at in 5..file.size {
    expect decode(file[..at]) fails :damaged
    var flipped = copy file
    flipped[at] ^= u8(1) << (at % 8)
    expect decode(flipped) fails :damaged
  }
}

test "damage that gets past the checksum can't cause a panic" (seed: u32, tolerance: u8) {
  file = encode(random_mask(seed), tolerance)
  var rng = random.new(seed)
  for _ in 0..40 {
    var bytes = copy file[..file.size - checksum_size]
    bytes[5 + rng.below(bytes.size - 5)] ^= u8(1) << rng.below(8)
    matte = decode(with_checksum(bytes), max_pixels: 20_000) catch _ { continue }
    expect matte.render().pixels.size <= 20_000
  }
}

test "the plain version accepts the same damaged files, and shows the same" (seed: u32) {
  file = encode(random_mask(seed), u8(seed % 9))
  var rng = random.new(seed)
  for _ in 0..20 {
    var bytes = copy file[..file.size - checksum_size]
    bytes[9 + rng.below(bytes.size - 9)] ^= u8(1) << rng.below(8)
    damaged = with_checksum(bytes)
    expected = plain.decode(damaged) catch _ {
      expect decode(damaged) fails :damaged
      continue
    }

    expect picture_of(decode(damaged)) == expected
  }
}

// Patches are coded against the renderer's exact pixels, so a small change to its arithmetic would
// garble every stored matte. If this fails, the format needs a new version.
test "a file from version 1 still gives the same pixels" {
  shown = decode(golden_file("glass")).render()
  expect are_faithful(Scene.glass.mask(72).pixels, shown.pixels, 6)
  expect crc.crc32(0, shown.pixels) == 3_116_076_902
}
