import random
import ../test/plain/compare { plain_outlines }
import ../test/plain/patch_coding as plain
import ../test/plain/range_coder as plain_coder
import ../test/plain/raster as plain_raster
import ./outline_fit { fit_outlines }
import ./rounding { from_level }

fn written(mask: Mask, raster: Raster, rounding: Rounding) -> List<u8> {
  var encoder = Encoder()
  write_patches(edit encoder, mask, raster, rounding)
  encoder.finish()
}

fn read_back(bytes: [u8], plan: Plan, rounding: Rounding) -> Patches {
  var decoder = Decoder(bytes)
  read_patches(edit decoder, plan, rounding).1
}

test "patches cover just the pixels that are too far off, and round them" {
  mask = Mask.new(7, 1, [0, 8, 9, 40, 3, 254, 255])
  blank = Raster(7, 1, [])
  var row = [u8(1); 7]
  rounding = Rounding { tolerance: 8 }
  patches = read_back(written(mask, blank, rounding), Plan(7, 1, []), rounding)
  patches.draw_row(0, edit row)
  expect row == [0, 0, 17, 34, 0, 255, 255] and patches.pixel_count == 4
}

test "a patch doesn't run on into the next row" {
  mask = Mask.new(2, 2, [50, 0, 0, 60])
  blank = Raster(2, 2, [])
  rounding = Rounding { tolerance: 0 }
  patches = read_back(written(mask, blank, rounding), Plan(2, 2, []), rounding)
  for y in 0..2 {
    var row = [u8(0); 2]
    patches.draw_row(y, edit row)
    expect row == mask.row(y)
  }
}

test "patches mend specks on and around outlines" (seed: u32, rounding: Rounding, specks: u8) {
  ramp = Mask.filled_by(70, 12, (x, y) => u8((20 * (x - y) - 500).clamp(0, 255)))
  outlines = fit_outlines(ramp, 8)
  raster = Raster(70, 12, outlines)
  var rng = random.new(seed), pixels = ramp.pixels
  for _ in 0..Int(specks) {
    pixels[rng.below(840)] = u8(rng.between(-50, 300).clamp(0, 255))
  }

  mask = Mask.new(70, 12, pixels)

  patches = read_back(written(mask, raster, rounding), Plan(70, 12, outlines), rounding)
  var row = [u8(0); 70], misses = 0
  for y in 0..12 {
    raster.draw_row(y, edit row)
    for x, drawn in row {
      misses += Int(not is_faithful(mask.at(x, y), drawn, rounding.tolerance))
    }

    patches.draw_row(y, edit row)
    expect are_faithful(mask.row(y), row, rounding.tolerance)
  }

  expect patches.pixel_count == misses
}

test "a level that's out of range is refused" {
  blank = Raster(1, 1, [])
  bytes = written(Mask.new(1, 1, [16]), blank, Rounding { tolerance: 0 })
  expect read_back(bytes, Plan(1, 1, []), Rounding { tolerance: 8 }) fails Malformed {}
}

// Gentle slopes make long runs that repeat the row above, and steep ones skip levels.
test "wide patches are the plain version's" (seed: u32, tolerance: u8, gray: u8) {
  var rng = random.new(seed)
  (width, fineness) = (u16(30 + rng.below(50)), 1 + rng.below(8))
  (across, down, base) = (rng.between(-20, 20), rng.between(-9, 9), rng.below(256))
  mask = Mask.filled_by(width, 9, (x, y) => {
    u8((base + (across * (x % 23) + down * y) / fineness).clamp(0, 255))
  })

  for (within, anchor) in [
    (tolerance, u8(0)),
    (tolerance % 9, u8(0)),
    (tolerance, gray),
    (tolerance % 9, gray),
  ] {
    rounding = Rounding { tolerance: within, anchor }
    outlines = fit_outlines(mask, 8)
    raster = Raster(width, 9, outlines)
    var encoder = plain_coder.Encoder()
    plain_drawn = plain_raster.Raster(width, 9, plain_outlines(outlines))
    plain.write_patches(edit encoder, mask, plain_drawn, within, anchor)
    bytes = encoder.finish()
    expect written(mask, raster, rounding) == bytes

    patches = read_back(bytes, Plan(width, 9, outlines), rounding)
    var row = List.filled(width, u8(0))
    for y in 0..9 {
      raster.draw_row(y, edit row)
      expected = row.list()
      patches.draw_row(y, edit row)
      for x, drawn in expected {
        level = patch_level(mask.at(x, y), drawn, rounding)
        expect row[x] == (level.map(found => from_level(found, rounding)) else drawn)
      }
    }
  }
}

// No encoder marks a block that has no patches, or patches a pixel with what's already there.
test "any bytes are read as the plain version reads them" (seed: u32) {
  var rng = random.new(seed)
  outlines = fit_outlines(Mask.filled_by(40, 3, (x, _) => u8(30 + 5 * x)), 8)
  (plan, drawn) = (Plan(40, 3, outlines), plain_raster.Raster(40, 3, plain_outlines(outlines)))
  for _ in 0..30 {
    (bytes, tolerance) = (rng.bytes(rng.between(6, 200)), u8(rng.below(3)))
    rounding = Rounding { tolerance, anchor: u8(rng.below(3)) }
    var decoder = plain_coder.Decoder(bytes)
    expected = plain.read_patches(edit decoder, drawn, tolerance, rounding.anchor) catch _ {
      expect read_back(bytes, plan, rounding) fails Malformed {}
      continue
    }

    patches = read_back(bytes, plan, rounding)
    expect patches.pixel_count == expected.pixel_count()
    for y in 0..3 {
      var row = [u8(0); 40]
      drawn.draw_row(y, edit row)
      var expected_row = copy row
      patches.draw_row(y, edit row)
      expected.draw_row(y, edit expected_row)
      expect row == expected_row
    }
  }
}
