// Finds the pixels that the outlines get wrong, and stores them.
//
// A bit says whether a row has any patched pixels. If so, another says that for each block of the
// row, and then one for each pixel of such a block. A patched pixel has the difference between its
// level and a guess. The odds and the guess come from what's been drawn around it.

import /src/mask { Mask }
import ./patches { Patches }
import ./pixels { Levels, clear, is_faithful, is_gray }
import ./range_coder { Decoder, Encoder, Malformed, NumberOdds, Odds }
import ./raster { Raster }

const block_size = 32

pub fn write_patches(edit encoder: Encoder, mask: Mask, raster: Raster, tolerance: u8, anchor: u8) {
  var model = Model(raster.width, tolerance, anchor)
  var drawn = List.filled(raster.width, clear)
  levels = Levels(tolerance, anchor)
  for y in 0..Int(mask.height) {
    original = mask.row(y)
    raster.draw_row(y, edit drawn)
    is_patched = not are_faithful(original, drawn, tolerance)
    encoder.put_bit(edit model.row_odds(y), is_patched)
    if not is_patched { continue }

    model.start_row(raster, y)
    for start in 0..original.size by block_size {
      end = min(start + block_size, original.size)
      has_patch = not are_faithful(original[start..end], drawn[start..end], tolerance)
      encoder.put_bit(edit model.block_odds(start), has_patch)
      if not has_patch { continue }

      for x in start..end {
        is_miss = not is_faithful(original[x], drawn[x], tolerance)
        encoder.put_bit(edit model.pixel_odds(x), is_miss)
        if not is_miss { continue }
        level = model.levels[original[x]]
        (guess, context) = model.guess_level(x)
        encoder.put_number(edit model.level_odds[context], level - guess)
        model.patch(x, levels.pixel_of(level))
      }
    }
  }
}

pub fn read_patches(edit decoder: Decoder, raster: Raster, tolerance: u8, anchor: u8) -> Patches {
  var model = Model(raster.width, tolerance, anchor), patches = Patches()
  levels = Levels(tolerance, anchor)
  for y in 0..Int(raster.height) {
    if decoder.bit(edit model.row_odds(y)) {
      model.start_row(raster, y)
      for start in 0..Int(raster.width) by block_size {
        if not decoder.bit(edit model.block_odds(start)) { continue }

        for x in start..min(start + block_size, raster.width) {
          if not decoder.bit(edit model.pixel_odds(x)) { continue }
          (guess, context) = model.guess_level(x)
          level = guess + decoder.number(edit model.level_odds[context])
          if not (0 <= level <= levels.top()) { fail Malformed {} }
          pixel = levels.pixel_of(u8(level))
          model.patch(x, pixel)
          patches.add_pixel(u16(x), pixel)
        }
      }
    }

    patches.end_row()
  }

  patches
}

// Whether each shown pixel may stand for its original.
pub simd fn are_faithful(original: [u8], shown: [u8], tolerance: u8) -> Bool {
  require shown.size == original.size

  claim result == every x in 0..original.size { is_faithful(original[x], shown[x], tolerance) }

  var missed: u8 = 0
  for x in 0..original.size {
    missed = max(missed, if is_faithful(original[x], shown[x], tolerance) { 0 } else { 1 })
  }

  missed == 0
}

// One row as the outlines draw it and as it's shown, and which of its blocks have patches. Each
// list has a spare item at both ends, so that everything has neighbors.
data Line { drawn: List<u8>, shown: List<u8>, has_patch: List<Bool> }

fn Line.new(width: Size) -> Line {
  pixels = List.filled(width + 2, clear)
  Line {
    drawn: pixels,
    shown: pixels,
    has_patch: List.filled(width.ceil_div(block_size) + 2, false),
  }
}

fn Line.draw(edit self, raster: Raster, y: Int) {
  raster.draw_row(y, edit @drawn[1..1 + Int(raster.width)])
  @shown.copy_from(@drawn)
  @has_patch.fill(false)
}

// What a patch has added to a pixel, which is 0 just if there's none.
inline fn Line.correction(self, at: Int) -> Int { Int(@shown[at]) - @drawn[at] }

// What the writer and the reader have both seen and learned so far.
data Model {
  levels: [u8; 256],
  unanchored_levels: [u8; 256],
  last_patched_row: Int = -1,
  above: Line,
  current: Line,
  rows: [Odds; 2] = [Odds(); 2],
  blocks: [Odds; 32] = [Odds(); 32],
  pixels: [Odds; 96] = [Odds(); 96],
  level_odds: [NumberOdds; 250] = [NumberOdds(); 250],
}

fn Model.new(width: Size, tolerance: u8, anchor: u8) -> Model {
  Model {
    levels: level_of_each_pixel(Levels(tolerance, anchor)),
    unanchored_levels: level_of_each_pixel(Levels(tolerance, 0)),
    above: Line(width),
    current: Line(width),
  }
}

fn level_of_each_pixel(levels: Levels) -> [u8; 256] {
  var found = [u8(0); 256]
  for pixel in 0..256 { found[pixel] = levels.level_of(u8(pixel)) }
  found
}

// Rows with no patches are skipped, so the one above may have to be drawn too.
fn Model.start_row(edit self, raster: Raster, y: Int) {
  if @last_patched_row == y - 1 {
    swap(edit @above, edit @current)
  } else {
    @above.draw(raster, y - 1)
  }

  @current.draw(raster, y)
  @last_patched_row = y
}

inline fn Model.patch(edit self, x: Int, pixel: u8) {
  @current.shown[x + 1] = pixel
  @current.has_patch[x / block_size + 1] = true
}

fn Model.row_odds(self, y: Int) -> edit Odds { @rows[Int(@last_patched_row == y - 1)] }

// Patches are likely near other patches, and where the outlines pass.
inline fn Model.block_odds(self, start: Int) -> edit Odds {
  at = start / block_size + 1
  first = @current.drawn[start + 1]
  last = @current.drawn[min(start + block_size, @current.drawn.size - 2)]
  above = @above.has_patch[at - 1..at + 2]
  near = as_bits(@current.has_patch[at - 1], above[0], above[1], above[2])
  @blocks[2 * near + Int(first != last or is_gray(first))]
}

inline fn Model.pixel_odds(self, x: Int) -> edit Odds {
  (left, up) = (@current.correction(x), @above.correction(x + 1))
  near = as_bits(left != 0, @above.correction(x) != 0, up != 0, @above.correction(x + 2) != 0)

  // A patch is about to end where the corrections have become small.
  strength = min(@unanchored_levels[(left + up).abs() / 2], 2)
  @pixels[(3 * near + strength) * 2 + Int(is_gray(@current.drawn[x + 1]))]
}

// Returns a guess at a patched pixel's level, and which of `level_odds` is for the guess's error.
inline fn Model.guess_level(self, x: Int) -> (Int, Int) {
  left = Int(@levels[@current.shown[x]])
  up_left = Int(@levels[@above.shown[x]])
  up = Int(@levels[@above.shown[x + 1]])
  up_right = Int(@levels[@above.shown[x + 2]])
  (left_correction, up_correction) = (@current.correction(x), @above.correction(x + 1))

  // Within a patch the outlines are no help. At its border, they're off by about as much as nearby.
  is_within = left_correction != 0 and up_correction != 0
  guess = if is_within {
    (left + up - up_left).clamp(min(left, up), max(left, up))
  } else {
    Int(@levels[(left_correction + up_correction + @current.drawn[x + 1]).clamp(0, 255)])
  }

  shape =
    25 * bucket(left + up - 2 * guess) + 5 * bucket(up_left - guess) + bucket(up_right - guess)
  (guess, 2 * shape + Int(is_within))
}

fn bucket(difference: Int) -> Int { difference.clamp(-2, 2) + 2 }

fn as_bits(a: Bool, b: Bool, c: Bool, d: Bool) -> Int {
  8 * Int(a) + 4 * Int(b) + 2 * Int(c) + Int(d)
}
