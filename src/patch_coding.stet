// Finds the pixels that the outlines get wrong, and stores them.
//
// A bit says whether a row has any patched pixels. If so, another says that for each block of the
// row, and then one for each pixel of such a block. A patched pixel has the difference between its
// level and a guess.

import masks { bitmask_x32 }
import parallel
import ./mask { Mask, clear }
import ./patch_model { BlockContext, Lines, Model }
import ./patches { Patches, block_size }
import ./range_coder { Decoder, Encoder, Malformed }
import ./raster { Plan, Raster, slab_height }
import ./rounding { is_faithful, patch_level }

pub simd fn write_patches(edit encoder: Encoder, mask: Mask, raster: Raster, tolerance: u8) {
  proved require raster.width == mask.width and raster.drawn_height() == mask.height

  var model = Model(tolerance), lines = Lines(raster.width)
  for y, is_patched in unfaithful_rows(mask, raster, tolerance) {
    encoder.put_bit(edit model.row_odds(lines, y), is_patched)
    if not is_patched { continue }

    lines.start_row(raster, y)
    row = mask.row(y)
    var follows_patch = false
    for x in 0..row.size by block_size {
      original = row[x..].first_items(block_size)
      has_patch = not is_faithful_at(lines, u16(x), original, tolerance)
      encoder.put_bit(
        edit model.block_odds(lines.block_contexts()[x / block_size], follows_patch),
        has_patch,
      )
      if has_patch {
        write_block(edit encoder, edit model, edit lines, u16(x), original, tolerance)
      }

      follows_patch = has_patch
    }
  }
}

const rows_per_pass = 32

simd fn unfaithful_rows(mask: Mask, raster: Raster, tolerance: u8) -> List<Bool> {
  proved require raster.width == mask.width and raster.drawn_height() == mask.height

  claim never panics

  var found = List.filled(mask.height, false)
  found.parallel_chunks(rows_per_pass, (top, edit rows) => {
    var drawn = List.filled(mask.width, clear)
    for at, edit is_unfaithful in rows {
      raster.draw_row(top + at, edit drawn)
      is_unfaithful = not are_faithful(mask.row(top + at), drawn, tolerance)
    }
  })

  found
}

inline fn is_faithful_at(lines: Lines, x: u16, original: [u8], tolerance: u8) -> Bool {
  drawn = lines.drawn_at(x)
  if original.size < block_size {
    return are_faithful(original, drawn[..original.size], tolerance)
  }

  bitmask_x32(k => not is_faithful(original[k], drawn[k], tolerance)) == 0
}

simd fn write_block(
  edit encoder: Encoder,
  edit model: Model,
  edit lines: Lines,
  x: u16,
  original: [u8],
  tolerance: u8,
) {
  require original.size <= block_size
  proved require x < lines.width

  var block = lines.block_at(x, model), left = lines.left_of(x, model)
  for k, pixel in original {
    patch = patch_level(pixel, block.drawn[k], tolerance)
    if left.correction == 0 {
      encoder.put_bit(edit model.quiet_odds(block, k), patch is not none)
    } else {
      encoder.put_bit(edit model.busy_odds(block, k, left), patch is not none)
    }

    if patch is some(level) {
      (guess, context) = model.guess_level(block, k, left)
      encoder.put_number(edit model.error_odds(context), Int(level) - guess)
      left = block.patch(k, level, model)
    } else {
      left = model.unpatched(block, k)
    }
  }

  lines.patch(x, block.shown)
}

// Draws the outlines and reads their patches. Patches can only be read in order, on one core, so
// the others draw the next slab meanwhile.
pub fn read_patches(edit decoder: Decoder, plan: Plan, tolerance: u8) -> (Raster, Patches) {
  claim never panics
  claim terminates
  claim if succeeds { are_whole(result.0, result.1, plan.width, plan.height) }

  var raster = plan.blank()
  var reader = Reader {
    model: Model(tolerance),
    lines: Lines(raster.width),
    patches: Patches(raster.width, raster.height),
  }

  var done = 0
  if decoder.bytes_left() < overlap_bytes or plan.slab_count() == 0 {
    raster = plan.raster()
  } else {
    raster.add_slab(plan.draw(0))
    for next in 1..plan.slab_count() {
      invariant raster.width == plan.width
        and raster.height == plan.height
        and raster.slab_count() == next
      invariant done == (next - 1) * slab_height and reader.is_at(raster, done)

      (_, slab) = parallel.both_complete(
        () => reader.read_rows(edit decoder, raster, done, next * slab_height),
        () => plan.draw(next),
      )

      raster.add_slab(slab)
      done = next * slab_height
    }
  }

  reader.read_rows(edit decoder, raster, done, raster.height)
  var patches = take reader.patches
  patches.finish()
  (raster, patches)
}

pub spec fn are_whole(raster: Raster, patches: Patches, width: u16, height: u16) -> Bool {
  raster.width == width
    and raster.height == height
    and raster.drawn_height() == height
    and patches.width == width
    and patches.rows().size == height
}

// With fewer bytes of patches than this, it's quicker to have every core draw, and then read them.
const overlap_bytes = 500

data Reader { model: Model, lines: Lines, patches: Patches }

spec fn Reader.is_at(self, raster: Raster, y: Int) -> Bool {
  @is_in(raster, y)
    and @patches.open_row() == []
    and @lines.last_patched_row < y
    and (y > 0 or @lines.last_patched_row == -1)
}

spec fn Reader.is_in(self, raster: Raster, y: Int) -> Bool {
  @lines.width == raster.width and @patches.width == raster.width and @patches.rows().size == y
}

simd fn Reader.read_rows(edit self, edit decoder: Decoder, raster: Raster, top: Int, bottom: Int) {
  proved require @is_at(raster, top) and top <= bottom <= raster.drawn_height()

  claim never panics
  claim terminates
  claim if succeeds { @is_at(raster, bottom) }

  for y in top..bottom {
    invariant @is_at(raster, y)

    if decoder.bit(edit @model.row_odds(@lines, y)) {
      @lines.start_row(raster, y)
      var number = find_patched_block(edit decoder, edit @model, @lines.block_contexts(), 0, false)
      while number * block_size < raster.width {
        invariant @is_in(raster, y) and @lines.last_patched_row == y
        invariant @patches.open_row().size <= number <= @lines.block_contexts().size
        decreases @lines.block_contexts().size - number

        x = u16(number * block_size)
        has_patch = @read_block(edit decoder, x, min(raster.width - x, block_size))
        contexts = @lines.block_contexts()
        number = find_patched_block(edit decoder, edit @model, contexts, number + 1, has_patch)
      }
    }

    @patches.end_row()
  }
}

// Returns the first block from `start` on that's marked as patched, or the number of blocks.
simd fn find_patched_block(
  edit source: Decoder,
  edit model: Model,
  contexts: [BlockContext],
  start: Size,
  follows_patch: Bool,
) -> Size {
  proved require start <= contexts.size

  claim never panics
  claim terminates
  claim if succeeds { start <= result <= contexts.size }

  var number = start
  if follows_patch and number < contexts.size {
    if source.bit(edit model.block_odds(contexts[number], true)) { return number }
    number += 1
  }

  // Local copies stay in registers. Most blocks have the first context.
  var decoder = source, usual = model.block_odds(0, false)
  while number < contexts.size {
    if contexts[number] == 0 {
      if decoder.bit(edit usual) { break }
    } else if decoder.bit(edit model.block_odds(contexts[number], false)) {
      break
    }

    number += 1
  }

  model.block_odds(0, false) = usual
  source = decoder
  number
}

// Returns whether any pixel was patched. It's always so in a file that `write_patches` wrote.
simd fn Reader.read_block(edit self, edit source: Decoder, x: u16, size: Size) -> Bool {
  require size <= block_size
  proved require x < @lines.width and @patches.width == @lines.width

  claim never panics
  claim terminates
  claim @patches.rows() == (old @patches).rows()
    and @patches.open_row().size <= (old @patches).open_row().size + 1

  var decoder = source, block = @lines.block_at(x, @model), left = @lines.left_of(x, @model)
  repeats = @lines.repeats_at(x, block, @model)
  var k: Size = 0, patched: Size = 0
  while k < size {
    invariant patched <= k <= block_size
    decreases block_size - k

    var level = 0
    if repeats.starts_at(block, k, left) {
      (end, reason) = @model.read_repeats(edit decoder, repeats, k)
      if end > k { left = block.repeat(k, end, @model) }
      (patched, k) = (patched + (end - k), end)
      match reason {
        :unread => continue
        :unpatched => {
          (left, k) = (@model.unpatched(block, k), k + 1)
          continue
        }
        :different => level = @model.read_difference(edit decoder, repeats, block, k)
      }
    } else {
      if left.correction == 0 {
        first = k
        while k < size and not decoder.bit(edit @model.quiet_odds(block, k)) { k += 1 }
        if k >= size { break }
        if k > first { left = @model.unpatched(block, k - 1) }
      } else if not decoder.bit(edit @model.busy_odds(block, k, left)) {
        (left, k) = (@model.unpatched(block, k), k + 1)
        continue
      }

      (guess, context) = @model.guess_level(block, k, left)
      level = guess + decoder.number(edit @model.error_odds(context))
    }

    if not (0 <= level <= @model.tables.top_level) { fail Malformed {} }
    left = block.patch(k, u8(level), @model)
    patched += 1
    k += 1
  }

  source = decoder
  if patched == 0 { return false }
  @lines.patch(x, block.shown)
  @patches.add_block(x, block.shown, patched)
  true
}

// Whether each shown pixel may stand for its original.
pub simd fn are_faithful(original: [u8], shown: [u8], tolerance: u8) -> Bool {
  require shown.size == original.size

  claim result == every x in 0..original.size { is_faithful(original[x], shown[x], tolerance) }

  var missed: u8 = 0
  for x in 0..original.size {
    missed = max(missed, if is_faithful(original[x], shown[x], tolerance) { 0 } else { 1 })
  }

  missed == 0
}
