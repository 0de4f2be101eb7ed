// Finds the pixels that the outlines get wrong, and stores them.
//
// A bit says whether a row has any patched pixels. If so, another says that for each block of the
// row, and then one for each pixel of such a block. A patched pixel has the difference between its
// level and a guess.

part block_reader, patch_needs, patch_writer

import masks { bitmask_x32 }
import parallel
import ./mask { Mask, clear }
import ./patch_model {
  Block, BlockContext, Lane, Left, Lines, Model, PixelReading, Reading, Repeats, Tables,
  a_run_is_its_pixels, spec_patches,
}
import ./patches { Patch, Patches, Pixels, covered, most_blocks, patch_width }
import ./range_coder { Decoder, Encoder, Malformed }
import ./raster { Plan, Raster, a_plan_draws_one_picture, slab_height }
import ./rounding { Rounding, from_level, is_faithful, patch_level, to_level }

// Draws the outlines and reads their patches. Patches can only be read in order, on one core, so
// the others draw the next slab meanwhile.
pub fn read_patches(edit decoder: Decoder, plan: Plan, rounding: Rounding) -> (Raster, Patches) {
  spec whole = plan.raster()
  spec outcome = spec_patches(old decoder, whole, rounding)

  claim never panics
  claim terminates
  claim if succeeds {
    are_whole(result.0, result.1, plan.width, plan.height) and result.0 == whole
  }

  claim outcome
    == if succeeds { some((result.1.rows(), result.1.pixel_count, decoder)) } else { none }

  var raster = plan.blank()
  var reader = Reader {
    model: Model(rounding),
    lines: Lines(raster.width),
    patches: Patches(raster.width, raster.height),
  }

  finished: ProofOnly<Raster> = proof_only(whole)
  var done = 0
  if decoder.bytes_left() < overlap_bytes or plan.slab_count() == 0 {
    raster = plan.raster()
  } else {
    raster.add_slab(plan.draw(0))
    for next in 1..plan.slab_count() {
      invariant plan.has_drawn(raster) and raster.slab_count() == next
      invariant done == (next - 1) * slab_height and reader.is_at(raster, done)
      invariant reader.outcome(decoder, whole) == outcome

      proof a_plan_draws_one_picture(plan, raster, whole)
      (_, slab) = parallel.both_complete(
        () => reader.read_rows(edit decoder, raster, finished, done, next * slab_height),
        () => plan.draw(next),
      )

      raster.add_slab(slab)
      done = next * slab_height
    }
  }

  proof a_plan_draws_one_picture(plan, raster, whole)
  reader.read_rows(edit decoder, raster, finished, done, raster.height)
  var patches = take reader.patches
  patches.finish()
  (raster, patches)
}

pub spec fn are_whole(raster: Raster, patches: Patches, width: u16, height: u16) -> Bool {
  raster.width == width
    and raster.height == height
    and raster.drawn_height() == height
    and patches.width == width
    and patches.rows().size == height
}

// With fewer bytes of patches than this, it's quicker to have every core draw, and then read them.
const overlap_bytes = 500

data Reader { model: Model, lines: Lines, patches: Patches }

spec fn Reader.reading(self, decoder: Decoder) -> Reading {
  Reading { decoder, model: @model, lines: @lines }
}

spec fn Reader.is_at(self, raster: Raster, y: Int) -> Bool {
  @is_in(raster, y)
    and @patches.open_row() == []
    and @lines.last_patched_row < y
    and (y > 0 or @lines.last_patched_row == -1)
}

spec fn Reader.is_in(self, raster: Raster, y: Int) -> Bool {
  @lines.width == raster.width
    and @patches.width == raster.width
    and @patches.rows().size == y
    and @lines.are_rounded(@model.tables)
}

// What all the patches come to, if the remaining rows are read as `spec_patches` does.
spec fn Reader.outcome(self, decoder: Decoder, whole: Raster) -> ([[Patch]], Int, Decoder)? {
  require whole.drawn_height() == whole.height

  @reading(decoder).rows(whole, @patches.rows(), @patches.pixel_count)
}

// `whole` is what the raster will be once it has all its slabs.
simd fn Reader.read_rows(
  edit self,
  edit decoder: Decoder,
  raster: Raster,
  whole: ProofOnly<Raster>,
  top: Int,
  bottom: Int,
) {
  proved require @is_at(raster, top)
    and top <= bottom <= raster.drawn_height()
    and raster.is_top_of(whole)

  spec outcome = (old self).outcome(old decoder, whole)

  claim never panics
  claim terminates
  claim if succeeds { @is_at(raster, bottom) }
  claim outcome == if succeeds { @outcome(decoder, whole) } else { none }

  for y in top..bottom {
    invariant @is_at(raster, y) and @outcome(decoder, whole) == outcome

    prove @reading(decoder).row(whole, y) == @reading(decoder).row(raster, y) by {
      prove @lines.at_row(whole, y) == @lines.at_row(raster, y)
    }

    @read_row(edit decoder, raster, y)
    @patches.end_row()
  }
}

inline fn Reader.read_row(edit self, edit decoder: Decoder, raster: Raster, y: Int) {
  proved require @is_at(raster, y) and y < raster.drawn_height()

  spec whole = (old self).reading(old decoder).row(raster, y)
  spec above = old @patches.pixel_count

  claim never panics
  claim terminates
  claim if succeeds {
    @is_in(raster, y) and @lines.last_patched_row <= y and @patches.open_row().size <= most_blocks
  }

  claim whole
    == if succeeds {
      some((@patches.open_row(), @patches.pixel_count - above, @reading(decoder)))
    } else {
      none
    }

  if not decoder.bit(edit @model.row_odds(@lines, y)) { return }
  @lines.start_row(raster, y)
  var number = find_patched_block(edit decoder, edit @model, @lines.block_contexts(), 0, false)
  while number * patch_width < raster.width {
    invariant @is_in(raster, y) and @lines.last_patched_row == y
    invariant @patches.open_row().size <= number <= @lines.block_contexts().size
    invariant @reading(decoder).blocks(number, @patches.open_row(), @patches.pixel_count - above)
      == whole
    decreases @lines.block_contexts().size - number

    x = u16(number * patch_width)
    has_patch = @read_block(edit decoder, x, min(raster.width - x, patch_width))
    contexts = @lines.block_contexts()
    number = find_patched_block(edit decoder, edit @model, contexts, number + 1, has_patch)
  }
}

// Returns the first block from `start` on that's marked as patched, or the number of blocks.
simd fn find_patched_block(
  edit source: Decoder,
  edit model: Model,
  contexts: [BlockContext],
  start: Size,
  follows_patch: Bool,
) -> Size {
  proved require start <= contexts.size

  spec whole = (old model).next_marked(old source, contexts, start, follows_patch)

  claim never panics
  claim terminates
  claim if succeeds { start <= result <= contexts.size }
  claim whole == if succeeds { some((result, model, source)) } else { none }
  claim model.tables == old model.tables

  var number = start
  if follows_patch and number < contexts.size {
    if source.bit(edit model.block_odds(contexts[number], true)) { return number }
    number += 1
  }

  // Local copies stay in registers. Most blocks have the first context.
  var decoder = source, usual = model.block_odds(0, false)
  while number < contexts.size {
    invariant model.with_block_odds(0, usual).next_marked(decoder, contexts, number, false) == whole

    if contexts[number] == 0 {
      if decoder.bit(edit usual) { break }
    } else if decoder.bit(edit model.block_odds(contexts[number], false)) {
      break
    }

    number += 1
  }

  model.block_odds(0, false) = usual
  source = decoder
  number
}

// Returns whether any pixel was patched. It's always so in a file that `write_patches` wrote.
simd fn Reader.read_block(edit self, edit source: Decoder, x: u16, size: Size) -> Bool {
  require size <= patch_width
  proved require x < @lines.width and @patches.width == @lines.width
  proved require size == min(@lines.width - x, patch_width) and @lines.are_rounded(@model.tables)

  spec whole = (old self).reading(old source).block(x)

  claim never panics
  claim terminates
  claim @patches.rows() == (old @patches).rows()
    and @patches.open_row().size <= (old @patches).open_row().size + 1
  claim succeeds == (whole is not none)
  claim if succeeds and whole is some((added, count, rest)) {
    rest == @reading(source)
      and result == (count > 0)
      and @patches.open_row() == (old @patches).open_row() + added
      and @patches.pixel_count == old @patches.pixel_count + count
      and @lines.are_rounded(@model.tables)
  }

  (shown, patched) = read_pixels(edit source, edit @model, @lines, x, size)
  if patched == 0 { return false }
  @lines.patch(x, shown)
  @patches.add_block(x, shown, patched)
  true
}

// Whether each shown pixel may stand for its original.
pub simd fn are_faithful(original: [u8], shown: [u8], tolerance: u8) -> Bool {
  require shown.size == original.size

  claim result == every x in 0..original.size { is_faithful(original[x], shown[x], tolerance) }

  var missed: u8 = 0
  for x in 0..original.size {
    missed = max(missed, if is_faithful(original[x], shown[x], tolerance) { 0 } else { 1 })
  }

  missed == 0
}
