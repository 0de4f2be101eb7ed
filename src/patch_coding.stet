// Finds the pixels that the outlines get wrong, and stores them.
//
// A bit says whether a row has any patched pixels. If so, another says that for each block of the
// row, and then one for each pixel of such a block. A patched pixel has the difference between its
// level and a guess.

part block_reader, patch_needs

import masks { bitmask_x32 }
import parallel
import ./mask { Mask, clear }
import ./patch_model {
  Block, BlockContext, Lane, Left, Lines, Model, PixelReading, Reading, Repeats, Tables,
  a_run_is_its_pixels, plain_patches,
}
import ./patches { Patch, Patches, Pixels, block_size, covered, most_blocks }
import ./range_coder { Decoder, Encoder, Malformed }
import ./raster { Plan, Raster, a_plan_draws_one_picture, slab_height }
import ./rounding { from_level, is_faithful, patch_level, to_level }

pub simd fn write_patches(edit encoder: Encoder, mask: Mask, raster: Raster, tolerance: u8) {
  proved require raster.width == mask.width
    and raster.drawn_height() == raster.height == mask.height

  claim never panics
  claim every stream: [u8] {
    if encoder.leads_to(stream) {
      (old encoder).leads_to(stream)
        and plain_patches((old encoder).reader(stream), raster, tolerance)
          == (
            needed_rows(mask, raster, tolerance, mask.height),
            miss_count(mask, raster, tolerance, mask.height),
            encoder.reader(stream),
          )
    }
  }

  var model = Model(tolerance), lines = Lines(raster.width)
  for y, is_patched in unfaithful_rows(mask, raster, tolerance) {
    invariant every stream: [u8] {
      if encoder.leads_to(stream) {
        (old encoder).leads_to(stream)
          and plain_patches((old encoder).reader(stream), raster, tolerance)
            == reading(encoder, model, lines, stream).rows(
              raster,
              needed_rows(mask, raster, tolerance, y),
              miss_count(mask, raster, tolerance, y),
            )
      }
    }

    write_row(edit encoder, edit model, edit lines, mask, raster, y, is_patched)
    spec need = need_of(mask, raster, y, tolerance)
    prove needed_rows(mask, raster, tolerance, y + 1)
      == needed_rows(mask, raster, tolerance, y) + [need.patches()]
  }
}

inline fn write_row(
  edit encoder: Encoder,
  edit model: Model,
  edit lines: Lines,
  mask: Mask,
  raster: Raster,
  y: Int,
  is_patched: Bool,
) {
  spec need = need_of(mask, raster, y, old model.tables.tolerance)

  proved require raster.width == mask.width == lines.width
    and 0 <= y < raster.drawn_height() == mask.height
  proved require y > 0 or lines.last_patched_row == -1
  proved require is_patched
    == need_of(mask, raster, y, model.tables.tolerance).has_miss(0, mask.width)

  claim never panics
  claim model.tables == old model.tables and lines.width == mask.width
  claim every stream: [u8] {
    if encoder.leads_to(stream) {
      (old encoder).leads_to(stream)
        and reading(old encoder, old model, old lines, stream).row(raster, y)
          == (need.patches(), need.misses(0, mask.width), reading(encoder, model, lines, stream))
    }
  }

  encoder.put_bit(edit model.row_odds(lines, y), is_patched)
  if is_patched {
    lines.start_row(raster, y)
    write_blocks(edit encoder, edit model, edit lines, mask.row(y), model.tables.tolerance)
  } else {
    proof a_sound_row_needs_nothing(need, Int(mask.width).ceil_div(block_size))
  }
}

inline fn write_blocks(
  edit encoder: Encoder,
  edit model: Model,
  edit lines: Lines,
  row: [u8],
  tolerance: u8,
) {
  proved require row.size == lines.width and model.tables.tolerance == tolerance

  spec need = Need { original: row, drawn: (old lines).drawn_row(), tolerance }

  claim never panics
  claim model.tables == old model.tables and lines.width == row.size
  claim every stream: [u8] {
    if encoder.leads_to(stream) {
      (old encoder).leads_to(stream)
        and reading(old encoder, old model, old lines, stream).blocks_after(0, false, [], 0)
          == (need.patches(), need.misses(0, row.size), reading(encoder, model, lines, stream))
    }
  }

  var follows_patch = false
  for number in 0..row.size.ceil_div(block_size) {
    invariant every stream: [u8] {
      if encoder.leads_to(stream) {
        (old encoder).leads_to(stream)
          and reading(old encoder, old model, old lines, stream).blocks_after(0, false, [], 0)
            == reading(encoder, model, lines, stream).blocks_after(
              number,
              follows_patch,
              need.blocks(number),
              need.misses(0, min(number * block_size, row.size)),
            )
      }
    }

    x = u16(number * block_size)
    has_patch = not is_faithful_at(lines, row, x, tolerance)
    spec end = min(x + block_size, row.size)
    prove has_patch == (need.misses(x, end) > 0) by { a_miss_is_counted(need, x, end) }
    write_mark(edit encoder, edit model, lines.block_contexts(), number, follows_patch, has_patch)
    if has_patch {
      spec marked = (encoder, model, lines)
      write_block(edit encoder, edit model, edit lines, row, x, tolerance)
      prove every stream: [u8] {
        if encoder.leads_to(stream) {
          reading(marked.0, marked.1, marked.2, stream)
              .blocks(number, need.blocks(number), need.misses(0, x))
            == reading(encoder, model, lines, stream)
              .blocks_after(number + 1, true, need.blocks(number + 1), need.misses(0, end))
        }
      }
    }

    follows_patch = has_patch
  }
}

inline fn write_mark(
  edit encoder: Encoder,
  edit model: Model,
  contexts: [BlockContext],
  number: Size,
  follows_patch: Bool,
  has_patch: Bool,
) {
  proved require number < contexts.size

  claim never panics
  claim model.tables == old model.tables
  claim every stream: [u8] {
    if encoder.leads_to(stream) {
      (old encoder).leads_to(stream)
        and (old model).next_marked((old encoder).reader(stream), contexts, number, follows_patch)
          == if has_patch {
            some((number, model, encoder.reader(stream)))
          } else {
            model.next_marked(encoder.reader(stream), contexts, number + 1, false)
          }
    }
  }

  encoder.put_bit(edit model.block_odds(contexts[number], follows_patch), has_patch)
}

const rows_per_pass = 32

simd fn unfaithful_rows(mask: Mask, raster: Raster, tolerance: u8) -> List<Bool> {
  proved require raster.width == mask.width and raster.drawn_height() == mask.height

  claim never panics
  claim result.size == mask.height and every y, is_unfaithful in result {
    is_unfaithful == need_of(mask, raster, y, tolerance).has_miss(0, mask.width)
  }

  var found = List.filled(mask.height, false)
  found.parallel_chunks(rows_per_pass, (top, edit rows) => {
    var drawn = List.filled(mask.width, clear)
    for at, edit is_unfaithful in rows {
      raster.draw_row(top + at, edit drawn)
      is_unfaithful = not are_faithful(mask.row(top + at), drawn, tolerance)
    }
  })

  found
}

inline fn is_faithful_at(lines: Lines, row: [u8], x: u16, tolerance: u8) -> Bool {
  proved require x < row.size == lines.width

  spec need = Need { original: row, drawn: lines.drawn_row(), tolerance }

  claim never panics
  claim result == not need.has_miss(x, x + block_size)

  (original, drawn) = (row[x..].first_items(block_size), lines.drawn_at(x))

  if original.size < block_size {
    return are_faithful(original, drawn[..original.size], tolerance)
  }

  bitmask_x32(k => not is_faithful(original[k], drawn[k], tolerance)) == 0
}

simd fn write_block(
  edit encoder: Encoder,
  edit model: Model,
  edit lines: Lines,
  row: [u8],
  x: u16,
  tolerance: u8,
) {
  proved require x < row.size == lines.width and model.tables.tolerance == tolerance

  spec need = Need { original: row, drawn: (old lines).drawn_row(), tolerance }
  spec patched = need.misses(x, min(x + block_size, row.size))

  claim never panics
  claim lines == (old lines).with_patch(x, need.block(x)) and model.tables == old model.tables
  claim every stream: [u8] {
    if encoder.leads_to(stream) and patched > 0 {
      (old encoder).leads_to(stream)
        and reading(old encoder, old model, old lines, stream).block(x)
          == ([Patch { x, pixels: need.block(x) }], patched, reading(encoder, model, lines, stream))
    }
  }

  block = lines.block_at(x, model.tables)
  original = row[x..].first_items(block_size)
  var shown = copy block.drawn, left = lines.left_of(x, model.tables)
  spec first = left
  for k, pixel in original {
    invariant model.tables == old model.tables
    invariant every j in 0..block_size {
      shown[j] == if j < k { need.shown(x + j) } else { block.drawn[j] }
    }

    invariant every stream: [u8] {
      if encoder.leads_to(stream) {
        (old encoder).leads_to(stream)
          and PixelReading {
            decoder: (old encoder).reader(stream),
            model: old model,
            shown: block.drawn,
            left: first,
            patched: 0,
          }.pixels(block, 0, original.size)
            == PixelReading {
              decoder: encoder.reader(stream),
              model,
              shown,
              left,
              patched: need.misses(x, x + k),
            }.pixels(block, k, original.size)
      }
    }

    patch = patch_level(pixel, block.drawn[k], tolerance)
    prove (patch is not none) == need.is_miss(x + k)
    prove need.misses(x, x + k + 1) == need.misses(x, x + k) + Int(patch is not none)
    left = write_pixel(edit encoder, edit model, block, k, left, patch)
    prove left.pixel == need.shown(x + k)
    shown[k] = left.pixel
  }

  prove shown == need.block(x)
  lines.patch(x, shown)
}

inline fn write_pixel(
  edit encoder: Encoder,
  edit model: Model,
  block: Block,
  k: Lane,
  left: Left,
  patch: u8?,
) -> Left {
  proved require (patch else 0) <= model.tables.top_level

  claim never panics
  claim model.tables == old model.tables
  claim result.pixel
    == if patch is some(level) { from_level(level, model.tables.tolerance) } else { block.drawn[k] }
  claim every stream: [u8] {
    if encoder.leads_to(stream) {
      (old encoder).leads_to(stream)
        and (old model).plain_pixel((old encoder).reader(stream), block, k, left)
          == (patch is not none, result, model, encoder.reader(stream))
    }
  }

  if left.correction == 0 {
    encoder.put_bit(edit model.quiet_odds(block, k), patch is not none)
  } else {
    encoder.put_bit(edit model.busy_odds(block, k, left), patch is not none)
  }

  level = patch else return model.tables.unpatched(block, k)
  (guess, context) = model.tables.guess_level(block, k, left)
  encoder.put_number(edit model.error_odds(context), Int(level) - guess)
  model.tables.patched(block, k, level)
}

// Where a reader of a stream is, once it has read all that's been written so far.
spec fn reading(encoder: Encoder, model: Model, lines: Lines, stream: [u8]) -> Reading {
  Reading { decoder: encoder.reader(stream), model, lines }
}

// Draws the outlines and reads their patches. Patches can only be read in order, on one core, so
// the others draw the next slab meanwhile.
pub fn read_patches(edit decoder: Decoder, plan: Plan, tolerance: u8) -> (Raster, Patches) {
  spec whole = plan.raster()
  spec outcome = plain_patches(old decoder, whole, tolerance)

  claim never panics
  claim terminates
  claim if succeeds {
    are_whole(result.0, result.1, plan.width, plan.height) and result.0 == whole
  }

  claim outcome
    == if succeeds { some((result.1.rows(), result.1.pixel_count, decoder)) } else { none }

  var raster = plan.blank()
  var reader = Reader {
    model: Model(tolerance),
    lines: Lines(raster.width),
    patches: Patches(raster.width, raster.height),
  }

  finished: ProofOnly<Raster> = proof_only(whole)
  var done = 0
  if decoder.bytes_left() < overlap_bytes or plan.slab_count() == 0 {
    raster = plan.raster()
  } else {
    raster.add_slab(plan.draw(0))
    for next in 1..plan.slab_count() {
      invariant plan.has_drawn(raster) and raster.slab_count() == next
      invariant done == (next - 1) * slab_height and reader.is_at(raster, done)
      invariant reader.outcome(decoder, whole) == outcome

      proof a_plan_draws_one_picture(plan, raster, whole)
      (_, slab) = parallel.both_complete(
        () => reader.read_rows(edit decoder, raster, finished, done, next * slab_height),
        () => plan.draw(next),
      )

      raster.add_slab(slab)
      done = next * slab_height
    }
  }

  proof a_plan_draws_one_picture(plan, raster, whole)
  reader.read_rows(edit decoder, raster, finished, done, raster.height)
  var patches = take reader.patches
  patches.finish()
  (raster, patches)
}

pub spec fn are_whole(raster: Raster, patches: Patches, width: u16, height: u16) -> Bool {
  raster.width == width
    and raster.height == height
    and raster.drawn_height() == height
    and patches.width == width
    and patches.rows().size == height
}

// With fewer bytes of patches than this, it's quicker to have every core draw, and then read them.
const overlap_bytes = 500

data Reader { model: Model, lines: Lines, patches: Patches }

spec fn Reader.reading(self, decoder: Decoder) -> Reading {
  Reading { decoder, model: @model, lines: @lines }
}

spec fn Reader.is_at(self, raster: Raster, y: Int) -> Bool {
  @is_in(raster, y)
    and @patches.open_row() == []
    and @lines.last_patched_row < y
    and (y > 0 or @lines.last_patched_row == -1)
}

spec fn Reader.is_in(self, raster: Raster, y: Int) -> Bool {
  @lines.width == raster.width
    and @patches.width == raster.width
    and @patches.rows().size == y
    and @lines.are_rounded(@model.tables)
}

// What all the patches come to, if the remaining rows are read plainly.
spec fn Reader.outcome(self, decoder: Decoder, whole: Raster) -> ([[Patch]], Int, Decoder)? {
  require whole.drawn_height() == whole.height

  @reading(decoder).rows(whole, @patches.rows(), @patches.pixel_count)
}

// `whole` is what the raster will be once it has all its slabs.
simd fn Reader.read_rows(
  edit self,
  edit decoder: Decoder,
  raster: Raster,
  whole: ProofOnly<Raster>,
  top: Int,
  bottom: Int,
) {
  proved require @is_at(raster, top)
    and top <= bottom <= raster.drawn_height()
    and raster.is_top_of(whole)

  spec outcome = (old self).outcome(old decoder, whole)

  claim never panics
  claim terminates
  claim if succeeds { @is_at(raster, bottom) }
  claim outcome == if succeeds { @outcome(decoder, whole) } else { none }

  for y in top..bottom {
    invariant @is_at(raster, y) and @outcome(decoder, whole) == outcome

    prove @reading(decoder).row(whole, y) == @reading(decoder).row(raster, y) by {
      prove @lines.at_row(whole, y) == @lines.at_row(raster, y)
    }

    @read_row(edit decoder, raster, y)
    @patches.end_row()
  }
}

inline fn Reader.read_row(edit self, edit decoder: Decoder, raster: Raster, y: Int) {
  proved require @is_at(raster, y) and y < raster.drawn_height()

  spec whole = (old self).reading(old decoder).row(raster, y)
  spec above = old @patches.pixel_count

  claim never panics
  claim terminates
  claim if succeeds {
    @is_in(raster, y) and @lines.last_patched_row <= y and @patches.open_row().size <= most_blocks
  }

  claim whole
    == if succeeds {
      some((@patches.open_row(), @patches.pixel_count - above, @reading(decoder)))
    } else {
      none
    }

  if not decoder.bit(edit @model.row_odds(@lines, y)) { return }
  @lines.start_row(raster, y)
  var number = find_patched_block(edit decoder, edit @model, @lines.block_contexts(), 0, false)
  while number * block_size < raster.width {
    invariant @is_in(raster, y) and @lines.last_patched_row == y
    invariant @patches.open_row().size <= number <= @lines.block_contexts().size
    invariant @reading(decoder).blocks(number, @patches.open_row(), @patches.pixel_count - above)
      == whole
    decreases @lines.block_contexts().size - number

    x = u16(number * block_size)
    has_patch = @read_block(edit decoder, x, min(raster.width - x, block_size))
    contexts = @lines.block_contexts()
    number = find_patched_block(edit decoder, edit @model, contexts, number + 1, has_patch)
  }
}

// Returns the first block from `start` on that's marked as patched, or the number of blocks.
simd fn find_patched_block(
  edit source: Decoder,
  edit model: Model,
  contexts: [BlockContext],
  start: Size,
  follows_patch: Bool,
) -> Size {
  proved require start <= contexts.size

  spec whole = (old model).next_marked(old source, contexts, start, follows_patch)

  claim never panics
  claim terminates
  claim if succeeds { start <= result <= contexts.size }
  claim whole == if succeeds { some((result, model, source)) } else { none }
  claim model.tables == old model.tables

  var number = start
  if follows_patch and number < contexts.size {
    if source.bit(edit model.block_odds(contexts[number], true)) { return number }
    number += 1
  }

  // Local copies stay in registers. Most blocks have the first context.
  var decoder = source, usual = model.block_odds(0, false)
  while number < contexts.size {
    invariant model.with_block_odds(0, usual).next_marked(decoder, contexts, number, false) == whole

    if contexts[number] == 0 {
      if decoder.bit(edit usual) { break }
    } else if decoder.bit(edit model.block_odds(contexts[number], false)) {
      break
    }

    number += 1
  }

  model.block_odds(0, false) = usual
  source = decoder
  number
}

// Returns whether any pixel was patched. It's always so in a file that `write_patches` wrote.
simd fn Reader.read_block(edit self, edit source: Decoder, x: u16, size: Size) -> Bool {
  require size <= block_size
  proved require x < @lines.width and @patches.width == @lines.width
  proved require size == min(@lines.width - x, block_size) and @lines.are_rounded(@model.tables)

  spec whole = (old self).reading(old source).block(x)

  claim never panics
  claim terminates
  claim @patches.rows() == (old @patches).rows()
    and @patches.open_row().size <= (old @patches).open_row().size + 1
  claim succeeds == (whole is not none)
  claim if succeeds and whole is some((added, count, rest)) {
    rest == @reading(source)
      and result == (count > 0)
      and @patches.open_row() == (old @patches).open_row() + added
      and @patches.pixel_count == old @patches.pixel_count + count
      and @lines.are_rounded(@model.tables)
  }

  (shown, patched) = read_pixels(edit source, edit @model, @lines, x, size)
  if patched == 0 { return false }
  @lines.patch(x, shown)
  @patches.add_block(x, shown, patched)
  true
}

// Whether each shown pixel may stand for its original.
pub simd fn are_faithful(original: [u8], shown: [u8], tolerance: u8) -> Bool {
  require shown.size == original.size

  claim result == every x in 0..original.size { is_faithful(original[x], shown[x], tolerance) }

  var missed: u8 = 0
  for x in 0..original.size {
    missed = max(missed, if is_faithful(original[x], shown[x], tolerance) { 0 } else { 1 })
  }

  missed == 0
}
