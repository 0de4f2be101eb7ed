// Writes patches. Each function claims what the reading in patch_reading.stet will find there,
// however the stream goes on.

part of patch_coding

pub simd fn write_patches(edit encoder: Encoder, mask: Mask, raster: Raster, rounding: Rounding) {
  proved require raster.width == mask.width
    and raster.drawn_height() == raster.height == mask.height

  spec whole = with_patches(old encoder, mask, raster, rounding)

  claim never panics
  claim whole == encoder
  claim every stream: [u8] {
    if encoder.leads_to(stream) {
      (old encoder).leads_to(stream)
        and spec_patches((old encoder).reader(stream), raster, rounding)
          == (
            needed_rows(mask, raster, rounding, mask.height),
            miss_count(mask, raster, rounding, mask.height),
            encoder.reader(stream),
          )
    }
  }

  var model = Model(rounding), lines = Lines(raster.width)
  for y, is_patched in unfaithful_rows(mask, raster, rounding) {
    invariant with_rows(encoder, model, lines, mask, raster, y) == whole
    invariant every stream: [u8] {
      if encoder.leads_to(stream) {
        (old encoder).leads_to(stream)
          and spec_patches((old encoder).reader(stream), raster, rounding)
            == reading(encoder, model, lines, stream).rows(
              raster,
              needed_rows(mask, raster, rounding, y),
              miss_count(mask, raster, rounding, y),
            )
      }
    }

    write_row(edit encoder, edit model, edit lines, mask, raster, y, is_patched)
    spec need = need_of(mask, raster, y, rounding)
    prove needed_rows(mask, raster, rounding, y + 1)
      == needed_rows(mask, raster, rounding, y) + [need.patches()]
  }
}

// Whether the patches would bring a stream to `size` bytes. It only writes until they have.
pub simd fn patches_reach(
  size: Int,
  take encoder: Encoder,
  mask: Mask,
  raster: Raster,
  rounding: Rounding,
) -> Bool {
  proved require raster.width == mask.width
    and raster.drawn_height() == raster.height == mask.height

  spec whole = with_patches(old encoder, mask, raster, rounding)

  claim every stream: [u8] {
    if result and whole is some(last) and last.leads_to(stream) { stream.size >= size }
  }

  var model = Model(rounding), lines = Lines(raster.width)
  for y, is_patched in unfaithful_rows(mask, raster, rounding) {
    invariant with_rows(encoder, model, lines, mask, raster, y) == whole

    if encoder.size() >= size { return true }
    write_row(edit encoder, edit model, edit lines, mask, raster, y, is_patched)
  }

  encoder.size() >= size
}

// An encoder, once a mask's patches have been written to it.
pub spec fn with_patches(
  encoder: Encoder,
  mask: Mask,
  raster: Raster,
  rounding: Rounding,
) -> Encoder? {
  with_rows(encoder, Model(rounding), Lines(raster.width), mask, raster, 0)
}

// The same, for the rows from y on.
spec fn with_rows(
  encoder: Encoder,
  model: Model,
  lines: Lines,
  mask: Mask,
  raster: Raster,
  y: Int,
) -> Encoder? {
  decreases mask.height - y

  claim every stream: [u8] {
    if result is some(last) and last.leads_to(stream) { encoder.leads_to(stream) }
  }

  has_row = raster.width == mask.width == lines.width
    and 0 <= y < raster.drawn_height() == mask.height
    and (y > 0 or lines.last_patched_row == -1)
  if not has_row { return encoder }
  is_patched = need_of(mask, raster, y, model.tables.rounding).has_miss(0, mask.width)
  (written, learned, next) = try with_row(encoder, model, lines, mask, raster, y, is_patched)
  with_rows(written, learned, next, mask, raster, y + 1)
}

// It's only for `with_rows`, since a spec function can't call one that edits its arguments. A proof
// takes its result as none if memory runs out.
fn with_row(
  take encoder: Encoder,
  take model: Model,
  take lines: Lines,
  mask: Mask,
  raster: Raster,
  y: Int,
  is_patched: Bool,
) -> (Encoder, Model, Lines)? {
  proved require raster.width == mask.width == lines.width
    and 0 <= y < raster.drawn_height() == mask.height
  proved require y > 0 or lines.last_patched_row == -1
  proved require is_patched
    == need_of(mask, raster, y, model.tables.rounding).has_miss(0, mask.width)

  claim every stream: [u8] {
    if result is some((written, _, _)) and written.leads_to(stream) {
      (old encoder).leads_to(stream)
    }
  }

  write_row(edit encoder, edit model, edit lines, mask, raster, y, is_patched)
  (encoder, model, lines)
}

inline fn write_row(
  edit encoder: Encoder,
  edit model: Model,
  edit lines: Lines,
  mask: Mask,
  raster: Raster,
  y: Int,
  is_patched: Bool,
) {
  spec need = need_of(mask, raster, y, old model.tables.rounding)

  proved require raster.width == mask.width == lines.width
    and 0 <= y < raster.drawn_height() == mask.height
  proved require y > 0 or lines.last_patched_row == -1
  proved require is_patched
    == need_of(mask, raster, y, model.tables.rounding).has_miss(0, mask.width)

  claim never panics
  claim model.tables == old model.tables and lines.width == mask.width
  claim every stream: [u8] {
    if encoder.leads_to(stream) {
      (old encoder).leads_to(stream)
        and reading(old encoder, old model, old lines, stream).row(raster, y)
          == (need.patches(), need.misses(0, mask.width), reading(encoder, model, lines, stream))
    }
  }

  encoder.put_bit(edit model.row_odds(lines, y), is_patched)
  if is_patched {
    lines.start_row(raster, y)
    write_blocks(edit encoder, edit model, edit lines, mask.row(y), model.tables.rounding)
  } else {
    proof a_sound_row_needs_nothing(need, Int(mask.width).ceil_div(patch_width))
  }
}

inline fn write_blocks(
  edit encoder: Encoder,
  edit model: Model,
  edit lines: Lines,
  row: [u8],
  rounding: Rounding,
) {
  proved require row.size == lines.width and model.tables.rounding == rounding

  spec need = Need { original: row, drawn: (old lines).drawn_row(), rounding }

  claim never panics
  claim model.tables == old model.tables and lines.width == row.size
  claim every stream: [u8] {
    if encoder.leads_to(stream) {
      (old encoder).leads_to(stream)
        and reading(old encoder, old model, old lines, stream).blocks_after(0, false, [], 0)
          == (need.patches(), need.misses(0, row.size), reading(encoder, model, lines, stream))
    }
  }

  var follows_patch = false
  for number in 0..row.size.ceil_div(patch_width) {
    invariant every stream: [u8] {
      if encoder.leads_to(stream) {
        (old encoder).leads_to(stream)
          and reading(old encoder, old model, old lines, stream).blocks_after(0, false, [], 0)
            == reading(encoder, model, lines, stream).blocks_after(
              number,
              follows_patch,
              need.blocks(number),
              need.misses(0, min(number * patch_width, row.size)),
            )
      }
    }

    x = u16(number * patch_width)
    has_patch = not is_faithful_at(lines, row, x, rounding)
    spec end = min(x + patch_width, row.size)
    prove has_patch == (need.misses(x, end) > 0) by { a_miss_is_counted(need, x, end) }
    write_mark(edit encoder, edit model, lines.block_contexts(), number, follows_patch, has_patch)
    if has_patch {
      spec marked = (encoder, model, lines)
      write_block(edit encoder, edit model, edit lines, row, x, rounding)
      prove every stream: [u8] {
        if encoder.leads_to(stream) {
          reading(marked.0, marked.1, marked.2, stream)
              .blocks(number, need.blocks(number), need.misses(0, x))
            == reading(encoder, model, lines, stream)
              .blocks_after(number + 1, true, need.blocks(number + 1), need.misses(0, end))
        }
      }
    }

    follows_patch = has_patch
  }
}

inline fn write_mark(
  edit encoder: Encoder,
  edit model: Model,
  contexts: [BlockContext],
  number: Size,
  follows_patch: Bool,
  has_patch: Bool,
) {
  proved require number < contexts.size

  claim never panics
  claim model.tables == old model.tables
  claim every stream: [u8] {
    if encoder.leads_to(stream) {
      (old encoder).leads_to(stream)
        and (old model).next_marked((old encoder).reader(stream), contexts, number, follows_patch)
          == if has_patch {
            some((number, model, encoder.reader(stream)))
          } else {
            model.next_marked(encoder.reader(stream), contexts, number + 1, false)
          }
    }
  }

  encoder.put_bit(edit model.block_odds(contexts[number], follows_patch), has_patch)
}

const rows_per_pass = 32

simd fn unfaithful_rows(mask: Mask, raster: Raster, rounding: Rounding) -> List<Bool> {
  proved require raster.width == mask.width and raster.drawn_height() == mask.height

  claim never panics
  claim result.size == mask.height and every y, is_unfaithful in result {
    is_unfaithful == need_of(mask, raster, y, rounding).has_miss(0, mask.width)
  }

  var found = List.filled(mask.height, false)
  found.parallel_chunks(rows_per_pass, (top, edit rows) => {
    var drawn = List.filled(mask.width, clear)
    for at, edit is_unfaithful in rows {
      raster.draw_row(top + at, edit drawn)
      is_unfaithful = not are_faithful(mask.row(top + at), drawn, rounding.tolerance)
    }
  })

  found
}

inline fn is_faithful_at(lines: Lines, row: [u8], x: u16, rounding: Rounding) -> Bool {
  proved require x < row.size == lines.width

  spec need = Need { original: row, drawn: lines.drawn_row(), rounding }

  claim never panics
  claim result == not need.has_miss(x, x + patch_width)

  (original, drawn) = (row[x..].first_items(patch_width), lines.drawn_at(x))
  if original.size < patch_width {
    return are_faithful(original, drawn[..original.size], rounding.tolerance)
  }

  bitmask_x32(k => not is_faithful(original[k], drawn[k], rounding.tolerance)) == 0
}

simd fn write_block(
  edit encoder: Encoder,
  edit model: Model,
  edit lines: Lines,
  row: [u8],
  x: u16,
  rounding: Rounding,
) {
  proved require x < row.size == lines.width and model.tables.rounding == rounding

  spec need = Need { original: row, drawn: (old lines).drawn_row(), rounding }
  spec patched = need.misses(x, min(x + patch_width, row.size))

  claim never panics
  claim lines == (old lines).with_patch(x, need.block(x)) and model.tables == old model.tables
  claim every stream: [u8] {
    if encoder.leads_to(stream) and patched > 0 {
      (old encoder).leads_to(stream)
        and reading(old encoder, old model, old lines, stream).block(x)
          == ([Patch { x, pixels: need.block(x) }], patched, reading(encoder, model, lines, stream))
    }
  }

  block = lines.block_at(x, model.tables)
  original = row[x..].first_items(patch_width)
  var shown = copy block.drawn, left = lines.left_of(x, model.tables)
  spec first = left
  for k, pixel in original {
    invariant model.tables == old model.tables
    invariant every j in 0..patch_width {
      shown[j] == if j < k { need.shown(x + j) } else { block.drawn[j] }
    }

    invariant every stream: [u8] {
      if encoder.leads_to(stream) {
        (old encoder).leads_to(stream)
          and PixelReading {
            decoder: (old encoder).reader(stream),
            model: old model,
            shown: block.drawn,
            left: first,
            patched: 0,
          }.pixels(block, 0, original.size)
            == PixelReading {
              decoder: encoder.reader(stream),
              model,
              shown,
              left,
              patched: need.misses(x, x + k),
            }.pixels(block, k, original.size)
      }
    }

    patch = patch_level(pixel, block.drawn[k], rounding)
    prove (patch is not none) == need.is_miss(x + k)
    prove need.misses(x, x + k + 1) == need.misses(x, x + k) + Int(patch is not none)
    left = write_pixel(edit encoder, edit model, block, k, left, patch)
    prove left.pixel == need.shown(x + k)
    shown[k] = left.pixel
  }

  prove shown == need.block(x)
  lines.patch(x, shown)
}

inline fn write_pixel(
  edit encoder: Encoder,
  edit model: Model,
  block: Block,
  k: Lane,
  left: Left,
  patch: u8?,
) -> Left {
  proved require (patch else 0) <= model.tables.top_level

  claim never panics
  claim model.tables == old model.tables
  claim result.pixel
    == if patch is some(level) { from_level(level, model.tables.rounding) } else { block.drawn[k] }
  claim every stream: [u8] {
    if encoder.leads_to(stream) {
      (old encoder).leads_to(stream)
        and (old model).spec_pixel((old encoder).reader(stream), block, k, left)
          == (patch is not none, result, model, encoder.reader(stream))
    }
  }

  if left.correction == 0 {
    encoder.put_bit(edit model.quiet_odds(block, k), patch is not none)
  } else {
    encoder.put_bit(edit model.busy_odds(block, k, left), patch is not none)
  }

  level = patch else return model.tables.unpatched(block, k)
  (guess, context) = model.tables.guess_level(block, k, left)
  encoder.put_number(edit model.error_odds(context), Int(level) - guess)
  model.tables.patched(block, k, level)
}

// Where a reader of a stream is, once it has read all that's been written so far.
spec fn reading(encoder: Encoder, model: Model, lines: Lines, stream: [u8]) -> Reading {
  Reading { decoder: encoder.reader(stream), model, lines }
}
