// What the patches' part of a stream means, for proofs. See range_reading.stet.
//
// This reads one pixel at a time, with none of the real reader's shortcuts. Each function returns
// none if the stream runs out, or holds a level that's out of range.

part of patch_model

// Returns each row's blocks, how many pixels are patched, and the decoder that follows them.
pub spec fn spec_patches(
  decoder: Decoder,
  raster: Raster,
  rounding: Rounding,
) -> ([[Patch]], Int, Decoder)? {
  require raster.drawn_height() == raster.height

  Reading { decoder, model: Model(rounding), lines: Lines(raster.width) }.rows(raster, [], 0)
}

pub spec data Reading { decoder: Decoder, model: Model, lines: Lines }

// Reads the rows that follow those in `done`, which have `count` patched pixels.
pub spec fn Reading.rows(
  self,
  raster: Raster,
  done: [[Patch]],
  count: Int,
) -> ([[Patch]], Int, Decoder)? {
  require raster.drawn_height() == raster.height
  decreases raster.height - done.size

  if done.size >= raster.height { return (done, count, @decoder) }
  (blocks, patched, rest) = try @row(raster, done.size)
  rest.rows(raster, done + [blocks], count + patched)
}

pub spec fn Reading.row(self, raster: Raster, y: Int) -> ([Patch], Int, Reading)? {
  opaque

  require 0 <= y < raster.drawn_height()

  var model = @model
  context = Int(@lines.last_patched_row == y - 1)
  (is_patched, odds, decoder) = try @decoder.spec_bit(model.rows[context])
  model.rows[context] = odds
  if not is_patched { return ([], 0, Reading { decoder, model, lines: @lines }) }
  if raster.width != @lines.width { return none }
  Reading { decoder, model, lines: @lines.at_row(raster, y) }.blocks_after(0, false, [], 0)
}

// Reads the rest of a row, from the mark of block `number` on.
pub spec fn Reading.blocks_after(
  self,
  number: Int,
  follows_patch: Bool,
  done: [Patch],
  count: Int,
) -> ([Patch], Int, Reading)? {
  (found, model, decoder) =
    try @model.next_marked(@decoder, @lines.block_contexts, number, follows_patch)
  Reading { decoder, model, lines: @lines }.blocks(found, done, count)
}

// The same, once that block is known to be marked.
pub spec fn Reading.blocks(
  self,
  number: Int,
  done: [Patch],
  count: Int,
) -> ([Patch], Int, Reading)? {
  decreases most_blocks - number

  if not (0 <= number < @lines.block_contexts.size) { return (done, count, self) }
  (added, patched, rest) = try @block(u16(number * patch_width))
  (found, model, decoder) =
    try rest.model.next_marked(rest.decoder, rest.lines.block_contexts, number + 1, patched > 0)
  Reading { decoder, model, lines: rest.lines }.blocks(found, done + added, count + patched)
}

// Finds the first block from `number` on that's marked as patched, or else the number of blocks.
pub spec fn Model.next_marked(
  self,
  decoder: Decoder,
  contexts: [BlockContext],
  number: Int,
  follows_patch: Bool,
) -> (Int, Model, Decoder)? {
  decreases contexts.size - number

  claim if result is some((found, _, _)) { found >= number }

  if not (0 <= number < contexts.size) { return (number, self, decoder) }
  context = 16 * Int(follows_patch) + contexts[number]
  (is_marked, odds, rest) = try decoder.spec_bit(@blocks[context])
  model = @with_block_odds(context, odds)
  if is_marked {
    (number, model, rest)
  } else {
    model.next_marked(rest, contexts, number + 1, false)
  }
}

pub spec fn Model.with_block_odds(self, context: Int, odds: Odds) -> Model {
  require 0 <= context < @blocks.size

  var model = self
  model.blocks[context] = odds
  model
}

// Reads the marked block at column x, which is only kept if it has a patched pixel.
pub spec fn Reading.block(self, x: u16) -> ([Patch], Int, Reading)? {
  opaque

  require x < @lines.width

  (pixels, patched, model, decoder) = try @block_pixels(x)
  if patched == 0 { return ([], 0, Reading { decoder, model, lines: @lines }) }
  ([Patch { x, pixels }], patched, Reading { decoder, model, lines: @lines.with_patch(x, pixels) })
}

pub spec fn Reading.block_pixels(self, x: u16) -> ([u8; patch_width], Int, Model, Decoder)? {
  require x < @lines.width

  (block, left) = (@lines.block_at(x, @model.tables), @lines.left_of(x, @model.tables))
  first = PixelReading { decoder: @decoder, model: @model, shown: block.drawn, left, patched: 0 }
  first.pixels(block, 0, min(@lines.width - x, patch_width))
}

pub spec data PixelReading {
  decoder: Decoder,
  model: Model,
  shown: [u8; patch_width],
  left: Left,
  patched: Int,
}

// Reads a block's pixels in k..size. Returns what the block shows, and how many are patched.
pub spec fn PixelReading.pixels(
  self,
  block: Block,
  k: Int,
  size: Int,
) -> ([u8; patch_width], Int, Model, Decoder)? {
  decreases size - k

  if not (0 <= k < min(size, patch_width)) { return (@shown, @patched, @model, @decoder) }
  @with_pixel(k, try @model.spec_pixel(@decoder, block, k, @left)).pixels(block, k + 1, size)
}

pub spec fn PixelReading.with_pixel(
  self,
  k: Lane,
  pixel: (Bool, Left, Model, Decoder),
) -> PixelReading {
  (is_patched, left, model, decoder) = pixel
  var shown = @shown
  shown[k] = left.pixel
  PixelReading { decoder, model, shown, left, patched: @patched + Int(is_patched) }
}

// Reads whether a pixel is patched, and what it shows.
pub spec fn Model.spec_pixel(
  self,
  source: Decoder,
  block: Block,
  k: Lane,
  left: Left,
) -> (Bool, Left, Model, Decoder)? {
  opaque

  var model = self
  context = if left.correction == 0 {
    Int(block.quiet_contexts[k])
  } else {
    @tables.busy_context(block, k, left)
  }

  (is_patched, odds, decoder) = try source.spec_bit(@pixels[context])
  model.pixels[context] = odds
  if not is_patched { return (false, @tables.unpatched(block, k), model, decoder) }

  (guess, error_context) = @tables.guess_level(block, k, left)
  (error, error_odds, rest) = try decoder.spec_number(@errors[error_context])
  model.errors[error_context] = error_odds
  if not (0 <= guess + error <= @tables.top_level) { return none }
  (true, @tables.patched(block, k, u8(guess + error)), model, rest)
}

pub spec fn Lines.at_row(self, raster: Raster, y: Int) -> Lines {
  opaque

  require raster.width == @width, 0 <= y < raster.drawn_height()

  above = if @last_patched_row == y - 1 or y == 0 { @current } else { spec_line(raster.row(y - 1)) }

  block_contexts = range_list(0, @block_contexts.size)
    .map(number => block_context(raster.row(y), above.has_patch, number))
  Lines {
    width: @width,
    last_patched_row: y,
    above,
    current: spec_line(raster.row(y)),
    block_contexts,
  }
}

spec fn spec_line(row: [u8]) -> Line {
  require row.size <= 65_535

  drawn = repeated_byte(clear, margin) + row + repeated_byte(clear, margin)
  has_patch = range_list(0, row.size.ceil_div(patch_width) + 2).map(_ => false)
  Line { drawn, shown: drawn, has_patch }
}

spec fn block_context(drawn: [u8], above: [Bool], number: Int) -> BlockContext {
  if not (0 <= number < min(drawn.size.ceil_div(patch_width), above.size - 2)) { return 0 }
  (first, end) = (number * patch_width, min((number + 1) * patch_width, drawn.size))
  u8(
    8 * Int(above[number])
      + 4 * Int(above[number + 1])
      + 2 * Int(above[number + 2])
      + Int(has_edge(drawn[first], drawn[end - 1]))
  )
}

pub spec fn Lines.with_patch(self, x: u16, pixels: [u8; patch_width]) -> Lines {
  require x < @width

  at = margin + Int(x)
  shown = @current.shown[..at] + pixels[..] + @current.shown[at + patch_width..]
  has_patch = @current.has_patch.with_item_at(x / patch_width + 1, true)
  Lines { ..self, current: Line { drawn: @current.drawn, shown, has_patch } }
}
