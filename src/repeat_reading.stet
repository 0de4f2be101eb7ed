// Why the shortcuts in patch_repeats.stet read a stream just as patch_reading.stet does.

part of patch_model

// Whether a patch could show this pixel.
pub spec fn Tables.is_rounded(self, pixel: u8) -> Bool {
  @pixels_of_levels[@levels[pixel]] == pixel
}

// Whether each pixel that has a correction is in the frame, and rounded.
pub spec fn Lines.are_rounded(self, tables: Tables) -> Bool {
  @above.is_rounded(@width, tables) and @current.is_rounded(@width, tables)
}

spec fn Line.is_rounded(self, width: u16, tables: Tables) -> Bool {
  every at in 0..min(@drawn.size, @shown.size) {
    @shown[at] == @drawn[at] or (at < margin + width and tables.is_rounded(@shown[at]))
  }
}

// The same, for a block that's about to be laid at column x.
pub spec fn Lines.can_show(self, x: u16, shown: [u8; patch_width], tables: Tables) -> Bool {
  every k in 0..patch_width {
    shown[k] == (@drawn_row().get(x + k) else clear)
      or (x + k < @width and tables.is_rounded(shown[k]))
  }
}

// Whether `left` describes some pixel that's shown just before pixel k.
pub spec fn Repeats.follows(self, k: Int, left: Left, tables: Tables) -> Bool {
  not (0 <= k < patch_width) or left == tables.left(left.pixel, @drawn_left[k])
}

pub spec fn Repeats.are_right(self, tables: Tables) -> Bool {
  (every k in 1..patch_width {
    @drawn_left[k] == @block.drawn[k - 1] and @block.up_left[k] == @block.up[k - 1]
  }) and every k in 0..patch_width { @pixel_contexts[k] == no_repeat or @is_right_at(k, tables) }
}

// Whether pixel k has the contexts and the guess that the writer would give it after a repeat.
spec fn Repeats.is_right_at(self, k: Lane, tables: Tables) -> Bool {
  opaque

  left = tables.left(@block.up_left[k], @drawn_left[k])
  k < @size
    and tables.is_rounded(@block.up[k])
    and left.correction != 0
    and tables.busy_context(@block, k, left) == @pixel_contexts[k]
    and tables.guess_level(@block, k, left) == (tables.levels[@block.up[k]], @error_contexts[k])
}

proof fn buckets_follow_levels(a: u8, b: u8, tables: Tables) {
  require tables.is_rounded(a), tables.is_rounded(b)

  claim patched_bucket(a, b, tables.widest_step) == bucket(tables.levels[a] - tables.levels[b])
}

// Reads as much of pixel k as a run does. It's `:unread` if the pixel repeats.
spec fn Model.spec_repeat(
  self,
  source: Decoder,
  repeats: Repeats,
  k: Lane,
) -> (RunEnd, Model, Decoder)? {
  (context, error_context) = (repeats.pixel_contexts[k], repeats.error_contexts[k])
  (is_patched, odds, decoder) = try source.spec_bit(@pixels[context])
  var model = @with_pixel_odds(context, odds)
  if not is_patched { return (:unpatched, model, decoder) }
  (is_same, error_odds, rest) = try decoder.spec_is_zero(@errors[error_context])
  model.errors[error_context] = error_odds
  (if is_same { :unread } else { :different }, model, rest)
}

spec fn Model.with_pixel_odds(self, context: u8, odds: Odds) -> Model {
  var model = self
  model.pixels[context] = odds
  model
}

// Reads a run from pixel k on, as `read_repeats` does.
pub spec fn Model.spec_run(
  self,
  source: Decoder,
  repeats: Repeats,
  k: Int,
) -> (Int, RunEnd, Model, Decoder)? {
  decreases patch_width - k

  claim if result is some((end, reason, model, _)) {
    0 <= k <= end - Int(reason is :unread) < patch_width and model.tables == @tables
  }

  if not (0 <= k < patch_width) { return none }
  (reason, model, decoder) = try @spec_repeat(source, repeats, k)
  if reason is not :unread { return (k, reason, model, decoder) }
  if repeats.pixel_contexts[k + 1] != repeats.pixel_contexts[k] {
    return (k + 1, :unread, model, decoder)
  }

  model.spec_run(decoder, repeats, k + 1)
}

// Reads the rest of the pixel at which a run ended.
pub spec fn Model.spec_rest(
  self,
  source: Decoder,
  repeats: Repeats,
  k: Lane,
  reason: RunEnd,
) -> (Bool, Left, Model, Decoder)? {
  block = repeats.block
  if reason is :unpatched { return (false, @tables.unpatched(block, k), self, source) }
  var model = self
  (error, odds, decoder) = try source.spec_nonzero(@errors[repeats.error_contexts[k]])
  model.errors[repeats.error_contexts[k]] = odds
  level = @tables.levels[block.up[k]] + error
  if not (0 <= level <= @tables.top_level) { return none }
  (true, @tables.patched(block, k, u8(level)), model, decoder)
}

proof fn a_repeat_is_a_pixel(
  before: Model,
  source: Decoder,
  repeats: Repeats,
  k: Lane,
  left: Left,
) {
  require repeats.is_right_at(k, before.tables), repeats.follows(k, left, before.tables)
  require left.pixel == repeats.block.up_left[k]

  claim before.spec_pixel(source, repeats.block, k, left)
    == match before.spec_repeat(source, repeats, k) {
      some((:unread, model, decoder)) => some(
        (true, before.tables.left(repeats.block.up[k], repeats.block.drawn[k]), model, decoder)
      )
      some((reason, model, decoder)) => model.spec_rest(decoder, repeats, k, reason)
      none => none
    }
}

// What a block shows once the pixels in start..end repeat those above them.
pub spec fn Block.repeated(
  self,
  shown: [u8; patch_width],
  start: Int,
  end: Int,
) -> [u8; patch_width] {
  opaque

  claim every k in 0..patch_width {
    result[k] == if start <= k < end { @up[k] } else { shown[k] }
  }

  var pixels = shown
  for k in 0..patch_width {
    pixels[k] = if start <= k < end { @up[k] } else { shown[k] }
  }

  pixels
}

// Reads the rest of a block, starting with a run at pixel `start`.
pub spec fn PixelReading.pixels_by_run(
  self,
  repeats: Repeats,
  start: Int,
) -> ([u8; patch_width], Int, Model, Decoder)? {
  block = repeats.block
  (end, reason, model, decoder) = try @model.spec_run(@decoder, repeats, start)
  rest = PixelReading {
    decoder,
    model,
    shown: block.repeated(@shown, start, end),
    left: if end > start {
      @model.tables.left(block.up[end - 1], block.drawn[end - 1])
    } else {
      @left
    },
    patched: @patched + end - start,
  }

  if reason is :unread { return rest.pixels(block, end, repeats.size) }
  rest.with_pixel(end, try model.spec_rest(decoder, repeats, end, reason))
    .pixels(block, end + 1, repeats.size)
}

pub proof fn a_run_is_its_pixels(from: PixelReading, repeats: Repeats, k: Lane) {
  require repeats.are_right(from.model.tables), repeats.follows(k, from.left, from.model.tables)
  require repeats.starts_at(repeats.block, k, from.left)
  decreases patch_width - k

  claim from.pixels(repeats.block, k, repeats.size) == from.pixels_by_run(repeats, k)

  block = repeats.block
  a_repeat_is_a_pixel(from.model, from.decoder, repeats, k, from.left)
  if from.model.spec_repeat(from.decoder, repeats, k) is some((:unread, model, decoder)) {
    next = from.with_pixel(
      k,
      (true, from.model.tables.left(block.up[k], block.drawn[k]), model, decoder),
    )
    prove from.pixels(block, k, repeats.size) == next.pixels(block, k + 1, repeats.size)
    if repeats.pixel_contexts[k + 1] == repeats.pixel_contexts[k] {
      a_run_is_its_pixels(next, repeats, k + 1)
      if model.spec_run(decoder, repeats, k + 1) is some((end, _, _, _)) {
        prove block.repeated(next.shown, k + 1, end) == block.repeated(from.shown, k, end)
      }
    }
  }
}
