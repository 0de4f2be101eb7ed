// Reads the pixels of one marked block.

part of patch_coding

// Pixel k is the next to be read, and `patched` of those before it were patched.
data Place { k: Size, patched: Size, left: Left }

spec fn Place.is_sound(self, shown: Pixels, repeats: Repeats, tables: Tables) -> Bool {
  @patched <= @k <= repeats.size <= patch_width
    and repeats.follows(@k, @left, tables)
    and every j in 0..patch_width {
      shown[j] == repeats.block.drawn[j] or (j < @k and tables.is_rounded(shown[j]))
    }
}

// What the block comes to, if the rest of it is read a pixel at a time.
spec fn Place.outcome(
  self,
  decoder: Decoder,
  model: Model,
  shown: Pixels,
  repeats: Repeats,
) -> (Pixels, Int, Model, Decoder)? {
  PixelReading { decoder, model, shown, left: @left, patched: @patched }.pixels(
    repeats.block, @k, repeats.size,
  )
}

// Returns what a block shows, and how many of its pixels are patched.
inline fn read_pixels(
  edit source: Decoder,
  edit model: Model,
  lines: Lines,
  x: u16,
  size: Size,
) -> (Pixels, Size) {
  require size <= patch_width
  proved require 0 < size == min(lines.width - x, patch_width) and lines.are_rounded(model.tables)

  spec tables = old model.tables
  spec whole = Reading { decoder: old source, model: old model, lines }.block_pixels(x)

  claim never panics
  claim terminates
  claim whole == if succeeds { some((result.0, result.1, model, source)) } else { none }
  claim if succeeds {
    result.1 <= patch_width and lines.can_show(x, result.0, tables) and model.tables == tables
  }

  block = lines.block_at(x, model.tables)
  repeats = lines.repeats_at(x, block, model.tables)
  var decoder = source, shown = copy block.drawn
  var at = Place { k: 0, patched: 0, left: lines.left_of(x, model.tables) }
  while at.k < size {
    // The next row's repeats rely on every patched pixel being rounded.
    invariant model.tables == tables and at.is_sound(shown, repeats, tables)

    // No shortcut changes what the block comes to.
    invariant at.outcome(decoder, model, shown, repeats) == whole
    decreases patch_width - at.k

    if repeats.starts_at(block, at.k, at.left) {
      at.read_run(edit decoder, edit model, edit shown, block, repeats)
    } else {
      at.read_to_patch(edit decoder, edit model, edit shown, block, repeats, size)
    }
  }

  source = decoder
  (shown, at.patched)
}

// Reads a run of repeats, and the rest of any pixel that it stops in.
inline fn Place.read_run(
  edit self,
  edit decoder: Decoder,
  edit model: Model,
  edit shown: Pixels,
  block: Block,
  repeats: Repeats,
) {
  require @k < patch_width
  proved require block == repeats.block and repeats.starts_at(block, @k, @left)
  proved require @is_sound(shown, repeats, model.tables) and repeats.are_right(model.tables)

  spec tables = old model.tables
  spec whole = (old self).outcome(old decoder, old model, old shown, repeats)

  claim never panics
  claim terminates
  claim whole == if succeeds { @outcome(decoder, model, shown, repeats) } else { none }
  claim if succeeds {
    @k > old @k and model.tables == tables and @is_sound(shown, repeats, tables)
  }

  proof a_run_is_its_pixels(
    PixelReading { decoder, model, shown, left: @left, patched: @patched },
    repeats,
    @k,
  )
  (end, reason) = model.read_repeats(edit decoder, repeats, @k)
  prove every j in @k..end + Int(reason is not :unread) {
    j < repeats.size and tables.is_rounded(block.up[j])
  }

  prove block.repeated(shown, @k, @k) == shown
  if end > @k { @left = block.repeat(edit shown, @k, end, model.tables) }
  (@patched, @k) = (@patched + (end - @k), end)
  prove @is_sound(shown, repeats, tables)
  match reason {
    :unread => {}
    :unpatched => @skip(block, model.tables)
    :different => {
      level = model.read_difference(edit decoder, repeats, block, @k)
      @patch(edit shown, block, level, model.tables)
    }
  }
}

// Reads one pixel, or if the last has no correction, as many as it takes to get past a patched one.
inline fn Place.read_to_patch(
  edit self,
  edit decoder: Decoder,
  edit model: Model,
  edit shown: Pixels,
  block: Block,
  repeats: Repeats,
  size: Size,
) {
  require @k < size <= patch_width
  proved require repeats.are_right(model.tables)
  proved require block == repeats.block
    and size == repeats.size
    and @is_sound(shown, repeats, model.tables)

  spec tables = old model.tables
  spec whole = (old self).outcome(old decoder, old model, old shown, repeats)

  claim never panics
  claim terminates
  claim whole == if succeeds { @outcome(decoder, model, shown, repeats) } else { none }
  claim if succeeds {
    @k > old @k and model.tables == tables and @is_sound(shown, repeats, tables)
  }

  if @left.correction == 0 {
    first = @k
    while @k < size and not decoder.bit(edit model.quiet_odds(block, @k)) {
      spec left = if @k > first { tables.unpatched(block, @k - 1) } else { @left }

      invariant first <= @k <= size and model.tables == tables
      invariant Place { ..self, left }.outcome(decoder, model, shown, repeats) == whole

      @k += 1
    }

    if @k > first { @left = model.tables.unpatched(block, @k - 1) }
    if @k >= size { return }
  } else if not decoder.bit(edit model.busy_odds(block, @k, @left)) {
    @skip(block, model.tables)
    return
  }

  (guess, context) = model.tables.guess_level(block, @k, @left)
  level = guess + decoder.number(edit model.error_odds(context))
  @patch(edit shown, block, level, model.tables)
}

inline fn Place.skip(edit self, block: Block, tables: Tables) {
  (@left, @k) = (tables.unpatched(block, @k), @k + 1)
}

inline fn Place.patch(edit self, edit shown: Pixels, block: Block, level: Int, tables: Tables) {
  if not (0 <= level <= tables.top_level) { fail Malformed {} }
  @left = tables.patched(block, @k, u8(level))
  shown[@k] = @left.pixel
  @patched += 1
  @k += 1
}
