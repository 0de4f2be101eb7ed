// A quicker way to read the inside of a wide patch, where most pixels *repeat* the one above.
//
// If the last pixel did, the next is guessed to, and its contexts depend only on the row above. So
// they can be worked out for a whole block at once. The writer doesn't know of this.

part of patch_model

// Each pixel's contexts, if the one before it repeats.
pub type Repeats {
  // Each is `no_repeat` unless the pixels around are patched. So is the last, which ends any run.
  pixel_contexts: [u8; patch_width + 1],
  error_contexts: [u8; patch_width],
  // The block, how much of it is in the frame, and what's drawn to the left of each pixel.
  pub readonly block: ProofOnly<Block>,
  pub readonly size: ProofOnly<Int>,
  drawn_left: ProofOnly<[u8; patch_width]>,
}
  claim @pixel_contexts[patch_width] == no_repeat

const no_repeat = 255
const under_patch = up_left_weight + up_weight + up_right_weight

pub inline fn Lines.repeats_at(self, x: u16, block: Block, tables: Tables) -> Repeats {
  proved require x < @width and block == @block_at(x, tables)

  claim never panics
  claim result.block == block and result.size == min(@width - x, patch_width)
  claim result.follows(0, @left_of(x, tables), tables)
  claim if @are_rounded(tables) { result.are_right(tables) }

  drawn_left = load<patch_width>(@current.drawn, margin + Int(x) - 1)
  var pixel_contexts = [u8(0); patch_width], error_contexts = [u8(0); patch_width]
  for k in 0..patch_width {
    sum = i16(block.up_left[k]) - i16(drawn_left[k]) + block.up_corrections[k]
    is_surrounded = (block.contexts[k] >= under_patch) & (block.up_left[k] != drawn_left[k])
    pixel_contexts[k] = if is_surrounded {
      left_weight + block.contexts[k] + strength_of(sum, tables.strength_steps)
    } else {
      no_repeat
    }
  }

  for k in 0..patch_width {
    left = patched_bucket(block.up_left[k], block.up[k], tables.widest_step)
    right = patched_bucket(block.up_right[k], block.up[k], tables.widest_step)
    error_contexts[k] =
      1 + (sides_bucket_weight + up_left_bucket_weight) * left + up_right_bucket_weight * right
  }

  var repeats = Repeats {
    pixel_contexts: [no_repeat; patch_width + 1],
    error_contexts,
    block: proof_only(block),
    size: proof_only(min(@width - x, patch_width)),
    drawn_left: proof_only(drawn_left),
  }

  store(edit repeats.pixel_contexts, 0, pixel_contexts)
  prove every k in 0..patch_width {
    if @are_rounded(tables) and pixel_contexts[k] != no_repeat { repeats.is_right_at(k, tables) }
  } by {
    prove block.is_below(@above, margin + x + k, k)
    prove tables.is_rounded(block.up_left[k])
      and tables.is_rounded(block.up[k])
      and tables.is_rounded(block.up_right[k])
    buckets_follow_levels(block.up_left[k], block.up[k], tables)
    buckets_follow_levels(block.up_right[k], block.up[k], tables)
  }

  repeats
}

// The bucket for the difference between two patched pixels' levels.
inline fn patched_bucket(a: u8, b: u8, widest_step: u8) -> u8 {
  is_far = max(a, b) - min(a, b) > widest_step
  if a > b {
    if is_far { u8(4) } else { 3 }
  } else if a < b {
    if is_far { u8(0) } else { 1 }
  } else {
    2
  }
}

// Whether pixel k is guessed to repeat the one above.
pub inline fn Repeats.starts_at(self, block: Block, k: Lane, left: Left) -> Bool {
  (@pixel_contexts[k] != no_repeat) & (left.pixel == block.up_left[k])
}

// Reads pixels from `start` on for as long as they repeat the row above with the same odds. Returns
// the first that doesn't, and how far it has been read.
pub inline fn Model.read_repeats(
  edit self,
  edit decoder: Decoder,
  repeats: Repeats,
  start: Lane,
) -> (Size, RunEnd) {
  proved require repeats.pixel_contexts[start] != no_repeat

  spec whole = (old self).spec_run(old decoder, repeats, start)

  claim never panics
  claim terminates
  claim whole == if succeeds { some((result.0, result.1, self, decoder)) } else { none }
  claim if succeeds {
    every k in start..result.0 + Int(result.1 is not :unread) {
      repeats.pixel_contexts[k] != no_repeat
    }
  }

  context = repeats.pixel_contexts[start]
  var odds = @pixels[context], k: Size = start, end = RunEnd.unread
  loop {
    invariant k < patch_width and repeats.pixel_contexts[k] == context and end is :unread
    invariant @with_pixel_odds(context, odds).spec_run(decoder, repeats, k) == whole

    if not decoder.bit(edit odds) {
      end = :unpatched
      break
    }

    if not decoder.is_zero(edit @errors[repeats.error_contexts[k]]) {
      end = :different
      break
    }

    k += 1
    if repeats.pixel_contexts[k] != context { break }
  }

  @pixels[context] = odds
  (k, end)
}

pub type RunEnd = unread | unpatched | different

// Returns the level of a pixel at which a run ended as `:different`.
pub inline fn Model.read_difference(
  edit self,
  edit decoder: Decoder,
  repeats: Repeats,
  block: Block,
  k: Lane,
) -> Int {
  @tables.levels[block.up[k]] + decoder.nonzero(edit @errors[repeats.error_contexts[k]])
}

// Patches the pixels in start..end with those above them.
pub inline fn Block.repeat(
  self,
  edit shown: [u8; patch_width],
  start: Size,
  end: Size,
  tables: Tables,
) -> Left {
  require start < end <= patch_width

  claim shown == @repeated(old shown, start, end)

  (first, last) = (u8(start), u8(end))
  for k in 0..patch_width {
    shown[k] = if (first <= u8(k)) & (u8(k) < last) { @up[k] } else { shown[k] }
  }

  tables.left(@up[end - 1], @drawn[end - 1])
}
