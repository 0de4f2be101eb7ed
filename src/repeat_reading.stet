// Why the shortcuts in patch_repeats.stet read a stream just as patch_reading.stet does.

part of patch_model

// Whether a patch could show this pixel.
pub spec fn Tables.is_rounded(self, pixel: u8) -> Bool {
  @pixels_of_levels[@levels[pixel]] == pixel
}

// Whether each pixel that has a correction is in the frame, and rounded.
pub spec fn Lines.are_rounded(self, tables: Tables) -> Bool {
  @above.is_rounded(@width, tables) and @current.is_rounded(@width, tables)
}

spec fn Line.is_rounded(self, width: u16, tables: Tables) -> Bool {
  every at in 0..min(@drawn.size, @shown.size) {
    @shown[at] == @drawn[at] or (at < margin + width and tables.is_rounded(@shown[at]))
  }
}

// Whether `left` describes some pixel that's shown just before pixel k.
pub spec fn Repeats.follows(self, k: Int, left: Left, tables: Tables) -> Bool {
  not (0 <= k < block_size) or left == tables.left(left.pixel, @drawn_left[k])
}

pub spec fn Repeats.are_right(self, tables: Tables) -> Bool {
  (every k in 1..block_size {
    @drawn_left[k] == @block.drawn[k - 1] and @block.up_left[k] == @block.up[k - 1]
  }) and every k in 0..block_size { @pixel_contexts[k] == no_repeat or @is_right_at(k, tables) }
}

// Whether pixel k has the contexts and the guess that the writer would give it after a repeat.
spec fn Repeats.is_right_at(self, k: Lane, tables: Tables) -> Bool {
  opaque

  left = tables.left(@block.up_left[k], @drawn_left[k])
  k < @size
    and tables.is_rounded(@block.up[k])
    and left.correction != 0
    and tables.busy_context(@block, k, left) == @pixel_contexts[k]
    and tables.guess_level(@block, k, left) == (tables.levels[@block.up[k]], @error_contexts[k])
}

proof fn buckets_follow_levels(a: u8, b: u8, tables: Tables) {
  require tables.is_rounded(a), tables.is_rounded(b)

  claim patched_bucket(a, b, tables.spacing) == bucket(tables.levels[a] - tables.levels[b])
}
