// The odds and guesses by which patches are coded. They come from what's been drawn around a pixel,
// so the writer and the reader work out the same ones.

part patch_reading, patch_repeats, repeat_reading

import ./blocks { load, store }
import ./mask { clear }
import ./patches { Patch, most_blocks, patch_width }
import ./range_coder { Decoder, NumberOdds, Odds }
import ./raster { Raster }
import ./rounding { Rounding, from_level, to_level, top_level, widest_step }

// What a patch has added to a pixel, which is 0 just if there's none.
pub type Correction = Int where -255 <= it <= 255

// A column of a block.
pub type Lane = Int where 0 <= it < patch_width

// A pixel's context is a sum of these, for each neighbor that has a correction, plus the `Strength`
// of those to its left and above it, plus 1 if the outlines drew it gray.
const left_weight = 48
const up_left_weight = 24
const up_weight = 12
const up_right_weight = 6

// An error's context is a sum of these times a bucket from 0 to 4, for how far its neighbors are
// from the guess, plus 1 if it's within a patch.
const sides_bucket_weight = 50
const up_left_bucket_weight = 10
const up_right_bucket_weight = 2

// What's been learned so far.
pub type Model {
  rows: [Odds; 2] = [Odds(); 2],
  blocks: [Odds; 32] = [Odds(); 32],
  // Only 96 of these are used, and 250 of the next, but a u8 needs no guard as their index.
  pixels: [Odds; 256] = [Odds(); 256],
  errors: [NumberOdds; 256] = [NumberOdds(); 256],
  pub readonly tables: Tables,
}

pub fn Model.new(rounding: Rounding) -> Model {
  claim never panics
  claim terminates
  claim result.tables.rounding == rounding

  Model { tables: Tables(rounding) }
}

// What's worked out once for a rounding.
pub type Tables {
  pub readonly rounding: Rounding,
  pub readonly top_level: u8,
  widest_step: u8,
  levels: [u8; 256],
  pixels_of_levels: [u8; 256],
  // The least sums of two corrections that have each strength above 0.
  strength_steps: [i16; 2],
  // For each sum from -510 up, what it adds to a pixel's context.
  strengths: [Strength; 1021],
}
  claim @top_level == top_level(@rounding) and @widest_step == widest_step(@rounding)
  claim every pixel in 0..256 { @levels[pixel] == to_level(u8(pixel), @rounding) }
  claim every level in 0..256 { @pixels_of_levels[level] == from_level(u8(level), @rounding) }
  claim every at in 0..1021 {
    @strengths[at] == strength_of(i16(at - 510), @strength_steps)
  }

type Strength = u8 where it <= 4  // It's 0, 2 or 4.

simd fn Tables.new(rounding: Rounding) -> Tables {
  claim result.rounding == rounding

  var levels = [u8(0); 256], pixels_of_levels = [u8(0); 256], strength_steps = [i16(511); 2]
  for level in 0..256 { pixels_of_levels[level] = from_level(u8(level), rounding) }
  for pixel in 0..256 { levels[pixel] = to_level(u8(pixel), rounding) }

  // A patch is about to end where the corrections have become small. They're differences, so the
  // anchor has no bearing on them.
  unanchored = Rounding { tolerance: rounding.tolerance }
  for step in 0..2 {
    least = 256.partition_point(size => to_level(u8(size), unanchored) <= step)
    if least < 256 { strength_steps[step] = i16(2 * least) }
  }

  var strengths: [Strength; 1021] = [0; 1021]
  for at in 0..1021 { strengths[at] = strength_of(i16(at - 510), strength_steps) }
  Tables {
    rounding,
    top_level: top_level(rounding),
    widest_step: widest_step(rounding),
    levels,
    pixels_of_levels,
    strength_steps,
    strengths,
  }
}

// Vector code works a strength out, instead of looking in `strengths`.
inline fn strength_of(sum: i16, steps: [i16; 2]) -> Strength {
  require -510 <= sum <= 510

  size = max(sum, -sum)
  [weak, strong] = steps
  if size >= strong { 4 } else if size >= weak { 2 } else { 0 }
}

// One row as the outlines draw it and as it's shown, and which of its blocks have patches. The
// lists have spare items at both ends, so that everything has neighbors.
data Line { drawn: List<u8>, shown: List<u8>, has_patch: List<Bool> }

spec fn Line.has_width(self, width: u16) -> Bool {
  @drawn.size == margin + width + margin
    and @shown.size == @drawn.size
    and @has_patch.size == Int(width).ceil_div(patch_width) + 2
    and every at in 0..@drawn.size { margin <= at < margin + width or @drawn[at] == clear }
}

const margin = 64

fn Line.new(width: u16) -> Line {
  pixels = List.filled(margin + Int(width) + margin, clear)
  Line {
    drawn: pixels,
    shown: pixels,
    has_patch: List.filled(Int(width).ceil_div(patch_width) + 2, false),
  }
}

simd fn Line.draw(edit self, raster: Raster, y: Int) {
  proved require @has_width(raster.width) and 0 <= y < raster.drawn_height()

  claim never panics
  claim @has_width(raster.width) and self == spec_line(raster.row(y))

  raster.draw_row(y, edit @drawn[margin..margin + Int(raster.width)])
  @shown.copy_from(@drawn)
  @has_patch.fill(false)
}

// The row that's being coded, and the one above it.
pub type Lines {
  pub readonly width: u16,
  pub readonly last_patched_row: Int = -1,
  above: Line,
  current: Line,
  block_contexts: List<BlockContext>,
}
  claim @above.has_width(@width) and @current.has_width(@width)
  claim @block_contexts.size == Int(@width).ceil_div(patch_width)

pub type BlockContext = u8 where it < 16

pub fn Lines.new(width: u16) -> Lines {
  block_contexts = List<BlockContext>.filled(Int(width).ceil_div(patch_width), 0)
  Lines { width, above: Line(width), current: Line(width), block_contexts }
}

// Rows with no patches are skipped, so the one above may have to be drawn too.
pub fn Lines.start_row(edit self, raster: Raster, y: Int) {
  proved require raster.width == @width and 0 <= y < raster.drawn_height()
  proved require y > 0 or @last_patched_row == -1

  claim never panics
  claim self == (old self).at_row(raster, y) and @drawn_row() == raster.row(y)
  claim every tables: Tables {
    if (old self).are_rounded(tables) { @are_rounded(tables) }
  }

  if @last_patched_row == y - 1 {
    swap(edit @above, edit @current)
  } else {
    @above.draw(raster, y - 1)
  }

  @current.draw(raster, y)
  @last_patched_row = y
  find_block_contexts(
    @current.drawn[margin..margin + Int(raster.width)],
    @above.has_patch,
    edit @block_contexts,
  )
}

// Patches are likely near other patches, and where the outlines pass.
simd fn find_block_contexts(drawn: [u8], above: [Bool], edit contexts: [BlockContext]) {
  require above.size == contexts.size + 2
  proved require contexts.size == drawn.size.ceil_div(patch_width)

  claim never panics
  claim every number, context in contexts { context == block_context(drawn, above, number) }

  for block, edit context in contexts[..drawn.size / patch_width] {
    pixels = drawn.chunk(block, patch_width)
    context = u8(has_edge(pixels[0], pixels[patch_width - 1]))
  }

  if drawn.size % patch_width != 0 {
    contexts[contexts.size - 1] =
      u8(has_edge(drawn[drawn.size.round_down(patch_width)], drawn[drawn.size - 1]))
  }

  for block in 0..contexts.size {
    contexts[block] |= 8 * u8(above[block]) + 4 * u8(above[block + 1]) + 2 * u8(above[block + 2])
  }
}

// Whether a block's first and last pixels are anything but both solid or both clear.
inline fn has_edge(first: u8, last: u8) -> Bool { ((first & last) != 255) & ((first | last) != 0) }

pub inline fn Model.row_odds(self, lines: Lines, y: Int) -> edit Odds {
  @rows[Int(lines.last_patched_row == y - 1)]
}

// Each block's context for `block_odds`.
pub inline fn Lines.block_contexts(self) -> [BlockContext] { @block_contexts }

pub inline fn Model.block_odds(self, context: BlockContext, follows_patch: Bool) -> edit Odds {
  @blocks[16 * Int(follows_patch) + context]
}

// A block, with all that its pixels' odds owe to the outlines and the row above.
pub type Block {
  pub readonly drawn: [u8; patch_width],
  up_left: [u8; patch_width],
  pub readonly up: [u8; patch_width],
  up_right: [u8; patch_width],
  up_corrections: [ShortCorrection; patch_width],
  contexts: [PartContext; patch_width],
  // The whole context, for a pixel that has no patch to its left.
  quiet_contexts: [u8; patch_width],
}

// Whether pixel k is below the one that a line has at `at`.
spec fn Block.is_below(self, line: Line, at: Int, k: Lane) -> Bool {
  require 0 < at < line.shown.size - 1, line.drawn.size == line.shown.size

  (shown, drawn) = (line.shown, line.drawn)
  is_under_patch =
    shown[at - 1] != drawn[at - 1] and shown[at] != drawn[at] and shown[at + 1] != drawn[at + 1]
  (@up_left[k], @up[k], @up_right[k]) == (shown[at - 1], shown[at], shown[at + 1])
    and @up_corrections[k] == shown[at] - drawn[at]
    and (@contexts[k] >= under_patch) == is_under_patch
}

type ShortCorrection = i16 where -255 <= it <= 255
type PartContext = u8 where it < left_weight

// The pixel before the one that's being coded.
pub data Left { pixel: u8, level: u8, correction: Correction }

// What the outlines draw in the row that's being coded.
pub spec fn Lines.drawn_row(self) -> [u8] { @current.drawn[margin..margin + @width] }

pub inline fn Lines.drawn_at(self, x: u16) -> [u8; patch_width] {
  proved require x < @width

  claim never panics
  claim every k in 0..patch_width { result[k] == (@drawn_row().get(x + k) else clear) }

  load<patch_width>(@current.drawn, margin + Int(x))
}

pub inline fn Lines.block_at(self, x: u16, tables: Tables) -> Block {
  proved require x < @width

  claim never panics
  claim every k in 0..patch_width { result.drawn[k] == (@drawn_row().get(x + k) else clear) }
  claim every k in 0..patch_width { result.is_below(@above, margin + x + k, k) }

  at = margin + Int(x)
  drawn = @drawn_at(x)
  (drawn_above, shown_above) =
    (@above.drawn[at - 1..at + patch_width + 1], @above.shown[at - 1..at + patch_width + 1])
  var block = Block {
    drawn,
    up_left: load<patch_width>(shown_above, 0),
    up: load<patch_width>(shown_above, 1),
    up_right: load<patch_width>(shown_above, 2),
    up_corrections: [0; patch_width],
    contexts: [0; patch_width],
    quiet_contexts: [0; patch_width],
  }

  for k in 0..patch_width {
    block.contexts[k] = (if shown_above[k] != drawn_above[k] { u8(up_left_weight) } else { 0 })
      + (if shown_above[k + 1] != drawn_above[k + 1] { u8(up_weight) } else { 0 })
      + (if shown_above[k + 2] != drawn_above[k + 2] { u8(up_right_weight) } else { 0 })
      + (if (drawn[k] != 0) & (drawn[k] != 255) { u8(1) } else { 0 })
  }

  for k in 0..patch_width {
    correction = i16(shown_above[k + 1]) - i16(drawn_above[k + 1])
    block.up_corrections[k] = correction
    block.quiet_contexts[k] = block.contexts[k] + strength_of(correction, tables.strength_steps)
  }

  block
}

pub inline fn Lines.left_of(self, x: u16, tables: Tables) -> Left {
  proved require x < @width

  claim never panics

  at = margin + Int(x) - 1
  tables.left(@current.shown[at], @current.drawn[at])
}

pub inline fn Tables.left(self, shown: u8, drawn: u8) -> Left {
  Left { pixel: shown, level: @levels[shown], correction: Int(shown) - drawn }
}

// Takes in a block that has patches.
pub inline fn Lines.patch(edit self, x: u16, shown: [u8; patch_width]) {
  proved require x < @width

  claim never panics
  claim self == (old self).with_patch(x, shown)
  claim every tables: Tables {
    if (old self).are_rounded(tables) and (old self).can_show(x, shown, tables) {
      @are_rounded(tables)
    }
  }

  store(edit @current.shown, margin + Int(x), shown)
  @current.has_patch[x / patch_width + 1] = true
}

pub inline fn Tables.patched(self, block: Block, k: Lane, level: u8) -> Left {
  claim if level <= @top_level {
    result == @left(result.pixel, block.drawn[k]) and @is_rounded(result.pixel)
  }

  pixel = @pixels_of_levels[level]
  Left { pixel, level, correction: Int(pixel) - block.drawn[k] }
}

pub inline fn Tables.unpatched(self, block: Block, k: Lane) -> Left {
  @left(block.drawn[k], block.drawn[k])
}

// The odds that a pixel is patched, if the one to its left has no correction.
pub inline fn Model.quiet_odds(self, block: Block, k: Lane) -> edit Odds {
  @pixels[block.quiet_contexts[k]]
}

// The same, if it has one.
pub inline fn Model.busy_odds(self, block: Block, k: Lane, left: Left) -> edit Odds {
  @pixels[@tables.busy_context(block, k, left)]
}

inline fn Tables.busy_context(self, block: Block, k: Lane, left: Left) -> Int {
  strength = @strengths[510 + left.correction + block.up_corrections[k]]
  left_weight + Int(block.contexts[k]) + strength
}

// Returns a guess at a patched pixel's level, and the context for the guess's error.
pub inline fn Tables.guess_level(self, block: Block, k: Lane, left: Left) -> (u8, u8) {
  (up_left, up, up_right) =
    (@levels[block.up_left[k]], @levels[block.up[k]], @levels[block.up_right[k]])
  up_correction = Int(block.up_corrections[k])

  // Within a patch the outlines are no help. At its border, they're off by about as much as nearby.
  sum = Int(left.level) + up
  var guess = 0, context = 0
  if left.correction != 0 and up_correction != 0 {
    (guess, context) = (max(min(sum - up_left, max(left.level, up)), min(left.level, up)), 1)
  } else {
    guess = @levels[(left.correction + up_correction + block.drawn[k]).clamp(0, 255)]
  }

  context += Int(sides_buckets.shares[510 + sum - 2 * guess])
    + up_left_buckets.shares[510 + Int(up_left) - guess]
    + up_right_buckets.shares[510 + Int(up_right) - guess]
  (u8(guess), u8(context))
}

pub inline fn Model.error_odds(self, context: u8) -> edit NumberOdds { @errors[context] }

const sides_buckets = Buckets(sides_bucket_weight)
const up_left_buckets = Buckets(up_left_bucket_weight)
const up_right_buckets = Buckets(up_right_bucket_weight)

// What each difference, from -510 up, adds to an error's context.
type Buckets { weight: u8, shares: [u8; 1021] }
  claim every at in 0..1021 { @shares[at] == @weight * bucket(at - 510) }

fn Buckets.new(weight: u8) -> Buckets {
  var shares = [u8(0); 1021]
  for at in 0..1021 { shares[at] = u8(weight * bucket(at - 510)) }
  Buckets { weight, shares }
}

fn bucket(difference: Int) -> Int { difference.clamp(-2, 2) + 2 }
