// Stores gray cutout masks as soft outlines, with patches of pixels where those aren't enough.
//
// src/header.stet has a file's layout.

pub module

part src/bounds, src/header, src/round_trip, src/view, src/view_accuracy, src/view_value

import crc
import parallel
import system
import ./src/axis {
  Axis, Span, WindowEdge, a_blend_is_nearly_exact, a_blend_is_within_its_values,
  a_product_is_within, a_short_blend_is_nearer, only_taps_count, subpixels, totals_keep_proportion,
}
import ./src/flicker { Flicker }
import ./src/mask as masks
import ./src/outline { Outline }
import ./src/outline_coding { plain_outlines, read_outlines, stretches_of, write_outlines }
import ./src/outline_fit {
  fit_clean_outlines, fit_outlines, fit_smooth_outlines, fit_solid_outlines,
}
import ./src/patch_coding {
  are_faithful, are_whole, blocks_mend_their_row, miss_count, need_of, needed_rows, patches_reach,
  read_patches, write_patches,
}
import ./src/patch_model { plain_patches }
import ./src/patches { Patches, block_size, covered }
import ./src/points { Points, a_stretch_is_nearly_exact, gray_of }
import ./src/range_coder { Decoder, Encoder, Malformed }
import ./src/raster { Plan, Raster }
import ./src/rounding { Rounding }
import ./src/scaling {
  Columns, add_fine_row, add_row, coarsen, fine_whole, as_numbers, column_whole, gray_under,
  row_whole, solid_sum,
}

// A file of up to this many bytes is small enough, whatever patches alone would take.
const small_file_size = 4096

// How deep a shape has to be to keep its outlines, in each try at making a file small enough.
const clean_depths: [u8; 4] = [2, 8, 32, 128]

// A matte as plain pixels, from 0 for clear to 255 for solid. Make one with `Mask.new`.
pub type Mask = masks.Mask
pub type BadMask = masks.BadMask

// A stored matte that's ready to render.
pub type Matte { raster: Raster, patches: Patches, pub readonly tolerance: u8 }
  claim are_whole(@raster, @patches, @raster.width, @raster.height)

pub type DecodeError = not_a_matte | unknown_version(u8) | damaged | too_many_pixels(Int)

DecodeError is Shown {
  fn text(self) -> Text {
    match self {
      :not_a_matte => "this isn't a stored matte"
      :unknown_version(found) => "the matte is in version {found} of the format, and not 1 or 2"
      :damaged => "the matte is damaged or incomplete"
      :too_many_pixels(count) => "the matte has {count} pixels, which is more than max_pixels"
    }
  }
}

// Returns the bytes to store for a mask. Solid and clear pixels will come back exactly, and every
// other within `tolerance` gray levels. A file of over 4,096 bytes is at most a quarter larger than
// it would be with no outlines.
pub fn encode(mask: Mask, tolerance: u8) -> List<u8> {
  claim reads_back(result, mask, tolerance)
  claim decode(result, mask.pixels.size).stands_for(mask, tolerance)
  claim if write_file(mask, [], Rounding { tolerance }) returns patches_alone {
    result.size <= 4096 or 4 * result.size <= 5 * patches_alone.size
  }

  claim if result[4] == 2
      and write_file(mask, [], Rounding { tolerance, anchor: result[10] }) returns anchored_alone {
    result.size <= 4096 or 4 * result.size <= 5 * anchored_alone.size
  }

  file = choose_file(mask, tolerance) catch _ {
    panic("the fitted outlines are beyond the format's limits")
  }

  // The caller may delete the mask next, so even a fault in the machine mustn't go unnoticed.
  is_sound = reads_back(file, mask, tolerance)
  prove is_sound  // No proof needs this step, but README.md says that the check always passes.
  if not is_sound { panic("an encoded matte doesn't match its mask") }
  file
}

// The same is true with any `max_pixels` that has room for the mask.
pub proof fn a_mask_comes_back(mask: Mask, tolerance: u8, max_pixels: Size) {
  require mask.pixels.size <= max_pixels

  claim if encode(mask, tolerance) returns file {
    decode(file, max_pixels).stands_for(mask, tolerance)
  }
}

// The spec's three promises. They're only for claims, and share no rule with the encoder.
pub spec fn Matte.stands_for(self, mask: Mask, tolerance: u8) -> Bool {
  opaque

  (@width(), @height(), @tolerance) == (mask.width, mask.height, tolerance)
    and (every y in 0..@height() { @row_stands_for(mask, y) })
    and @patched_pixel_count() == range_list(0, @height()).sum(y => @broken_count(mask, y))
}

// Whether each pixel of a row will do, and is as the outlines draw it wherever that would do.
spec fn Matte.row_stands_for(self, mask: Mask, y: Int) -> Bool {
  require 0 <= y < @height()

  every x in 0..@width() {
    will_do(mask.at(x, y), @pixel(x, y), @tolerance)
      and (@pixel(x, y) == @unpatched_pixel(x, y) or @is_broken(mask, x, y))
  }
}

spec fn Matte.broken_count(self, mask: Mask, y: Int) -> Int {
  range_list(0, @width()).count(x => @is_broken(mask, x, y))
}

// Whether the outlines alone would break a promise at a pixel.
spec fn Matte.is_broken(self, mask: Mask, x: Int, y: Int) -> Bool {
  0 <= x < @width()
    and 0 <= y < @height()
    and not will_do(mask.at(x, y), @unpatched_pixel(x, y), @tolerance)
}

spec fn will_do(original: u8, shown: u8, tolerance: u8) -> Bool {
  if original is 0 | 255 {
    shown == original
  } else {
    original - tolerance <= shown <= original + tolerance
  }
}

// Where there's grainy glass, this also tries levels that suit it, and leaving out its outlines.
fn choose_file(mask: Mask, tolerance: u8) -> List<u8> fails Malformed {
  // Some steps of the fit leave a core idle.
  (outlines, flicker) =
    parallel.both_complete(() => fit_outlines(mask, tolerance), () => Flicker(mask, tolerance))
  var file = file_within_bound(mask, outlines, Rounding { tolerance })
  (anchor, saved) = flicker.best_anchor()
  rounding = Rounding { tolerance, anchor }
  if is_worth_a_try(saved, file) {
    file = smaller(file, file_within_bound(mask, outlines, rounding))
  }

  if is_worth_a_try(flicker.most_from_halfway_up(), file) {
    file = smaller(file, file_within_bound(mask, fit_solid_outlines(mask, tolerance), rounding))
  }

  file
}

// Whether losing this much flicker might shrink a file by enough to pay for writing it again.
fn is_worth_a_try(flicker: Int, file: [u8]) -> Bool { flicker > file.size / 24 }

fn smaller(take first: List<u8>, take second: List<u8>) -> List<u8> {
  if second.size < first.size { second } else { first }
}

// Leaves out more and more outlines, finest grain first, until the file is small enough.
fn file_within_bound(mask: Mask, outlines: [Outline], rounding: Rounding) -> List<u8>
    fails Malformed {
  claim if succeeds {
    decode(result, mask.pixels.size).stands_for(mask, rounding.tolerance)
      and (result[4] == 1 or result[10] == rounding.anchor)
  }

  claim if succeeds and write_file(mask, [], rounding) returns alone {
    result.size <= 4096 or 4 * result.size <= 5 * alone.size
  }

  outlined = write_file(mask, outlines, rounding)
  if outlined.size <= small_file_size { return outlined }
  if patches_alone_reach((outlined.size * 4).ceil_div(5), mask, rounding) { return outlined }

  patches_alone = write_file(mask, [], rounding)
  most_bytes = max(patches_alone.size * 5 / 4, small_file_size)
  for depth in clean_depths {
    clean = write_file(mask, fit_clean_outlines(mask, rounding.tolerance, depth), rounding)
    if clean.size <= most_bytes { return clean }
    smooth_outlines = fit_smooth_outlines(mask, rounding.tolerance, depth) else continue
    smooth = write_file(mask, smooth_outlines, rounding)
    if smooth.size <= most_bytes { return smooth }
  }

  patches_alone
}

// Whether a file with no outlines takes at least `size` bytes. Writing all of it to find out would
// take a large cutout many times as long as its outlines do.
fn patches_alone_reach(size: Int, mask: Mask, rounding: Rounding) -> Bool fails Malformed {
  claim if succeeds and result { write_file(mask, [], rounding).size >= size }

  var encoder = Encoder()
  write_outlines(edit encoder, [], mask.width, mask.height)
  blank = Raster(mask.width, mask.height, [])
  body_size = size - Header(mask, rounding).wrapping_size()
  patches_reach(body_size, encoder, mask, blank, rounding)
}

// The promises hold for any outlines at all. It fails if they're beyond the format's limits.
fn write_file(mask: Mask, outlines: [Outline], rounding: Rounding) -> List<u8> fails Malformed {
  claim never panics
  claim terminates
  claim if outlines.is_empty() { succeeds }
  claim if succeeds {
    decode(result, mask.pixels.size).stands_for(mask, rounding.tolerance)
  }

  var encoder = Encoder()
  write_outlines(edit encoder, outlines, mask.width, mask.height)
  raster = Raster(mask.width, mask.height, outlines)
  write_patches(edit encoder, mask, raster, rounding)
  body = encoder.finish()
  file = Header(mask, rounding).wrap(body)
  proof a_file_is_read_back(file, body, mask, outlines, raster, rounding)
  file
}

fn reads_back(file: [u8], mask: Mask, tolerance: u8) -> Bool {
  claim if decode(file, mask.pixels.size) succeeds
      and decode(file, mask.pixels.size).stands_for(mask, tolerance) {
    result
  }

  matte = decode(file, mask.pixels.size) catch _ { return false }
  if matte.width() != mask.width or matte.height() != mask.height { return false }
  parts = parallel.filled_by(Int(mask.height).ceil_div(rows_per_check), part => {
    matte.rows_match(mask, part * rows_per_check, tolerance)
  })

  parts.all(is_sound => is_sound)
}

const rows_per_check = 64

fn Matte.rows_match(self, mask: Mask, top: Size, tolerance: u8) -> Bool {
  require @width() == mask.width, @height() == mask.height

  claim if @stands_for(mask, tolerance) { result }

  var row = List.filled(mask.width, masks.clear)
  for y in top..min(top + rows_per_check, mask.height) {
    @render_row(y, edit row)
    if not are_faithful(mask.row(y), row, tolerance) { return false }
  }

  true
}

// Reads what `encode` returned. A small file can describe a huge matte, so pass `max_pixels` if it
// comes from someone else.
pub fn decode(file: [u8], max_pixels: Size = system.default_decode_limit) -> Matte
    fails DecodeError {
  claim never panics
  claim terminates
  claim if succeeds {
    is_sealed(file) and result.width() * result.height() <= max_pixels
  }

  (header, body) = unwrap(file)
  pixel_count = Int(header.width) * Int(header.height)
  if pixel_count > max_pixels { fail :too_many_pixels(pixel_count) }
  read_body(header, body) catch _ { fail :damaged }
}

// If any one byte of a sound file is changed, the file is refused.
pub proof fn a_changed_byte_is_refused(file: [u8], damaged: [u8], at: Int, byte: u8, limit: Size) {
  require is_sealed(file), 0 <= at < file.size, byte != file[at]
  require damaged == file.with_item_at(at, byte)

  claim decode(damaged, limit) fails _

  body_end = file.size - checksum_size
  if at < body_end { crc.crc32_shows_change(0, file[..body_end], at, byte) }
}

fn read_body(header: Header, body: [u8]) -> Matte fails Malformed {
  Header { width, height, rounding } = header
  var decoder = Decoder(body)
  plan = Plan(width, height, read_outlines(edit decoder, width, height))
  (raster, patches) = read_patches(edit decoder, plan, rounding)
  if not decoder.is_at_end() { fail Malformed {} }
  Matte { raster, patches, tolerance: rounding.tolerance }
}

pub fn Matte.width(self) -> Size { @raster.width }

pub fn Matte.height(self) -> Size { @raster.height }

// The pixel that a matte shows. It's only for claims.
pub spec fn Matte.pixel(self, x: Int, y: Int) -> u8 {
  require 0 <= x < @width(), 0 <= y < @height()

  covered(@raster.pixel(x, y), x, @patches.rows()[y])
}

// The pixel that its outlines draw by themselves.
pub spec fn Matte.unpatched_pixel(self, x: Int, y: Int) -> u8 {
  require 0 <= x < @width(), 0 <= y < @height()

  @raster.pixel(x, y)
}

// Fills `row` with scanline y. Rows can be rendered in any order.
pub simd fn Matte.render_row(self, y: Int, edit row: [u8]) {
  require 0 <= y < @height(), row.size == @width()

  claim never panics
  claim terminates
  claim never allocates
  claim every x in 0..row.size { row[x] == @pixel(x, y) }

  @raster.draw_row(y, edit row)
  @patches.draw_row(y, edit row)
}

// The same without the patches, to show what the outlines can do. It keeps none of the promises.
pub simd fn Matte.render_unpatched_row(self, y: Int, edit row: [u8]) {
  require 0 <= y < @height(), row.size == @width()

  claim never panics
  claim terminates
  claim every x in 0..row.size { row[x] == @unpatched_pixel(x, y) }

  @raster.draw_row(y, edit row)
}

// Renders every scanline.
pub fn Matte.render(self) -> Mask {
  claim never panics
  claim terminates
  claim result.width == @width() and result.height == @height()
  claim every y in 0..@height() {
    every x in 0..@width() { result.at(x, y) == @pixel(x, y) }
  }

  Mask.filled_by_row(@raster.width, @raster.height, (y, edit row) => @render_row(y, edit row))
}

// How many straight stretches the outlines have.
pub fn Matte.stretch_count(self) -> Size { @raster.stretch_count() }

pub fn Matte.patched_pixel_count(self) -> Size { @patches.pixel_count }
