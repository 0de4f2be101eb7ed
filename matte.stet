// Stores gray cutout masks as soft outlines, with patches of pixels where those aren't enough.
//
// This file has the calls that store, open and render a matte. The rest of the public calls are in
// src/view.stet and src/bounds.stet, and a file's layout is in src/header.stet.

pub module

part src/body, src/file_search, src/final_check, src/header, src/promises, src/round_trip
part src/bounds, src/view, src/view_accuracy, src/view_value

import crc
import parallel
import system
import ./src/mask as masks
import ./src/outline { Outline }
import ./src/patch_coding { are_whole }
import ./src/patches { Patches, covered }
import ./src/raster { Raster }
import ./src/rounding { Rounding }

// A matte as raw pixels, from 0 for clear to 255 for solid. Make one with `Mask.new`.
pub type Mask = masks.Mask
pub type BadMask = masks.BadMask

// A stored matte that's ready to render.
pub type Matte { raster: Raster, patches: Patches, pub readonly tolerance: u8 }
  claim are_whole(@raster, @patches, @raster.width, @raster.height)

pub type DecodeError = not_a_matte | unknown_version(u8) | damaged | too_many_pixels(Int)

DecodeError is Shown {
  fn text(self) -> Text {
    match self {
      :not_a_matte => "this isn't a stored matte"
      :unknown_version(found) => "the matte is in version {found} of the format, and not 1 or 2"
      :damaged => "the matte is damaged or incomplete"
      :too_many_pixels(count) => "the matte has {count} pixels, which is more than max_pixels"
    }
  }
}

// Returns the bytes to store for a mask. Solid and clear pixels will come back exactly, and every
// other within `tolerance` gray levels. A file of over 4,096 bytes is at most a quarter larger than
// it would be with no outlines.
pub fn encode(mask: Mask, tolerance: u8) -> List<u8> {
  claim reads_back(result, mask, tolerance)
  claim decode(result, mask.pixels.size).stands_for(mask, tolerance)
  claim if write_file(mask, [], Rounding { tolerance }) returns patches_alone {
    result.size <= 4096 or 4 * result.size <= 5 * patches_alone.size
  }

  claim if result[4] == 2
      and write_file(mask, [], Rounding { tolerance, anchor: result[10] }) returns anchored_alone {
    result.size <= 4096 or 4 * result.size <= 5 * anchored_alone.size
  }

  file = choose_file(mask, tolerance) catch _ {
    panic("the fitted outlines are beyond the format's limits")
  }

  // The caller may delete the mask next, so even a fault in the machine mustn't go unnoticed.
  is_sound = reads_back(file, mask, tolerance)
  prove is_sound  // No proof needs this step, but README.md says that the check always passes.
  if not is_sound { panic("an encoded matte doesn't match its mask") }
  file
}

// The same is true with any `max_pixels` that has room for the mask.
pub proof fn a_mask_comes_back(mask: Mask, tolerance: u8, max_pixels: Size) {
  require mask.pixels.size <= max_pixels

  claim if encode(mask, tolerance) returns file {
    decode(file, max_pixels).stands_for(mask, tolerance)
  }
}

// Reads what `encode` returned. A small file can describe a huge matte, so pass `max_pixels` if it
// comes from someone else.
pub fn decode(file: [u8], max_pixels: Size = system.default_decode_limit) -> Matte
    fails DecodeError {
  claim never panics
  claim terminates
  claim if succeeds {
    is_sealed(file) and result.width() * result.height() <= max_pixels
  }

  (header, body) = unwrap(file)
  pixel_count = Int(header.width) * Int(header.height)
  if pixel_count > max_pixels { fail :too_many_pixels(pixel_count) }
  read_body(header, body) catch _ { fail :damaged }
}

// If any one byte of a sound file is changed, the file is refused.
pub proof fn a_changed_byte_is_refused(file: [u8], damaged: [u8], at: Int, byte: u8, limit: Size) {
  require is_sealed(file), 0 <= at < file.size, byte != file[at]
  require damaged == file.with_item_at(at, byte)

  claim decode(damaged, limit) fails _

  body_end = file.size - checksum_size
  if at < body_end { crc.crc32_shows_change(0, file[..body_end], at, byte) }
}

pub fn Matte.width(self) -> Size { @raster.width }

pub fn Matte.height(self) -> Size { @raster.height }

// The pixel that a matte shows. It's only for claims.
pub spec fn Matte.pixel(self, x: Int, y: Int) -> u8 {
  require 0 <= x < @width(), 0 <= y < @height()

  covered(@raster.pixel(x, y), x, @patches.rows()[y])
}

// The pixel that its outlines draw by themselves.
pub spec fn Matte.unpatched_pixel(self, x: Int, y: Int) -> u8 {
  require 0 <= x < @width(), 0 <= y < @height()

  @raster.pixel(x, y)
}

// Fills `row` with scanline y. Rows can be rendered in any order.
pub simd fn Matte.render_row(self, y: Int, edit row: [u8]) {
  require 0 <= y < @height(), row.size == @width()

  claim never panics
  claim terminates
  claim never allocates
  claim every x in 0..row.size { row[x] == @pixel(x, y) }

  @raster.draw_row(y, edit row)
  @patches.draw_row(y, edit row)
}

// The same without the patches, to show what the outlines can do. It keeps none of the promises.
pub simd fn Matte.render_unpatched_row(self, y: Int, edit row: [u8]) {
  require 0 <= y < @height(), row.size == @width()

  claim never panics
  claim terminates
  claim every x in 0..row.size { row[x] == @unpatched_pixel(x, y) }

  @raster.draw_row(y, edit row)
}

// Renders every scanline.
pub fn Matte.render(self) -> Mask {
  claim never panics
  claim terminates
  claim result.width == @width() and result.height == @height()
  claim every y in 0..@height() {
    every x in 0..@width() { result.at(x, y) == @pixel(x, y) }
  }

  Mask.filled_by_row(@raster.width, @raster.height, (y, edit row) => @render_row(y, edit row))
}

// How many straight stretches the outlines have.
pub fn Matte.stretch_count(self) -> Size { @raster.stretch_count() }

pub fn Matte.patched_pixel_count(self) -> Size { @patches.pixel_count }
