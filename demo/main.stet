// Stores some made-up studio mattes, and reports how small they get and how long they take.

import matte { Mask }
import unicode
import ./scenes { Scene }

const tolerance = 8

// Each matte is decoded and rendered this many times, which makes a library of 2,100 in all.
const repeats = 300

fn main() {
  var rows: List<List<Text>> = [
    ["scene", "bytes", "ratio", "stretches", "patched", "encode", "decode", "render"],
  ]

  for scene in Scene.all { rows.push(measure(scene.name, scene.mask(1080))) }
  Console.print("Masks of 1920 by 1080 pixels, with a tolerance of {tolerance}\n")
  Console.print(unicode.format_table(rows, List.filled(rows[0].size, unicode.Align.right)))
}

fn measure(name: Str, mask: Mask) -> List<Text> {
  started = Clock.monotonic()
  file = matte.encode(mask, tolerance)
  encode_time = Clock.monotonic() - started

  var stored = matte.decode(file), row = List.filled(mask.width, u8(0))
  var decode_time = 0s, render_time = 0s
  for _ in 0..repeats {
    opened = Clock.monotonic()
    stored = matte.decode(file)
    decoded = Clock.monotonic()
    for y in 0..stored.height() { stored.render_row(y, edit row) }
    decode_time += decoded - opened
    render_time += Clock.monotonic() - decoded
  }

  counts = [
    file.size,
    mask.pixels.size / file.size,
    stored.stretch_count(),
    stored.patched_pixel_count(),
  ]

  var cells: List<Text> = [name]
  for count in counts { cells.push(count.with_commas()) }
  for time in [encode_time, decode_time / repeats, render_time / repeats] {
    cells.push("{(time.float_seconds() * 1000.0).to_fixed(2)} ms")
  }

  cells
}
