// Prints how many cores it has, and then all that the package answers for some masks. They're large
// enough for every parallel step to be split. test/any_cores.sh compares the runs.

import cores
import crc
import matte { Mask }
import random
import /demo/scenes { Scene }
import /test/plain/compare { picture_of }
import ./grainy_masks { Sample }
import ./storing { with_checksum }

fn main() {
  Console.print("{cores.count()} cores")
  for scene in Scene.all { report(scene.name, scene.mask(810), 4) }
  for sample in Sample.all { report(sample.name, sample.mask(), sample.tolerance) }
  report("glass that needs an anchor", Sample.disk_and_glass.mask(), 8)
  report("a tall mask", Mask.filled_by(40, 9000, (x, y) => u8((x * 6 + y / 9) % 256)), 2)
  var rng = random.new(1)
  report("noise", Mask.new(150, 600, rng.bytes(150 * 600)), 0)
}

fn report(name: Str, mask: Mask, tolerance: u8) {
  file = matte.encode(mask, tolerance)
  Console.print("{name}: {file.size} bytes, {crc.crc32(0, file[..file.size - 4])}, {shown(file)}")

  // A file that's cut short fails in one slab, while other cores may be drawing the next.
  for part in 1..8 {
    cut = file[..14 + (file.size - 18) * part / 8]
    Console.print("  {shown(with_checksum(cut))}")
  }
}

fn shown(file: [u8]) -> Text {
  picture = picture_of(matte.decode(file)) catch e { return "{e}" }
  sums = (crc.crc32(0, picture.shown.pixels), crc.crc32(0, picture.unpatched.pixels))
  "{picture.stretch_count} stretches, {picture.patched_pixel_count} patched, {sums}"
}
