// Times a studio's work on its library: it encodes each matte once, and then ten times over it
// opens them all and renders each ten times.
//
// The masks are slow to make, so the first run saves them in the folder that it's given.

import crc
import io
import matte { Mask, Matte }
import parallel
import unicode
import ./shots { Kind, Shot, library_size }

const openings = 10
const renders = 10

data Totals { bytes: Int = 0, encode: Duration = 0s, decode: Duration = 0s, render: Duration = 0s }

fn main() {
  [argument] = Env.args() else panic("name a folder for the masks")
  folder: Path = "{argument}"
  shots = List.filled_by(library_size, number => Shot(number))
  save_masks(shots, folder)

  var totals = [Totals {}; Kind.all.size], files = List<List<u8>>(), checksum: u32 = 0
  for shot in shots {
    mask = Mask.new(shot.width(), shot.height, io.read("{folder}/{shot.number}.gray"))
    started = Clock.monotonic()
    file = matte.encode(mask, shot.tolerance)
    totals[Int(shot.kind)].encode += Clock.monotonic() - started
    totals[Int(shot.kind)].bytes += file.size
    checksum = crc.crc32(checksum, file[..file.size - 4])
    files.push(file)
  }

  for _ in 0..openings {
    var library = List<Matte>()
    for shot in shots {
      started = Clock.monotonic()
      library.push(matte.decode(files[shot.number]))
      totals[Int(shot.kind)].decode += Clock.monotonic() - started
    }

    for shot in shots {
      started = Clock.monotonic()
      for _ in 0..renders { checksum = 31 *% checksum +% play(library[shot.number]) }
      totals[Int(shot.kind)].render += Clock.monotonic() - started
    }
  }

  report(totals)
  Console.print("checksum {checksum}")
}

// Renders every scanline, and adds up a pixel of each so that the work can't be left out.
fn play(stored: Matte) -> u32 {
  var row = List.filled(stored.width(), u8(0)), sum: u32 = 0
  for y in 0..stored.height() {
    stored.render_row(y, edit row)
    sum +%= row[y + row.size / 4]
  }

  sum
}

fn save_masks(shots: [Shot], folder: Path) {
  io.make_folders(folder)
  if io.list_names(folder).size >= shots.size { return }
  for batch in shots.chunks(10) {
    for at, mask in parallel.map(batch, shot => shot.mask()) {
      io.save("{folder}/{batch[at].number}.gray", mask.pixels, durable: false)
    }
  }
}

fn report(totals: [Totals]) {
  var rows: List<List<Text>> = [["kind", "bytes", "encode", "decode", "render", "in all"]]
  var all = Totals {}
  for kind in Kind.all {
    part = totals[Int(kind)]
    rows.push(part.cells(kind.name))
    all.bytes += part.bytes
    all.encode += part.encode
    all.decode += part.decode
    all.render += part.render
  }

  rows.push(all.cells("all"))
  Console.print(unicode.format_table(rows, List.filled(rows[0].size, unicode.Align.right)))
}

fn Totals.cells(self, name: Str) -> List<Text> {
  var cells: List<Text> = [name, @bytes.with_commas()]
  for time in [@encode, @decode, @render, @encode + @decode + @render] {
    cells.push("{time.ms().with_commas()} ms")
  }

  cells
}
