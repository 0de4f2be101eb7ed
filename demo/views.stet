// Reports how long it takes to make a view of each scene, and to render every row of it.

import matte { Matte }
import unicode
import ./scenes { Scene }

const repeats = 100

fn main() {
  var rows: List<List<Text>> = [
    ["scene", "3840 by 2160", "with points", "1280 by 720", "with points", "bounds"],
  ]
  for scene in Scene.all {
    stored = matte.decode(matte.encode(scene.mask(1080), tolerance: 8))
    rows.push([
      scene.name,
      usual_time(() => show(stored, 3840, 2160)),
      usual_time(() => show(stored, 3840, 2160, black_point: 16, white_point: 235)),
      usual_time(() => show(stored, 1280, 720)),
      usual_time(() => show(stored, 1280, 720, black_point: 16, white_point: 235)),
      usual_time(() => { _ = stored.bounds(0) else panic("the scene is empty") }),
    ])
  }

  Console.print(unicode.format_table(rows, List.filled(rows[0].size, unicode.Align.right)))
}

fn show(stored: Matte, width: Size, height: Size, black_point: u8 = 0, white_point: u8 = 255) {
  var view = stored.view(
    stored.whole_frame(),
    width,
    height,
    black_point: black_point,
    white_point: white_point,
  ) catch e {
    panic("{e}")
  }

  var row = List.filled(width, u8(0))
  for y in 0..height { view.render_row(y, edit row) }
}

// The median, since other work on the machine can slow any one run.
fn usual_time(work: fn()) -> Text {
  var times = List<Duration>()
  for _ in 0..repeats {
    started = Clock.monotonic()
    work()
    times.push(Clock.monotonic() - started)
  }

  "{(times.sorted()[repeats / 2].float_seconds() * 1000.0).to_fixed(2)} ms"
}
