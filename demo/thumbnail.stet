// Finds a presenter, fills a thumbnail with her, and draws it as text.

import matte { Mask, Matte }
import ./scenes { Scene }

// Fills a thumbnail with the subject. Its longer side has `side` pixels, and it keeps its shape.
fn thumbnail(stored: Matte, side: Int) -> Mask? {
  subject = try stored.bounds(level: 0)
  longer = max(subject.width, subject.height)
  width = (side * subject.width).ceil_div(longer)
  height = (side * subject.height).ceil_div(longer)
  stored.view(subject.window(), width, height).render()
}

fn main() {
  stored = matte.decode(matte.encode(Scene.presenter.mask(1080), tolerance: 8))
  small = thumbnail(stored, 64) else panic("the scene is empty")
  for y in 0..Int(small.height) by 2 {
    Console.print(small.row(y).map(pixel => " .:+*#"[pixel / 51]).utf8_lossy())
  }
}
