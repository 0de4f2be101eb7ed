// Holds the fades to their figures in NOTES.md. The wide feathers are in slow/wide_feathers.stet.

import matte
import ../tests/helpers/fades { Fade, feathered, with_gamma }

fn main() {
  for fade in Fade.all {
    if fade is not :wide_feather { fade.hold_to_limits() }
  }

  if matte.encode(feathered(66), 2).size > 4938 { panic("a feather of 66 has grown") }
  if matte.encode(with_gamma(10, 2.2), 8).size > 2570 { panic("an edge with a gamma has grown") }
}
