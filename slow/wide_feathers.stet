// Holds each whole feather from 100 to 512 to its figures in NOTES.md. It takes a few minutes.

import ../tests/helpers/fades { Fade }

fn main() { Fade.wide_feather.hold_to_limits() }
