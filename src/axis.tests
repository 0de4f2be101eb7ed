fn taps_of(axis: Axis, whole: Whole) -> List<(u16, List<u64>)> {
  List.filled_by(axis.size, at => {
    Taps { first, weights } = axis.span(u16(at)).taps(whole)
    (first, weights)
  })
}

test "shrinking weighs each column by how much of the footprint it is" {
  expect taps_of(Axis { start: 0, end: 768, frame: 3, size: 2 }, 300)
    == [(0, [200, 100]), (1, [100, 200])]
}

test "enlarging blends the columns under the box, and keeps to the frame" {
  expect taps_of(Axis { start: 0, end: 512, frame: 2, size: 4 }, 100)
    == [(0, [100]), (0, [75, 25]), (0, [25, 75]), (1, [100])]
}

test "a footprint's weights add up to its share that's within the frame" {
  expect taps_of(Axis { start: -320, end: 960, frame: 2, size: 5 }, 100)
    == [(0, []), (0, [75]), (0, [25, 75]), (1, [25]), (2, [])]
}

test "no weight is lost to rounding" (frame: u16, size: u16, at: u16, whole: Whole) {
  if frame == 0 or size == 0 { return }
  axis = Axis { start: 0, end: subpixels * Int(frame), frame, size }
  expect axis.span(at % size).taps(whole).weights.sum() == whole
}
