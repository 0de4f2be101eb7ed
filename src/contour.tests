fn points(mask: Mask, tolerance: u8 = 0) -> List<(Int, Int)> {
  trace_contour(mask, tolerance).crossings.map(crossing => (crossing.point.x, crossing.point.y))
}

test "a lone pixel is circled clockwise" {
  mask = Mask.new(3, 3, [0, 0, 0, 0, 255, 0, 0, 0, 0])
  expect points(mask) == [(32, 64), (64, 32), (96, 64), (64, 96)]
}

test "a hole has a loop of its own, and pixels that touch at a corner share one" {
  ring = Mask.new(3, 3, [255, 255, 255, 255, 0, 255, 255, 255, 255])
  expect trace_contour(ring, 0).loop_ends == [12, 16]
  expect trace_contour(Mask.new(2, 2, [255, 0, 0, 255]), 0).loop_ends == [8]
}

test "a soft edge is interpolated, as exactly as the tolerance needs" {
  // Halfway is 127.5, which is 12.5 fortieths of the way from 140 to 100.
  ramp = Mask.new(4, 1, [180, 140, 100, 60])
  expect points(ramp).has((64 + 20, 0))
  expect points(ramp, 20).has((64 + 16, 0))
}

test "a sharp edge is placed by the area that it covers" {
  expect points(Mask.new(4, 1, [255, 255, 64, 0])).has((64 + 32 + 16, 0))
}

test "gray along the frame is a soft edge, if it rises inward" {
  (row, left) = each(
    ([u8(191), 255, 255], -16),
    ([u8(140), 190, 240], -16),
    ([u8(200), 210, 220], -32),
    ([u8(140), 130, 120], -32),
  )
  expect points(Mask.filled_by(3, 3, (x, _) => row[x])).has((left, 64))
}

test "each crack is crossed once, between its two pixels" (pixels: [u8; 57], tolerance: u8) {
  mask = Mask.filled_by(19, 3, (x, y) => pixels[y * 19 + x])
  crossings = trace_contour(mask, tolerance).crossings
  for y in 0..3 {
    for x in 0..19 {
      for (out_x, out_y) in [(-1, 0), (1, 0), (0, -1), (0, 1)] {
        is_crack = mask.at(x, y) > 127 and mask.at(x + out_x, y + out_y) <= 127
        crack = Crack { x, y, out_x, out_y }
        expect crossings.count(crossing => crossing.crack == crack) == Int(is_crack)
      }
    }
  }

  for Crossing { crack, point } in crossings {
    offset = (point.x - 64 * crack.x) * crack.out_x + (point.y - 64 * crack.y) * crack.out_y
    expect 0 <= offset <= 64
  }
}
