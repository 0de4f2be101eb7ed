import ../test/plain/compare
import ../test/plain/outline_coding as plain
import ../test/plain/range_coder as plain_coder
import ./softness { hard_edge }

fn written(outlines: [Outline], width: u16, height: u16) -> List<u8> {
  var encoder = Encoder()
  write_outlines(edit encoder, outlines, width, height)
  encoder.finish()
}

// The plain writer takes any outlines, so the reader gets to see those that ours refuses.
fn round_trip(outlines: [Outline], width: u16, height: u16) -> List<Outline> {
  var encoder = plain_coder.Encoder()
  plain.write_outlines(edit encoder, compare.plain_outlines(outlines))
  bytes = encoder.finish()
  var decoder = Decoder(bytes)
  found = read_outlines(edit decoder, width, height) catch e {
    expect written(outlines, width, height) fails Malformed {}
    fail e
  }

  ours = written(outlines, width, height) catch _ { panic("only the writer refused them") }
  expect ours == bytes
  found
}

fn polygon(corners: [(Int, Int)]) -> Outline {
  Outline {
    stretches: corners.map(((x, y)) => Stretch { start: Point { x, y }, profile: hard_edge }),
  }
}

type InFrame = Int where -32 <= it <= 200 * 64 - 32
type Corners = List<(InFrame, InFrame, Profile)> where it.size > 0

test "outlines read back" (shapes: List<Corners>) {
  outlines = shapes.map(corners => Outline {
    stretches: corners.map(((x, y, profile)) => Stretch { start: Point { x, y }, profile }),
  })

  expect round_trip(outlines, 200, 65_535) == outlines
}

test "outlines can be in any corners of the largest frame" {
  far = 65_535 * 64 - 32
  outlines = List.filled_by(3, _ => polygon([(each(-32, far), each(-32, far))]))
  expect round_trip(outlines, 65_535, 65_535) == outlines
}

test "a step around a circle takes under a byte" {
  circle = polygon(List.filled_by(200, i => {
    angle = F64(i) * 0.0314
    x = (500.0 + 400.0 * angle.cos()).to_int_clamped(0, 999)
    (64 * x, 64 * (500.0 + 400.0 * angle.sin()).to_int_clamped(0, 999))
  }))

  expect written([circle], 999, 999).size < 200
}

test "outlines that no mask could have are refused" {
  expect round_trip([polygon([])], 9, 9) fails Malformed {}
  expect round_trip([polygon([(-33, 0)])], 9, 9) fails Malformed {}
  expect round_trip([polygon([(0, 0), (0, 9 * 64 - 31)])], 9, 9) fails Malformed {}
  expect round_trip([polygon([(0, 0), (9000, 0), (18_000, 0)])], 999, 9) fails Malformed {}
  expect round_trip([polygon(List.filled(201, (0, 0)))], 9, 9) fails Malformed {}
}

test "a stretch may span 255 pixels, and no more" {
  (across, down) = each((1, 0), (0, 1))
  (longest, longer) = (255 * 64, 255 * 64 + 1)
  expect round_trip([polygon([(0, 0), (longest * across, longest * down)])], 300, 300) succeeds
  expect round_trip(
    [polygon([(0, 0), (longer * across, longer * down)])],
    300,
    300,
  ) fails Malformed {}
}

test "a pile of wide stretches is refused" {
  widest = Falloff { reach: 161, curve: :linear }
  dot = Stretch {
    start: Point { x: 0, y: 0 },
    profile: Profile { inner: hard_side, outer: widest },
  }

  expect round_trip([Outline { stretches: List.filled(16, dot) }], 256, 256) succeeds
  expect round_trip([Outline { stretches: List.filled(17, dot) }], 256, 256) fails Malformed {}
}
