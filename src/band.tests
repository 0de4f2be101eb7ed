import ../demo/scenes { Scene }
import ../test/plain/band as plain_band
import ../test/plain/contour as plain_contour
import ./contour { Crack, trace_contour }

// The pixels that go to a crack, in a mask whose five rows are all the same.
fn pixels_of(row: [u8], crack: Crack) -> List<u8> {
  mask = Mask.filled_by(u16(row.size), 5, (x, _) => row[x])
  crossings = trace_contour(mask, 0).crossings
  at = crossings.find_where(crossing => crossing.crack == crack) else panic("there's no such crack")
  Band(mask, crossings).samples_of(at).map(sample => sample.pixel()).sorted()
}

fn Band.samples_of(self, crossing: Size) -> List<Sample> {
  @between(crossing, crossing + 1).flat_map(run => run.padded[..run.size].list())
}

test "a crossing gets the gray pixels across from it, and one more at each end" {
  row: List<u8> = [0, 0, 0, 40, 90, 160, 220, 255, 255, 255, 255]
  expect pixels_of(row, Crack { x: 5, y: 2, out_x: -1, out_y: 0 }) == [0, 40, 90, 160, 220, 255]
}

test "two edges split the gray between them" {
  row: List<u8> = [0, 201, 202, 203, 204, 205, 206, 0]
  expect pixels_of(row, Crack { x: 1, y: 2, out_x: -1, out_y: 0 }) == [0, 201, 202, 203]
  expect pixels_of(row, Crack { x: 6, y: 2, out_x: 1, out_y: 0 }) == [0, 204, 205, 206]
}

test "the frame is a hard edge, even beside gray pixels" {
  expect pixels_of([0, 200, 200, 200, 0], Crack { x: 2, y: 0, out_x: 0, out_y: -1 }) == [0, 255]
}

test "but gray that rises from the frame is that edge's own" {
  expect pixels_of([150, 200, 255, 255], Crack { x: 0, y: 2, out_x: -1, out_y: 0 })
    == [0, 150, 200, 255]
}

test "a sharp edge doesn't get the haze beside it" {
  row: List<u8> = [9, 9, 9, 9, 9, 9, 9, 9, 255, 255]
  expect pixels_of(row, Crack { x: 8, y: 2, out_x: -1, out_y: 0 }) == [9, 9, 9, 255]
}

type Nearby = Int where -2047 <= it <= 2047

test "a sample knows where it is from any point near it" (x: u16, y: u16, dx: Nearby, dy: Nearby) {
  (origin, sample) = (Sample(x, y, 255), Sample(x + dx, y + dy, 7))
  expect sample.columns_from(origin) == dx and sample.rows_from(origin) == dy
}

test "each crossing has the plain version's samples" {
  mask = each(Scene.defocused, :loose_hair, :glass, :smoke).mask(each(u16(70), 108))
  crossings = trace_contour(mask, 4).crossings
  band = Band(mask, crossings)
  plain = plain_band.Band(mask, plain_contour.trace_contour(mask, 4).crossings)
  for at in 0..crossings.size {
    expected = plain.between(at, at + 1).map(sample => {
      Sample(sample.x.to_int_clamped(), sample.y.to_int_clamped(), sample.pixel).bits
    })

    expect band.samples_of(at).map(sample => sample.bits).sorted() == expected.sorted()
  }
}
