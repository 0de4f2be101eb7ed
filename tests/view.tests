// The owner's cases for views.

import matte { Mask, Matte, Window }
import sim
import tasks
import ./helpers/storing { store_and_open }

// Reads rows of numbers that are parted by slashes.
fn mask_of(text: Str) -> Mask {
  rows =
    text.split('/').map(row => row.words().map(word => u8(word.to_int() else panic("{word}?"))))
  Mask.filled_by(u16(rows[0].size), u16(rows.size), (x, y) => rows[y][x])
}

fn matte_of(text: Str) -> Matte { store_and_open(mask_of(text), 0) }

fn in_pixels(left: F64, top: F64, width: F64, height: F64) -> Window {
  sides = [left, top, width, height].map(side => (256.0 * side).to_int() else panic("{side}?"))
  Window { left: sides[0], top: sides[1], width: sides[2], height: sides[3] }
}

fn scaled(stored: Matte, width: Int, height: Int, window: Window? = none) -> Mask {
  view = stored.view(window else stored.whole_frame(), width, height)
  expect (view.width(), view.height()) == (width, height)
  view.render()
}

test "shrinking averages by area" {
  expect scaled(matte_of("0 0 100 200 / 0 40 255 245"), 2, 1) == mask_of("10 200")
  expect scaled(matte_of("0 90 255"), 2, 1) == mask_of("30 200")
}

test "a matte at its own size is itself" {
  text = each("0 0 100 200 / 0 40 255 245", "0 90 255")
  mask = mask_of(text)
  expect scaled(matte_of(text), mask.width, mask.height) == mask
}

test "enlarging gives no blocks" {
  stored = matte_of("0 160 / 80 240")
  expect scaled(stored, 4, 4)
    == mask_of("0 40 120 160 / 20 60 140 180 / 60 100 180 220 / 80 120 200 240")
  expect scaled(stored, 2, 4, in_pixels(1.0, 0.0, 1.0, 2.0))
    == mask_of("120 160 / 140 180 / 180 220 / 200 240")
}

test "a view is solid up to the frame's edge, and clear beyond it" {
  expect scaled(matte_of("255"), 6, 6, in_pixels(-1.0, -1.0, 3.0, 3.0))
    == Mask.filled_by(6, 6, (x, y) => if x is 2 | 3 and y is 2 | 3 { 255 } else { 0 })
  expect scaled(matte_of("255"), 6, 6, in_pixels(5.0, 0.0, 1.0, 1.0))
    == Mask.filled_by(6, 6, (_, _) => 0)

  empty = store_and_open(Mask.new(0, 0, []), 0)
  expect scaled(empty, 2, 2, in_pixels(0.0, 0.0, 1.0, 1.0)) == mask_of("0 0 / 0 0")
}

test "a window can cut a pixel" {
  expect scaled(matte_of("80 240"), 5, 1, in_pixels(-0.25, 0.0, 2.5, 1.0))
    == mask_of("40 80 160 240 120")
  expect scaled(matte_of("200 200"), 3, 1, in_pixels(-0.25, 0.0, 3.0, 1.0)) == mask_of("150 200 50")
}

test "a view can be mirrored, flipped or both" {
  square = matte_of("0 160 / 80 240")
  both = square.view(square.whole_frame(), 4, 4, mirror: true, flip: true)
  expect both.render().row(0) == [240, 200, 120, 80]
  flipped = square.view(square.whole_frame(), 2, 2, flip: true)
  expect flipped.render() == mask_of("80 240 / 0 160")

  pair = matte_of("200 200")
  mirrored = pair.view(in_pixels(-0.25, 0.0, 3.0, 1.0), 3, 1, mirror: true)
  expect mirrored.render() == mask_of("50 200 150")
}

test "shrinking loses no hair" {
  mask = Mask.filled_by(1920, 1080, (x, _) => if x == 1000 { 255 } else { 0 })
  expect scaled(store_and_open(mask, 8), 640, 360)
    == Mask.filled_by(640, 360, (x, _) => if x == 333 { 85 } else { 0 })
}

test "a refusal says what's refused" {
  stored = matte_of("255")
  expect stored.view(in_pixels(0.0, 0.0, 0.0, 1.0), 1, 1) fails :window_side_not_positive(0)
  expect stored.view(in_pixels(0.0, 0.0, 1.0, -1.0), 1, 1) fails :window_side_not_positive(-256)
  expect stored.view(in_pixels(999_999.0, 0.0, 2.0, 1.0), 1, 1) fails :edge_too_far(:right)
  for side in [65_536, -1] {
    expect stored.view(stored.whole_frame(), side, 1) fails :side_out_of_range(side)
    expect stored.view(stored.whole_frame(), 1, side) fails :side_out_of_range(side)
  }

  expect "{matte.ViewError.edge_too_far(:top)}"
    == "the window's top edge is over 1000000 pixels from 0"
}

test "each edge can be a million pixels from 0, and no further" {
  stored = matte_of("255")
  widest = in_pixels(-1_000_000.0, -1_000_000.0, 2_000_000.0, 2_000_000.0)
  expect scaled(stored, 1, 1, widest) == mask_of("0")
  for left in [widest.left - 1, Int.min_value(), Int.max_value()] {
    expect stored.view(Window { ..widest, left }, 1, 1) fails :edge_too_far(:left)
    expect stored.view(Window { ..widest, top: left }, 1, 1) fails :edge_too_far(:top)
  }

  for side in [widest.width + 1, Int.max_value()] {
    for near in [widest.left, 1] {
      window = Window { left: near, top: near, width: 1, height: 1 }
      expect stored.view(Window { ..window, width: side }, 1, 1) fails :edge_too_far(:right)
      expect stored.view(Window { ..window, height: side }, 1, 1) fails :edge_too_far(:bottom)
    }
  }
}

test "a view can have no pixels" {
  (width, height) = each((0, 5), (5, 0), (0, 0))
  expect scaled(matte_of("255"), width, height) == Mask.new(width, height, [])
}

fn keyed(text: Str, width: Int, height: Int, black: u8, white: u8, window: Window? = none) -> Mask {
  stored = matte_of(text)
  stored.view(
    window else stored.whole_frame(),
    width,
    height,
    black_point: black,
    white_point: white,
  ).render()
}

test "the points spread the levels between them" {
  expect keyed("0 20 40 57 91 125 200 255", 8, 1, 40, 125) == mask_of("0 0 0 51 153 255 255 255")
  expect keyed("0 127 128 255", 4, 1, 127, 128) == mask_of("0 0 255 255")
}

test "the points mend video's range, and leave the matte and its other views alone" {
  stored = matte_of("16 89 162 235")
  earlier = stored.view(stored.whole_frame(), 4, 1)
  mended = stored.view(stored.whole_frame(), 4, 1, black_point: 16, white_point: 235)
  expect mended.render() == mask_of("0 85 170 255")
  expect stored.render() == mask_of("16 89 162 235")
  expect earlier.render() == mask_of("16 89 162 235")
  expect stored.bounds(0)?.window() == stored.whole_frame()
}

test "the points act after enlarging" {
  expect keyed("0 160 / 80 240", 4, 4, 60, 145)
    == mask_of("0 0 180 255 / 0 0 240 255 / 0 120 255 255 / 60 180 255 255")

  stored = matte_of("0 160 / 80 240")
  turned = stored.view(
    stored.whole_frame(),
    4,
    4,
    mirror: true,
    flip: true,
    black_point: 60,
    white_point: 145,
  )
  expect turned.render().row(0) == [255, 255, 180, 60]
}

test "either point can be left out" {
  text = "0 0 100 200 / 0 40 255 245"
  stored = matte_of(text)
  expect stored.view(stored.whole_frame(), 2, 1, white_point: 51).render() == mask_of("50 255")
  expect stored.view(stored.whole_frame(), 2, 1, black_point: 170).render() == mask_of("0 90")
  expect keyed(text, 2, 1, 0, 255) == mask_of("10 200")
}

test "the points act after the frame's edge" {
  expect keyed("200 200", 3, 1, 115, 200, in_pixels(-0.25, 0.0, 3.0, 1.0)) == mask_of("105 255 0")
  expect keyed("200 200", 2, 1, 0, 1, in_pixels(5.0, 0.0, 1.0, 1.0)) == mask_of("0 0")
}

test "the points act on a value before it's rounded" {
  expect keyed("127 127 127 127 128", 1, 1, 127, 128) == mask_of("51")
  expect keyed("0 / 1 / 1", 1, 1, 0, 1) == mask_of("170")
}

test "a black point has to be below the white point" {
  stored = matte_of("0 254 255")
  whole = stored.whole_frame()
  expect keyed("255", 1, 1, 100, 100) fails :black_not_below_white(100, 100)
  expect keyed("255", 1, 1, 200, 100) fails :black_not_below_white(200, 100)
  expect stored.view(whole, 1, 1, black_point: 255) fails :black_not_below_white(255, 255)
  expect stored.view(whole, 1, 1, white_point: 0) fails :black_not_below_white(0, 0)
  expect keyed("0 254 255", 3, 1, 254, 255) == mask_of("0 0 255")
  expect "{matte.ViewError.black_not_below_white(200, 100)}"
    == "the black point has to be below the white point, and they're 200 and 100"
}

test "any other fault is named before the points" {
  expect keyed(
    "255",
    1,
    1,
    200,
    100,
    in_pixels(0.0, 0.0, 0.0, 1.0),
  ) fails :window_side_not_positive(0)
  expect keyed("255", 1, 1, 200, 100, in_pixels(0.0, 999_999.0, 1.0, 2.0)) fails :edge_too_far(
    :bottom
  )
  expect keyed("255", 1, -1, 200, 100) fails :side_out_of_range(-1)
}

test "a wrong row number or buffer size is a panic, as it is for a matte" {
  (y, size) = each((-1, 3), (2, 3), (0, 2), (0, 4))
  sim.allow_panics(1)
  expect tasks.isolated(() => {
    stored = matte_of("255") catch _ { return }
    var view = stored.view(stored.whole_frame(), 3, 2) catch _ { return }
    var row = List.filled(size, u8(0))
    view.render_row(y, edit row)
  }) fails _
}
