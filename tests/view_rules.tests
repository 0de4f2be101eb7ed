// The rules that hold for every view, tried on generated ones.

import matte { Mask, Matte, View, Window }
import parallel
import random { Rng }
import /demo/scenes { Scene }
import /test/plain/compare { wrong_view_pixel }
import ./helpers/storing { store_and_open }

const farthest = 256_000_000

// A mask, and a view of it.
data Trial {
  mask: Mask,
  stored: Matte,
  window: Window,
  width: Int,
  height: Int,
  black: u8 = 0,
  white: u8 = 255,
}

fn Trial.new(seed: u32) -> Trial {
  var rng = random.new(seed)
  mask = random_mask(edit rng)
  (left, width) = random_extent(edit rng, mask.width)
  (top, height) = random_extent(edit rng, mask.height)
  Trial {
    mask,
    stored: store_and_open(mask, u8(8 * rng.below(3))),
    window: Window { left, top, width, height },
    width: 1 + rng.below(if rng.chance(0.5) { 20 } else { 300 }),
    height: 1 + rng.below(12),
  }
}

// The same trial with points. They're often close together, and around one of the mask's grays.
fn Trial.with_points(seed: u32) -> Trial {
  trial = Trial(seed)
  var rng = random.new(~seed)
  gap = 1 + rng.below(if rng.chance(0.5) { 3 } else { 255 })
  gray = trial.mask.pixels[rng.below(trial.mask.pixels.size)]
  black = (gray - rng.between(0, gap)).clamp(0, 255 - gap)
  Trial { ..trial, black: u8(black), white: u8(black + gap) }
}

fn each_trial(seed: u32) -> Trial {
  if each(false, true) { Trial.with_points(seed) } else { Trial(seed) }
}

fn Trial.view(self, mirror: Bool = false, flip: Bool = false) -> View {
  @stored.view(@window, @width, @height, mirror, flip, @black, @white)
}

fn Trial.render(self, mirror: Bool = false, flip: Bool = false) -> Mask {
  @view(mirror, flip).render()
}

// Boxes of solid, clear and gray over each other, from specks to most of the frame.
fn random_mask(edit rng: Rng) -> Mask {
  (width, height) = (1 + rng.below(150), 1 + rng.below(10))
  var pixels = List.filled(width * height, if rng.chance(0.5) { u8(255) } else { 0 })
  for _ in 0..rng.below(20) {
    (left, top) = (rng.below(width), rng.below(height))
    right = min(left + 1 + rng.below(if rng.chance(0.7) { 3 } else { width }), width)
    gray = u8(rng.between(-200, 455).clamp(0, 255))
    for y in top..=top + rng.below(height - top) {
      pixels[y * width + left..y * width + right].fill(gray)
    }
  }

  Mask.filled_by(u16(width), u16(height), (x, y) => pixels[y * width + x])
}

// A window's start and length along one direction.
fn random_extent(edit rng: Rng, frame: u16) -> (Int, Int) {
  end = 256 * Int(frame)
  match rng.below(10) {
    0 | 1 => (0, end)
    2 | 3 => (256 * rng.between(-2, frame), 256 * rng.between(1, Int(frame) + 4))
    4 => (rng.between(-3, 3) + end * rng.below(2), rng.between(1, 6))
    5 => (rng.between(-farthest, 0), farthest)
    else => (rng.between(-end / 2, end / 2), rng.between(1, 2 * end))
  }
}

test "every pixel is its value, rounded up or down" (seed: u32) {
  trial = each_trial(seed)
  expect wrong_view_pixel(
    trial.render(),
    trial.stored.render(),
    trial.window,
    trial.black,
    trial.white,
  ) is none
}

test "that's so for every scene, patches included" {
  stored = store_and_open(each(Scene.all).mask(90), 8)
  (window, width, height) = each(
    (stored.whole_frame(), 320, 180),
    (stored.whole_frame(), 107, 60),
    (Window { left: 15_001, top: -777, width: 30_003, height: 9999 }, 200, 31),
    (Window { left: -90_000, top: -50_000, width: 150_000, height: 80_000 }, 160, 90),
  )

  for (black, white) in [(u8(0), u8(255)), (127, 128)] {
    view = stored.view(window, width, height, black_point: black, white_point: white)
    expect wrong_view_pixel(view.render(), stored.render(), window, black, white) is none
  }
}

test "the plain version notices a pixel that's one level off a whole value" {
  (shown, window) =
    (Mask.new(3, 1, [0, 90, 254]), Window { left: 0, top: 0, width: 768, height: 1 })
  expect wrong_view_pixel(Mask.new(2, 1, [30, each(199, 200)]), shown, window) is none
  expect wrong_view_pixel(Mask.new(2, 1, [each(29, 31), 199]), shown, window) == (0, 0)
  expect wrong_view_pixel(Mask.new(2, 1, [30, each(198, 201)]), shown, window) == (1, 0)
}

// The mask's columns or rows under a box, or none if its footprint leaves the frame.
fn under_box(start: Int, length: Int, count: Int, at: Int, frame: Int) -> (Int, Int)? {
  pixel = 512 * count
  center = 2 * start * count + (2 * at + 1) * length
  if center - length < 0 or center + length > frame * pixel { return none }
  reach = max(length, pixel / 2)
  (max(center - reach, 0) / pixel, min((center + reach).ceil_div(pixel), frame))
}

test "scaling and points make no pinholes and no haze in the original mask" (seed: u32) {
  trial = each_trial(seed)
  (shown, mask, window) = (trial.render(), trial.mask, trial.window)
  for y in 0..trial.height {
    (top, bottom) = under_box(window.top, window.height, trial.height, y, mask.height) else continue
    for x in 0..trial.width {
      (left, right) = under_box(window.left, window.width, trial.width, x, mask.width) else continue
      gray = mask.at(left, top)
      rows = List.filled_by(bottom - top, row => mask.row(top + row)[left..right])
      if gray is 0 | 255 and rows.all(row => row.all(pixel => pixel == gray)) {
        expect shown.at(x, y) == gray
      }
    }
  }
}

test "mirroring and flipping give the same pixels in reverse" (
  seed: u32,
  mirror: Bool,
  flip: Bool,
) {
  trial = each_trial(seed)
  upright = trial.render()
  expect trial.render(mirror, flip) == Mask.filled_by(upright.width, upright.height, (x, y) => {
    upright.at(
      if mirror { trial.width - 1 - x } else { x },
      if flip { trial.height - 1 - y } else { y },
    )
  })
}

test "scanlines are the same in any order, with two views taking turns" (seed: u32, ys: List<u8>) {
  trial = each_trial(seed)
  var views = [trial.view(), trial.stored.view(trial.stored.whole_frame(), 33, 7, mirror: true)]
  wholes = [views[0].render(), views[1].render()]
  for y in ys {
    for at, whole in wholes {
      var row = List.filled(whole.width, y)
      views[at].render_row(y % Int(whole.height), edit row)
      expect row == whole.row(y % Int(whole.height))
    }
  }
}

test "views of one matte can render at the same time" (seed: u32) {
  trial = each_trial(seed)
  ways = [(false, false), (false, true), (true, false), (true, true)]
  expect parallel.map(ways, ((mirror, flip)) => trial.render(mirror, flip) catch _ {
    panic("refused")
  }) == ways.map(((mirror, flip)) => trial.render(mirror, flip))
}

// The weights' rounding adds up over a long box, and most of all if the pixels follow it.
test "a box as long as the longest matte is still within a level" {
  length = each(65_535, 65_281, 43_691)
  pattern = each(0..4)
  pixels = List.filled_by(length, at => {
    is_rounded_up = ((at + 1) << 24) / length - (at << 24) / length > (1 << 24) / length
    [u8(255), 1, 255 * u8(is_rounded_up), 255 * u8(not is_rounded_up)][pattern]
  })

  mask = if each(true, false) { Mask.new(1, length, pixels) } else { Mask.new(length, 1, pixels) }
  stored = store_and_open(mask, 0)
  view = stored.view(stored.whole_frame(), 1, 1)
  expect wrong_view_pixel(view.render(), mask, stored.whole_frame()) is none
}

// Points that are one level apart make that rounding 255 times as large. At each of these lengths,
// about half of the weights are rounded up, down a column (24 bits) or along a row (32 bits).
test "a long box is within a level with the hardest points too" {
  (length, bits) = each((65_408, 24), (1080, 24), (65_355, 32))
  is_solid_if_up = each(true, false)
  pixels = List.filled_by(length, at => {
    is_rounded_up = ((at + 1) << bits) / length - (at << bits) / length > (1 << bits) / length
    255 * u8(is_rounded_up == is_solid_if_up)
  })

  black = u8(pixels.sum(pixel => Int(pixel)) / length)
  mask = if bits == 24 { Mask.new(1, length, pixels) } else { Mask.new(length, 1, pixels) }
  stored = store_and_open(mask, 0)
  view = stored.view(stored.whole_frame(), 1, 1, black_point: black, white_point: black + 1)
  expect wrong_view_pixel(view.render(), mask, stored.whole_frame(), black, black + 1) is none
}
