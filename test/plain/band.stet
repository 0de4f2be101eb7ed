// Shares out the pixels around a contour among its crossings, so that a stretch can be fitted to
// just the pixels that it's nearest to.

import /src/mask { Mask }
import ./contour { Crack, Crossing }
import ./outline { Point, units_per_pixel }
import ./pixels { clear, is_gray, solid }
import ./softness { max_fade }

pub data Sample { x: F32, y: F32, pixel: u8 }

// The samples are in the order of their crossings, and `starts` says where each crossing's begin.
pub type Band { samples: List<Sample>, starts: List<Size> }

// Each crossing gets the two pixels of its crack. Any other gray pixel that's connected to those
// goes to about the nearest crossing, as does the first solid or clear pixel beyond the gray. But
// gray that's too far away to be part of that edge, such as smoke that drifts past, is left out.
pub fn Band.new(mask: Mask, crossings: [Crossing]) -> Band {
  var owned = List<(Size, Sample)>()
  var flood = Flood { owners: List.filled(mask.pixels.size, u32(0)), queue: [] }
  for owner, Crossing { crack, .. } in crossings {
    sides = [(crack.x, crack.y, solid), (crack.x + crack.out_x, crack.y + crack.out_y, clear)]
    for (x, y, hard_pixel) in sides {
      pixel = if crack.is_cut_off(mask) { hard_pixel } else { mask.at(x, y) }
      owned.push((owner, Sample { x: F32(x), y: F32(y), pixel }))
      if not crack.is_cut_off(mask) { flood.offer(mask, crossings, x, y, owner) }
    }
  }

  crack_pixels = flood.queue.size
  limits = crossings.map(crossing => squared_reach_limit(mask, crossing.crack))
  var next = 0
  while next < flood.queue.size {
    (x, y) = (Int(flood.queue[next].0), Int(flood.queue[next].1))
    owner = Int(flood.owners[y * mask.width + x]) - 1
    pixel = mask.at(x, y)
    if next >= crack_pixels { owned.push((owner, Sample { x: F32(x), y: F32(y), pixel })) }
    if is_gray(pixel) and squared_distance(crossings[owner].point, x, y) <= limits[owner] {
      for (near_x, near_y) in [(x - 1, y), (x + 1, y), (x, y - 1), (x, y + 1)] {
        flood.offer(mask, crossings, near_x, near_y, owner)
      }
    }

    next += 1
  }

  Band.grouped(owned, crossings.size)
}

// The samples of the crossings in start..end.
pub fn Band.between(self, start: Size, end: Size) -> [Sample] {
  @samples[@starts[start]..@starts[end]]
}

// No curve reaches three times as far as a straight ramp would, with the same slope at the contour.
fn squared_reach_limit(mask: Mask, crack: Crack) -> Int {
  Crack { x, y, out_x, out_y } = crack
  drop = crack.slope(mask)
  sideways = (Int(mask.at(x + out_y, y + out_x)) - mask.at(x - out_y, y - out_x)) / 2
  (3 * max_fade * units_per_pixel).pow(2) / (drop * drop + sideways * sideways)
}

// A counting sort by owner.
fn Band.grouped(owned: [(Size, Sample)], owner_count: Size) -> Band {
  var starts = List<Size>.filled(owner_count + 1, 0)
  for (owner, _) in owned { starts[owner] += 1 }
  for owner in 0..owner_count { starts[owner + 1] += starts[owner] }

  var samples = List.filled(owned.size, Sample { x: 0.0, y: 0.0, pixel: clear })
  for (owner, sample) in owned {
    starts[owner] -= 1
    samples[starts[owner]] = sample
  }

  Band { samples, starts }
}

// A breadth-first search. `owners` has 0 for a pixel that it hasn't reached, and otherwise one more
// than the position of the nearest crossing so far.
data Flood { owners: List<u32>, queue: List<(u16, u16)> }

inline fn Flood.offer(edit self, mask: Mask, crossings: [Crossing], x: Int, y: Int, owner: Size) {
  if not (0 <= x < mask.width and 0 <= y < mask.height) { return }
  edit current = @owners[y * mask.width + x]
  if current == 0 {
    current = u32(owner + 1)
    @queue.push((u16(x), u16(y)))
  } else if current != owner + 1 {
    offered = squared_distance(crossings[owner].point, x, y)
    if offered < squared_distance(crossings[current - 1].point, x, y) { current = u32(owner + 1) }
  }
}

fn squared_distance(point: Point, x: Int, y: Int) -> Int {
  (dx, dy) = (point.x - x * units_per_pixel, point.y - y * units_per_pixel)
  dx * dx + dy * dy
}
