// A made-up studio library of 100 different mattes. Half are presenters and props, and the rest are
// shared evenly among five other kinds. Each kind has a tenth of its mattes at 3840 by 2160.

import matte { Mask }
import random
import ./scenes {
  distance_to_line, glass_coverage, grain, hair_coverage, over, presenter_depth, smoke_coverage,
  smoothstep, soft_edge,
}

pub const library_size = 100

pub type Kind = presenter | prop | feather | hard_cut | loose_hair | glass | smoke

pub data Shot { number: Int, kind: Kind, height: u16, tolerance: u8 }

const kinds: [Kind; 10] = [
  :presenter,
  :prop,
  :presenter,
  :prop,
  :presenter,
  :feather,
  :hard_cut,
  :loose_hair,
  :glass,
  :smoke,
]

const tolerances: [u8; 3] = [2, 4, 8]

pub fn Shot.new(number: Size) -> Shot {
  Shot {
    number,
    kind: kinds[number % 10],
    height: if number / 10 == 5 { 2160 } else { 1080 },
    tolerance: tolerances[number % 3],
  }
}

pub fn Shot.width(self) -> u16 { u16(Int(@height) * 16 / 9) }

pub fn Shot.mask(self) -> Mask {
  var rng = random.new(@number)
  scale = 1080.0 / F64(@height)
  is_prop = @kind is :prop or (@kind is :feather | :hard_cut and rng.chance(0.5))
  parts = List.filled_by(if is_prop { rng.between(2, 6) } else { 0 }, _ => Part(edit rng))
  has_hair = @kind is :loose_hair
  hair = if has_hair { hair_coverage(@width(), @height, scale, @number) } else { [] }
  (shift, zoom) = (500.0 * rng.float() - 250.0, 0.85 + 0.4 * rng.float())
  softness = if @kind is :feather { 20.0 + 130.0 * rng.float() } else { 1.0 + 5.0 * rng.float() }
  graininess = if @kind is :presenter | :prop and rng.chance(0.5) {
    0.03 * rng.float()
  } else {
    0.0
  }

  Mask.filled_by(@width(), @height, (column, row) => {
    // The figure is moved and resized, apart from the head that the hair grows on.
    freedom = if has_hair { smoothstep(F64(row) * scale / 600.0 - 0.7) * 0.3 } else { 1.0 }
    size = 1.0 + (zoom - 1.0) * freedom
    x = 960.0 + (F64(column) * scale - 960.0 - shift * freedom) / size
    y = 1080.0 + (F64(row) * scale - 1080.0) / size
    depth = (if is_prop { prop_depth(parts, x, y) } else { presenter_depth(x, y) }) * size / scale
    body = soft_edge(depth, softness / 2.0)
    coverage = match @kind {
      :presenter | :prop | :feather => {
        room = min(body * (1.0 - body), graininess)
        if room > 0.0 { body + (grain(column, row) - 0.5) * room } else { body }
      }
      :hard_cut => if depth > 0.0 { 1.0 } else { 0.0 }
      :loose_hair => over(body, hair[row * @width() + column])
      :glass => over(body, glass_coverage(max(x, 0.0), max(y, 0.0), scale))
      :smoke => over(body, smoke_coverage(max(x, 0.0), max(y, 0.0)))
    }

    u8((coverage * 255.0 + 0.5).to_int_clamped(0, 255))
  })
}

// A piece of a prop, which is a rod with round ends or a slanting box.
data Part { x: F64, y: F64, cos: F64, sin: F64, length: F64, radius: F64, is_box: Bool }

fn Part.new(edit rng: random.Rng) -> Part {
  (x, y, angle) = (500.0 + 920.0 * rng.float(), 300.0 + 560.0 * rng.float(), 3.14 * rng.float())
  (length, radius) = (40.0 + 300.0 * rng.float(), 25.0 + 150.0 * rng.float())
  Part { x, y, cos: angle.cos(), sin: angle.sin(), length, radius, is_box: rng.chance(0.5) }
}

fn prop_depth(parts: [Part], x: F64, y: F64) -> F64 {
  var depth = -9999.0
  for part in parts {
    along = (x - part.x) * part.cos + (y - part.y) * part.sin
    across = (y - part.y) * part.cos - (x - part.x) * part.sin
    depth = max(
      depth,
      if part.is_box {
        (past_end, past_side) = (along.abs() - part.length, across.abs() - part.radius)
        -max(past_end, 0.0).hypot(max(past_side, 0.0)) - min(max(past_end, past_side), 0.0)
      } else {
        part.radius - distance_to_line(along, across, -part.length, 0.0, part.length, 0.0)
      },
    )
  }

  depth
}
