// Shares out the pixels around a contour among its crossings, so that a stretch can be fitted to
// just the pixels that it's nearest to.

import masks { bitmask_x32, clear_first_set_bit, first_set_bit }
import parallel
import ./contour { Crack, Crossing }
import ./mask { Mask, clear, is_gray, is_inside }
import ./outline { units_per_pixel }
import ./softness { max_fade }

// A pixel and the low bits of its position. That's enough to tell where it is from any stretch that
// has it, since a sample is within 400 pixels of its crossing and a stretch spans at most 255.
pub type Sample { bits: u32 }

pub inline fn Sample.new(x: Int, y: Int, pixel: u8) -> Sample {
  Sample { bits: (u32(x & 0xfff) << 20) | (u32(y & 0xfff) << 8) | pixel }
}

pub inline fn Sample.pixel(self) -> u8 { u8(@bits & 0xff) }

// How many columns it is to the right of `origin`, which has to be within 2,047.
pub inline fn Sample.columns_from(self, origin: Sample) -> i32 {
  i32.wrap(@bits -% (origin.bits & 0xfff0_0000)) >> 20
}

pub inline fn Sample.rows_from(self, origin: Sample) -> i32 {
  i32.wrap((@bits -% (origin.bits & 0xf_ff00)) <<% 12) >> 20
}

// A run of samples. `padded` goes on past them, so that they can be read in whole vectors.
pub data Samples { padded: [Sample], size: Size } where size + sample_padding <= padded.size

pub const sample_padding = 16

// The outer side is first.
pub type Band { sides: List<Side> } where sides.size == 2

// The samples on one side of the contour, in the order of their crossings. `starts` says where each
// crossing's begin.
data Side { samples: List<Sample>, starts: List<Size> }

// Each crossing gets the two pixels of its crack. Any other gray pixel that's connected to those
// goes to about the nearest crossing, as does the first solid or clear pixel beyond the gray. But
// gray that's too far away to be part of that edge, such as smoke that drifts past, is left out.
pub fn Band.new(mask: Mask, crossings: [Crossing]) -> Band {
  sources = parallel.map(crossings, (Crossing { crack, point }) => Source {
    x: i32(point.x),
    y: i32(point.y),
    squared_limit: i32(squared_reach_limit(mask, crack)),
  })

  // A search can't cross the contour except through a crack, so each side gets its own.
  Band { sides: parallel.filled_by(2, side => Side(mask, crossings, sources, inside: side == 1)) }
}

fn Side.new(mask: Mask, crossings: [Crossing], sources: [Source], inside: Bool) -> Side {
  Flood { tiles, tiles_across, counts, .. } = take Flood(mask, crossings, sources, inside)

  // This is a counting sort by owner. Each one's start begins at its end, and moves back.
  var starts = counts, total: Size = 0
  for edit start in starts {
    total += 1 + start
    start = total
  }

  starts.push(total)
  var samples = List.filled(total + sample_padding, Sample(0, 0, clear))
  for owner, Crossing { crack, .. } in crossings {
    (x, y) = if inside {
      (crack.x, crack.y)
    } else {
      (crack.x + crack.out_x, crack.y + crack.out_y)
    }

    pixel = if inside { crack.inner_sample(mask) } else { mask.at(x, y) }
    starts[owner] -= 1
    samples[starts[owner]] = Sample(x, y, pixel)
  }

  for number, slot in tiles {
    tile = slot else continue
    (left, top) = (number % tiles_across * tile_size, number / tiles_across * tile_size)
    collect(mask, tile, left, top, edit starts, edit samples)
  }

  Side { samples, starts }
}

// Puts each of a tile's samples just before the others of its owner.
simd fn collect(
  mask: Mask,
  tile: Tile,
  left: Int,
  top: Int,
  edit starts: [Size],
  edit samples: [Sample],
) {
  for y in top..min(top + tile_size, mask.height) {
    cells = tile.chunk(y - top, tile_size)
    row = mask.row(y)
    var owned = u64(bitmask_x32(k => cells[k] < 0))
    while owned != 0 {
      column = first_set_bit(owned)
      edit start = starts[~cells[column]]
      start -= 1
      samples[start] = Sample(left + column, y, row[left + column])
      owned = clear_first_set_bit(owned)
    }
  }
}

// The samples of the crossings in start..end, from each side.
pub inline fn Band.between(self, start: Size, end: Size) -> [Samples; 2] {
  [@sides[0].between(start, end), @sides[1].between(start, end)]
}

inline fn Side.between(self, start: Size, end: Size) -> Samples {
  Samples { padded: @samples[@starts[start]..], size: @starts[end] - @starts[start] }
}

pub fn Band.count_before(self, end: Size) -> Int { @sides[0].starts[end] + @sides[1].starts[end] }

// No curve reaches three times as far as a straight ramp would, with the same slope at the contour.
fn squared_reach_limit(mask: Mask, crack: Crack) -> Int {
  (outward, sideways) = (crack.slope(mask), crack.twice_sideways_slope(mask) / 2)
  (3 * max_fade * units_per_pixel).pow(2) / (outward * outward + sideways * sideways)
}

const tile_bits = 5
const tile_size = 1 << tile_bits

// What the search knows of each pixel in a square. A cell is `unseen`, or `no_sample` for a pixel
// of a crack that it has visited. Otherwise, it's 2 more than the position of the nearest crossing
// so far, and that position with its bits flipped once the pixel is visited.
type Tile = [i32; tile_size * tile_size]

const unseen = 0
const no_sample = 1
const first_offer = 2

// A crossing's point, and how far from it the search goes on.
data Source { x: i32, y: i32, squared_limit: i32 }

data Position { x: u16, y: u16 }

// A breadth-first search from the cracks, on one side. It has tiles only where it has been.
data Flood {
  tiles_across: u16,
  tiles: List<Box<Tile>?>,
  sources: [Source],
  // How many samples it has found for each crossing.
  counts: List<Size>,
}

simd fn Flood.new(mask: Mask, crossings: [Crossing], sources: [Source], inside: Bool) -> Flood {
  tiles_across = mask.width.ceil_div(tile_size)
  tiles = List<Box<Tile>?>.filled_by(Int(tiles_across) * mask.height.ceil_div(tile_size), _ => none)
  var flood = Flood { tiles_across, tiles, sources, counts: List<Size>.filled(sources.size, 0) }
  var frontier = List<Position>(), next = List<Position>()
  for owner, Crossing { crack, .. } in crossings {
    if crack.is_cut_off(mask) { continue }  // It has no fade to search. See frame_edge.stet.
    flood.offer(mask, crack.x, crack.y, owner, edit next)
    flood.offer(mask, crack.x + crack.out_x, crack.y + crack.out_y, owner, edit next)
  }

  // A crack's pixel may be won from across the contour, so this visits those on both sides. Its
  // neighbors are on its side whatever their gray, since they may be grain that has been left out.
  for at, Position { x, y } in next {
    // The search goes on only from gray, and any other pixel of a crack can stay as an offer.
    pixel = mask.at(x, y)
    if not is_gray(pixel) { continue }
    reached = frontier.size
    flood.visit(mask, next[at..at + 1], edit frontier, are_cracks: true)
    if is_inside(pixel) != inside { frontier.truncate(reached) }
  }

  while not frontier.is_empty() {
    next.clear()
    flood.visit(mask, frontier, edit next, are_cracks: false)
    swap(edit frontier, edit next)
  }

  flood
}

// Settles who owns each pixel of the frontier, and offers its neighbors to that crossing. The
// pixels of cracks aren't counted as samples here, since `Side.new` adds those.
inline fn Flood.visit(
  edit self,
  mask: Mask,
  frontier: [Position],
  edit next: List<Position>,
  are_cracks: Bool,
) {
  for Position { x, y } in frontier {
    edit tile = @tiles[@tile_number(x, y)] else panic("the frontier's tiles were made")
    at = cell_number(x, y)
    owner = Int(tile[at]) - first_offer
    tile[at] = if are_cracks { no_sample } else { i32(~owner) }
    @counts[owner] += Int(not are_cracks)
    source = @sources[owner]
    if not is_gray(mask.pixels[Int(y) * mask.width + x]) { continue }
    if source.squared_distance(x, y) > source.squared_limit { continue }

    is_within_tile = 0 < x % tile_size < tile_size - 1 and 0 < y % tile_size < tile_size - 1
    if is_within_tile and x + 1 < mask.width and y + 1 < mask.height {
      offer_cell(edit tile[at - 1], @sources, x - 1, y, owner, edit next)
      offer_cell(edit tile[at + 1], @sources, x + 1, y, owner, edit next)
      offer_cell(edit tile[at - tile_size], @sources, x, y - 1, owner, edit next)
      offer_cell(edit tile[at + tile_size], @sources, x, y + 1, owner, edit next)
    } else {
      @offer(mask, Int(x) - 1, y, owner, edit next)
      @offer(mask, Int(x) + 1, y, owner, edit next)
      @offer(mask, x, Int(y) - 1, owner, edit next)
      @offer(mask, x, Int(y) + 1, owner, edit next)
    }
  }
}

inline fn Flood.offer(
  edit self,
  mask: Mask,
  x: Int,
  y: Int,
  owner: Size,
  edit next: List<Position>,
) {
  if not (0 <= x < mask.width and 0 <= y < mask.height) { return }
  (column, row) = (u16(x), u16(y))
  edit slot = @tiles[@tile_number(column, row)]
  if slot is none { slot = new_tile() }
  edit tile = slot else panic("it was just made")
  offer_cell(edit tile[cell_number(column, row)], @sources, column, row, owner, edit next)
}

fn new_tile() -> Box<Tile> { Box.of([i32(unseen); tile_size * tile_size]) }

inline fn offer_cell(
  edit cell: i32,
  sources: [Source],
  x: u16,
  y: u16,
  owner: Size,
  edit next: List<Position>,
) {
  offer = i32(owner + first_offer)
  if cell == unseen {
    cell = offer
    next.push(Position { x, y })
  } else if cell >= first_offer {
    is_nearer =
      sources[owner].squared_distance(x, y) < sources[cell - first_offer].squared_distance(x, y)
    cell = if is_nearer { offer } else { cell }
  }
}

inline fn Flood.tile_number(self, x: u16, y: u16) -> Int {
  Int(y >> tile_bits) * @tiles_across + (x >> tile_bits)
}

inline fn cell_number(x: u16, y: u16) -> Int { Int(y % tile_size) * tile_size + x % tile_size }

inline fn Source.squared_distance(self, x: u16, y: u16) -> Int {
  (dx, dy) = (Int(@x) - Int(x) * units_per_pixel, Int(@y) - Int(y) * units_per_pixel)
  dx * dx + dy * dy
}
