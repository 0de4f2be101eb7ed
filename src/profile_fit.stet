// Finds the softness profile that suits a stretch best.
//
// For each curve, a pixel comes out well enough over one interval of reaches. Each pixel votes for
// its intervals, so a single pass counts the misses of every falloff.

import ./band { Sample, Samples }
import ./mask { Mask, clear, is_gray, solid }
import ./outline { Segment }
import ./softness {
  Curve, Falloff, Profile, fade_at, max_fade, max_reach, reach_code, reach_in_pixels, reach_within,
}

// `misses` estimates how many pixels the profile would leave to be patched.
pub data Fit { profile: Profile, misses: Int }

const curve_count = Curve.all.size

// A pixel's fade is at least f if the reach is at least its distance times
// `reach_ratios[f][curve]`.
const reach_ratios = make_reach_ratios()

fn make_reach_ratios() -> [[F32; curve_count]; max_fade + 1] {
  var ratios = [[F32(0); curve_count]; max_fade + 1]
  for curve in Curve.all {
    [a, b, c, d] = curve.factors
    for fade in 1..=max_fade {
      steps = 1 << 24  // This is all the precision that an F32 has.
      least = steps.partition_point(step => fade_at(F32(step) / F32(steps), a, b, c, d) < F32(fade))
      ratios[fade][Int(curve)] = F32(steps) / F32(steps - least)
    }
  }

  ratios
}

const lanes = 16

// A distance is raised to at least `tiny`, which changes no reach. Times `endless`, it's then
// beyond them all.
const tiny: F32 = 1e-6
const endless: F32 = 1e30

// A pixel that's solid or clear on the wrong side has this fade, and no falloff suits it.
const hopeless = 255

// The lanes of a row of `Ratios.votes`. The first two have one for each curve.
const enough_lane = 0
const too_much_lane = curve_count
const touched_lane = 2 * curve_count

// What to multiply a pixel's distance by, to get the reaches that matter to it at some tolerance.
pub type Ratios {
  tolerance: u8,
  // For each fade: where it has enough, where it has too much, and where it's touched. A ratio of 0
  // is for a pixel that needs no fade.
  votes: List<[F32; lanes]>,
  // For each `Spot`: the first two of those, in its side's half of the row. The ratios for too much
  // are negated, so that the largest of each lane is the one that limits the reach.
  limits: List<[F32; lanes]>,
}

pub simd fn Ratios.new(tolerance: u8) -> Ratios {
  var votes = List.filled(256, [endless; lanes]), limits = List.filled(512, [F32(0); lanes])
  for fade in 0..256 {
    allowed = if is_gray(u8(fade)) { Int(tolerance) } else { 0 }
    (low, high) = (fade - allowed, fade + allowed)
    enough = if low <= max_fade { reach_ratios[max(low, 0)] } else { [endless; curve_count] }
    too_much = if high < max_fade { reach_ratios[high + 1] } else { [endless; curve_count] }
    if low <= max_fade {
      votes[fade][touched_lane] = if low > 0 { 1.0 } else { 0.0 }
    }

    for curve in 0..curve_count {
      votes[fade][enough_lane + curve] = enough[curve]
      votes[fade][too_much_lane + curve] = too_much[curve]
      for side in 0..2 {
        edit row = limits[256 * side + fade]
        row[8 * side + enough_lane + curve] = enough[curve]
        row[8 * side + too_much_lane + curve] = -too_much[curve]
        row[8 * (1 - side) + too_much_lane + curve] = -endless
      }
    }
  }

  Ratios { tolerance, votes, limits }
}

// The fade that a pixel should have, plus 256 if it's on the inner side of a stretch.
type Spot = u16

// The votes on one stretch's profile. It's used again for each stretch, to keep its buffers. The
// outer side comes first in each pair.
pub type Poll {
  ratios: read Ratios,
  segment: Segment = Segment { x: 0.0, y: 0.0, along_x: 1.0, along_y: 0.0, length: 0.0 },
  samples: Size = 0,
  distances: List<F32> = [],
  spots: List<Spot> = [],
  batch: List<[u8; lanes]> = [],
  // The samples say nothing about a reach that goes far beyond them.
  longest_reaches: [u8; 2] = [0; 2],
  ballots: [Ballot; 2] = [Ballot {}; 2],
  is_counted: Bool = false,
  // Whether the stretch has left the contour, so that a sample is over a pixel on the wrong side.
  pub readonly strays: Bool = false,
  // How many samples no falloff can draw.
  pub readonly sure_misses: Int = 0,
}

pub fn Poll.new(ratios: Ratios) -> Poll { Poll { ratios } }

// Turns to a new stretch, and measures where its samples are.
pub simd fn Poll.measure(edit self, segment: Segment, runs: [Samples; 2]) {
  count = runs[0].size + runs[1].size
  @make_room(count)
  (left, top) = (segment.x.floor(), segment.y.floor())
  origin = Sample(floor(left), floor(top), clear)
  (x_fraction, y_fraction) = (segment.x - left, segment.y - top)
  (most_gray, least_full) = (max_fade + i32(@ratios.tolerance), max_fade - i32(@ratios.tolerance))
  var outer = [F32(0); lanes], inner = [F32(0); lanes]
  var astray = [F32(0); lanes], missed = [F32(0); lanes]
  edit distances = @distances[..]
  edit spots = @spots[..]

  // A block that runs past the end of a run is overwritten by the next run, or isn't counted.
  var first: Size = 0
  for samples in runs {
    for at in 0..samples.size by lanes {
      block = samples.padded[at..at + lanes]
      remaining = F32(samples.size - at)
      var offsets = [F32(0); lanes], block_spots = [i32(0); lanes]
      for k in 0..lanes {
        x = F32(block[k].columns_from(origin)) - x_fraction
        y = F32(block[k].rows_from(origin)) - y_fraction
        offsets[k] = y * segment.along_x - x * segment.along_y
        block_spots[k] = block[k].pixel()
      }

      for k in 0..lanes {
        (distance, is_inner) = (offsets[k].abs(), offsets[k] > 0.0)
        fade = if is_inner { block_spots[k] ^ 255 } else { block_spots[k] }

        // On the contour itself, every falloff is at its largest.
        is_beyond = (fade > most_gray) | (fade == hopeless)
        is_missed = is_beyond | ((distance < 0.001) & ((fade < least_full) | (fade == 0)))
        is_sample = F32(k) < remaining
        counted = if is_sample & (not is_missed) { offsets[k] } else { 0.0 }
        outer[k] = larger(outer[k], -counted)
        inner[k] = larger(inner[k], counted)
        astray[k] = larger(astray[k], if is_sample & is_beyond { distance } else { 0.0 })
        missed[k] += if is_sample & is_missed { 1.0 } else { 0.0 }
        block_spots[k] =
          (if is_missed { hopeless } else { fade }) | (if is_inner { 256 } else { 0 })
      }

      edit distances_out = distances[first + at..first + at + lanes]
      edit spots_out = spots[first + at..first + at + lanes]
      for k in 0..lanes { distances_out[k] = larger(offsets[k].abs(), tiny) }
      for k in 0..lanes { spots_out[k] = u16.wrap(block_spots[k]) }
    }

    first += samples.size
  }

  var sure_misses = 0
  for k in 0..lanes { sure_misses += missed[k].to_int_clamped(0, 1 << 24) }
  (@segment, @samples, @sure_misses, @is_counted) = (segment, count, sure_misses, false)
  @strays = largest(astray) > 1.0
  @longest_reaches[0] = u8(reach_within(largest(outer) * 1.1 + 0.5))
  @longest_reaches[1] = u8(reach_within(largest(inner) * 1.1 + 0.5))
}

// The frame may cut one side's samples short. That side may then reach as far as the other does.
// frame_edge.stet has the rest of the rule for the frame.
pub inline fn Poll.allow_for_frame(edit self, mask: Mask) {
  longest = max(@longest_reaches[0], @longest_reaches[1])
  is_inner_shorter = @longest_reaches[1] < longest
  across = if is_inner_shorter { reach_in_pixels(longest) } else { -reach_in_pixels(longest) }
  along = @segment.length * 0.5
  x = @segment.x + along * @segment.along_x - across * @segment.along_y + 0.5
  y = @segment.y + along * @segment.along_y + across * @segment.along_x + 0.5
  if not (0.0 <= x < F32(mask.width) and 0.0 <= y < F32(mask.height)) {
    @longest_reaches = [longest; 2]
  }
}

inline fn Poll.make_room(edit self, count: Size) {
  if @spots.size < count + lanes {
    @distances.grow_to(count + lanes, 0.0)
    @spots.grow_to(count + lanes, 0)
  }
}

inline fn larger(a: F32, b: F32) -> F32 {
  if a > b { a } else { b }
}

// Floats that aren't negative are in the same order as their bits.
inline fn largest(row: [F32; lanes]) -> F32 {
  var most: u32 = 0
  for k in 0..lanes { most = max(most, row[k].abs().bits()) }
  F32.from_bits(most)
}

pub type Forecast = no_misses | some_misses | unknown

// Says whether the winner would have misses, if it can tell without counting the votes.
pub simd fn Poll.forecast(self, previous: Profile) -> Forecast {
  if @sure_misses > 0 { return :some_misses }
  limits = @ratios.limits[..512]
  (distances, spots) = (@distances[..@samples], @spots[..@samples])
  var tightest = [-endless; lanes]
  for at, spot in spots {
    row = limits[spot]
    for k in 0..lanes { tightest[k] = larger(distances[at] * row[k], tightest[k]) }
  }

  if @samples == 0 { return :unknown }
  var reaches = [i32(0); lanes]
  for k in 0..lanes {
    reaches[k] = shortest_reach(tightest[k].abs(), max_reach + 1)
  }

  // On each side, find what it costs to change to a falloff that suits every sample.
  var costliest = 0
  for side, last in [previous.outer, previous.inner] {
    var cheapest = Int.max_value()
    for curve in 0..curve_count {
      low = Int(reaches[8 * side + enough_lane + curve])
      high = min(Int(reaches[8 * side + too_much_lane + curve]) - 1, @longest_reaches[side])
      cost = change_cost(max(max(low - last.reach, last.reach - high), 0), curve != Int(last.curve))
      cheapest = min(cheapest, if low <= high { cost } else { Int.max_value() })
    }

    costliest = max(costliest, cheapest)
  }

  // A miss loses at least one vote, so it can only win if that change costs as much.
  if costliest == Int.max_value() { return :some_misses }
  if costliest < vote_score { :no_misses } else { :unknown }
}

// The first reach that's more than a distance, or `limit` if that's less. It's 0 for no distance.
inline fn shortest_reach(distance: F32, limit: i32) -> i32 {
  if distance == 0.0 { 0 } else { min(max(reach_code(distance), 0) + 1, limit) }
}

// Has each sample vote for the falloffs that draw it well enough.
pub simd fn Poll.count_votes(edit self) {
  if replace(edit @is_counted, true) { return }
  for side in 0..2 { @ballots[side].clear(@longest_reaches[side]) }
  @for_each_spot(@samples, (edit ballot, reaches) => {
    for curve in 0..curve_count {
      ballot.hits[reaches[enough_lane + curve]][curve] +%= 1
      ballot.hits[reaches[too_much_lane + curve]][curve] -%= 1
    }

    ballot.touched[reaches[touched_lane]] +%= 1
  })
}

// With 96 or fewer, the compiler unrolls a whole batch, into more code than a processor keeps
// decoded.
const batch_size = 512

// Calls `vote` with the reaches that matter to each of the first `count` spots. They're worked out
// a batch ahead, so that the votes don't wait for them.
inline fn Poll.for_each_spot(edit self, count: Size, vote: fn(edit Ballot, [u8; lanes])) {
  if @batch.size < min(count, batch_size) { @batch.grow_to(min(count, batch_size), [0; lanes]) }
  votes = @ratios.votes[..256]
  for start in 0..count by batch_size {
    end = min(start + batch_size, count)
    (distances, spots) = (@distances[start..end], @spots[start..end])
    edit batch = @batch[..spots.size]
    for at, spot in spots {
      row = votes[spot & 255]
      var reaches = [i32(0); lanes]
      for k in 0..lanes {
        reaches[k] = shortest_reach(distances[at] * row[k], max_reach + 1)
      }

      for k in 0..lanes { batch[at][k] = u8(reaches[k]) }
    }

    for at, spot in spots { vote(edit @ballots[(spot >> 8) & 1], batch[at]) }
  }
}

// Softness also spreads around a stretch's ends and across thin shapes, onto pixels that belong to
// other stretches. This lets every pixel in reach vote against the falloffs that would spoil it.
pub simd fn Poll.hear_bystanders(edit self, mask: Mask) {
  radius = reach_in_pixels(max(@longest_reaches[0], @longest_reaches[1]))

  // Around a wide edge, one pixel speaks for a square of them.
  spacing = 1 + floor(radius / 16.0)
  margin = floor(radius).round_up(spacing)
  columns = (floor(@segment.length) + 2 * margin + 1) / spacing + 1
  rows = 2 * margin / spacing + 1
  @make_room(rows * columns)

  // A block that runs past the end of a row is overwritten by the next row, or isn't counted.
  segment = @segment
  for row in 0..rows {
    for column in 0..columns by lanes {
      at = row * columns + column
      measure_bystanders(
        mask,
        segment,
        F32(column * spacing - margin),
        F32(row * spacing - margin),
        F32(spacing),
        edit @distances[at..at + lanes],
        edit @spots[at..at + lanes],
      )
    }
  }

  weight = u32(spacing * spacing)
  @for_each_spot(rows * columns, (edit ballot, reaches) => {
    for curve in 0..curve_count {
      ballot.spoiled[reaches[too_much_lane + curve]][curve] +%= weight
    }
  })
}

// Measures the pixels that are nearest to a line of points, `spacing` apart beside a segment.
inline fn measure_bystanders(
  mask: Mask,
  segment: Segment,
  first_along: F32,
  across: F32,
  spacing: F32,
  edit distances: [F32],
  edit spots: [Spot],
) {
  require distances.size == lanes, spots.size == lanes

  var places = [u32(0); lanes], is_in_frame = [i32(0); lanes], found = [F32(0); lanes]
  for k in 0..lanes {
    along = first_along + F32(k) * spacing
    x = (segment.x + along * segment.along_x - across * segment.along_y + 0.5).floor()
    y = (segment.y + along * segment.along_y + across * segment.along_x + 0.5).floor()
    is_in = (x >= 0.0) & (x < F32(mask.width)) & (y >= 0.0) & (y < F32(mask.height))
    is_in_frame[k] = if is_in { 1 } else { 0 }
    (column, row) = (u32(x.to_int_clamped(0, 65_535)), u32(y.to_int_clamped(0, 65_535)))
    places[k] = if is_in { row * mask.width + column } else { 0 }
    found[k] = larger(segment.distance_to(x, y), tiny)
  }

  for k in 0..lanes { distances[k] = found[k] }
  var pixels = [i32(0); lanes]
  for k in 0..lanes { pixels[k] = mask.pixels[places[k]] }
  for k in 0..lanes {
    spot = if pixels[k] >= 128 { pixels[k] ^ (256 + 255) } else { pixels[k] }
    pixels[k] = if is_in_frame[k] == 1 { spot } else { hopeless }
  }

  for k in 0..lanes { spots[k] = u16.wrap(pixels[k]) }
}

// Of the profiles that do about as well, this prefers one like `previous`, which takes fewer bits.
pub simd fn Poll.winner(self, previous: Profile) -> Fit {
  (outer, outer_hits) = @ballots[0].winner(previous.outer, @longest_reaches[0])
  (inner, inner_hits) = @ballots[1].winner(previous.inner, @longest_reaches[1])
  Fit { profile: Profile { inner, outer }, misses: @samples - inner_hits - outer_hits }
}

inline fn floor(pixels: F32) -> Int { pixels.floor().to_int() else panic("a position is finite") }

// The votes from one side of a stretch. The arrays hold the change from each reach to the next,
// modulo 2^32. Beyond the longest reach, they're never cleared or read.
type Ballot {
  // The pixels that come out well enough.
  hits: [[u32; curve_count]; 256] = [[0; curve_count]; 256],
  // The bystanders that get too much fade.
  spoiled: [[u32; curve_count]; 256] = [[0; curve_count]; 256],
  // The pixels that need some fade and are within reach. The first counts those that need none.
  touched: [u32; 256] = [0; 256],
}

inline fn Ballot.clear(edit self, longest_reach: u8) {
  for reach in 0..=Int(longest_reach) {
    @hits[reach] = [0; curve_count]
    @spoiled[reach] = [0; curve_count]
    @touched[reach] = 0
  }
}

const vote_score = 4

inline fn change_cost(reach_change: Int, is_new_curve: Bool) -> Int {
  reach_change.abs().bit_width() + 2 * Int(is_new_curve)
}

// Returns the best falloff, and how many pixels it draws well enough.
inline fn Ballot.winner(self, previous: Falloff, longest_reach: u8) -> (Falloff, Int) {
  var hits = [u32(0); curve_count], spoiled = [u32(0); curve_count], touched = 0 -% @touched[0]

  // A rank is a score, and then a reach in its low bits so that a tie goes to the shortest.
  var best_ranks = [Int.min_value(); curve_count], best_hits = [0; curve_count]
  for reach in 0..=Int(longest_reach) {
    // A falloff has to get most of what it touches right. A few lucky hits in glass or smoke would
    // only break one patch into many.
    touched +%= @touched[reach]
    cost =
      (vote_score * Int(touched) + reach_change_costs[255 + reach - previous.reach]) * 256 + reach
    for curve in 0..curve_count {
      hits[curve] +%= @hits[reach][curve]
      spoiled[curve] +%= @spoiled[reach][curve]
    }

    for curve in 0..curve_count {
      rank = (Int(hits[curve]) - Int(spoiled[curve])) * (2 * vote_score * 256) - cost
      is_better = rank > best_ranks[curve]
      best_hits[curve] = if is_better { Int(hits[curve]) } else { best_hits[curve] }
      best_ranks[curve] = if is_better { rank } else { best_ranks[curve] }
    }
  }

  // After that, a tie goes to the first curve.
  var best = 0, best_rank = Int.min_value()
  for curve in 0..curve_count {
    rank = best_ranks[curve] - 256 * change_cost(0, curve != Int(previous.curve))
    best = if rank > best_rank { curve } else { best }
    best_rank = max(best_rank, rank)
  }

  (Falloff { reach: -best_rank & 255, curve: Curve.all[best] }, best_hits[best])
}

// For each change from -255 up.
const reach_change_costs: [u8; 511] = make_reach_change_costs()

fn make_reach_change_costs() -> [u8; 511] {
  var costs = [u8(0); 511]
  for at in 0..511 { costs[at] = u8(change_cost(at - 255, false)) }
  costs
}
