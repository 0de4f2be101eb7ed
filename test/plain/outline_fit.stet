// Cuts a mask's contour into straight stretches, each with a softness profile.
//
// Nothing here has to be right for the promises to hold, since patches mend whatever is left. It
// only decides how small the file is.

import /src/mask { Mask }
import ./band { Band }
import ./contour { Contour, Crack, Crossing, trace_contour }
import ./grain { shapes_scoring, without_grain }
import ./outline { Outline, Segment, Stretch, max_step }
import ./profile_fit { Poll }
import ./softness { Profile, area_budget, hard_edge }

// What a stretch, a first miss and each miss are charged, in bits. A miss takes less than this to
// store, but charging more keeps clean edges out of the patches.
const stretch_bits = 20.0
const patch_bits = 12.0
const miss_bits = 10.0

// How many longer stretches in a row may turn out worse before the search gives up.
const patience = 2

// A stretch that starts just before a corner misses pixels all along the next side. So it's cut
// short to one of these lengths, if that lead and a stretch after it are this many times cheaper
// for each crossing. They stop three quarters of the way, since its end may be past a corner too.
const leads = [1, 2, 4, 8, 16]
const lead_gain = 1.25

// The longest loop that counts as a speck.
const speck_crossings = 64

pub fn fit_outlines(mask: Mask, tolerance: u8) -> List<Outline> {
  fit_contour(mask, trace_contour(mask, tolerance), tolerance)
}

pub fn fit_contour(mask: Mask, contour: Contour, tolerance: u8) -> List<Outline> {
  band = Band(mask, contour.crossings)
  fitter = Fitter { mask, crossings: contour.crossings, band, tolerance }
  var outlines = List<Outline>(), first = 0

  // For each row, the cracks by which it enters or leaves a speck that has no outline.
  var speck_sides = List.filled(mask.height, List<Crack>())
  for end in contour.loop_ends {
    (ring, start) = (Ring { first, end }, contour.crossings[first].crack)
    first = end

    // A loop within such a speck would be drawn inside out.
    if speck_sides[start.y].count(side => side.x < start.x) % 2 == 1 { continue }
    if fitter.fit_ring(ring) is some(outline) {
      outlines.push(outline)
    } else {
      for Crossing { crack, .. } in contour.crossings[ring.first..ring.end] {
        if crack.out_x != 0 { speck_sides[crack.y].push(crack) }
      }
    }
  }

  harden_beyond(edit outlines, area_budget(mask.width, mask.height))
  outlines
}

// Keeps the shapes that have this depth and aren't rough. At a tolerance of 8, a rough one's misses
// plus twice its stretches are more than 32 plus a quarter of its samples.
pub fn smooth_contour(mask: Mask, tolerance: u8, depth: Int) -> Contour {
  crossings = without_grain(trace_contour(mask, 8), mask, depth).crossings
  fitter = Fitter { mask, crossings, band: Band(mask, crossings), tolerance: 8 }
  contour = without_grain(trace_contour(mask, tolerance), mask, depth)
  shapes_scoring(contour, mask, -4 * 32, (first, end) => {
    (stretches, misses) = fitter.stretches_and_misses(Ring { first, end })
    fitter.band.between(first, end).size - 4 * (misses + 2 * stretches.size)
  })
}

// Takes the softness from any stretch that the budget has no room for, and so leaves it to patches.
fn harden_beyond(edit outlines: [Outline], budget: Int) {
  var area_left = budget
  for edit outline in outlines {
    for edit stretch in outline.stretches {
      if stretch.profile.area() > area_left { stretch.profile = hard_edge }
      area_left -= stretch.profile.area()
    }
  }
}

data Fitter { mask: read Mask, crossings: [Crossing], band: Band, tolerance: u8 }

// The loop whose crossings are those in first..end.
data Ring { first: Size, end: Size }

// Returns none for a speck that would be patched anyway, such as a bright bit of a hair.
fn Fitter.fit_ring(self, ring: Ring) -> Outline? {
  (stretches, misses) = @stretches_and_misses(ring)
  if ring.end - ring.first <= speck_crossings and misses > stretches.size { return none }
  Outline { stretches }
}

fn Fitter.stretches_and_misses(self, ring: Ring) -> (List<Stretch>, Int) {
  var stretches = List<Stretch>(), profile = hard_edge, start = ring.first, misses = 0
  while start < ring.end {
    length = @cheapest_length(ring, start, profile)
    var poll = @poll(ring, start, length)
    poll.hear_bystanders(@mask)
    fit = poll.winner(profile)
    profile = fit.profile
    misses += fit.misses
    stretches.push(Stretch { start: @crossings[start].point, profile })
    start += length
  }

  (stretches, misses)
}

// Tries longer and longer stretches from a crossing, to find the one that takes the fewest bits for
// each crossing that it covers, counting the patches that it would need.
fn Fitter.cheapest_length(self, ring: Ring, start: Size, previous: Profile) -> Size {
  // From one crossing to the next is at most a pixel in each direction.
  longest = min(ring.end - start, min((ring.end - ring.first) / 4, max_step))
  var best = 1, best_rate = F64.infinity(), length = 0, setbacks = 0
  while length < longest and setbacks < patience {
    length = min(length + 1 + length / 4, longest)
    bits = @bits(ring, start, length, previous) else break
    if bits / F64(length) < best_rate {
      (best, best_rate, setbacks) = (length, bits / F64(length), 0)
    } else {
      setbacks += 1
    }
  }

  span = best * 3 / 4
  for lead in leads {
    if lead >= span { break }
    first = @bits(ring, start, lead, previous) else continue
    rest = @bits(ring, start + lead, span - lead, previous) else continue
    if first < best_rate * F64(span) / lead_gain - rest { return lead }
  }

  best
}

// What a stretch is charged, or none if it strays from the contour.
fn Fitter.bits(self, ring: Ring, start: Size, length: Size, previous: Profile) -> F64? {
  poll = @poll(ring, start, length)
  if poll.strays { return none }
  misses = poll.winner(previous).misses
  stretch_bits + bits_to_patch(misses, @band.between(start, start + length).size)
}

fn Fitter.poll(self, ring: Ring, start: Size, length: Size) -> Poll {
  end = if start + length == ring.end { ring.first } else { start + length }
  segment = Segment(@crossings[start].point, @crossings[end].point)
  var poll = Poll(segment, @band.between(start, start + length), @tolerance)
  poll.allow_for_frame(@mask)
  poll
}

// Scattered misses take more bits each than those that are close together.
fn bits_to_patch(misses: Int, pixels: Size) -> F64 {
  if misses == 0 { return 0.0 }
  patch_bits + F64(misses) * (miss_bits + (1.0 + F64(pixels) / F64(misses)).log2())
}
