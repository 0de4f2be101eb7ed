// Cuts a mask's contour into straight stretches, each with a softness profile.
//
// Nothing here has to be right for the promises to hold, since patches mend whatever is left. It
// only decides how small the file is.

import parallel
import ./band { Band }
import ./contour { Contour, Ring, trace_contour }
import ./mask { Mask }
import ./outline { Outline, Segment, Stretch, max_step }
import ./profile_fit { Fit, Forecast, Poll, Ratios }
import ./softness { Profile, ShortProfile, area_budget, hard_edge }

// What a stretch, a first miss and each miss are charged, in bits. A miss takes less than this to
// store, but charging more keeps clean edges out of the patches.
const stretch_bits = 20.0
const patch_bits = 12.0
const miss_bits = 10.0

// How many longer stretches in a row may turn out worse before the search gives up.
const patience = 2

// A stretch that starts just before a corner misses pixels all along the next side. So it's cut
// short to one of these lengths, if that lead and a stretch after it are this many times cheaper
// for each crossing. They stop three quarters of the way, since its end may be past a corner too.
const leads = [1, 2, 4, 8, 16]
const lead_gain = 1.25

// The longest loop that counts as a speck.
const speck_crossings = 64

// The contour is fitted in up to this many parts at once. A part's work is reckoned in samples.
const most_parts = 8
const crossing_work = 16
const least_part_work = 8000

pub fn fit_outlines(mask: Mask, tolerance: u8, part_work: Size = least_part_work) -> List<Outline> {
  fit_contour(mask, trace_contour(mask, tolerance), tolerance, part_work)
}

// Fits just the loops of one contour, which may have had shapes left out.
pub fn fit_contour(
  mask: Mask,
  contour: Contour,
  tolerance: u8,
  part_work: Size = least_part_work,
) -> List<Outline> {
  require part_work > 0

  if contour.crossings.is_empty() { return [] }
  fitter = Fitter(mask, contour, tolerance)
  var outlines = fitter.outlines_of(fitter.choose_all(part_work))
  harden_beyond(edit outlines, area_budget(mask.width, mask.height))
  outlines
}

// How well a loop can be fitted. Its samples are the pixels along it, from band.stet.
pub data LoopFit { samples: Int, stretches: Size, misses: Int }

// Fits each of a contour's loops, only to report how that went.
pub fn measure_loops(mask: Mask, contour: Contour, tolerance: u8) -> List<LoopFit> {
  require not contour.crossings.is_empty()

  fitter = Fitter(mask, contour, tolerance)
  choices = fitter.choose_all(least_part_work)
  loops = by_loop(choices)
  List.filled_by(loops.size, number => {
    Ring { first, end } = contour.ring(number)
    samples = fitter.band.count_before(end) - fitter.band.count_before(first)
    LoopFit { samples, stretches: loops[number].size, misses: misses_of(loops[number]) }
  })
}

// Takes the softness from any stretch that the budget has no room for, and so leaves it to patches.
fn harden_beyond(edit outlines: [Outline], budget: Int) {
  var area_left = budget
  for edit outline in outlines {
    for edit stretch in outline.stretches {
      if stretch.profile.area() > area_left { stretch.profile = hard_edge }
      area_left -= stretch.profile.area()
    }
  }
}

data Fitter { mask: read Mask, contour: read Contour, band: Band, ratios: Ratios }

fn Fitter.new(mask: Mask, contour: Contour, tolerance: u8) -> Fitter {
  Fitter { mask, contour, band: Band(mask, contour.crossings), ratios: Ratios(tolerance) }
}

// All that the choice of a stretch depends on.
data Place { start: Size, previous: ShortProfile }

data Choice {
  start: Size,
  previous: ShortProfile,
  length: u8,
  ends_ring: Bool,
  profile: ShortProfile,
  misses: u32,
}

fn Choice.place(self) -> Place { Place { start: @start, previous: @previous } }

fn Choice.next(self) -> Place {
  Place { start: @start + @length, previous: if @ends_ring { hard_edge.short() } else { @profile } }
}

// Each stretch starts where the last one ended, so they'd have to be chosen in turn. But a walk
// that starts from a guess soon comes to a place that the true walk does, and is the same from
// there on. So each part is drafted from a guess, and then the gaps between the drafts are bridged.
// The result is always the true walk, which takes from those just the choices that were made at its
// own places.
fn Fitter.choose_all(self, part_work: Size) -> List<Choice> {
  bounds = @part_bounds(part_work)
  guesses = bounds.map(start => Place { start, previous: hard_edge.short() })
  drafts = parallel.filled_by(bounds.size - 1, part => @walk(guesses[part], bounds[part + 1], []))
  bridged = parallel.filled_by(drafts.size, part => {
    place = if part == 0 { guesses[0] } else { end_of(drafts[part - 1]) }
    @walk(place, bounds[part + 1], drafts[part])
  })

  var choices = List<Choice>()
  choices.reserve(bridged.sum(part => part.size))
  for part, known in bridged {
    place = if part == 0 { guesses[0] } else { end_of(choices) }
    choices.extend(@walk(place, bounds[part + 1], known))
  }

  choices
}

fn end_of(choices: [Choice]) -> Place { choices[choices.size - 1].next() }

// Cuts the crossings into parts with about the same work. None of them is empty.
fn Fitter.part_bounds(self, part_work: Size) -> List<Size> {
  require part_work > 0

  count = @contour.crossings.size
  total = @work_before(count)
  parts = min(total / part_work, most_parts)
  var bounds: List<Size> = [0]
  for part in 1..parts {
    bounds.push(count.partition_point(end => @work_before(end) < total * part / parts))
  }

  bounds.push(count)
  bounds.dedup()
  bounds
}

fn Fitter.work_before(self, end: Size) -> Int { @band.count_before(end) + crossing_work * end }

// Returns the stretches from a place that start before `end`. `known` has choices that were made
// before, in order.
fn Fitter.walk(self, from: Place, end: Size, known: [Choice]) -> List<Choice> {
  var choices = List<Choice>(), place = from, skipped = 0, polls = [Poll(@ratios), Poll(@ratios)]
  while place.start < end {
    while skipped < known.size and known[skipped].start < place.start { skipped += 1 }
    if skipped < known.size and known[skipped].place() == place {
      choices.extend(known[skipped..])
      break
    }

    choice = @choose(edit polls, place)
    choices.push(choice)
    place = choice.next()
  }

  choices
}

fn Fitter.choose(self, edit polls: [Poll; 2], place: Place) -> Choice {
  ring = @contour.ring(@contour.loop_ends.partition_point(end => end <= place.start))
  Place { start, previous } = place
  best = @cheapest_length(edit polls, ring, start, previous.full())
  spare = 1 - best.poll
  lead = @cheaper_lead(edit polls[spare], ring, start, previous.full(), best)
  (length, kept) = if lead is some(shorter) { (shorter, spare) } else { (best.length, best.poll) }
  edit poll = polls[kept]
  poll.count_votes()
  poll.hear_bystanders(@mask)
  Fit { profile, misses } = poll.winner(previous.full())
  ends_ring = start + length == ring.end
  Choice {
    start,
    previous,
    length: u8(length),
    ends_ring,
    profile: profile.short(),
    misses: u32(misses),
  }
}

// Splits all of a contour's choices into those of each loop.
fn by_loop(choices: [Choice]) -> List<[Choice]> {
  var loops = List<[Choice]>(), first = 0
  for at, choice in choices {
    if not choice.ends_ring { continue }
    loops.push(choices[first..at + 1])
    first = at + 1
  }

  loops
}

fn misses_of(choices: [Choice]) -> Int { choices.sum(choice => Int(choice.misses)) }

// Leaves out any speck that would be patched anyway, such as a bright bit of a hair. The loops
// within it go too, since they'd be drawn inside out without it.
fn Fitter.outlines_of(self, choices: [Choice]) -> List<Outline> {
  var outlines = List<Outline>(), is_in_speck = List.filled(@contour.loop_ends.size, false)
  for number, own in by_loop(choices) {
    if @contour.crossings_of(number).size <= speck_crossings and misses_of(own) > own.size {
      for inner in @contour.loops_within(number) { is_in_speck[inner] = true }
    } else if not is_in_speck[number] {
      outlines.push(Outline { stretches: own.map(choice => @stretch_of(choice)) })
    }
  }

  outlines
}

fn Fitter.stretch_of(self, choice: Choice) -> Stretch {
  Stretch { start: @contour.crossings[choice.start].point, profile: choice.profile.full() }
}

// A length for a stretch. `rate` is its bits for each crossing that it covers, counting the patches
// that it would need, and `poll` is which of the two polls is left on it.
data Candidate { length: Size, rate: F64, misses: Int, poll: Size }

// Tries longer and longer stretches from a crossing, to find the one with the lowest rate.
fn Fitter.cheapest_length(
  self,
  edit polls: [Poll; 2],
  ring: Ring,
  start: Size,
  previous: Profile,
) -> Candidate {
  // From one crossing to the next is at most a pixel in each direction.
  longest = min(ring.end - start, min((ring.end - ring.first) / 4, max_step))
  var best = Candidate { length: 1, rate: F64.infinity(), misses: 0, poll: 0 }
  var length = 0, setbacks = 0
  while length < longest and setbacks < patience {
    length = min(length + 1 + length / 4, longest)
    tried = if length == 1 { best.poll } else { 1 - best.poll }
    edit poll = polls[tried]
    samples = @measure(edit poll, ring, start, length)
    if poll.strays { break }

    // Counting the votes is slow, and is often not needed to see whether this length is better.
    forecast: Forecast = if best.misses == 0 { poll.forecast(previous) } else { :unknown }
    var misses = max(poll.sure_misses, Int(forecast is :some_misses))
    if forecast is not :no_misses and least_bits(misses) / F64(length) < best.rate {
      poll.count_votes()
      misses = poll.winner(previous).misses
    }

    setbacks += 1
    if least_bits(misses) / F64(length) >= best.rate { continue }
    rate = (stretch_bits + bits_to_patch(misses, samples)) / F64(length)
    if rate < best.rate {
      best = Candidate { length, rate, misses, poll: tried }
      setbacks = 0
    }
  }

  best
}

// Returns the first of the leads that beats the best length, if any does, and leaves the poll on
// it.
fn Fitter.cheaper_lead(
  self,
  edit poll: Poll,
  ring: Ring,
  start: Size,
  previous: Profile,
  best: Candidate,
) -> Size? {
  span = best.length * 3 / 4
  limit = best.rate * F64(span) / lead_gain
  for lead in leads {
    if lead >= span { break }

    // The lead is measured last, so that the poll is left on it.
    rest = @bits_below(limit - stretch_bits, edit poll, ring, start + lead, span - lead, previous)
      else continue
    if @bits_below(limit - rest, edit poll, ring, start, lead, previous) is not none { return lead }
  }

  none
}

// What a stretch is charged, if it keeps to the contour and that's less than `limit`.
fn Fitter.bits_below(
  self,
  limit: F64,
  edit poll: Poll,
  ring: Ring,
  start: Size,
  length: Size,
  previous: Profile,
) -> F64? {
  if stretch_bits >= limit { return none }
  samples = @measure(edit poll, ring, start, length)
  if poll.strays or least_bits(poll.sure_misses) >= limit { return none }
  poll.count_votes()
  bits = stretch_bits + bits_to_patch(poll.winner(previous).misses, samples)
  if bits < limit { bits } else { none }
}

// Turns a poll to a stretch, and returns how many samples that has.
inline fn Fitter.measure(self, edit poll: Poll, ring: Ring, start: Size, length: Size) -> Size {
  end = if start + length == ring.end { ring.first } else { start + length }
  samples = @band.between(start, start + length)
  poll.measure(Segment(@contour.crossings[start].point, @contour.crossings[end].point), samples)
  poll.allow_for_frame(@mask)
  samples[0].size + samples[1].size
}

// No stretch with this many misses, or more, is charged less.
fn least_bits(misses: Int) -> F64 {
  if misses == 0 { stretch_bits } else { stretch_bits + patch_bits + F64(misses) * miss_bits }
}

// Scattered misses take more bits each than those that are close together.
fn bits_to_patch(misses: Int, pixels: Size) -> F64 {
  if misses == 0 { return 0.0 }
  patch_bits + F64(misses) * (miss_bits + (1.0 + F64(pixels) / F64(misses)).log2())
}
