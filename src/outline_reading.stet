// What the outlines' part of a stream means, for proofs. See range_reading.stet.
//
// Each function returns none if the stream runs out, or holds something that no encoder writes.

part of outline_coding

pub spec fn spec_outlines(decoder: Decoder, width: u16, height: u16) -> ([[Stretch]], Decoder)? {
  opaque

  Reading { decoder, model: Model {}, limits: Limits(width, height) }.outlines([])
}

pub spec fn stretches_of(outlines: [Outline]) -> [[Stretch]] {
  outlines.map(outline => outline.stretches[..])
}

spec data Reading { decoder: Decoder, model: Model, limits: Limits }

// Reads the outlines that follow those in `done`.
spec fn Reading.outlines(self, done: [[Stretch]]) -> ([[Stretch]], Decoder)? {
  decreases @limits.cracks_left

  (has_outline, odds, decoder) = try @decoder.spec_bit(@model.has_outline)
  if not has_outline { return (done, decoder) }
  begun = Reading { decoder, model: Model { ..@model, has_outline: odds }, limits: @limits }
  (stretches, rest) = try begun.stretches([])
  rest.outlines(done + [stretches])
}

// Reads the rest of an outline that starts with the stretches in `done`.
spec fn Reading.stretches(self, done: [Stretch]) -> ([Stretch], Reading)? {
  decreases @limits.cracks_left + Int(done.size == 0)

  claim if result is some((_, rest)) { rest.limits.cracks_left < @limits.cracks_left }

  (has_stretch, odds, decoder) = try @decoder.spec_bit(@model.has_stretch)
  model = Model { ..@model, has_stretch: odds }
  if not has_stretch {
    limits = try @limits.after_step((try done.last()).start, done[0].start)
    return (done, Reading { decoder, model, limits })
  }

  (stretch, learned, rest) = try model.spec_stretch(decoder)
  limits = try @limits.after_stretch(done.last(), stretch)
  Reading { decoder: rest, model: learned, limits }.stretches(done + [stretch])
}

spec fn Model.spec_stretch(self, decoder: Decoder) -> (Stretch, Model, Decoder)? {
  opaque

  (start, path, after_path) = try @path.spec_read(decoder)
  (inner_falloff, inner, after_inner) = try @inner.spec_read(after_path)
  (outer_falloff, outer, rest) = try @outer.spec_read(after_inner)
  profile = Profile { inner: inner_falloff, outer: outer_falloff }
  (Stretch { start, profile }, Model { ..self, path, inner, outer }, rest)
}

spec fn PathModel.spec_read(self, decoder: Decoder) -> (Point, PathModel, Decoder)? {
  opaque

  (ahead, advance, after_advance) = try decoder.spec_number(@advance)
  (aside, veer, after_veer) = try after_advance.spec_number(@veer)
  (x, x_fraction, after_x) = try @x_fraction.spec_read(after_veer, 0, 0)
  (y, learned, rest) = try @y_fraction[Int(x == 0)].spec_read(after_x, 0, 0)
  var y_fraction = @y_fraction
  y_fraction[Int(x == 0)] = learned

  step = @heading.after_turn(ahead, aside)
  last = Point { x: try moved(@last.x, step.x, x), y: try moved(@last.y, step.y, y) }
  heading = if step.x != 0 or step.y != 0 { step } else { @heading }
  (last, PathModel { last, heading, advance, veer, x_fraction, y_fraction }, rest)
}

// Reads a fraction's bits from `place` up. `lower` has those below.
spec fn FractionModel.spec_read(
  self,
  decoder: Decoder,
  place: Int,
  lower: Int,
) -> (Fraction, FractionModel, Decoder)? {
  decreases fraction_bits - place

  if not (0 <= place < fraction_bits) { return (try Fraction.of(lower), self, decoder) }
  if lower != 0 {
    (bit, rest) = try decoder.spec_even_bit()
    return @spec_read(rest, place + 1, lower + (Int(bit) << place))
  }

  var learned = self
  (bit, odds, rest) = try decoder.spec_bit(@is_lowest_one[place])
  learned.is_lowest_one[place] = odds
  learned.spec_read(rest, place + 1, Int(bit) << place)
}

spec fn FalloffModel.spec_read(self, decoder: Decoder) -> (Falloff, FalloffModel, Decoder)? {
  opaque

  (growth, reach_odds, after_reach) = try decoder.spec_number(@reach)
  reach = try Reach.of(@last.reach + growth)
  (change, curve_odds, rest) = try after_reach.spec_number(@curve[Int(growth == 0)])
  last = Falloff { reach, curve: try Curve.all.get(Int(@last.curve) + change) }
  var learned = FalloffModel { ..self, last, reach: reach_odds }
  learned.curve[Int(growth == 0)] = curve_odds
  (last, learned, rest)
}
