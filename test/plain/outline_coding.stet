// Stores outlines as compact steps.
//
// A true bit comes before each outline and each stretch, and a false one after the last. A stretch
// has the step in whole pixels from the stretch before, which may be in another outline, then its
// start's fractions of a pixel, and then how its profile differs from that stretch's.

import ./outline { Outline, Point, Stretch, fraction_bits, max_step, units_per_pixel }
import ./range_coder { Decoder, Encoder, Malformed, NumberOdds, Odds }
import ./softness { Curve, Falloff, Profile, Reach, area_budget, hard_side }

pub fn write_outlines(edit encoder: Encoder, outlines: [Outline]) {
  var model = Model {}
  for outline in outlines {
    encoder.put_bit(edit model.has_outline, true)
    for stretch in outline.stretches {
      encoder.put_bit(edit model.has_stretch, true)
      model.path.write(edit encoder, stretch.start)
      model.inner.write(edit encoder, stretch.profile.inner)
      model.outer.write(edit encoder, stretch.profile.outer)
    }

    encoder.put_bit(edit model.has_stretch, false)
  }

  encoder.put_bit(edit model.has_outline, false)
}

pub fn read_outlines(edit decoder: Decoder, width: u16, height: u16) -> List<Outline> {
  var model = Model {}, outlines = List<Outline>(), area_left = area_budget(width, height)
  var limits = Limits { width, height, cracks_left: 2 * (Int(width) + 1) * (Int(height) + 1) }
  while decoder.bit(edit model.has_outline) {
    var stretches = List<Stretch>()
    while decoder.bit(edit model.has_stretch) {
      start = model.path.read(edit decoder)
      if stretches.last() is some(last) { limits.admit(last.start, start) }
      inner = model.inner.read(edit decoder)
      profile = Profile { inner, outer: model.outer.read(edit decoder) }
      area_left -= profile.area()
      if area_left < 0 { fail Malformed {} }
      stretches.push(Stretch { start, profile })
    }

    last = stretches.last() else fail Malformed {}
    limits.admit(last.start, stretches[0].start)
    outlines.push(Outline { stretches })
  }

  outlines
}

// A traced contour stays in its frame, and passes between each two pixels at most once. Holding a
// file to that keeps its memory in proportion to its frame.
data Limits { width: Int, height: Int, cracks_left: Int }

fn Limits.admit(edit self, start: Point, end: Point) fails Malformed {
  span = max((end.x - start.x).abs(), (end.y - start.y).abs()).ceil_div(units_per_pixel)
  @cracks_left -= max(span, 1)
  is_in_frame = is_within(end.x, @width) and is_within(end.y, @height)
  if not is_in_frame or span > max_step or @cracks_left < 0 { fail Malformed {} }
}

fn is_within(position: Int, pixels: Int) -> Bool {
  0 <= position + units_per_pixel / 2 <= pixels * units_per_pixel
}

// What the writer and the reader have both learned so far.
data Model {
  has_outline: Odds = Odds(),
  has_stretch: Odds = Odds(),
  path: PathModel = PathModel {},
  inner: FalloffModel = FalloffModel {},
  outer: FalloffModel = FalloffModel {},
}

// A step is coded as its advance along the axis that the last step mostly followed, and then as how
// far it veers from that step's line.
data PathModel {
  column: Int = 0,
  row: Int = 0,
  heading: Step = Step { x: 1, y: 0 },
  advance: NumberOdds = NumberOdds(),
  veer: NumberOdds = NumberOdds(),
  x_fraction: FractionModel = FractionModel {},
  // A point is on a row or a column of pixel centers, so y depends on whether x has a fraction.
  y_fraction: [FractionModel; 2] = [FractionModel {}; 2],
}

fn PathModel.write(edit self, edit encoder: Encoder, point: Point) {
  step = Step { x: (point.x >> fraction_bits) - @column, y: (point.y >> fraction_bits) - @row }
  (advance, veer) = @heading.turn_to(step)
  encoder.put_number(edit @advance, advance)
  encoder.put_number(edit @veer, veer)
  @move_by(step)

  x_fraction = point.x - @column * units_per_pixel
  @x_fraction.write(edit encoder, x_fraction)
  @y_fraction[Int(x_fraction == 0)].write(edit encoder, point.y - @row * units_per_pixel)
}

fn PathModel.read(edit self, edit decoder: Decoder) -> Point {
  advance = decoder.number(edit @advance)
  veer = decoder.number(edit @veer)
  @move_by(@heading.after_turn(advance, veer))

  x_fraction = @x_fraction.read(edit decoder)
  y_fraction = @y_fraction[Int(x_fraction == 0)].read(edit decoder)
  Point { x: @column * units_per_pixel + x_fraction, y: @row * units_per_pixel + y_fraction }
}

fn PathModel.move_by(edit self, step: Step) {
  @column += step.x
  @row += step.y
  if step.x != 0 or step.y != 0 { @heading = step }
}

// A move in whole pixels.
data Step { x: Int, y: Int }

// Returns the advance and the veer of the next step.
fn Step.turn_to(self, next: Step) -> (Int, Int) {
  if @x.abs() >= @y.abs() {
    (next.x * @x.sign(), next.y - next.x * @y / @x)
  } else {
    (next.y * @y.sign(), next.x - next.y * @x / @y)
  }
}

fn Step.after_turn(self, advance: Int, veer: Int) -> Step {
  if @x.abs() >= @y.abs() {
    x = advance * @x.sign()
    Step { x, y: veer + x * @y / @x }
  } else {
    y = advance * @y.sign()
    Step { x: veer + y * @x / @y, y }
  }
}

// A fraction is coded from its lowest bit up. Rounding leaves zeros there, which cost very little.
data FractionModel { is_lowest_one: [Odds; fraction_bits] = [Odds(); fraction_bits] }

fn FractionModel.write(edit self, edit encoder: Encoder, fraction: Int) {
  for place in 0..fraction_bits {
    bit = (fraction >> place) & 1 == 1
    if fraction % (1 << place) == 0 {
      encoder.put_bit(edit @is_lowest_one[place], bit)
    } else {
      encoder.put_even_bit(bit)
    }
  }
}

fn FractionModel.read(edit self, edit decoder: Decoder) -> Int {
  var fraction = 0
  for place in 0..fraction_bits {
    bit = if fraction == 0 { decoder.bit(edit @is_lowest_one[place]) } else { decoder.even_bit() }
    fraction += Int(bit) << place
  }

  fraction
}

// A falloff is coded as the change in its reach, and then in its curve.
data FalloffModel {
  last: Falloff = hard_side,
  reach: NumberOdds = NumberOdds(),
  // The curve seldom changes unless the reach does.
  curve: [NumberOdds; 2] = [NumberOdds(); 2],
}

fn FalloffModel.write(edit self, edit encoder: Encoder, falloff: Falloff) {
  encoder.put_number(edit @reach, falloff.reach - @last.reach)
  change = Int(falloff.curve) - Int(@last.curve)
  encoder.put_number(edit @curve[Int(falloff.reach == @last.reach)], change)
  @last = falloff
}

fn FalloffModel.read(edit self, edit decoder: Decoder) -> Falloff {
  reach = Reach.of(@last.reach + decoder.number(edit @reach)) else fail Malformed {}
  change = decoder.number(edit @curve[Int(reach == @last.reach)])
  curve = Curve.all.get(Int(@last.curve) + change) else fail Malformed {}
  @last = Falloff { reach, curve }
  @last
}
