// Stores outlines as compact steps.
//
// A true bit comes before each outline and each stretch, and a false one after the last. A stretch
// has the step in whole pixels from the stretch before, which may be in another outline, then its
// start's fractions of a pixel, and then how its profile differs from that stretch's.

import ./outline { Outline, Point, Position, Stretch, fraction_bits, max_step, units_per_pixel }
import ./range_coder { Decoder, Encoder, Malformed, Number, NumberOdds, Odds }
import ./softness { Curve, Falloff, Profile, Reach, area_budget, hard_side }

pub simd fn write_outlines(edit encoder: Encoder, outlines: [Outline]) {
  var model = Model {}
  for outline in outlines {
    encoder.put_bit(edit model.has_outline, true)
    for stretch in outline.stretches {
      encoder.put_bit(edit model.has_stretch, true)
      model.path.write(edit encoder, stretch.start)
      model.inner.write(edit encoder, stretch.profile.inner)
      model.outer.write(edit encoder, stretch.profile.outer)
    }

    encoder.put_bit(edit model.has_stretch, false)
  }

  encoder.put_bit(edit model.has_outline, false)
}

pub simd fn read_outlines(edit source: Decoder, width: u16, height: u16) -> List<Outline> {
  claim never panics
  claim terminates
  claim if succeeds {
    result.sum(outline => outline.stretches.size) <= most_cracks(width, height)
  }

  var decoder = source  // A local copy stays in registers.
  var model = Model {}, outlines = List<Outline>(), area_left = area_budget(width, height)
  var limits = Limits { width, height, cracks_left: most_cracks(width, height) }
  while decoder.bit(edit model.has_outline) {
    invariant limits.cracks_left >= 0
    invariant outlines.sum(outline => outline.stretches.size) + limits.cracks_left
      <= most_cracks(width, height)
    decreases limits.cracks_left

    spec cracks_before = limits.cracks_left
    var stretches = List<Stretch>()
    while decoder.bit(edit model.has_stretch) {
      invariant 0 <= limits.cracks_left <= cracks_before - max(stretches.size - 1, 0)
      decreases limits.cracks_left + Int(stretches.is_empty())

      start = model.path.read(edit decoder)
      if stretches.last() is some(last) { limits.admit(last.start, start) }
      inner = model.inner.read(edit decoder)
      profile = Profile { inner, outer: model.outer.read(edit decoder) }
      area_left -= profile.area()
      if area_left < 0 { fail Malformed {} }
      stretches.push(Stretch { start, profile })
    }

    last = stretches.last() else fail Malformed {}
    limits.admit(last.start, stretches[0].start)
    outlines.push(Outline { stretches })
  }

  source = decoder
  outlines
}

// A traced contour stays in its frame, and passes between each two pixels at most once. Holding a
// file to that keeps its memory in proportion to its frame.
data Limits { width: u16, height: u16, cracks_left: Int }

fn most_cracks(width: u16, height: u16) -> Int { 2 * (Int(width) + 1) * (Int(height) + 1) }

inline fn Limits.admit(edit self, start: Point, end: Point) fails Malformed {
  span = max((end.x - start.x).abs(), (end.y - start.y).abs()).ceil_div(units_per_pixel)
  @cracks_left -= max(span, 1)
  is_in_frame = is_within(end.x, @width) and is_within(end.y, @height)
  if not is_in_frame or span > max_step or @cracks_left < 0 { fail Malformed {} }
}

fn is_within(position: Position, pixels: u16) -> Bool {
  0 <= position + units_per_pixel / 2 <= Int(pixels) * units_per_pixel
}

// What the writer and the reader have both learned so far.
data Model {
  has_outline: Odds = Odds(),
  has_stretch: Odds = Odds(),
  path: PathModel = PathModel {},
  inner: FalloffModel = FalloffModel {},
  outer: FalloffModel = FalloffModel {},
}

// A step is coded as its advance along the axis that the last step mostly followed, and then as how
// far it veers from that step's line.
data PathModel {
  last: Point = Point { x: 0, y: 0 },
  heading: Heading = Step { x: 1, y: 0 },
  advance: NumberOdds = NumberOdds(),
  veer: NumberOdds = NumberOdds(),
  x_fraction: FractionModel = FractionModel {},
  // A point is on a row or a column of pixel centers, so y depends on whether x has a fraction.
  y_fraction: [FractionModel; 2] = [FractionModel {}; 2],
}

fn PathModel.write(edit self, edit encoder: Encoder, point: Point) {
  step = step_between(@last, point)
  (advance, veer) = @heading.turn_to(step)
  encoder.put_number(edit @advance, advance)
  encoder.put_number(edit @veer, veer)

  x_fraction = point.x.floor_mod(units_per_pixel)
  @x_fraction.write(edit encoder, x_fraction)
  @y_fraction[Int(x_fraction == 0)].write(edit encoder, point.y.floor_mod(units_per_pixel))
  @move_to(point, step)
}

inline fn PathModel.read(edit self, edit decoder: Decoder) -> Point {
  advance = decoder.number(edit @advance)
  veer = decoder.number(edit @veer)
  step = @heading.after_turn(advance, veer)

  x_fraction = @x_fraction.read(edit decoder)
  y_fraction = @y_fraction[Int(x_fraction == 0)].read(edit decoder)
  point = Point { x: moved(@last.x, step.x, x_fraction), y: moved(@last.y, step.y, y_fraction) }
  @move_to(point, step)
  point
}

inline fn moved(from: Position, pixels: Distance, fraction: Fraction) -> Position {
  Position.of(((from >> fraction_bits) + pixels) * units_per_pixel + fraction)
    else fail Malformed {}
}

inline fn PathModel.move_to(edit self, point: Point, step: Step) {
  @last = point
  if step.x != 0 or step.y != 0 { @heading = step }
}

// A move in whole pixels.
data Step { x: Distance, y: Distance }

// An advance and a veer together come to less than this.
type Distance = Int where -(1 << 18) <= it <= 1 << 18

type Heading = Step where it.x != 0 or it.y != 0

fn step_between(from: Point, to: Point) -> Step {
  Step {
    x: (to.x >> fraction_bits) - (from.x >> fraction_bits),
    y: (to.y >> fraction_bits) - (from.y >> fraction_bits),
  }
}

// Returns the advance and the veer of the next step.
fn Step.turn_to(self, next: Step) -> (Int, Int) {
  if @x.abs() >= @y.abs() {
    (next.x * @x.sign(), next.y - next.x * @y / @x)
  } else {
    (next.y * @y.sign(), next.x - next.y * @x / @y)
  }
}

inline fn Step.after_turn(self, advance: Number, veer: Number) -> Step {
  require @x != 0 or @y != 0

  if @x.abs() >= @y.abs() {
    x = advance * @x.sign()
    Step { x, y: veer + x * @y / @x }
  } else {
    y = advance * @y.sign()
    Step { x: veer + y * @x / @y, y }
  }
}

type Fraction = Int where 0 <= it < units_per_pixel

// A fraction is coded from its lowest bit up. Rounding leaves zeros there, which cost very little.
data FractionModel { is_lowest_one: [Odds; fraction_bits] = [Odds(); fraction_bits] }

fn FractionModel.write(edit self, edit encoder: Encoder, fraction: Fraction) {
  for place in 0..fraction_bits {
    bit = (fraction >> place) & 1 == 1
    if fraction % (1 << place) == 0 {
      encoder.put_bit(edit @is_lowest_one[place], bit)
    } else {
      encoder.put_even_bit(bit)
    }
  }
}

inline fn FractionModel.read(edit self, edit decoder: Decoder) -> Fraction {
  var lowest = 0
  while not decoder.bit(edit @is_lowest_one[lowest]) {
    lowest += 1
    if lowest == fraction_bits { return 0 }
  }

  var fraction = 1 << lowest
  for place in lowest + 1..fraction_bits { fraction |= Int(decoder.even_bit()) << place }
  fraction
}

// A falloff is coded as the change in its reach, and then in its curve.
data FalloffModel {
  last: Falloff = hard_side,
  reach: NumberOdds = NumberOdds(),
  // The curve seldom changes unless the reach does.
  curve: [NumberOdds; 2] = [NumberOdds(); 2],
}

fn FalloffModel.write(edit self, edit encoder: Encoder, falloff: Falloff) {
  encoder.put_number(edit @reach, falloff.reach - @last.reach)
  change = Int(falloff.curve) - Int(@last.curve)
  encoder.put_number(edit @curve[Int(falloff.reach == @last.reach)], change)
  @last = falloff
}

inline fn FalloffModel.read(edit self, edit decoder: Decoder) -> Falloff {
  reach = Reach.of(@last.reach + decoder.number(edit @reach)) else fail Malformed {}
  change = decoder.number(edit @curve[Int(reach == @last.reach)])
  curve = Curve.all.get(Int(@last.curve) + change) else fail Malformed {}
  @last = Falloff { reach, curve }
  @last
}
