// Stores outlines as compact steps.
//
// A true bit comes before each outline and each stretch, and a false one after the last. A stretch
// has the step in whole pixels from the stretch before, which may be in another outline, then its
// start's fractions of a pixel, and then how its profile differs from that stretch's.

part outline_reading

import ./outline { Outline, Point, Position, Stretch, fraction_bits, max_step, units_per_pixel }
import ./range_coder { Decoder, Encoder, Malformed, Number, NumberOdds, Odds }
import ./softness { Curve, Falloff, Profile, Reach, area_budget, hard_side }

// Fails if the reader would refuse the outlines.
pub simd fn write_outlines(edit encoder: Encoder, outlines: [Outline], width: u16, height: u16)
    fails Malformed {
  claim never panics
  claim if outlines.is_empty() { succeeds }
  claim if succeeds {
    every stream: [u8] {
      if encoder.leads_to(stream) {
        (old encoder).leads_to(stream)
          and spec_outlines((old encoder).reader(stream), width, height)
            == (stretches_of(outlines), encoder.reader(stream))
      }
    }
  }

  claim if succeeds {
    outlines.sum(outline => outline.stretches.size) <= most_cracks(width, height)
  }

  var model = Model {}, limits = Limits(width, height)
  for done, outline in outlines {
    invariant outlines[..done].sum(each => each.stretches.size) + limits.cracks_left
      <= most_cracks(width, height)
    invariant every stream: [u8] {
      if encoder.leads_to(stream) {
        (old encoder).leads_to(stream)
          and spec_outlines((old encoder).reader(stream), width, height)
            == Reading { decoder: encoder.reader(stream), model, limits }.outlines(
              stretches_of(outlines[..done])
            )
      }
    }

    encoder.put_bit(edit model.has_outline, true)
    write_stretches(edit encoder, edit model, edit limits, outline.stretches)
    prove stretches_of(outlines[..done + 1])
      == stretches_of(outlines[..done]) + [outline.stretches[..]]
  }

  encoder.put_bit(edit model.has_outline, false)
}

inline fn write_stretches(
  edit encoder: Encoder,
  edit model: Model,
  edit limits: Limits,
  stretches: [Stretch],
) fails Malformed {
  proved require is_within(model.path.last, 65_535, 65_535)

  claim never panics
  claim is_within(model.path.last, 65_535, 65_535)
  claim if succeeds {
    stretches.size <= old limits.cracks_left - limits.cracks_left
  }

  claim if succeeds {
    every stream: [u8] {
      if encoder.leads_to(stream) {
        (old encoder).leads_to(stream)
          and Reading {
            decoder: (old encoder).reader(stream),
            model: old model,
            limits: old limits,
          }.stretches([]) == (stretches, Reading { decoder: encoder.reader(stream), model, limits })
      }
    }
  }

  for done, stretch in stretches {
    invariant limits.cracks_left <= old limits.cracks_left - max(done - 1, 0)
    invariant every stream: [u8] {
      if encoder.leads_to(stream) {
        (old encoder).leads_to(stream)
          and Reading {
            decoder: (old encoder).reader(stream),
            model: old model,
            limits: old limits,
          }.stretches([])
            == Reading { decoder: encoder.reader(stream), model, limits }.stretches(
              stretches[..done]
            )
      }
    }

    limits = limits.after_stretch(stretches[..done].last(), stretch) else fail Malformed {}
    encoder.put_bit(edit model.has_stretch, true)
    model.write(edit encoder, stretch)
  }

  last = stretches.last() else fail Malformed {}
  limits = limits.after_step(last.start, stretches[0].start) else fail Malformed {}
  encoder.put_bit(edit model.has_stretch, false)
}

pub simd fn read_outlines(edit source: Decoder, width: u16, height: u16) -> List<Outline> {
  claim never panics
  claim terminates
  claim spec_outlines(old source, width, height)
    == if succeeds { some((stretches_of(result), source)) } else { none }
  claim if succeeds {
    result.sum(outline => outline.stretches.size) <= most_cracks(width, height)
  }

  var decoder = source  // A local copy stays in registers.
  var model = Model {}, limits = Limits(width, height), outlines = List<Outline>()
  while decoder.bit(edit model.has_outline) {
    invariant Reading { decoder, model, limits }.outlines(stretches_of(outlines))
      == spec_outlines(source, width, height)
    invariant outlines.sum(outline => outline.stretches.size) + limits.cracks_left
      <= most_cracks(width, height)
    decreases limits.cracks_left

    spec before = outlines
    stretches = read_stretches(edit decoder, edit model, edit limits)
    spec added = stretches[..]
    outlines.push(Outline { stretches })
    prove stretches_of(outlines) == stretches_of(before) + [added]
  }

  source = decoder
  outlines
}

inline fn read_stretches(
  edit decoder: Decoder,
  edit model: Model,
  edit limits: Limits,
) -> List<Stretch> {
  spec whole = Reading { decoder: old decoder, model: old model, limits: old limits }.stretches([])

  claim whole
    == if succeeds { some((result[..], Reading { decoder, model, limits })) } else { none }
  claim if succeeds {
    0 < result.size <= old limits.cracks_left - limits.cracks_left
  }

  var stretches = List<Stretch>()
  while decoder.bit(edit model.has_stretch) {
    invariant Reading { decoder, model, limits }.stretches(stretches) == whole
    invariant limits.cracks_left <= old limits.cracks_left - max(stretches.size - 1, 0)
    decreases limits.cracks_left + Int(stretches.is_empty())

    stretch = model.read(edit decoder)
    limits = limits.after_stretch(stretches.last(), stretch) else fail Malformed {}
    stretches.push(stretch)
  }

  last = stretches.last() else fail Malformed {}
  limits = limits.after_step(last.start, stretches[0].start) else fail Malformed {}
  stretches
}

// A traced contour stays in its frame, and passes between each two pixels at most once. Holding a
// file to that keeps its memory in proportion to its frame.
data Limits { width: u16, height: u16, cracks_left: Size, area_left: Size }

fn Limits.new(width: u16, height: u16) -> Limits {
  Limits {
    width,
    height,
    cracks_left: most_cracks(width, height),
    area_left: area_budget(width, height),
  }
}

fn most_cracks(width: u16, height: u16) -> Size { 2 * (Int(width) + 1) * (Int(height) + 1) }

// These two return what's left, or none if a limit has been passed.
inline fn Limits.after_stretch(self, previous: Stretch?, stretch: Stretch) -> Limits? {
  if not is_within(stretch.start, @width, @height) { return none }
  left = Limits { ..self, area_left: try Size.of(@area_left - stretch.profile.area()) }
  if previous is some(last) { left.after_step(last.start, stretch.start) } else { left }
}

inline fn Limits.after_step(self, start: Point, end: Point) -> Limits? {
  span = max((end.x - start.x).abs(), (end.y - start.y).abs()).ceil_div(units_per_pixel)
  if span > max_step { return none }
  Limits { ..self, cracks_left: try Size.of(@cracks_left - max(span, 1)) }
}

fn is_within(point: Point, width: u16, height: u16) -> Bool {
  half = units_per_pixel / 2
  0 <= point.x + half <= Int(width) * units_per_pixel
    and 0 <= point.y + half <= Int(height) * units_per_pixel
}

// What the writer and the reader have both learned so far.
data Model {
  has_outline: Odds = Odds(),
  has_stretch: Odds = Odds(),
  path: PathModel = PathModel {},
  inner: FalloffModel = FalloffModel {},
  outer: FalloffModel = FalloffModel {},
}

inline fn Model.write(edit self, edit encoder: Encoder, stretch: Stretch) {
  proved require is_within(@path.last, 65_535, 65_535) and is_within(stretch.start, 65_535, 65_535)

  claim @path.last == stretch.start
  claim never panics
  claim every stream: [u8] {
    if encoder.leads_to(stream) {
      (old encoder).leads_to(stream)
        and (old self).spec_stretch((old encoder).reader(stream))
          == (stretch, self, encoder.reader(stream))
    }
  }

  @path.write(edit encoder, stretch.start)
  @inner.write(edit encoder, stretch.profile.inner)
  @outer.write(edit encoder, stretch.profile.outer)
}

inline fn Model.read(edit self, edit decoder: Decoder) -> Stretch {
  claim (old self).spec_stretch(old decoder)
    == if succeeds { some((result, self, decoder)) } else { none }

  start = @path.read(edit decoder)
  inner = @inner.read(edit decoder)
  Stretch { start, profile: Profile { inner, outer: @outer.read(edit decoder) } }
}

// A step is coded as its advance along the axis that the last step mostly followed, and then as how
// far it veers from that step's line.
data PathModel {
  last: Point = Point { x: 0, y: 0 },
  heading: Heading = Step { x: 1, y: 0 },
  advance: NumberOdds = NumberOdds(),
  veer: NumberOdds = NumberOdds(),
  x_fraction: FractionModel = FractionModel {},
  // A point is on a row or a column of pixel centers, so y depends on whether x has a fraction.
  y_fraction: [FractionModel; 2] = [FractionModel {}; 2],
}

fn PathModel.write(edit self, edit encoder: Encoder, point: Point) {
  proved require is_within(@last, 65_535, 65_535) and is_within(point, 65_535, 65_535)

  claim @last == point
  claim never panics
  claim every stream: [u8] {
    if encoder.leads_to(stream) {
      (old encoder).leads_to(stream)
        and (old self).spec_read((old encoder).reader(stream))
          == (point, self, encoder.reader(stream))
    }
  }

  step = step_between(@last, point)
  (advance, veer) = @heading.turn_to(step)
  encoder.put_number(edit @advance, advance)
  encoder.put_number(edit @veer, veer)

  x_fraction = point.x.floor_mod(units_per_pixel)
  @x_fraction.write(edit encoder, x_fraction)
  @y_fraction[Int(x_fraction == 0)].write(edit encoder, point.y.floor_mod(units_per_pixel))
  @move_to(point, step)
}

inline fn PathModel.read(edit self, edit decoder: Decoder) -> Point {
  claim (old self).spec_read(old decoder)
    == if succeeds { some((result, self, decoder)) } else { none }

  advance = decoder.number(edit @advance)
  veer = decoder.number(edit @veer)
  step = @heading.after_turn(advance, veer)

  x_fraction = @x_fraction.read(edit decoder)
  y_fraction = @y_fraction[Int(x_fraction == 0)].read(edit decoder)
  x = moved(@last.x, step.x, x_fraction) else fail Malformed {}
  y = moved(@last.y, step.y, y_fraction) else fail Malformed {}
  point = Point { x, y }
  @move_to(point, step)
  point
}

inline fn moved(from: Position, pixels: Distance, fraction: Fraction) -> Position? {
  Position.of(((from >> fraction_bits) + pixels) * units_per_pixel + fraction)
}

inline fn PathModel.move_to(edit self, point: Point, step: Step) {
  @last = point
  if step.x != 0 or step.y != 0 { @heading = step }
}

// A move in whole pixels.
data Step { x: Distance, y: Distance }

// An advance and a veer together come to less than this.
type Distance = Int where -(1 << 18) <= it <= 1 << 18

type Heading = Step where it.x != 0 or it.y != 0

fn step_between(from: Point, to: Point) -> Step {
  Step {
    x: (to.x >> fraction_bits) - (from.x >> fraction_bits),
    y: (to.y >> fraction_bits) - (from.y >> fraction_bits),
  }
}

// Returns the advance and the veer of the next step.
fn Step.turn_to(self, next: Step) -> (Number, Number) {
  proved require (@x != 0 or @y != 0) and next.x.abs() <= 65_535 and next.y.abs() <= 65_535

  claim never panics
  claim @after_turn(result.0, result.1) == next

  if @x.abs() >= @y.abs() {
    (next.x * @x.sign(), next.y - next.x * @y / @x)
  } else {
    (next.y * @y.sign(), next.x - next.y * @x / @y)
  }
}

inline fn Step.after_turn(self, advance: Number, veer: Number) -> Step {
  require @x != 0 or @y != 0

  if @x.abs() >= @y.abs() {
    x = advance * @x.sign()
    Step { x, y: veer + x * @y / @x }
  } else {
    y = advance * @y.sign()
    Step { x: veer + y * @x / @y, y }
  }
}

type Fraction = Int where 0 <= it < units_per_pixel

// A fraction is coded from its lowest bit up. Rounding leaves zeros there, which cost very little.
data FractionModel { is_lowest_one: [Odds; fraction_bits] = [Odds(); fraction_bits] }

fn FractionModel.write(edit self, edit encoder: Encoder, fraction: Fraction) {
  claim never panics
  claim every stream: [u8] {
    if encoder.leads_to(stream) {
      (old encoder).leads_to(stream)
        and (old self).spec_read((old encoder).reader(stream), 0, 0)
          == (fraction, self, encoder.reader(stream))
    }
  }

  for place in 0..fraction_bits {
    invariant every stream: [u8] {
      if encoder.leads_to(stream) {
        (old encoder).leads_to(stream)
          and (old self).spec_read((old encoder).reader(stream), 0, 0)
            == @spec_read(encoder.reader(stream), place, fraction % (1 << place))
      }
    }

    bit = (fraction >> place) & 1 == 1
    if fraction % (1 << place) == 0 {
      encoder.put_bit(edit @is_lowest_one[place], bit)
    } else {
      encoder.put_even_bit(bit)
    }
  }
}

inline fn FractionModel.read(edit self, edit decoder: Decoder) -> Fraction {
  spec whole = (old self).spec_read(old decoder, 0, 0)

  claim whole == if succeeds { some((result, self, decoder)) } else { none }

  var lowest = 0
  while not decoder.bit(edit @is_lowest_one[lowest]) {
    invariant 0 <= lowest < fraction_bits and @spec_read(decoder, lowest, 0) == whole

    lowest += 1
    if lowest == fraction_bits { return 0 }
  }

  var fraction = 1 << lowest
  for place in lowest + 1..fraction_bits {
    invariant 0 < fraction < 1 << place and @spec_read(decoder, place, fraction) == whole

    fraction += Int(decoder.even_bit()) << place
  }

  fraction
}

// A falloff is coded as the change in its reach, and then in its curve.
data FalloffModel {
  last: Falloff = hard_side,
  reach: NumberOdds = NumberOdds(),
  // The curve seldom changes unless the reach does.
  curve: [NumberOdds; 2] = [NumberOdds(); 2],
}

fn FalloffModel.write(edit self, edit encoder: Encoder, falloff: Falloff) {
  claim never panics
  claim every stream: [u8] {
    if encoder.leads_to(stream) {
      (old encoder).leads_to(stream)
        and (old self).spec_read((old encoder).reader(stream))
          == (falloff, self, encoder.reader(stream))
    }
  }

  encoder.put_number(edit @reach, falloff.reach - @last.reach)
  change = Int(falloff.curve) - Int(@last.curve)
  encoder.put_number(edit @curve[Int(falloff.reach == @last.reach)], change)
  @last = falloff
}

inline fn FalloffModel.read(edit self, edit decoder: Decoder) -> Falloff {
  claim (old self).spec_read(old decoder)
    == if succeeds { some((result, self, decoder)) } else { none }

  reach = Reach.of(@last.reach + decoder.number(edit @reach)) else fail Malformed {}
  change = decoder.number(edit @curve[Int(reach == @last.reach)])
  curve = Curve.all.get(Int(@last.curve) + change) else fail Malformed {}
  @last = Falloff { reach, curve }
  @last
}
