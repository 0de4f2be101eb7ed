// The exact value of a view's pixel, in the steps that README.md gives.

import /src/mask { Mask }

// A window along one direction, in 256ths of a pixel, and how many footprints it's cut into.
pub data Cut { start: Int, length: Int, count: Int }

data Interval { from: i128, to: i128 }

// How long each matte pixel is within the box, and the fraction that turns a total into a value.
data Weighing { lengths: List<(Int, i128)>, numerator: i128, denominator: i128 }

// Returns the value rounded down and rounded up, which are the same for a whole number.
pub fn allowed_grays(
  shown: Mask,
  across: Cut,
  down: Cut,
  x: Int,
  y: Int,
  black: u8,
  white: u8,
) -> (u8, u8) {
  columns = weighing(across, x, shown.width) else return (0, 0)
  rows = weighing(down, y, shown.height) else return (0, 0)
  var total: i128 = 0
  for (row, height) in rows.lengths {
    for (column, width) in columns.lengths { total += shown.at(column, row) * width * height }
  }

  numerator = total * columns.numerator * rows.numerator
  denominator = columns.denominator * rows.denominator
  if numerator <= black * denominator { return (0, 0) }
  if numerator >= white * denominator { return (255, 255) }
  down_and_up((numerator - black * denominator) * 255, (white - black) * denominator)
}

fn down_and_up(numerator: i128, denominator: i128) -> (u8, u8) {
  (u8(numerator / denominator), u8((numerator + denominator - 1) / denominator))
}

// Returns none if no share of the footprint is within the frame.
fn weighing(cut: Cut, at: Int, frame_size: Int) -> Weighing? {
  pixel = i128(512 * cut.count)
  frame = Interval { from: 0, to: frame_size * pixel }
  footprint = Interval { from: edge(cut, at), to: edge(cut, at + 1) }
  if footprint.within(frame).length() == 0 { return none }

  center = (footprint.from + footprint.to) / 2
  widened = Interval { from: center - pixel / 2, to: center + pixel / 2 }
  box = (if footprint.length() < pixel { widened } else { footprint }).within(frame)

  var lengths = List<(Int, i128)>()
  for number in Int(box.from / pixel)..=Int(box.to / pixel) {
    square = Interval { from: number * pixel, to: (number + 1) * pixel }
    lengths.push((number, square.within(box).length()))
  }

  // In its lowest terms, the value fits in an i128.
  numerator = Int(footprint.within(frame).length())
  denominator = Int(footprint.length() * box.length())
  common = numerator.gcd(denominator)
  Weighing { lengths, numerator: numerator / common, denominator: denominator / common }
}

// Where a footprint starts, in units of which a matte pixel has 512 for each footprint.
fn edge(cut: Cut, at: Int) -> i128 { 2 * (cut.start * cut.count + cut.length * at) }

fn Interval.within(self, other: Interval) -> Interval {
  Interval { from: max(@from, other.from), to: min(@to, other.to) }
}

fn Interval.length(self) -> i128 { max(@to - @from, 0) }
