// Why rounded weights add up to what they should.

part of axis

proof fn totals_rise(span: Span, column: Int, whole: Whole) {
  claim span.rounded_weight(column, whole) >= 0
}

pub proof fn totals_are_level_outside(span: Span, column: Int, whole: Whole) {
  claim if column <= span.first() { span.total_before(column, whole) == 0 }
  claim if column >= span.stop() {
    span.total_before(column, whole) == span.total_before(span.stop(), whole)
  }

  claim if column >= span.stop() and span.inside == span.footprint {
    span.total_before(column, whole) == whole
  }
}

pub proof fn a_blend_is_within_its_values(
  span: Span,
  values: [Int],
  count: Int,
  whole: Whole,
  low: Int,
  high: Int,
) {
  require 0 <= count <= values.size
  require every k in Int(span.first())..min(count, span.stop()) { low <= values[k] <= high }

  claim low * span.total_before(count, whole)
    <= span.blended(values, count, whole)
    <= high * span.total_before(count, whole)

  totals_are_level_outside(span, count, whole)
  if count > 0 {
    a_blend_is_within_its_values(span, values, count - 1, whole, low, high)
    totals_are_level_outside(span, count - 1, whole)
    totals_rise(span, count - 1, whole)
    if span.first() < count <= span.stop() {
      mul_monotonic(low, values[count - 1], span.rounded_weight(count - 1, whole))
      mul_monotonic(values[count - 1], high, span.rounded_weight(count - 1, whole))
    }
  }
}

pub proof fn only_taps_count(span: Span, values: [Int], count: Int, whole: Whole) {
  require 0 <= count <= values.size

  claim if count <= span.first() or span.inside == 0 { span.blended(values, count, whole) == 0 }
  claim if count >= span.stop() {
    span.blended(values, count, whole) == span.blended(values, span.stop(), whole)
  }

  if count > 0 {
    only_taps_count(span, values, count - 1, whole)
    totals_are_level_outside(span, count, whole)
    totals_are_level_outside(span, count - 1, whole)
  }
}

// The first `count` values, each times how much of the span it covers.
pub spec fn Span.exact_total(self, values: [Int], count: Int) -> Int {
  require count <= values.size

  if count <= 0 { return 0 }
  @exact_total(values, count - 1) + (@covered(count) - @covered(count - 1)) * values[count - 1]
}

// What's lost in rounding a running total, times the divisor.
spec fn Span.remainder(self, column: Int, whole: Whole) -> Int {
  whole * (@inside * @covered(column)) - @total_before(column, whole) * @divisor()
}

proof fn a_remainder_is_small(span: Span, column: Int, whole: Whole) {
  require span.inside > 0

  claim 0 <= span.remainder(column, whole) < span.divisor()
}

// How far a blend is below its exact total, times the divisor.
pub spec fn Span.shortfall(self, values: [Int], count: Int, whole: Whole) -> Int {
  require count <= values.size

  whole * @inside * @exact_total(values, count) - @blended(values, count, whole) * @divisor()
}

// What one weight loses the next gains, so each value adds at most half of `most` to the error.
proof fn errors_mostly_cancel(span: Span, values: [Int], count: Int, whole: Whole, most: Int) {
  require span.inside > 0, 0 <= count <= values.size, every value in values { 0 <= value <= most }

  claim (2 * span.shortfall(values, count, whole) - most * span.remainder(count, whole)).abs()
    <= count * (most * span.divisor())

  if count > 0 {
    errors_mostly_cancel(span, values, count - 1, whole, most)
    change = span.remainder(count, whole) - span.remainder(count - 1, whole)
    a_shortfall_grows(span, values, count, whole)
    a_product_is_within(change, 2 * values[count - 1] - most, span.divisor(), most)
  }
}

pub proof fn a_product_is_within(a: Int, b: Int, most_a: Int, most_b: Int) {
  require a.abs() <= most_a, b.abs() <= most_b

  claim (a * b).abs() <= most_a * most_b
}

pub proof fn a_blend_is_nearly_exact(span: Span, values: [Int], whole: Whole, most: Int) {
  require span.inside > 0, values.size <= 65_535, most >= 0
  require every value in values { 0 <= value <= most }

  claim span.shortfall(values, values.size, whole).abs() <= 32_768 * (most * span.divisor())

  errors_mostly_cancel(span, values, values.size, whole, most)
  a_remainder_is_small(span, values.size, whole)
}

// A span of one or two columns has hardly any weights to round.
pub proof fn a_short_blend_is_nearer(span: Span, values: [Int], whole: Whole, most: Int) {
  require span.inside > 0, span.stop() <= values.size, span.stop() - span.first() <= 2
  require every value in values { 0 <= value <= most }

  claim span.shortfall(values, values.size, whole).abs() <= most * span.divisor()

  (first, stop) = (Int(span.first()), Int(span.stop()))
  only_taps_fall_short(span, values, first, whole)
  only_taps_fall_short(span, values, values.size, whole)
  totals_are_level_outside(span, first, whole)
  a_shortfall_grows(span, values, first + 1, whole)
  a_shortfall_grows(span, values, stop, whole)
  two_remainders_are_within(
    span.remainder(first + 1, whole),
    span.remainder(stop, whole),
    values[first],
    values[stop - 1],
    span.divisor(),
    most,
  )
}

proof fn two_remainders_are_within(r: Int, s: Int, a: Int, b: Int, divisor: Int, most: Int) {
  require 0 <= r < divisor, 0 <= s < divisor, 0 <= a <= most, 0 <= b <= most

  claim (r * a + (s - r) * b).abs() <= most * divisor
}

proof fn a_shortfall_grows(span: Span, values: [Int], count: Int, whole: Whole) {
  require 0 < count <= values.size

  claim span.shortfall(values, count, whole)
    == span.shortfall(values, count - 1, whole)
      + (span.remainder(count, whole) - span.remainder(count - 1, whole)) * values[count - 1]
}

proof fn only_taps_fall_short(span: Span, values: [Int], count: Int, whole: Whole) {
  require 0 <= count <= values.size

  claim if count <= span.first() { span.shortfall(values, count, whole) == 0 }
  claim if count >= span.stop() {
    span.shortfall(values, count, whole) == span.shortfall(values, span.stop(), whole)
  }

  if count > 0 {
    only_taps_fall_short(span, values, count - 1, whole)
    a_shortfall_grows(span, values, count, whole)
    if count <= span.first() or count > span.stop() {
      prove span.covered(count) == span.covered(count - 1)
    }
  }
}

// If two lists are nearly in proportion, so are their exact totals.
pub proof fn totals_keep_proportion(
  span: Span,
  xs: [Int],
  ys: [Int],
  count: Int,
  a: Int,
  b: Int,
  error: Int,
) {
  require 0 <= count <= xs.size == ys.size
  require every k in 0..xs.size { (a * xs[k] - b * ys[k]).abs() <= error }

  claim (a * span.exact_total(xs, count) - b * span.exact_total(ys, count)).abs()
    <= span.covered(count) * error

  if count > 0 {
    totals_keep_proportion(span, xs, ys, count - 1, a, b, error)
    length = span.covered(count) - span.covered(count - 1)
    a_product_is_within(length, a * xs[count - 1] - b * ys[count - 1], length, error)
  }
}
