// Why rounded weights add up to what they should.

part of axis

proof fn totals_rise(span: Span, column: Int, whole: Whole) {
  claim span.rounded_weight(column, whole) >= 0
}

pub proof fn totals_are_level_outside(span: Span, column: Int, whole: Whole) {
  claim if column <= span.first() { span.total_before(column, whole) == 0 }
  claim if column >= span.stop() {
    span.total_before(column, whole) == span.total_before(span.stop(), whole)
  }

  claim if column >= span.stop() and span.inside == span.footprint {
    span.total_before(column, whole) == whole
  }
}

pub proof fn a_blend_is_within_its_values(
  span: Span,
  values: [Int],
  count: Int,
  whole: Whole,
  low: Int,
  high: Int,
) {
  require 0 <= count <= values.size
  require every k in Int(span.first())..min(count, span.stop()) { low <= values[k] <= high }

  claim low * span.total_before(count, whole)
    <= span.blended(values, count, whole)
    <= high * span.total_before(count, whole)

  totals_are_level_outside(span, count, whole)
  if count > 0 {
    a_blend_is_within_its_values(span, values, count - 1, whole, low, high)
    totals_are_level_outside(span, count - 1, whole)
    totals_rise(span, count - 1, whole)
    if span.first() < count <= span.stop() {
      mul_monotonic(low, values[count - 1], span.rounded_weight(count - 1, whole))
      mul_monotonic(values[count - 1], high, span.rounded_weight(count - 1, whole))
    }
  }
}

pub proof fn only_taps_count(span: Span, values: [Int], count: Int, whole: Whole) {
  require 0 <= count <= values.size

  claim if count <= span.first() or span.inside == 0 { span.blended(values, count, whole) == 0 }
  claim if count >= span.stop() {
    span.blended(values, count, whole) == span.blended(values, span.stop(), whole)
  }

  if count > 0 {
    only_taps_count(span, values, count - 1, whole)
    totals_are_level_outside(span, count, whole)
    totals_are_level_outside(span, count - 1, whole)
  }
}
