expect [1, 33, 41, max_reach].map(reach => reach_in_pixels(reach)) == [0.25, 1.0, 1.5, 256.0]

test "a distance is rounded down to a reach" {
  for reach in 1..=max_reach {
    expect reach_within(reach_in_pixels(reach)) == reach
    expect reach_within(reach_in_pixels(reach) * 0.999) == reach - 1
  }

  expect reach_within(0.0) == 0 and reach_within(1e9) == max_reach
}

test "each curve rises steadily from nothing to halfway" {
  [a, b, c, d] = each(Curve.all).factors
  fades = List.filled_by(1001, i => fade_at(F32(i) / 1000.0, a, b, c, d).to_int_clamped(-9, 999))
  expect fades[0] == 0 and fades[1000] == 127 and fades.is_sorted()
}
