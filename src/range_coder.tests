import random

test "numbers read back, and use up the stream" (numbers: List<Number>) {
  var encoder = Encoder {}, odds = NumberOdds {}
  for number in numbers { encoder.put_number(edit odds, number) }
  bytes = encoder.finish()
  var decoder = Decoder(bytes)
  odds = NumberOdds {}
  for number in numbers { expect decoder.number(edit odds) == number }
  expect decoder.is_at_end()
}

// Long runs drive the odds to their limits, and long streams have carries that ripple.
test "bits read back, and take little more than their entropy" {
  chance = each(0.0002, 0.1, 0.5, 0.9998)
  var rng = random.new(7), encoder = Encoder {}, odds = Odds {}
  bits = List.filled_by(100_000, _ => rng.chance(chance))
  for bit in bits { encoder.put_bit(edit odds, bit) }
  bytes = encoder.finish()
  share = F64(bits.count(bit => bit)) / 100_000.0
  entropy = -(share * share.log2() + (1.0 - share) * (1.0 - share).log2())
  expect F64(8 * bytes.size) < 100_000.0 * (entropy * 1.03 + 0.003)

  var decoder = Decoder(bytes)
  odds = Odds {}
  for bit in bits { expect decoder.bit(edit odds) == bit }
}

test "a stream that runs out is malformed" {
  expect Decoder([1, 2, 3, 4, 5]) fails Malformed {}
  var decoder = Decoder([1, 2, 3, 4, 5, 6, 7])
  for _ in 0..16 { _ = decoder.even_bit() }
  expect decoder.even_bit() fails Malformed {}
}
