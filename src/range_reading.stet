// What a stream means, for proofs. The decoder is proved to read any stream just as these functions
// do, and the encoder to write one in which they find what it was given.
//
// Their names start with `spec_`, as do those of the other readers that are only for proofs.
//
// Each returns a value, and the odds and the decoder that follow it, or none if the stream runs
// out.

part of range_coder

pub spec fn Decoder.spec_bit(self, odds: Odds) -> (Bool, Odds, Decoder)? {
  opaque

  share = (@range >> 16) * odds.chance
  bit = @code < share
  (code, range) = if bit { (@code, share) } else { (@code - share, @range - share) }
  if range >= least_range {
    return (bit, odds.after(bit), Decoder { rest: @rest, code, range })
  }

  if @rest.size < 2 { return none }
  next = 256 * @rest[0] + @rest[1]
  (
    bit,
    odds.after(bit),
    Decoder { rest: @rest[2..], code: code * 65_536 + next, range: range * 65_536 },
  )
}

spec fn Odds.after(self, bit: Bool) -> Odds {
  shift = (@seen + 1).bit_width()
  chance = if bit { @chance + ((65_535 - @chance) >> shift) } else { @chance - (@chance >> shift) }
  Odds { chance, seen: min(@seen + 1, settled) }
}

pub spec fn Decoder.spec_even_bit(self) -> (Bool, Decoder)? {
  (bit, _, rest) = try @spec_bit(Odds {})
  (bit, rest)
}

pub spec fn Decoder.spec_number(self, odds: NumberOdds) -> (Number, NumberOdds, Decoder)? {
  opaque

  (is_zero, learned, rest) = try @spec_is_zero(odds)
  if is_zero { (0, learned, rest) } else { rest.spec_nonzero(learned) }
}

pub spec fn Decoder.spec_is_zero(self, odds: NumberOdds) -> (Bool, NumberOdds, Decoder)? {
  (bit, is_zero, rest) = try @spec_bit(odds.is_zero)
  (bit, NumberOdds { ..odds, is_zero }, rest)
}

pub spec fn Decoder.spec_nonzero(self, odds: NumberOdds) -> (Number, NumberOdds, Decoder)? {
  opaque

  (sign, is_negative, after_sign) = try @spec_bit(odds.is_negative)
  (width, learned, after_width) = try after_sign.spec_width(NumberOdds { ..odds, is_negative }, 1)
  (magnitude, rest) = try after_width.spec_digits(1, width - 1)
  (try Number.of(if sign { -magnitude } else { magnitude }), learned, rest)
}

// Reads the rest of a width that's known to be at least `width`.
spec fn Decoder.spec_width(self, odds: NumberOdds, width: Int) -> (Int, NumberOdds, Decoder)? {
  decreases max_number_width - width

  if not (0 < width < max_number_width) { return (width, odds, self) }
  var learned = odds
  (is_wider, next, rest) = try @spec_bit(odds.is_wider[width])
  learned.is_wider[width] = next
  if is_wider { rest.spec_width(learned, width + 1) } else { (width, learned, rest) }
}

// Reads `count` more bits onto the low end of a number.
spec fn Decoder.spec_digits(self, number: Int, count: Int) -> (Int, Decoder)? {
  decreases count

  if count <= 0 { return (number, self) }
  (bit, rest) = try @spec_even_bit()
  rest.spec_digits(2 * number + Int(bit), count - 1)
}

// The encoder's `bytes` and `low` are the least that a stream can start with, and `range` is how
// much more it can be. This is how far a stream is above that least.
spec fn Encoder.code_in(self, stream: [u8]) -> Int {
  require @bytes.size + window_bytes <= stream.size

  big_endian(stream[..@bytes.size + window_bytes]) - (big_endian(@bytes) * full_range + @low)
}

// Whether the encoder could still finish with this stream.
pub spec fn Encoder.leads_to(self, stream: [u8]) -> Bool {
  opaque

  @bytes.size + window_bytes <= stream.size and 0 <= @code_in(stream) < @range
}

// A decoder of such a stream, once it has read all that's been written so far.
pub spec fn Encoder.reader(self, stream: [u8]) -> Decoder {
  opaque

  if not @leads_to(stream) { return Decoder { rest: [], code: 0, range: full_range } }
  Decoder {
    rest: stream[@bytes.size + window_bytes..],
    code: u64(@code_in(stream)),
    range: u64(@range),
  }
}
