// An adaptive binary range coder. A choice that's easy to predict takes a small part of a bit.
//
// The range is kept between 2^32 and 2^48, and moves through the stream two bytes at a time.

part range_reading

const window_bytes = 6
const full_range = 1 << 48
const least_range = 1 << 32

// The stream ended early, or held something that no encoder writes.
pub data Malformed {}

// What one kind of choice has been so far: the chance in 65,536 that the next is true.
pub type Odds { chance: Chance = 1 << 15, seen: Seen = 0 }

type Chance = u16 where it > 0
type Seen = u16 where it <= settled

pub fn Odds.new() -> Odds { Odds {} }

// It learns quickly at first, since a file is short, and then settles.
inline fn Odds.learn(edit self, bit: Bool) {
  claim self == (old self).after(bit)

  if @seen >= settled {
    @move_toward(bit, (settled + 1).bit_width())
  } else {
    @seen += 1
    @move_toward(bit, @seen.bit_width())
  }
}

const settled = 63

inline fn Odds.move_toward(edit self, bit: Bool, shift: Int) {
  require 1 <= shift <= 8

  @chance = if bit { @chance + (~@chance >> shift) } else { @chance - (@chance >> shift) }
}

const max_number_width = 17

pub type Number = Int where -(1 << max_number_width) < it < 1 << max_number_width

// The odds for a signed number. It's coded as whether it's 0, its sign, its width in unary, and
// then its lower bits as they are.
pub type NumberOdds {
  is_zero: Odds = Odds {},
  is_negative: Odds = Odds {},
  is_wider: [Odds; max_number_width] = [Odds {}; max_number_width],
}

pub fn NumberOdds.new() -> NumberOdds { NumberOdds {} }

pub type Encoder { bytes: List<u8> = [], low: Int = 0, range: Int = full_range }
  claim least_range <= @range <= full_range and has_room_to_carry(@bytes, @low, @range)

// Whether all of low..low + range carries at most 1 into the bytes, and never out of the first.
spec fn has_room_to_carry(bytes: [u8], low: Int, range: Int) -> Bool {
  0 <= low
    and low + range <= 2 * full_range
    and (low + range <= full_range or big_endian(bytes) + 1 < pow256(bytes.size))
}

pub fn Encoder.new() -> Encoder { Encoder {} }

pub inline fn Encoder.put_bit(edit self, edit odds: Odds, bit: Bool) {
  claim never panics
  claim every stream: [u8] {
    if @leads_to(stream) {
      (old self).leads_to(stream)
        and (old self).reader(stream).spec_bit(old odds) == (bit, odds, @reader(stream))
    }
  }

  share = (@range >> 16) * odds.chance
  if bit {
    odds.learn(true)
    @range = share
  } else {
    odds.learn(false)
    @low += share
    @range -= share
  }

  if @range < least_range {
    @low = shift_out(edit @bytes, @low)
    @range <<= 16
  }
}

// Writes a bit that's as likely to be true as false.
pub fn Encoder.put_even_bit(edit self, bit: Bool) {
  claim never panics
  claim every stream: [u8] {
    if @leads_to(stream) {
      (old self).leads_to(stream)
        and (old self).reader(stream).spec_even_bit() == (bit, @reader(stream))
    }
  }

  var even = Odds {}
  @put_bit(edit even, bit)
}

pub inline fn Encoder.put_number(edit self, edit odds: NumberOdds, number: Number) {
  claim never panics
  claim every stream: [u8] {
    if @leads_to(stream) {
      (old self).leads_to(stream)
        and (old self).reader(stream).spec_number(old odds) == (number, odds, @reader(stream))
    }
  }

  @put_bit(edit odds.is_zero, number == 0)
  if number != 0 { @put_nonzero(edit odds, number) }
}

simd fn Encoder.put_nonzero(edit self, edit odds: NumberOdds, number: Number) {
  proved require number != 0

  claim never panics
  claim every stream: [u8] {
    if @leads_to(stream) {
      (old self).leads_to(stream)
        and (old self).reader(stream).spec_nonzero(old odds) == (number, odds, @reader(stream))
    }
  }

  @put_bit(edit odds.is_negative, number < 0)
  width = number.abs().bit_width()
  @put_width(edit odds, width)
  @put_digits(number.abs(), width - 1)
}

inline fn Encoder.put_width(edit self, edit odds: NumberOdds, width: Int) {
  require 0 < width <= max_number_width

  claim never panics
  claim every stream: [u8] {
    if @leads_to(stream) {
      (old self).leads_to(stream)
        and (old self).reader(stream).spec_width(old odds, 1) == (width, odds, @reader(stream))
    }
  }

  for tried in 1..width {
    invariant every stream: [u8] {
      if @leads_to(stream) {
        (old self).leads_to(stream)
          and (old self).reader(stream).spec_width(old odds, 1)
            == @reader(stream).spec_width(odds, tried)
      }
    }

    @put_bit(edit odds.is_wider[tried], true)
  }

  if width < max_number_width { @put_bit(edit odds.is_wider[width], false) }
}

// Writes all of a number's bits but the highest.
inline fn Encoder.put_digits(edit self, number: Size, count: Int) {
  require 0 <= count < max_number_width
  proved require number >> count == 1

  claim never panics
  claim every stream: [u8] {
    if @leads_to(stream) {
      (old self).leads_to(stream)
        and (old self).reader(stream).spec_digits(1, count) == (number, @reader(stream))
    }
  }

  for place in reverse 0..count {
    invariant every stream: [u8] {
      if @leads_to(stream) {
        (old self).leads_to(stream)
          and (old self).reader(stream).spec_digits(1, count)
            == @reader(stream).spec_digits(number >> place, place)
      }
    }

    @put_even_bit((number >> place) & 1 == 1)
  }
}

// How many bytes the stream would have, if it were finished now.
pub fn Encoder.size(self) -> Int {
  claim every stream: [u8] {
    if @leads_to(stream) { result <= stream.size }
  }

  @bytes.size + window_bytes
}

pub fn Encoder.finish(take self) -> List<u8> {
  claim never panics
  claim (old self).leads_to(result) and (old self).reader(result).is_at_end()

  var bytes = take @bytes, low = @low
  for _ in 0..window_bytes / 2 { low = shift_out(edit bytes, low) }
  bytes
}

// Writes the top two bytes of `low`, after carrying into the bytes that are already written.
// Returns the rest of it, moved up.
fn shift_out(edit bytes: List<u8>, low: Int) -> Int {
  proved require has_room_to_carry(bytes, low, 1)

  claim never panics
  claim bytes.size == old bytes.size + 2 and result == low % least_range * 65_536
  claim big_endian(bytes) == big_endian(old bytes) * 65_536 + low / least_range

  if low >= full_range { carry_into(edit bytes) }
  bytes.put_be16(u16.wrap(low >> 32))
  (low % least_range) << 16
}

inline fn carry_into(edit bytes: [u8]) {
  proved require big_endian(bytes) + 1 < pow256(bytes.size)

  claim big_endian(bytes) == big_endian(old bytes) + 1

  for at in reverse 0..bytes.size {
    // The carry has only passed through bytes of 255.
    invariant every k in at..bytes.size { (old bytes)[k] == 255 and bytes[k] == 0 }

    bytes[at] +%= 1
    if bytes[at] != 0 {
      proof carried(old bytes, bytes, at)
      return
    }
  }

  proof all_ones(old bytes)
}

proof fn carried(before: [u8], after: [u8], at: Int) {
  require after.size == before.size, 0 <= at < before.size
  require after[..at] == before[..at], after[at] == before[at] + 1
  require every k in at + 1..before.size { before[k] == 255 and after[k] == 0 }
  decreases before.size

  claim big_endian(after) == big_endian(before) + 1

  if at < before.size - 1 {
    carried(before[..before.size - 1], after[..after.size - 1], at)
  }
}

proof fn all_ones(bytes: [u8]) {
  require every byte in bytes { byte == 255 }

  claim big_endian(bytes) + 1 == pow256(bytes.size)
}

pub type Decoder { rest: [u8], code: u64, range: u64 } where code < range <= full_range

pub fn Decoder.new(bytes: [u8]) -> Decoder fails Malformed {
  claim if Encoder().leads_to(bytes) { succeeds and result == Encoder().reader(bytes) }

  if bytes.size < window_bytes { fail Malformed {} }
  code = (u64(bytes.load_be32(0)) << 16) | bytes.load_be16(4)
  Decoder { rest: bytes[window_bytes..], code, range: full_range }
}

pub inline fn Decoder.bit(edit self, edit odds: Odds) -> Bool fails Malformed {
  claim (old self).spec_bit(old odds) == if succeeds { some((result, odds, self)) } else { none }

  share = (@range >> 16) * odds.chance
  if @code < share {
    odds.learn(true)
    @range = share
    @refill()
    true
  } else {
    odds.learn(false)
    @code -= share
    @range -= share
    @refill()
    false
  }
}

// The same with no branch, for a bit that the processor couldn't guess.
pub inline fn Decoder.uncertain_bit(edit self, edit odds: Odds) -> Bool fails Malformed {
  claim (old self).spec_bit(old odds) == if succeeds { some((result, odds, self)) } else { none }

  bit = @split((@range >> 16) * odds.chance)
  shift = (odds.seen + 1).bit_width()
  (raised, lowered) = (odds.chance + (~odds.chance >> shift), odds.chance - (odds.chance >> shift))
  odds = Odds { chance: if bit { raised } else { lowered }, seen: min(odds.seen + 1, settled) }
  bit
}

pub inline fn Decoder.even_bit(edit self) -> Bool fails Malformed {
  claim (old self).spec_even_bit() == if succeeds { some((result, self)) } else { none }

  @split((@range >> 16) << 15)
}

inline fn Decoder.split(edit self, share: u64) -> Bool fails Malformed {
  require share <= @range

  bit = @code < share
  rest = @range - share
  @code -= if bit { 0 } else { share }
  @range = if bit { share } else { rest }
  @refill()
  bit
}

inline fn Decoder.refill(edit self) fails Malformed {
  if @range < least_range {
    next = @rest.be16(0) else fail Malformed {}
    @rest = @rest[2..]
    @code = (@code << 16) | next
    @range <<= 16
  }
}

pub inline fn Decoder.number(edit self, edit odds: NumberOdds) -> Number fails Malformed {
  claim (old self).spec_number(old odds) == if succeeds { some((result, odds, self)) } else { none }

  if @is_zero(edit odds) { 0 } else { @nonzero(edit odds) }
}

// Reads the first part of a number. If it's false, `nonzero` reads the rest.
pub inline fn Decoder.is_zero(edit self, edit odds: NumberOdds) -> Bool fails Malformed {
  claim (old self).spec_is_zero(old odds)
    == if succeeds { some((result, odds, self)) } else { none }

  @bit(edit odds.is_zero)
}

pub inline fn Decoder.nonzero(edit self, edit odds: NumberOdds) -> Number fails Malformed {
  claim (old self).spec_nonzero(old odds)
    == if succeeds { some((result, odds, self)) } else { none }

  is_negative = @uncertain_bit(edit odds.is_negative)
  var width = 1, magnitude = 1
  spec whole_width = @spec_width(odds, 1)
  while width < max_number_width and @bit(edit odds.is_wider[width]) {
    invariant @spec_width(odds, width) == whole_width

    width += 1
  }

  spec whole_digits = @spec_digits(1, width - 1)
  for read in 1..width {
    invariant 1 <= magnitude < 1 << read and @spec_digits(magnitude, width - read) == whole_digits

    magnitude = 2 * magnitude + Int(@even_bit())
  }

  if is_negative { -magnitude } else { magnitude }
}

pub fn Decoder.is_at_end(self) -> Bool { @rest.is_empty() }

pub fn Decoder.bytes_left(self) -> Size { @rest.size }
