// Why the conversions in format.stet return what exact.stet says.

part of format

// A Place is `number() / 2^point()`, and `rest()` is the bits after the point.
spec fn Place.number(self) -> Int { Int(@high) * (1 << 32) + @low }
spec fn Place.point(self) -> Int { Int(@shift) + 32 }
spec fn Place.rest(self) -> Int { @number() % (1 << @point()) }

// The value of the lowest bit of x.
spec fn last_bit(x: F64) -> Int { 1 << exact.scale(11, 52, exact.magnitude_of(x)) }

// Working on two halves gives the same as dividing the whole number.
proof fn halves_divide(place: Place) {
  require place.high < 0x8000_0000

  claim place.whole() == place.number() / (1 << place.point())
  claim place.progress() == place.rest() / (1 << place.shift)

  cases min(place.shift, 64)
}

proof fn locate_rebiases(format: Format, x: F64) {
  spec place = format.locate(x.bits())
  spec exponent = min(max(exact.magnitude_of(x) / (1 << 52), 1), format.lowest_exponent())
  claim place.high < 0x8000_0000
  claim place.number() == exact.magnitude_of(x) - (exponent - 1) * (1 << 52)
  claim place.point() == format.lowest_exponent() - exponent + 52 - format.fraction_bits()
}

// The whole part of x's place has the leading bits of x's significand, and the rest has the others.
proof fn place_splits_significand(format: Format, x: F64) {
  spec place = format.locate(x.bits())
  spec width = format.exponent_bits
  claim exact.significand(52, exact.magnitude_of(x))
    == exact.significand(15 - width, place.whole()) * (1 << place.point()) + place.rest()
  claim exact.scale(width, 15 - width, place.whole())
    == exact.scale(11, 52, exact.magnitude_of(x)) + place.point()

  locate_rebiases(format, x)
  halves_divide(place)
}

// The same in values: x is `rest / 2^point` of a step beyond the whole part of its place.
proof fn place_is_exact(format: Format, x: F64) {
  spec place = format.locate(x.bits())
  spec width = format.exponent_bits
  claim exact.absolute(x) == exact.value(width, place.whole()) + place.rest() * last_bit(x)
  claim exact.step(width, place.whole()) == (1 << place.point()) * last_bit(x)

  place_splits_significand(format, x)
  shift_of_sum(exact.scale(11, 52, exact.magnitude_of(x)), place.point())
}

proof fn place_finds_inner(format: Format, x: F64) {
  spec place = format.locate(x.bits())
  spec width = format.exponent_bits
  claim exact.inner(width, x) == min(place.whole(), exact.infinity(width))

  place_is_exact(format, x)
  order.next_is_a_step_up(width, place.whole())
  order.search_finds(width, exact.absolute(x), place.whole(), exact.infinity(width))
}

proof fn finish_signs_and_limits(format: Format, x: F64, magnitude: u32) {
  spec limited = min(magnitude, exact.infinity(format.exponent_bits))
  claim format.finish(x.bits(), magnitude).bits
    == if x.is_nan() { 0x7fff } else { exact.sign(x) + limited }
}

proof fn common_factor_cancels(top: Int, bottom: Int, factor: Int) {
  require top >= 0, bottom > 0, factor > 0

  claim top * factor / (bottom * factor) == top / bottom
}

proof fn progress_is_the_chances(format: Format, x: F64) {
  spec place = format.locate(x.bits())
  spec width = format.exponent_bits
  claim exact.outward_chances(width, x)
    == if place.whole() < exact.infinity(width) { place.progress() } else { 0 }

  halves_divide(place)
  place_is_exact(format, x)
  place_finds_inner(format, x)
  shift_of_sum(place.shift, 32)
  common_factor_cancels(place.rest(), 1 << place.shift, (1 << 32) * last_bit(x))
}

// A Place's nearest integer, or the even one in a tie.
spec fn Place.nearest(self) -> Int {
  is_tie = 2 * @rest() == 1 << @point()
  is_outward = 2 * @rest() > 1 << @point() or (is_tie and @whole() % 2 == 1)
  @whole() + if is_outward { 1 } else { 0 }
}

// `round_nearest`'s sum. The point only moves past bit 21 when the high half is a bare significand.
proof fn sum_carries_past_half(place: Place) {
  require place.high < 0x8000_0000, place.shift >= 6, place.shift <= 21 or place.high < 1 << 21

  spec high = place.high | u32(place.low != 0)
  spec shift = Int(min(place.shift, 31))
  spec under_half = (u32(0x7fff_ffff) >> (31 - shift)) >> 1
  claim (high +% under_half +% ((high >> shift) & 1)) >> shift == place.nearest()

  cases min(place.shift, 31)
}

proof fn nearest_place_is_nearest(format: Format, x: F64) {
  require not x.is_nan()

  spec place = format.locate(x.bits())
  spec width = format.exponent_bits
  claim exact.nearest(width, x) == exact.sign(x) + min(place.nearest(), exact.infinity(width))

  place_is_exact(format, x)
  place_finds_inner(format, x)
}

// Converting n to an F32 moves its leading bit to the implicit bit's place.
proof fn conversion_moves_leading_bit(n: u32) {
  require 0 < n < 0x4000

  spec bits = F32(i32.wrap(n)).bits()
  spec top = n.bit_width() - 1
  claim bits == (126 + top) * (1 << 23) + n * (1 << (23 - top))

  // The prover only works out a conversion's bits on a short range with literal limits and shifts.
  prove if 1 <= n <= 2 { bits == (126 << 23) + (n << 23) }
  prove if 2 <= n <= 4 { bits == (127 << 23) + (n << 22) }
  prove if 4 <= n <= 8 { bits == (128 << 23) + (n << 21) }
  prove if 8 <= n <= 16 { bits == (129 << 23) + (n << 20) }
  prove if 16 <= n <= 32 { bits == (130 << 23) + (n << 19) }
  prove if 32 <= n <= 64 { bits == (131 << 23) + (n << 18) }
  prove if 64 <= n <= 128 { bits == (132 << 23) + (n << 17) }
  prove if 128 <= n <= 256 { bits == (133 << 23) + (n << 16) }
  prove if 256 <= n <= 512 { bits == (134 << 23) + (n << 15) }
  prove if 512 <= n <= 1024 { bits == (135 << 23) + (n << 14) }
  prove if 1024 <= n <= 2048 { bits == (136 << 23) + (n << 13) }
  prove if 2048 <= n <= 4096 { bits == (137 << 23) + (n << 12) }
  prove if 4096 <= n <= 8192 { bits == (138 << 23) + (n << 11) }
  prove if 8192 <= n <= 12288 { bits == (139 << 23) + (n << 10) }
  prove if 12288 <= n <= 16384 { bits == (139 << 23) + (n << 10) }
}

proof fn normalize_moves_leading_bit(format: Format, magnitude: u32) {
  require 0 < magnitude < 1 << format.fraction_bits(), format.exponent_bits < 11

  spec top = magnitude.bit_width() - 1
  spec exponent = format.lowest_exponent() - format.fraction_bits() + top
  claim format.normalize(magnitude) == (exponent - 1) * (1 << 20) + magnitude * (1 << (20 - top))

  conversion_moves_leading_bit(magnitude)
}

// `locate` undoes `widen`, and leaves nothing after the point.
proof fn widened_place_is_whole(format: Format, small: Small) {
  spec width = format.exponent_bits
  spec magnitude = u32(exact.small_magnitude(small))
  spec place = format.locate(format.widen(small).bits())

  require magnitude < exact.infinity(width)

  claim place.low == 0 and place.high == magnitude * (1 << place.shift)
  claim place.whole() == magnitude and place.rest() == 0

  if 0 < magnitude < 1 << format.fraction_bits() and width < 11 {
    normalize_moves_leading_bit(format, magnitude)
    cases width, magnitude.bit_width()
  }
}

pub proof fn widening_keeps_value(format: Format, small: Small) {
  require exact.small_magnitude(small) < exact.infinity(format.exponent_bits)

  claim exact.absolute(format.widen(small))
    == exact.value(format.exponent_bits, exact.small_magnitude(small))

  widened_place_is_whole(format, small)
  place_is_exact(format, format.widen(small))
}

pub proof fn widening_keeps_kind(format: Format, small: Small) {
  spec width = format.exponent_bits
  spec magnitude = exact.small_magnitude(small)
  spec x = format.widen(small)
  claim x.is_finite() == (magnitude < exact.infinity(width))
  claim x.is_nan() == (magnitude > exact.infinity(width))
  claim if not x.is_nan() { exact.sign(x) == small.bits & 0x8000 }

  prove if magnitude > exact.infinity(width) { x.is_nan() }
}
