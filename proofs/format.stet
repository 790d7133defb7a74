// Why the conversions in format.stet return what exact.stet says.

part of format

// A Place is `number() / 2^point()`, and `rest()` is the bits after the point.
spec fn Place.number(self) -> Int { Int(@high) * (1 << 32) + @low }
spec fn Place.point(self) -> Int { Int(@shift) + 32 }
spec fn Place.rest(self) -> Int { @number() % (1 << @point()) }

// The value of the lowest bit of x.
spec fn last_bit(x: F64) -> Int { 1 << exact.scale(11, 52, exact.magnitude_of(x)) }

// Working on two halves gives the same as dividing the whole number.
proof fn halves_divide(place: Place) {
  require place.high < 0x8000_0000

  claim place.whole() == place.number() / (1 << place.point())
  claim place.progress() == place.rest() / (1 << place.shift)

  cases min(place.shift, 64)
}

proof fn locate_rebiases(format: Format, x: F64) {
  spec place = format.locate(x.bits())
  spec exponent = min(max(exact.magnitude_of(x) / (1 << 52), 1), format.lowest_exponent())
  claim place.high < 0x8000_0000
  claim place.number() == exact.magnitude_of(x) - (exponent - 1) * (1 << 52)
  claim place.point() == format.lowest_exponent() - exponent + 52 - format.fraction_bits()
}

// The whole part of x's place has the leading bits of x's significand, and the rest has the others.
proof fn place_splits_significand(format: Format, x: F64) {
  spec place = format.locate(x.bits())
  spec width = format.exponent_bits
  claim exact.significand(52, exact.magnitude_of(x))
    == exact.significand(15 - width, place.whole()) * (1 << place.point()) + place.rest()
  claim exact.scale(width, 15 - width, place.whole())
    == exact.scale(11, 52, exact.magnitude_of(x)) + place.point()

  locate_rebiases(format, x)
  halves_divide(place)
  cases width, max(exact.magnitude_of(x) / (1 << 52), 1) < format.lowest_exponent()
}

// The same in values: x is `rest / 2^point` of a step beyond the whole part of its place.
proof fn place_is_exact(format: Format, x: F64) {
  spec place = format.locate(x.bits())
  spec width = format.exponent_bits
  claim exact.absolute(x) == exact.value(width, place.whole()) + place.rest() * last_bit(x)
  claim exact.step(width, place.whole()) == (1 << place.point()) * last_bit(x)

  place_splits_significand(format, x)
  shift_of_sum(exact.scale(11, 52, exact.magnitude_of(x)), place.point())
}

proof fn place_finds_inner(format: Format, x: F64) {
  spec place = format.locate(x.bits())
  spec width = format.exponent_bits
  claim exact.inner(width, x) == min(place.whole(), exact.infinity(width))

  place_is_exact(format, x)
  order.next_is_a_step_up(width, place.whole())
  order.search_finds(width, exact.absolute(x), place.whole(), exact.infinity(width))
}

proof fn finish_signs_and_limits(format: Format, x: F64, magnitude: u32) {
  spec limited = min(magnitude, exact.infinity(format.exponent_bits))
  claim format.finish(x.bits(), magnitude).bits
    == if x.is_nan() { 0x7fff } else { exact.sign(x) + limited }
}

proof fn common_factor_cancels(top: Int, bottom: Int, factor: Int) {
  require top >= 0, bottom > 0, factor > 0

  claim top * factor / (bottom * factor) == top / bottom
}

proof fn progress_is_the_chances(format: Format, x: F64) {
  spec place = format.locate(x.bits())
  spec width = format.exponent_bits
  claim exact.outward_chances(width, x)
    == if place.whole() < exact.infinity(width) { place.progress() } else { 0 }

  locate_rebiases(format, x)
  halves_divide(place)
  place_is_exact(format, x)
  place_finds_inner(format, x)
  shift_of_sum(place.shift, 32)
  common_factor_cancels(place.rest(), 1 << place.shift, (1 << 32) * last_bit(x))
}

// A Place's nearest integer, or the even one in a tie.
spec fn Place.nearest(self) -> Int {
  is_tie = 2 * @rest() == 1 << @point()
  is_outward = 2 * @rest() > 1 << @point() or (is_tie and @whole() % 2 == 1)
  @whole() + if is_outward { 1 } else { 0 }
}

// `round_nearest`'s sum. The point only moves past bit 21 when the high half is a bare significand.
proof fn sum_carries_past_half(place: Place) {
  require place.high < 0x8000_0000, place.shift >= 6, place.shift <= 21 or place.high < 1 << 21

  spec high = place.high | u32(place.low != 0)
  spec shift = Int(min(place.shift, 31))
  spec under_half = (u32(0x7fff_ffff) >> (31 - shift)) >> 1
  claim (high +% under_half +% ((high >> shift) & 1)) >> shift == place.nearest()

  cases min(place.shift, 31)
}

proof fn nearest_place_is_nearest(format: Format, x: F64) {
  require not x.is_nan()

  spec place = format.locate(x.bits())
  spec width = format.exponent_bits
  claim exact.nearest(width, x) == exact.sign(x) + min(place.nearest(), exact.infinity(width))

  place_is_exact(format, x)
  place_finds_inner(format, x)
}
