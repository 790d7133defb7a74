// What follows for a number that's one of a value's two neighbours, whichever rounding chose it.

import ../exact { small_magnitude }
import ../format as layout { Format, Small }
import ./order

// It has x's sign, and is x's inner neighbour or, if x is beyond that, the next magnitude.
pub spec fn is_neighbour(format: Format, x: F64, small: Small) -> Bool {
  inner = exact.sign(x) + exact.inner(format.exponent_bits, x)
  small.bits == inner or (small.bits == inner + 1 and exact.excess(format.exponent_bits, x) > 0)
}

pub proof fn inner_brackets(format: Format, x: F64) {
  spec width = format.exponent_bits
  spec inner = exact.inner(width, x)
  claim 0 <= inner <= exact.infinity(width) < 0x7fff
  claim exact.value(width, inner) <= exact.absolute(x)
  claim exact.value(width, inner + 1) == exact.value(width, inner) + exact.step(width, inner)
  claim 0 <= exact.excess(width, x) < exact.step(width, inner)

  order.search_is_right(width, exact.absolute(x), exact.infinity(width))
  order.next_is_a_step_up(width, inner)
}

pub proof fn roundings_are_neighbours(format: Format, x: F64, noise: u32) {
  require not x.is_nan()

  claim is_neighbour(format, x, format.round_with_noise(x, noise))
  claim is_neighbour(format, x, format.round_nearest(x))
}

// All that the other proofs need to know about widening. An infinity widens to 2^1024, which is at
// least what exact.value gives it.
pub proof fn widened_value(format: Format, small: Small) {
  spec width = format.exponent_bits
  spec x = format.widen(small)
  claim x.is_nan() == (small_magnitude(small) > exact.infinity(width))
  claim x.is_finite() == (small_magnitude(small) < exact.infinity(width))
  claim if not x.is_nan() { exact.sign(x) + small_magnitude(small) == small.bits }
  claim if x.is_finite() {
    exact.absolute(x) == exact.value(width, small_magnitude(small))
  }

  claim if small_magnitude(small) == exact.infinity(width) {
    exact.absolute(x)
      == exact.double_value(0x7ff0_0000_0000_0000)
      >= exact.value(width, small_magnitude(small))
  }

  layout.widening_keeps_kind(format, small)
  if small_magnitude(small) < exact.infinity(width) { layout.widening_keeps_value(format, small) }
  prove exact.double_value(0x7ff0_0000_0000_0000) >= exact.value(width, exact.infinity(width))
}

// Compares a number's magnitude with x's neighbours, by comparing its value with x.
pub proof fn magnitudes_compare(format: Format, x: F64, other: Small) {
  require not x.is_nan(), not format.widen(other).is_nan()

  spec width = format.exponent_bits
  spec inner = exact.inner(width, x)
  spec outer = if exact.excess(width, x) > 0 { inner + 1 } else { inner }
  claim if exact.absolute(format.widen(other)) <= exact.absolute(x) {
    small_magnitude(other) <= inner
  }

  claim if exact.absolute(format.widen(other)) >= exact.absolute(x) {
    small_magnitude(other) >= outer
  }

  inner_brackets(format, x)
  widened_value(format, other)
  if small_magnitude(other) > inner {
    order.values_rise(width, inner + 1, small_magnitude(other))
  } else {
    order.values_rise(width, small_magnitude(other), inner)
  }
}

pub proof fn widening_keeps_order(format: Format, a: Small, b: Small) {
  require not format.widen(a).is_nan(), not format.widen(b).is_nan()

  claim (small_magnitude(a) <= small_magnitude(b))
    == (exact.absolute(format.widen(a)) <= exact.absolute(format.widen(b)))
  claim (small_magnitude(a) == 0) == (exact.absolute(format.widen(a)) == 0)

  widened_value(format, a)
  widened_value(format, b)
  order.values_rise(
    format.exponent_bits,
    min(small_magnitude(a), small_magnitude(b)),
    max(small_magnitude(a), small_magnitude(b)),
  )
}

pub proof fn neighbour_passes_no_number(format: Format, x: F64, small: Small, other: Small) {
  require not x.is_nan(), is_neighbour(format, x, small)

  claim not format.widen(small).is_nan()
  claim if format.widen(other) <= x { format.widen(other) <= format.widen(small) }
  claim if x <= format.widen(other) { format.widen(small) <= format.widen(other) }

  inner_brackets(format, x)
  widened_value(format, small)
  if not format.widen(other).is_nan() {
    magnitudes_compare(format, x, other)
    widening_keeps_order(format, small, other)
    order.doubles_compare_by_value(format.widen(other), x)
    order.doubles_compare_by_value(format.widen(other), format.widen(small))
  }
}

pub proof fn number_is_its_only_neighbour(format: Format, small: Small, neighbour: Small) {
  require not format.widen(small).is_nan(), is_neighbour(format, format.widen(small), neighbour)

  claim neighbour == small

  magnitudes_compare(format, format.widen(small), small)
  widened_value(format, small)
}

pub proof fn bracket_is_inner(format: Format, x: F64, inner: Small, outer: Small) {
  spec width = format.exponent_bits
  spec (low, high) = (exact.absolute(format.widen(inner)), exact.absolute(format.widen(outer)))

  require outer.bits == inner.bits + 1, format.widen(outer).is_finite()
  require low <= exact.absolute(x) < high

  claim not x.is_nan()
  claim exact.inner(width, x) == small_magnitude(inner)
  claim exact.excess(width, x) == exact.absolute(x) - low
  claim exact.step(width, small_magnitude(inner)) == high - low

  widened_value(format, outer)
  prove small_magnitude(outer) == small_magnitude(inner) + 1
  if x.is_nan() {
    order.doubles_rise(exact.magnitude_of(format.widen(outer)), exact.magnitude_of(x))
  }

  order.search_finds(width, exact.absolute(x), small_magnitude(inner), exact.infinity(width))
  order.next_is_a_step_up(width, small_magnitude(inner))
}

// A value that's no larger than `max_value` has finite neighbours.
pub proof fn range_ends(format: Format, x: F64) {
  require x.abs() <= format.max_value()

  spec width = format.exponent_bits
  spec largest = Small { bits: u16(exact.infinity(width) - 1) }
  claim not x.is_nan()
  claim exact.inner(width, x) + (if exact.excess(width, x) > 0 { 1 } else { 0 })
    < exact.infinity(width)

  order.doubles_compare_by_value(x.abs(), format.widen(largest))
  magnitudes_compare(format, x, largest)
}

pub proof fn results_add_up(format: Format, x: F64, count: Int) {
  require x.abs() <= format.max_value(), 0 <= count <= 1 << 32
  decreases count

  spec width = format.exponent_bits
  spec inner = exact.inner(width, x)
  spec outward = max(count + exact.outward_chances(width, x) - (1 << 32), 0)
  claim range_list(0, count)
      .sum(noise => exact.absolute(format.widen(format.round_with_noise(x, u32(noise)))))
    == count * exact.value(width, inner) + outward * exact.step(width, inner)

  range_ends(format, x)
  inner_brackets(format, x)
  if count > 0 {
    results_add_up(format, x, count - 1)
    widened_value(format, format.round_with_noise(x, u32(count - 1)))
  }
}

// No finite number lies strictly between x's two neighbours.
pub proof fn others_are_further(format: Format, x: F64, other: Small) {
  require format.widen(other).is_finite()

  spec width = format.exponent_bits
  spec inner = exact.inner(width, x)
  spec value = exact.absolute(format.widen(other))
  claim 0 <= exact.value(width, inner)
  claim 0 <= value <= exact.value(width, inner) or value >= exact.value(width, inner + 1)

  inner_brackets(format, x)
  widened_value(format, other)
  if small_magnitude(other) > inner {
    order.values_rise(width, inner + 1, small_magnitude(other))
  } else {
    order.values_rise(width, small_magnitude(other), inner)
  }
}

pub proof fn finite_is_in_range(format: Format, small: Small) {
  spec x = format.widen(small)
  spec largest = Small { bits: u16(exact.infinity(format.exponent_bits) - 1) }
  claim format.max_value().is_finite()
  claim x.is_finite() == (x.abs() <= format.max_value())

  widened_value(format, largest)
  widened_value(format, small)
  if not x.is_nan() {
    widening_keeps_order(format, small, largest)
    order.doubles_compare_by_value(x.abs(), format.widen(largest))
  }
}
