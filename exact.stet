// What the conversions have to return, written from the definition of a binary float. It has
// plain.tests's rules, in integers of any size, so that nothing here rounds and proofs can use it.
// None of it is compiled, and it shares no code with the conversions.
//
// A value is a count of 2^-1074, which is the smallest F64 above zero. A *magnitude* is a float's
// bits without the sign.

import ./format { ExponentBits, Small }

// A float is its significand times 2 to the power of its scale, in F64 and in every small format.
pub spec fn significand(fraction_bits: Int, magnitude: Int) -> Int {
  require 0 <= fraction_bits <= 52

  one = 1 << fraction_bits
  if magnitude < one { magnitude } else { one + magnitude % one }
}

pub spec fn scale(exponent_bits: ExponentBits, fraction_bits: Int, magnitude: Int) -> Int {
  require 0 <= fraction_bits <= 52

  claim result >= 0

  bias = (1 << (exponent_bits - 1)) - 1
  max(magnitude / (1 << fraction_bits), 1) - bias - fraction_bits + 1074
}

pub spec fn magnitude_of(x: F64) -> Int { Int(x.bits() & 0x7fff_ffff_ffff_ffff) }
pub spec fn small_magnitude(small: Small) -> Int { Int(small.bits & 0x7fff) }

// The value of an F64's magnitude. Infinity counts as 2^1024.
pub spec fn double_value(magnitude: Int) -> Int {
  significand(52, magnitude) * (1 << scale(11, 52, magnitude))
}

// The value of x, without its sign and with it.
pub spec fn absolute(x: F64) -> Int { double_value(magnitude_of(x)) }

pub spec fn signed(x: F64) -> Int {
  if sign(x) == 0 { absolute(x) } else { -absolute(x) }
}

pub spec fn distance(x: F64, y: F64) -> Int { max(signed(x) - signed(y), signed(y) - signed(x)) }

// The sign of x, as a small float's top bit.
pub spec fn sign(x: F64) -> Int {
  if x.bits() >= 1 << 63 { 0x8000 } else { 0 }
}

// The magnitude whose exponent is all ones and whose fraction is zero.
pub spec fn infinity(width: ExponentBits) -> Int { ((1 << width) - 1) * (1 << (15 - width)) }

// The distance from the value with this magnitude to the next one up.
pub spec fn step(width: ExponentBits, magnitude: Int) -> Int {
  claim result > 0

  1 << scale(width, 15 - width, magnitude)
}

// The value of a small float's magnitude. Infinity counts as one step above the largest number.
pub spec fn value(width: ExponentBits, magnitude: Int) -> Int {
  significand(15 - width, magnitude) * step(width, magnitude)
}

// The magnitude next to x on the side of zero, or x's own.
pub spec fn inner(width: ExponentBits, x: F64) -> Int {
  highest_within(width, absolute(x), infinity(width))
}

// Counts down from `top` to the first magnitude whose value is within the limit.
pub spec fn highest_within(width: ExponentBits, limit: Int, top: Int) -> Int {
  decreases max(top, 0)

  if top <= 0 { return 0 }
  if value(width, top) <= limit { top } else { highest_within(width, limit, top - 1) }
}

// How far x is beyond its inner neighbour. Nothing is beyond infinity.
pub spec fn excess(width: ExponentBits, x: F64) -> Int {
  if inner(width, x) == infinity(width) { 0 } else { absolute(x) - value(width, inner(width, x)) }
}

// How many of the 2^32 values of the noise should round x away from zero.
pub spec fn outward_chances(width: ExponentBits, x: F64) -> Int {
  excess(width, x) * (1 << 32) / step(width, inner(width, x))
}

pub spec fn with_noise(width: ExponentBits, x: F64, noise: u32) -> Int {
  if x.is_nan() { return 0x7fff }
  is_outward = outward_chances(width, x) + noise >= 1 << 32
  sign(x) + inner(width, x) + if is_outward { 1 } else { 0 }
}

pub spec fn nearest(width: ExponentBits, x: F64) -> Int {
  if x.is_nan() { return 0x7fff }
  gap = step(width, inner(width, x))
  is_tie = 2 * excess(width, x) == gap
  is_outward = 2 * excess(width, x) > gap or (is_tie and inner(width, x) % 2 == 1)
  sign(x) + inner(width, x) + if is_outward { 1 } else { 0 }
}
