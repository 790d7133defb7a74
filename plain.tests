// A slow and obvious version of the format, written from its definition. It shares no code with the
// package, and doesn't look at an F64's bits.

// The magnitude whose exponent is all ones and whose fraction is zero.
pub fn infinity(exponent_bits: Int) -> Int {
  (2.pow(exponent_bits) - 1) * 2.pow(15 - exponent_bits)
}

// The distance from the value with this magnitude to the next one up.
pub fn step(exponent_bits: Int, magnitude: Int) -> F64 {
  fraction_bits = 15 - exponent_bits
  bias = 2.pow(exponent_bits - 1) - 1
  exponent = max(magnitude / 2.pow(fraction_bits), 1)
  F64(1.0).ldexp(exponent - bias - fraction_bits)
}

pub fn value(exponent_bits: Int, bits: u16) -> F64 {
  magnitude = Int(bits) % 0x8000
  sign = if bits >= 0x8000 { -1.0 } else { 1.0 }
  if magnitude > infinity(exponent_bits) { return F64.nan() }
  if magnitude == infinity(exponent_bits) { return sign * F64.infinity() }

  one = 2.pow(15 - exponent_bits)
  steps = if magnitude < one { magnitude } else { one + magnitude % one }
  sign * F64(steps) * step(exponent_bits, magnitude)
}

// The number next to x on the side of zero, and how far x is toward the one after it, from 0 up to
// but not including 1.
pub data Position { inner: u16, progress: F64 }

pub fn position(exponent_bits: Int, x: F64) -> Position {
  if x.is_nan() { return Position { inner: 0x7fff, progress: 0.0 } }
  sign = if F64(1.0).copysign(x) < 0.0 { 0x8000 } else { 0 }

  var low = 0, high = infinity(exponent_bits)
  while high - low > 1 {
    middle = (low + high) / 2
    if value(exponent_bits, u16(middle)) <= x.abs() { low = middle } else { high = middle }
  }

  // This is exact, since the difference needs no more bits than x has, and a step is a power of 2.
  progress = (x.abs() - value(exponent_bits, u16(low))) / step(exponent_bits, low)
  if progress >= 1.0 { return Position { inner: u16(sign + high), progress: 0.0 } }
  Position { inner: u16(sign + low), progress }
}

pub fn nearest(exponent_bits: Int, x: F64) -> u16 {
  Position { inner, progress } = position(exponent_bits, x)
  if progress > 0.5 or (progress == 0.5 and inner % 2 == 1) { inner + 1 } else { inner }
}

// How many of the 2^32 values of the noise should round x away from zero.
pub fn outward_chances(exponent_bits: Int, x: F64) -> Int {
  Int((position(exponent_bits, x).progress * 4294967296.0).floor())
}

pub fn with_noise(exponent_bits: Int, x: F64, noise: u32) -> u16 {
  inner = position(exponent_bits, x).inner
  if outward_chances(exponent_bits, x) + Int(noise) >= 2.pow(32) { inner + 1 } else { inner }
}
