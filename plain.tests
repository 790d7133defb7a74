// A slow and obvious version of the format, written from its definition. It shares no code with the
// package, and doesn't look at an F64's bits.

// The magnitude whose exponent is all ones and whose fraction is zero.
pub fn infinity(exponent_bits: Int) -> Int {
  (2.pow(exponent_bits) - 1) * 2.pow(15 - exponent_bits)
}

// The distance from the value with this magnitude to the next one up.
pub fn step(exponent_bits: Int, magnitude: Int) -> F64 {
  fraction_bits = 15 - exponent_bits
  bias = 2.pow(exponent_bits - 1) - 1
  exponent = max(magnitude / 2.pow(fraction_bits), 1)
  F64(1.0).ldexp(exponent - bias - fraction_bits)
}

pub fn value(exponent_bits: Int, bits: u16) -> F64 {
  magnitude = Int(bits) % 0x8000
  sign = if bits >= 0x8000 { -1.0 } else { 1.0 }
  if magnitude > infinity(exponent_bits) { return F64.nan() }
  if magnitude == infinity(exponent_bits) { return sign * F64.infinity() }

  one = 2.pow(15 - exponent_bits)
  steps = if magnitude < one { magnitude } else { one + magnitude % one }
  sign * F64(steps) * step(exponent_bits, magnitude)
}
