import ./plain

test "every number of every format widens to its plain value" {
  format = Format.new(each(1..=11))
  for bits in 0..0x10000 {
    // Comparing bits tells the two zeros apart, and makes all NaNs equal.
    expected = plain.value(format.exponent_bits, u16(bits))
    expect format.widen(Small { bits: u16(bits) }).bits() == expected.bits()
  }
}

test "five exponent bits are half precision, and eight are bfloat16" {
  for bits in 0..0x10000 {
    small = Small { bits: u16(bits) }
    expect Format.new(5).widen(small).bits() == F64(F32.from_half_bits(small.bits)).bits()
    expect Format.new(8).widen(small).bits() == F64(F32.from_bits(u32(bits) << 16)).bits()
  }
}

test "the ends of a format's range" {
  expect Format.new(5).max_value() == 65504.0
  expect Format.new(5).smallest_positive() == F64(1.0).ldexp(-24)
  expect Format.new(1).max_value() == 2.0 - 1.0 / 8192.0
  expect Format.new(11).max_value() == F64(31.0).ldexp(1019)
  expect Format.new(11).smallest_positive() == F64(1.0).ldexp(-1026)
}
