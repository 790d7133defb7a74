import bytes
import half { BF16, F16 }
import ./plain
import ./samples

test "every number of every format widens to its plain value" {
  format = Format.new(each(1..=11))
  for bits in 0..0x10000 {
    // Comparing bits tells the two zeros apart, and makes all NaNs equal.
    expected = plain.value(format.exponent_bits, u16(bits))
    expect format.widen(Small { bits: u16(bits) }).bits() == expected.bits()
  }
}

test "five exponent bits are half precision, and eight are bfloat16" {
  for bits in 0..0x10000 {
    small = Small { bits: u16(bits) }
    expect Format.new(5).widen(small).bits() == F64(F32.from_half_bits(small.bits)).bits()
    expect Format.new(8).widen(small).bits() == F64(F32.from_bits(u32(bits) << 16)).bits()
  }
}

test "each number in a list takes two bytes" {
  empty = bytes.memory_size(List<Small>()) else panic("a list can be measured")
  expect bytes.memory_size(List.filled(4096, Small { bits: 0 })) == empty + 2 * 4096
}

test "the ends of a format's range" {
  expect Format.new(5).max_value() == 65504.0
  expect Format.new(5).smallest_positive() == F64(1.0).ldexp(-24)
  expect Format.new(1).max_value() == 2.0 - 1.0 / 8192.0
  expect Format.new(11).max_value() == F64(31.0).ldexp(1019)
  expect Format.new(11).smallest_positive() == F64(1.0).ldexp(-1026)
}

test "nearest rounding leaves every number of every format unchanged" {
  format = Format.new(each(1..=11))
  for bits in 0..0x10000 {
    x = format.widen(Small { bits: u16(bits) })
    expect format.round_nearest(x).bits == if x.is_nan() { 0x7fff } else { u16(bits) }
  }
}

test "every tie goes to the even neighbour, and a hair either way decides it" {
  width = each(1..=11)
  format = Format.new(width)
  for below in 0..plain.infinity(width) {
    tie = plain.value(width, u16(below)) + plain.step(width, below) / 2.0
    expect format.round_nearest(tie).bits == below + below % 2
    expect format.round_nearest(tie.nextafter(0.0)).bits == below
    expect format.round_nearest(tie.nextafter(F64.infinity())).bits == below + 1
  }
}

test "nearest rounding agrees with the plain version" (seed: u64) {
  for width in 1..=11 {
    for x in samples.values(width, seed, 30) {
      expect Format.new(width).round_nearest(x).bits == plain.nearest(width, x)
    }
  }
}

test "nearest rounding agrees with std's half precision and bfloat16" (seed: u64) {
  for x in samples.values(5, seed, 100).filter(x => not x.is_nan()) {
    expect Format.new(5).round_nearest(x).bits == F16.from_f64(x).bits()
  }

  for x in samples.values(8, seed, 100).filter(x => not x.is_nan()) {
    expect Format.new(8).round_nearest(x).bits == BF16.from_f64(x).bits()
  }
}

test "no noise changes any number of any format" {
  format = Format.new(each(1..=11))
  noise: u32 = each(0, 0x8000_0000, 0xffff_ffff)
  for bits in 0..0x10000 {
    x = format.widen(Small { bits: u16(bits) })
    expect format.round_with_noise(x, noise).bits == if x.is_nan() { 0x7fff } else { u16(bits) }
  }
}

test "the odds of each neighbour are exact to the last bit of noise" (seed: u64, noise: u32) {
  for width in 1..=11 {
    format = Format.new(width)
    for x in samples.values(width, seed, 30) {
      inner = plain.position(width, x).inner
      first_outward = 2.pow(32) - plain.outward_chances(width, x)
      expect format.round_with_noise(x, 0).bits == inner
      expect format.round_with_noise(x, u32(first_outward - 1)).bits == inner
      if u32.of(first_outward) is some(enough) {
        expect format.round_with_noise(x, enough).bits == inner + 1
        expect format.round_with_noise(x, 0xffff_ffff).bits == inner + 1
      }

      expect format.round_with_noise(x, noise).bits == plain.with_noise(width, x, noise)
    }
  }
}

test "no number lies between a value in range and its rounding" (seed: u64, noise: u32) {
  for width in 1..=11 {
    format = Format.new(width)
    for x in samples.values(width, seed, 30).filter(x => x.abs() <= format.max_value()) {
      for small in [format.round_with_noise(x, noise), format.round_nearest(x)] {
        rounded = format.widen(small)
        expect rounded.is_finite() and rounded * x >= 0.0
        if rounded.abs() > x.abs() {
          expect format.widen(Small { bits: small.bits - 1 }).abs() < x.abs()
        } else {
          expect format.widen(Small { bits: small.bits + 1 }).abs() > x.abs()
        }
      }
    }
  }
}

test "infinity is the neighbour above the largest value" {
  half = Format.new(5)
  expect half.widen(half.round_with_noise(65520.0, 0x7fff_ffff)) == 65504.0
  expect half.widen(half.round_with_noise(65520.0, 0x8000_0000)) == F64.infinity()
  expect half.widen(half.round_with_noise(-65536.0, 0)) == -F64.infinity()
}

test "a NaN stays a NaN, whatever its payload" {
  format = Format.new(each(1..=11))
  nan = F64.from_bits(each(0x7ff0_0000_0000_0001, 0xfff0_0000_0000_0001, 0xffff_ffff_ffff_ffff))
  expect format.round_nearest(nan).bits == 0x7fff
  expect format.round_with_noise(nan, 0xffff_ffff).bits == 0x7fff
}
