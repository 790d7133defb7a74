// A slow and obvious version of a fit, written from its definition in integers of any size. It
// shares no code with the package.

import big { Integer }
import ./plain

// A value here is a count of 2^-1200, so that it can be far finer than any F64.
const unit_bits = 1200

pub data PlainFit { exponent_bits: Int, offset: Integer, scale_power: Int }

pub fn exactly(x: F64) -> Integer {
  (fraction, exponent) = x.frexp()
  Integer.from_int(Int(fraction.ldexp(53))).shl(exponent - 53 + unit_bits)
}

pub fn power_of_two(power: Int) -> Integer { Integer.from_int(1).shl(power + unit_bits) }

// Whether a value has at most 53 bits, all within F64's exponents.
fn is_double(value: Integer) -> Bool {
  lowest_bit = value.magnitude.trailing_zeros() else return true
  end_bit = value.magnitude.bit_length()
  end_bit - lowest_bit <= 53 and lowest_bit >= unit_bits - 1074 and end_bit <= unit_bits + 1024
}

// What a finite cell stands for.
pub fn PlainFit.value(self, bits: u16) -> Integer {
  number = exactly(plain.value(@exponent_bits, bits))
  @offset.add(if @scale_power < 0 { number.shr(-@scale_power) } else { number.shl(@scale_power) })
}

fn PlainFit.largest_bits(self) -> u16 { u16(plain.infinity(@exponent_bits) - 1) }
pub fn PlainFit.lowest(self) -> Integer { @value(0x8000 + @largest_bits()) }
pub fn PlainFit.highest(self) -> Integer { @value(@largest_bits()) }

fn PlainFit.has_in_range(self, x: F64) -> Bool {
  @lowest().compare(exactly(x)) <= 0 and exactly(x).compare(@highest()) <= 0
}

// Cells are evenly spaced within an exponent, so the ones at its two ends need the most bits.
pub fn PlainFit.is_exact(self) -> Bool {
  one = 2.pow(15 - @exponent_bits)
  for start in 0..plain.infinity(@exponent_bits) by one {
    for magnitude in [start, start + 1, start + one - 2, start + one - 1] {
      for sign in [0, 0x8000] {
        if not is_double(@value(u16(sign + magnitude))) { return false }
      }
    }
  }

  true
}

// Searches the cells on the side of the offset where 0 lies, for one that's just that far from it.
fn PlainFit.has_cell_for_zero(self) -> Bool {
  zero = Integer.from_int(0)
  side = @offset.compare(zero)
  var near = 0, far = Int(@largest_bits())
  while near <= far {
    magnitude = (near + far) / 2
    found = @value(u16(if side > 0 { 0x8000 + magnitude } else { magnitude })).compare(zero)
    if found == 0 { return true }
    if found == side { near = magnitude + 1 } else { far = magnitude - 1 }
  }

  false
}

fn rounded_midpoint(low: F64, high: F64, step: Integer) -> Integer {
  steps = exactly(low).add(exactly(high)).div_rounded(step.mul_int(2), :half_even)
    else panic("a step isn't zero")
  steps.mul(step)
}

pub fn by_span(low: F64, high: F64) -> PlainFit {
  // A range is less than 8 scales wide, so the search starts well short of the span.
  var scale_power = exactly(high).sub(exactly(low)).magnitude.bit_length() - unit_bits - 8
  loop {
    offset = rounded_midpoint(low, high, power_of_two(scale_power - 13))
    var fit = PlainFit { exponent_bits: 2, offset, scale_power }
    if low <= 0.0 <= high and not fit.has_cell_for_zero() {
      fit.offset = rounded_midpoint(low, high, power_of_two(scale_power - 12))
    }

    if fit.has_in_range(low) and fit.has_in_range(high) { return fit }
    scale_power += 1
  }
}

// Returns none if no exponent is wide enough.
pub fn by_magnitude(least: F64, greatest: F64) -> PlainFit? {
  for exponent_bits in 2..=11 {
    smallest_normal = u16(2.pow(15 - exponent_bits))

    // The search starts from a scale that's too large for `least` to be normal.
    start = exactly(least).magnitude.bit_length() - unit_bits + 2.pow(exponent_bits - 1)
    var fit = PlainFit { exponent_bits, offset: Integer.from_int(0), scale_power: start }
    while fit.has_in_range(greatest) {
      if fit.value(smallest_normal).compare(exactly(least)) <= 0 { return fit }
      fit.scale_power -= 1
    }
  }

  none
}
