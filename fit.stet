// How a field's cells stand for values in the caller's units.

import ./format { ExponentBits, Format, Small }

// A span's format has two exponent bits, so its numbers are whole counts of a *grain*, which is
// 1/8192 of the scale. They have every count below `fine_grains`, and even ones to `max_grains`.
const grain_bits = 13
const fine_grains = 16_384
const max_grains = 32_766

// A span is worked out in integers, whose unit is this many bits below its larger end's last bit.
const spare_bits = 67
const end_bits = 53 + spare_bits

// A grain of this many bits of that unit holds any span.
const coarsest_grain = 107

type Units = i128 where -(1 << end_bits) <= it <= 1 << end_bits

// A cell stands for offset + scale × its number, and the scale is a power of two. Every finite
// cell's value is exactly an F64.
pub type Fit {
  pub readonly format: Format,
  pub readonly offset: F64,
  pub readonly scale: F64,
  inverse: (F64, F64),
}
  claim @scale >= 0.0 and has_finite_range(@format, @offset, @scale)

pub type FitError = not_finite | not_increasing | not_positive | inexact

FitError is Shown {
  fn text(self) -> LogLine {
    match self {
      :not_finite => "a fit's ends must be finite"
      :not_increasing => "a fit's first end must be below its second"
      :not_positive => "a fit's magnitudes must be above zero"
      :inexact => "some of the fit's cells wouldn't be exactly doubles"
    }
  }
}

// Spreads the cells almost evenly from low to high, for a quantity such as temperature. If the span
// includes 0, a cell stands for exactly 0.
pub fn Fit.by_span(low: F64, high: F64) -> Fit fails FitError {
  claim never panics

  Fit.centred(low, high, needs_zero: low <= 0.0 <= high)
}

fn Fit.centred(low: F64, high: F64, needs_zero: Bool) -> Fit fails FitError {
  claim never panics

  check_ends(low, high)
  unit_power = max(last_bit_power(low), last_bit_power(high)) - spare_bits
  (first, last) = (in_units(low, unit_power), in_units(high, unit_power))
  var shift = 0
  while shift < coarsest_grain and not holds_ends(first, last, 1 << shift, needs_zero) {
    shift += 1
  }

  // An F64 has the odd counts of a grain only below 2^53, and the even ones to twice that.
  middle = offset_in_grains(first, last, 1 << shift, needs_zero)
  farthest_odd = middle.abs() + if middle % 2 == 0 { fine_grains - 1 } else { max_grains }
  if farthest_odd >= 1 << 53 { fail :inexact }

  grain_power = unit_power + shift
  Fit.new(Format.new(2), F64(Int(middle)).ldexp(grain_power), grain_power + grain_bits)
}

// Gives every size from least to greatest the same relative precision, for a quantity such as a
// mixing ratio. Zero and negative values can be stored too.
pub fn Fit.by_magnitude(least: F64, greatest: F64) -> Fit fails FitError {
  claim never panics

  check_ends(least, greatest)
  if least <= 0.0 { fail :not_positive }

  // One exponent bit gives no normal numbers.
  for exponent_bits in 2..=11 {
    // The largest scale that leaves `least` normal gives `greatest` the most room too.
    format = Format.new(exponent_bits)
    scale_power = top_bit_power(least) - top_bit_power(format.smallest_normal())
    if greatest.ldexp(-scale_power) <= format.max_value() {
      return Fit.new(format, 0.0, scale_power)
    }
  }

  // A wider exponent would have values that no F64 has.
  fail :inexact
}

// Returns the fit with these parts, or none if no saved field could have it. Any fit is the one for
// its own ends, so this asks for that one and compares. A saved fit needn't have a cell for 0,
// since earlier versions made spans without one.
internal fn Fit.from_parts(exponent_bits: Int, offset: F64, scale: F64) -> Fit? {
  format = Format.new(try ExponentBits.of(exponent_bits))
  reach = scale * format.max_value()
  fit = (if exponent_bits == 2 {
    Fit.centred(offset - reach, offset + reach, needs_zero: false)
  } else {
    Fit.by_magnitude(scale * format.smallest_normal(), reach)
  }) catch _ {
    return none
  }

  is_same = fit.format == format and fit.offset.bits() == offset.bits() and fit.scale == scale
  if is_same { fit } else { none }
}

// This is true of every fit, but that's only tested.
pub spec fn Fit.is_found_from_parts(self) -> Bool {
  identical(Fit.from_parts(@format.exponent_bits, @offset, @scale), some(self))
}

// Returns the lowest finite value.
pub fn Fit.lowest(self) -> F64 {
  claim never panics

  @offset - @scale * @format.max_value()
}

// Returns the highest finite value.
pub fn Fit.highest(self) -> F64 {
  claim never panics

  @offset + @scale * @format.max_value()
}

// Returns the value that a cell stands for. Subtracting the offset's negative is the same as adding
// it, except that an offset of zero leaves -0 its sign.
internal inline fn Fit.value_of(self, cell: Small) -> F64 {
  @scale * @format.widen(cell) - (0.0 - @offset)
}

// Returns what's rounded to write a value.
internal inline fn Fit.number_for(self, value: F64) -> F64 { @in_scales(value - @offset) }

// Returns what's rounded to nudge a cell.
internal inline fn Fit.nudged(self, cell: Small, change: F64) -> F64 {
  @format.widen(cell) + @in_scales(change)
}

// Returns exactly `amount / scale`, without a division's cost. The inverse of the smallest scales
// is too large for an F64, so it's kept as two factors. The second is 1 for any other scale.
inline fn Fit.in_scales(self, amount: F64) -> F64 { amount * @inverse.0 * @inverse.1 }

// Refuses a fit whose steps are finer than an F64's smallest, or whose range is beyond its largest.
fn Fit.new(format: Format, offset: F64, scale_power: Int) -> Fit fails FitError {
  scale = F64(1.0).ldexp(scale_power)
  if scale * format.smallest_positive() == 0.0 { fail :inexact }
  if not has_finite_range(format, offset, scale) { fail :inexact }

  normal = max(scale, F64.smallest_normal())
  Fit { format, offset, scale, inverse: (1.0 / normal, normal / scale) }
}

fn has_finite_range(format: Format, offset: F64, scale: F64) -> Bool {
  reach = scale * format.max_value()
  (offset - reach).is_finite() and (offset + reach).is_finite()
}

fn check_ends(first: F64, second: F64) fails FitError {
  if not first.is_finite() or not second.is_finite() { fail :not_finite }
  if first >= second { fail :not_increasing }
}

// Returns the power of the largest power of two that's no more than a positive x.
fn top_bit_power(x: F64) -> Int { x.frexp().1 - 1 }

// A finite F64 is a whole significand of up to 53 bits, times 2 to this power.
fn last_bit_power(x: F64) -> Int { max(Int((x.bits() >> 52) & 0x7ff), 1) - 1075 }

// Returns an end as a count of 2^unit_power. An end that's too small for that to be exact comes out
// too large, but still far below the other end's last bit. There only its sign can matter.
fn in_units(end: F64, unit_power: Int) -> Units {
  require last_bit_power(end) - spare_bits <= unit_power <= 1024

  significand = i128(end.bits() & 0x7fff_ffff_ffff_ffff) - (i128(last_bit_power(end) + 1074) << 52)
  size = significand << max(last_bit_power(end) - unit_power, 0)
  if end < 0.0 { -size } else { size }
}

// Returns the count that's nearest the midpoint. If 0 needs a cell and that would leave it none,
// this returns the nearest even count.
fn offset_in_grains(first: Units, last: Units, grain: Units, needs_zero: Bool) -> i128 {
  require 0 < grain <= 1 << coarsest_grain

  nearest = midpoint_in_steps(first, last, grain)
  misses_zero = nearest.abs() > fine_grains and nearest % 2 != 0
  if needs_zero and misses_zero { 2 * midpoint_in_steps(first, last, 2 * grain) } else { nearest }
}

fn midpoint_in_steps(first: Units, last: Units, step: Units) -> i128 {
  require step > 0

  (first + last).div_round(2 * step, :half_even) else panic("a step is above zero")
}

fn holds_ends(first: Units, last: Units, grain: Units, needs_zero: Bool) -> Bool {
  require 0 < grain <= 1 << coarsest_grain

  middle = offset_in_grains(first, last, grain, needs_zero)
  (middle - max_grains) * grain <= first and last <= (middle + max_grains) * grain
}
