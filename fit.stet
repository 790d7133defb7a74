// How a field's cells stand for values in the caller's units.

import ./format { Format, Small }
import ./span { fine_grains, grain_bits, max_grains }

// A cell stands for offset + scale × its number, and the scale is a power of two. Every finite
// cell's value is exactly an F64.
pub type Fit {
  pub readonly format: Format,
  pub readonly offset: F64,
  pub readonly scale: F64,
  inverse: (F64, F64),
}
  claim @scale >= 0.0 and has_finite_range(@format, @offset, @scale)

pub type FitError = not_finite | not_increasing | not_positive | inexact

FitError is Shown {
  fn text(self) -> LogLine {
    match self {
      :not_finite => "a fit's ends must be finite"
      :not_increasing => "a fit's first end must be below its second"
      :not_positive => "a fit's magnitudes must be above zero"
      :inexact => "some of the fit's cells wouldn't be exactly doubles"
    }
  }
}

// Spreads the cells almost evenly from low to high, for a quantity such as temperature. If the span
// includes 0, a cell stands for exactly 0.
pub fn Fit.by_span(low: F64, high: F64) -> Fit fails FitError {
  claim never panics

  check_ends(low, high)
  (scale_power, offset) = span.scale_and_offset(low, high)
  Fit.in_grains(offset, scale_power)
}

// Gives every size from least to greatest the same relative precision, for a quantity such as a
// mixing ratio. Zero and negative values can be stored too.
pub fn Fit.by_magnitude(least: F64, greatest: F64) -> Fit fails FitError {
  claim never panics

  check_ends(least, greatest)
  if least <= 0.0 { fail :not_positive }

  // One exponent bit gives no normal numbers.
  for exponent_bits in 2..=11 {
    // The largest scale that leaves `least` normal gives `greatest` the most room too.
    format = Format.new(exponent_bits)
    scale_power = top_bit_power(least) - top_bit_power(format.smallest_normal())
    if greatest.ldexp(-scale_power) <= format.max_value() {
      return Fit.new(format, 0.0, scale_power)
    }
  }

  // A wider exponent would have values that no F64 has.
  fail :inexact
}

// Returns the fit with these parts, or none if no saved field could have it. It builds a fit from
// the scale's power and the offset's whole grains, and compares, in case either left something out.
// This doesn't ask for a cell for 0, since earlier versions saved spans that have none.
internal fn Fit.from_parts(exponent_bits: Int, offset: F64, scale: F64) -> Fit? {
  scale_power = top_bit_power(scale)
  fit = match exponent_bits {
    2 => Fit.in_grains(try offset.ldexp(grain_bits - scale_power).to_int(), scale_power)
    3..=11 => Fit.new(Format.new(exponent_bits), 0.0, scale_power)  // Only a span has an offset.
    else => return none
  } catch _ {
    return none
  }

  if fit.offset.bits() == offset.bits() and fit.scale == scale { fit } else { none }
}

// This is true of every fit, but that's only tested.
pub spec fn Fit.is_found_from_parts(self) -> Bool {
  identical(Fit.from_parts(@format.exponent_bits, @offset, @scale), some(self))
}

// Returns the lowest finite value.
pub fn Fit.lowest(self) -> F64 {
  claim never panics

  @offset - @scale * @format.max_value()
}

// Returns the highest finite value.
pub fn Fit.highest(self) -> F64 {
  claim never panics

  @offset + @scale * @format.max_value()
}

// Returns the value that a cell stands for. Subtracting the offset's negative is the same as adding
// it, except that an offset of zero leaves -0 its sign.
internal inline fn Fit.value_of(self, cell: Small) -> F64 {
  @scale * @format.widen(cell) - (0.0 - @offset)
}

// Returns what's rounded to write a value.
internal inline fn Fit.number_for(self, value: F64) -> F64 { @in_scales(value - @offset) }

// Returns what's rounded to nudge a cell.
internal inline fn Fit.nudged(self, cell: Small, change: F64) -> F64 {
  @format.widen(cell) + @in_scales(change)
}

// Returns exactly `amount / scale`, without a division's cost. The inverse of the smallest scales
// is too large for an F64, so it's kept as two factors. The second is 1 for any other scale.
inline fn Fit.in_scales(self, amount: F64) -> F64 { amount * @inverse.0 * @inverse.1 }

// Makes a span's fit, whose offset is a count of grains. It's refused if a cell needs more bits
// than an F64 has.
fn Fit.in_grains(offset: i128, scale_power: Int) -> Fit fails FitError {
  // An F64 has the odd counts of a grain only below 2^53, and the even ones to twice that.
  odd_reach = if offset % 2 == 0 { fine_grains - 1 } else { max_grains }
  if not (odd_reach - (1 << 53) < offset < (1 << 53) - odd_reach) { fail :inexact }

  Fit.new(Format.new(2), F64(Int(offset)).ldexp(-grain_bits).ldexp(scale_power), scale_power)
}

// Refuses a fit whose steps are finer than an F64's smallest, or whose range is beyond its largest.
fn Fit.new(format: Format, offset: F64, scale_power: Int) -> Fit fails FitError {
  scale = F64(1.0).ldexp(scale_power)
  if scale * format.smallest_positive() == 0.0 { fail :inexact }
  if not has_finite_range(format, offset, scale) { fail :inexact }

  normal = max(scale, F64.smallest_normal())
  Fit { format, offset, scale, inverse: (1.0 / normal, normal / scale) }
}

fn has_finite_range(format: Format, offset: F64, scale: F64) -> Bool {
  reach = scale * format.max_value()
  (offset - reach).is_finite() and (offset + reach).is_finite()
}

fn check_ends(first: F64, second: F64) fails FitError {
  if not first.is_finite() or not second.is_finite() { fail :not_finite }
  if first >= second { fail :not_increasing }
}

// Returns the power of the largest power of two that's no more than a positive x.
fn top_bit_power(x: F64) -> Int { x.frexp().1 - 1 }
