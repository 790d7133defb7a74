// Chooses the scale and the offset for a span. It works in integers, since a sum of F64s could
// overflow, or lose the bit that breaks a tie.

// A span's format has two exponent bits, so its numbers are whole counts of a *grain*, which is
// 1/8192 of the scale. They have every count below `fine_grains`, and even ones to `max_grains`.
pub const grain_bits = 13
pub const fine_grains = 16_384
pub const max_grains = 32_766

// An end is a count of *units* with up to this many bits, which leaves an i128 room for sums.
const end_bits = 120

// The larger end's 53 bits go at the top, so the unit is this many bits below its last one. That
// has to be at least 53, so that all of a far smaller end fits below it too.
const padding_bits = end_bits - 53

// A scale of 2^end_bits units holds any span.
const coarsest_shift = end_bits - grain_bits

type Units = i128 where -(1 << end_bits) <= it <= 1 << end_bits
type Span { low: Units, high: Units }

// Returns the smallest scale that holds both ends, as a power of two, and its offset in grains.
pub fn scale_and_offset(low: F64, high: F64) -> (Int, i128) {
  claim never panics

  unit_power = max(last_bit_power(low), last_bit_power(high)) - padding_bits
  span = Span { low: in_units(low, unit_power), high: in_units(high, unit_power) }
  var shift = 0  // A grain is 2^shift units.
  while shift < coarsest_shift and not span.is_held_by(1 << shift) { shift += 1 }
  (unit_power + shift + grain_bits, span.offset_in_grains(1 << shift))
}

// Whether the cells reach both ends, with a grain of this size.
fn Span.is_held_by(self, grain: Units) -> Bool {
  require 0 < grain <= 1 << coarsest_shift

  offset = @offset_in_grains(grain)
  (offset - max_grains) * grain <= @low and @high <= (offset + max_grains) * grain
}

// Returns the count that's nearest the midpoint. If the span includes 0 and that would leave no
// cell for it, this returns the nearest even count.
inline fn Span.offset_in_grains(self, grain: Units) -> i128 {
  require 0 < grain <= 1 << coarsest_shift

  nearest = @midpoint_in_steps(grain)
  misses_zero = nearest.abs() > fine_grains and nearest % 2 != 0
  if @low <= 0 <= @high and misses_zero { 2 * @midpoint_in_steps(2 * grain) } else { nearest }
}

fn Span.midpoint_in_steps(self, step: Units) -> i128 {
  require step > 0

  (@low + @high).div_round(2 * step, :half_even) else panic("a step is above zero")
}

// A finite F64 is a whole significand of up to 53 bits, times 2 to this power.
fn last_bit_power(x: F64) -> Int { max(Int((x.bits() >> 52) & 0x7ff), 1) - 1075 }

// Returns an end as a count of 2^unit_power. An end that's too small for that to be exact comes out
// too large, but still below the other end's last bit. There only its sign can matter.
fn in_units(end: F64, unit_power: Int) -> Units {
  require last_bit_power(end) - padding_bits <= unit_power <= 1024

  significand = i128(end.bits() & 0x7fff_ffff_ffff_ffff) - (i128(last_bit_power(end) + 1074) << 52)
  size = significand << max(last_bit_power(end) - unit_power, 0)
  if end < 0.0 { -size } else { size }
}
