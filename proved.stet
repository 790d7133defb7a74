// Laws that compare several calls. They hold for every format and every F64.

import ./exact
import ./format as layout { Format, Small }

// A number widens to its exact value, with its own sign. Infinities and NaNs stay what they are.
pub proof fn widening_is_exact(format: Format, small: Small) {
  spec width = format.exponent_bits
  spec magnitude = small.bits & 0x7fff
  spec x = format.widen(small)
  claim x.is_finite() == (magnitude < exact.infinity(width))
  claim x.is_nan() == (magnitude > exact.infinity(width))
  claim if not x.is_nan() { exact.sign(x) == small.bits & 0x8000 }
  claim if x.is_finite() { exact.absolute(x) == exact.value(width, magnitude) }

  if magnitude < exact.infinity(width) { layout.widening_keeps_value(format, small) }
  layout.widening_keeps_kind(format, small)
}

// Noise can only choose between the truncated number and the one after it, and more noise never
// gives a smaller one.
pub proof fn noise_moves_one_step_at_most(format: Format, x: F64, less: u32, more: u32) {
  require less <= more

  spec truncated = format.round_with_noise(x, 0).bits
  claim truncated <= format.round_with_noise(x, less).bits
  claim format.round_with_noise(x, less).bits <= format.round_with_noise(x, more).bits
  claim format.round_with_noise(x, more).bits <= truncated + 1
}

// Nearest rounding picks a number that stochastic rounding could have picked.
pub proof fn nearest_is_a_neighbour(format: Format, x: F64) {
  claim format.round_nearest(x) == format.round_with_noise(x, 0)
    or format.round_nearest(x) == format.round_with_noise(x, 0xffff_ffff)
}
