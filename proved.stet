// Laws that compare several calls. They hold for every format and every F64.

import ./format { Format }

// Noise can only choose between the truncated number and the one after it, and more noise never
// gives a smaller one.
pub proof fn noise_moves_one_step_at_most(format: Format, x: F64, less: u32, more: u32) {
  require less <= more

  spec truncated = format.round_with_noise(x, 0).bits
  claim truncated <= format.round_with_noise(x, less).bits
  claim format.round_with_noise(x, less).bits <= format.round_with_noise(x, more).bits
  claim format.round_with_noise(x, more).bits <= truncated + 1
}

// Nearest rounding picks a number that stochastic rounding could have picked.
pub proof fn nearest_is_a_neighbour(format: Format, x: F64) {
  claim format.round_nearest(x) == format.round_with_noise(x, 0)
    or format.round_nearest(x) == format.round_with_noise(x, 0xffff_ffff)
}
