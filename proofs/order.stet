// Magnitudes count up through a format's values in order. These lemmas are about exact.stet alone.

import /exact
import /format { ExponentBits }

pub proof fn next_is_a_step_up(width: ExponentBits, magnitude: Int) {
  require magnitude >= 0

  claim exact.value(width, magnitude + 1)
    == exact.value(width, magnitude) + exact.step(width, magnitude)

  cases width
}

pub proof fn values_rise(width: ExponentBits, low: Int, high: Int) {
  require 0 <= low <= high
  decreases high - low

  claim exact.value(width, low) + (high - low) <= exact.value(width, high)

  if low < high {
    values_rise(width, low, high - 1)
    next_is_a_step_up(width, high - 1)
  }
}

pub proof fn search_finds(width: ExponentBits, limit: Int, magnitude: Int, top: Int) {
  require magnitude >= 0, top >= 0
  require exact.value(width, magnitude) <= limit < exact.value(width, magnitude + 1)
  decreases top

  claim exact.highest_within(width, limit, top) == min(magnitude, top)

  if top <= magnitude {
    values_rise(width, top, magnitude)
  } else {
    values_rise(width, magnitude + 1, top)
    search_finds(width, limit, magnitude, top - 1)
  }
}
