// Magnitudes count up through a format's values in order. These lemmas are about exact.stet alone.

import ../exact
import ../format { ExponentBits }

pub proof fn next_is_a_step_up(width: ExponentBits, magnitude: Int) {
  require magnitude >= 0

  claim exact.value(width, magnitude + 1)
    == exact.value(width, magnitude) + exact.step(width, magnitude)

  cases width
}

pub proof fn values_rise(width: ExponentBits, low: Int, high: Int) {
  require 0 <= low <= high
  decreases high - low

  claim exact.value(width, low) + (high - low) <= exact.value(width, high)

  if low < high {
    values_rise(width, low, high - 1)
    next_is_a_step_up(width, high - 1)
  }
}

pub proof fn search_finds(width: ExponentBits, limit: Int, magnitude: Int, top: Int) {
  require magnitude >= 0, top >= 0
  require exact.value(width, magnitude) <= limit < exact.value(width, magnitude + 1)
  decreases top

  claim exact.highest_within(width, limit, top) == min(magnitude, top)

  if top <= magnitude {
    values_rise(width, top, magnitude)
  } else {
    search_finds(width, limit, magnitude, top - 1)
  }
}

pub proof fn search_is_right(width: ExponentBits, limit: Int, top: Int) {
  require limit >= 0, top >= 0
  decreases top

  spec found = exact.highest_within(width, limit, top)
  claim 0 <= found <= top and exact.value(width, found) <= limit
  claim found == top or limit < exact.value(width, found + 1)

  if top > 0 { search_is_right(width, limit, top - 1) }
}

pub proof fn doubles_rise(low: Int, high: Int) {
  require 0 <= low <= high
  decreases high - low

  claim exact.double_value(low) + (high - low) <= exact.double_value(high)

  if low < high { doubles_rise(low, high - 1) }
}

// F64's own comparison agrees with exact.stet's values.
pub proof fn doubles_compare_by_value(x: F64, y: F64) {
  require not x.is_nan(), not y.is_nan()

  claim (x <= y) == (exact.signed(x) <= exact.signed(y))

  spec (a, b) = (exact.magnitude_of(x), exact.magnitude_of(y))
  doubles_rise(min(a, b), max(a, b))
}
