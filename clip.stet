// Pulls a field's cells back within a floor and a ceiling.

part of smallfloat

// How many cells a clip moved each way.
pub data Clipped { raised: Size, lowered: Size }

pub type ClipError = not_finite | floor_above_ceiling | no_value_within

ClipError is Shown {
  fn text(self) -> LogLine {
    match self {
      :not_finite => "a clip's bounds must be finite"
      :floor_above_ceiling => "a clip's floor can't be above its ceiling"
      :no_value_within => "the fit has no finite value within the clip's bounds"
    }
  }
}

// Only a finite value is below, above or within a clip's bounds.
pub spec fn is_below(value: F64, floor: F64?) -> Bool {
  value.is_finite() and floor is some(bound) and value < bound
}

pub spec fn is_above(value: F64, ceiling: F64?) -> Bool {
  value.is_finite() and ceiling is some(bound) and value > bound
}

pub spec fn is_within(value: F64, floor: F64?, ceiling: F64?) -> Bool {
  value.is_finite() and not is_below(value, floor) and not is_above(value, ceiling)
}

pub spec fn can_clip(fit: Fit, floor: F64?, ceiling: F64?) -> Bool {
  (floor else 0.0).is_finite()
    and (ceiling else 0.0).is_finite()
    and any cell: Small { is_within(fit.value_of(cell), floor, ceiling) }
}

// A cell that was beyond a bound is now within the bounds, isn't -0, and is as close to that bound
// as any cell within them could be. Any other cell has kept its bits.
pub spec fn is_clipped(fit: Fit, before: Small, after: Small, floor: F64?, ceiling: F64?) -> Bool {
  (was, now) = (fit.value_of(before), fit.value_of(after))
  if not is_below(was, floor) and not is_above(was, ceiling) { return after == before }

  is_within(now, floor, ceiling) and after.bits != 0x8000 and every other: Small {
    not is_within(fit.value_of(other), floor, ceiling)
      or if is_below(was, floor) { now <= fit.value_of(other) } else { now >= fit.value_of(other) }
  }
}

// Moves each cell that's beyond a bound to the fit's closest value within it, and uses no draws.
// Infinities and NaNs stay as they are, so that a clip can't hide a run that has gone wrong.
pub fn Field.clip(edit self, floor: F64? = none, ceiling: F64? = none) -> Clipped fails ClipError {
  claim succeeds == can_clip(@fit, floor, ceiling)
  claim if fails { identical(self, old self) }
  claim identical(@fit, old @fit) and @rounder == old @rounder and @size() == (old self).size()
  claim if succeeds {
    every at, cell in old @cells { is_clipped(@fit, cell, @cells[at], floor, ceiling) }
  }

  claim if succeeds {
    result.raised == (old @cells).count(cell => is_below(@fit.value_of(cell), floor))
      and result.lowered == (old @cells).count(cell => is_above(@fit.value_of(cell), ceiling))
  }

  claim never allocates
  claim never panics

  (least, greatest) = ranks_within(@fit, floor, ceiling)
  prove every cell: Small {
    is_clipped(@fit, cell, clipped_to_ranks(@fit.format, cell, least, greatest), floor, ceiling)
  } by {
    prove every other: Small {
      not is_within(@fit.value_of(other), floor, ceiling)
        or @fit.value_of(Small.of_rank(least))
          <= @fit.value_of(other)
          <= @fit.value_of(Small.of_rank(greatest))
    } by {
      ranks.finite_ranks_have_finite_values(@fit, other)
      ranks.readings_rise(@fit, other, least)
      ranks.readings_rise(@fit, other, greatest)
    }
  }

  clip_cells(@fit.format, least, greatest, edit @cells)
}

// Returns the ranks of the fit's least and greatest finite values within the bounds.
fn ranks_within(fit: Fit, floor: F64?, ceiling: F64?) -> (Rank, Rank) fails ClipError {
  claim succeeds == can_clip(fit, floor, ceiling)
  claim if succeeds {
    ranks.is_finite(fit.format, result.0)
      and ranks.is_finite(fit.format, result.1)
      and result.0 <= result.1
  }

  claim if succeeds {
    every cell: Small {
      is_below(fit.value_of(cell), floor) == ranks.is_under(fit.format, cell, result.0)
        and is_above(fit.value_of(cell), ceiling) == ranks.is_over(fit.format, cell, result.1)
    }
  }

  (low, high) = (floor else -F64.max_value(), ceiling else F64.max_value())
  if not low.is_finite() or not high.is_finite() { fail :not_finite }
  if low > high { fail :floor_above_ceiling }

  least = first_rank_where(fit, value => value >= low)
  greatest = first_rank_where(fit, value => value > high) - 1
  prove every cell: Small {
    fit.value_of(cell).is_finite() == ranks.is_finite(fit.format, cell.rank())
      and is_below(fit.value_of(cell), floor) == ranks.is_under(fit.format, cell, least)
      and is_above(fit.value_of(cell), ceiling) == ranks.is_over(fit.format, cell, greatest)
  } by {
    ranks.finite_ranks_have_finite_values(fit, cell)
    ranks.readings_rise(fit, cell, least - 1)
    ranks.readings_rise(fit, cell, least)
    ranks.readings_rise(fit, cell, greatest)
    ranks.readings_rise(fit, cell, greatest + 1)
  }

  if least > greatest { fail :no_value_within }
  (least, greatest)
}

// Returns the first finite rank whose value is high enough, or else infinity's. This searches the
// exact values, since rounding a bound would subtract the offset, and could lose its last bits.
fn first_rank_where(fit: Fit, is_high_enough: pure fn(F64) -> Bool) -> Rank {
  claim ranks.is_finite(fit.format, result) or result == fit.format.infinite_rank()
  claim if ranks.is_finite(fit.format, result - 1) {
    not is_high_enough(fit.value_of(Small.of_rank(result - 1)))
  }

  claim if ranks.is_finite(fit.format, result) {
    is_high_enough(fit.value_of(Small.of_rank(result)))
  }

  var low: Rank = 1 - fit.format.infinite_rank(), high = fit.format.infinite_rank()
  while low < high {
    invariant -fit.format.infinite_rank() < low <= high <= fit.format.infinite_rank()

    // The rank before `low` is too low.
    invariant if ranks.is_finite(fit.format, low - 1) {
      not is_high_enough(fit.value_of(Small.of_rank(low - 1)))
    }

    // And `high` is high enough, so the answer is between them.
    invariant if ranks.is_finite(fit.format, high) {
      is_high_enough(fit.value_of(Small.of_rank(high)))
    }

    middle = i16((Int(low) + high) >> 1)
    if is_high_enough(fit.value_of(Small.of_rank(middle))) {
      high = middle
    } else {
      low = middle + 1
    }
  }

  low
}

spec fn clipped_to_ranks(format: Format, cell: Small, least: Rank, greatest: Rank) -> Small {
  if ranks.is_under(format, cell, least) { return Small.of_rank(least) }
  if ranks.is_over(format, cell, greatest) { Small.of_rank(greatest) } else { cell }
}

simd fn clip_cells(format: Format, least: Rank, greatest: Rank, edit cells: [Small]) -> Clipped {
  claim every at, cell in old cells { cells[at] == clipped_to_ranks(format, cell, least, greatest) }
  claim result.raised == (old cells).count(cell => ranks.is_under(format, cell, least))
  claim result.lowered == (old cells).count(cell => ranks.is_over(format, cell, greatest))

  simd512.enable()
  infinite = format.infinite_rank()
  (bottom, top) = (Small.of_rank(least), Small.of_rank(greatest))
  var raised: Size = 0, lowered: Size = 0
  for edit cell in cells {
    (is_low, is_high) = (-infinite < cell.rank() < least, greatest < cell.rank() < infinite)
    cell = if is_low { bottom } else if is_high { top } else { cell }
    raised += Int(is_low)
    lowered += Int(is_high)
  }

  Clipped { raised, lowered }
}
