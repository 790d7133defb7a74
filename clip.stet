// Pulls a field's cells back within a floor and a ceiling.

part of smallfloat

// How many cells a clip moved each way.
pub data Clipped { raised: Size, lowered: Size }

pub type ClipError = not_finite | floor_above_ceiling | no_value_within

ClipError is Shown {
  fn text(self) -> LogLine {
    match self {
      :not_finite => "a clip's bounds must be finite"
      :floor_above_ceiling => "a clip's floor can't be above its ceiling"
      :no_value_within => "the fit has no finite value within the clip's bounds"
    }
  }
}

// Moves each cell that's beyond a bound to the fit's closest value within it, and uses no draws.
// Infinities and NaNs stay as they are, so that a clip can't hide a run that has gone wrong.
pub fn Field.clip(edit self, floor: F64? = none, ceiling: F64? = none) -> Clipped fails ClipError {
  claim never allocates
  claim never panics

  (least, greatest) = ranks_within(@fit, floor else -F64.max_value(), ceiling else F64.max_value())
  clip_cells(@fit.format, least, greatest, edit @cells)
}

// Returns the ranks of the fit's least and greatest finite values within the bounds.
fn ranks_within(fit: Fit, floor: F64, ceiling: F64) -> (Rank, Rank) fails ClipError {
  if not floor.is_finite() or not ceiling.is_finite() { fail :not_finite }
  if floor > ceiling { fail :floor_above_ceiling }

  least = first_rank_where(fit, value => value >= floor)
  greatest = first_rank_where(fit, value => value > ceiling) - 1
  if least > greatest { fail :no_value_within }
  (least, greatest)
}

// Returns the first finite rank whose value is high enough, or else infinity's. This searches the
// exact values, since rounding a bound would subtract the offset, and could lose its last bits.
fn first_rank_where(fit: Fit, is_high_enough: pure fn(F64) -> Bool) -> Rank {
  var low: Rank = 1 - fit.format.infinite_rank(), high = fit.format.infinite_rank()
  while low < high {
    middle = i16((Int(low) + high) >> 1)
    if is_high_enough(fit.value_of(Small.of_rank(middle))) {
      high = middle
    } else {
      low = middle + 1
    }
  }

  low
}

simd fn clip_cells(format: Format, least: Rank, greatest: Rank, edit cells: [Small]) -> Clipped {
  simd512.enable()
  infinite = format.infinite_rank()
  (bottom, top) = (Small.of_rank(least), Small.of_rank(greatest))
  var raised: Size = 0, lowered: Size = 0
  for edit cell in cells {
    (is_below, is_above) = (-infinite < cell.rank() < least, greatest < cell.rank() < infinite)
    cell = if is_below { bottom } else if is_above { top } else { cell }
    raised += Int(is_below)
    lowered += Int(is_above)
  }

  Clipped { raised, lowered }
}
