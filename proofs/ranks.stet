// A fit's values are in the order of their cells' ranks, so a clip can search and compare ranks.

import ../fit as fitting { Fit }
import ../format as layout { Format, Rank, Small }
import ./neighbours
import ./order

pub spec fn is_finite(format: Format, rank: Int) -> Bool {
  -format.infinite_rank() < rank < format.infinite_rank()
}

// Given a finite rank, these say whether a cell is finite too, and is under it or over it.
pub spec fn is_under(format: Format, cell: Small, rank: Int) -> Bool {
  -format.infinite_rank() < cell.rank() < rank
}

pub spec fn is_over(format: Format, cell: Small, rank: Int) -> Bool {
  rank < cell.rank() < format.infinite_rank()
}

proof fn numbers_rise(format: Format, a: Small, b: Small) {
  require is_finite(format, a.rank()), is_finite(format, b.rank()), a.rank() <= b.rank()

  claim format.widen(a).is_finite() and format.widen(b).is_finite()
  claim format.widen(a) <= format.widen(b)

  neighbours.widened_value(format, a)
  neighbours.widened_value(format, b)
  neighbours.widening_keeps_order(format, a, b)
  order.doubles_compare_by_value(format.widen(a), format.widen(b))
}

proof fn scaling_keeps_order(offset: F64, scale: F64, a: F64, b: F64) {
  require offset.is_finite(), scale.is_finite(), scale >= 0.0, a.is_finite(), b.is_finite(), a <= b

  claim scale * a - (0.0 - offset) <= scale * b - (0.0 - offset)
}

proof fn subtracting_a_negative_adds(offset: F64, x: F64) {
  require (offset + x).is_finite()

  claim x - (0.0 - offset) == offset + x

  if offset != 0.0 { prove identical(x - -offset, offset + x) }
}

proof fn scaling_stays_finite(offset: F64, scale: F64, largest: F64, x: F64) {
  require scale >= 0.0,
    (offset - scale * largest).is_finite(),
    (offset + scale * largest).is_finite()

  claim offset.is_finite() and scale.is_finite()
  claim if x.abs() <= largest { (scale * x - (0.0 - offset)).is_finite() }
  claim if not x.is_finite() { not (scale * x - (0.0 - offset)).is_finite() }

  if x.abs() <= largest {
    scaling_keeps_order(offset, scale, x, largest)
    scaling_keeps_order(offset, scale, -largest, x)
    subtracting_a_negative_adds(offset, scale * largest)
    prove identical(scale * -largest, -(scale * largest))
    prove identical(offset + -(scale * largest), offset - scale * largest)
    subtracting_a_negative_adds(offset, -(scale * largest))
  }
}

pub proof fn finite_ranks_have_finite_values(fit: Fit, cell: Small) {
  claim fit.value_of(cell).is_finite() == is_finite(fit.format, cell.rank())

  neighbours.widened_value(fit.format, cell)
  neighbours.finite_is_in_range(fit.format, cell)
  scaling_stays_finite(fit.offset, fit.scale, fit.format.max_value(), fit.format.widen(cell))
}

pub proof fn readings_rise(fit: Fit, cell: Small, rank: Rank) {
  spec other = Small.of_rank(rank)
  spec are_finite = is_finite(fit.format, cell.rank()) and is_finite(fit.format, rank)
  claim if are_finite and cell.rank() <= rank { fit.value_of(cell) <= fit.value_of(other) }
  claim if are_finite and cell.rank() >= rank { fit.value_of(cell) >= fit.value_of(other) }

  if are_finite and cell.rank() <= rank {
    numbers_rise(fit.format, cell, other)
    scaling_keeps_order(fit.offset, fit.scale, fit.format.widen(cell), fit.format.widen(other))
  }

  if are_finite and cell.rank() >= rank {
    numbers_rise(fit.format, other, cell)
    scaling_keeps_order(fit.offset, fit.scale, fit.format.widen(other), fit.format.widen(cell))
  }
}
