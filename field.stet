// Two-byte cells that are read and written in the caller's own units.

part of smallfloat

// A seeded field rounds stochastically, with the draws of a rounder that has its seed.
pub type Rounding = nearest | seeded(u64)

// A seeded field uses one draw for each value that's made, written or nudged, in order. A copy
// repeats the original's draws.
pub type Field { pub readonly fit: Fit, rounder: Rounder, cells: List<Small> }
  claim @rounder.format == @fit.format

// Makes a field with a cell for each value.
pub fn Field.of(fit: Fit, rounding: Rounding, values: [F64]) -> Field {
  claim never panics

  var field = Field.blank(fit, rounding, values.size)
  for at, value in values { field.write(at, value) }
  field
}

// Makes a field of `count` cells, each of which rounds the value for itself.
pub fn Field.filled(fit: Fit, rounding: Rounding, count: Size, value: F64) -> Field {
  claim never panics

  var field = Field.blank(fit, rounding, count)
  for at in 0..count { field.write(at, value) }
  field
}

fn Field.blank(fit: Fit, rounding: Rounding, count: Size) -> Field {
  rounder = match rounding {
    :nearest => Rounder.nearest(fit.format)
    :seeded(seed) => Rounder.stochastic(fit.format, seed)
  }

  Field { fit, rounder, cells: List.filled(count, Small { bits: 0 }) }
}

pub fn Field.size(self) -> Size {
  claim never panics

  @cells.size
}

// Returns a cell's exact value.
pub fn Field.read(self, at: Int) -> F64 {
  require 0 <= at < @size()

  claim never panics

  @fit.value_of(@cells[at])
}

pub fn Field.write(edit self, at: Int, value: F64) {
  require 0 <= at < @size()

  claim never panics

  @cells[at] = @rounder.round(@fit.number_for(value))
}

// Adds a change, which can be far smaller than the gap between two values. It's added before the
// offset is, so it survives even if an F64 would lose it beside the cell's value.
pub fn Field.nudge(edit self, at: Int, change: F64) {
  require 0 <= at < @size()

  claim never panics

  @cells[at] = @rounder.round(@fit.nudged(@cells[at], change))
}
