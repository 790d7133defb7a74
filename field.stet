// Two-byte cells that are read and written in the caller's own units.

part of smallfloat

// How many cells an update holds as F64s on each core. It's fixed, so that code which looks at a
// whole piece gets the same results on any machine.
const piece_size = 1024

// A seeded field rounds stochastically, with the draws of a rounder that has its seed.
pub type Rounding = nearest | seeded(u64)

// A seeded field uses one draw for each value that's made, written or nudged, in order. A copy
// repeats the original's draws.
pub type Field { pub readonly fit: Fit, rounder: Rounder, cells: List<Small> }
  claim @rounder.format == @fit.format

// `least` and `greatest` are of the finite values, and are none if there aren't any.
pub data Census { nans: Size, infinities: Size, least: F64?, greatest: F64? }

// Makes a field with a cell for each value.
pub fn Field.of(fit: Fit, rounding: Rounding, values: [F64]) -> Field {
  claim never panics

  var field = Field.blank(fit, rounding, values.size)
  field.write_run(0, values)
  field
}

// Makes a field of `count` cells, each of which rounds the value for itself.
pub fn Field.filled(fit: Fit, rounding: Rounding, count: Size, value: F64) -> Field {
  claim never panics

  var field = Field.blank(fit, rounding, count)
  batch = [value; batch_size]
  for start in 0..count by batch_size {
    field.write_run(start, batch[..min(batch_size, count - start)])
  }

  field
}

fn Field.blank(fit: Fit, rounding: Rounding, count: Size) -> Field {
  rounder = match rounding {
    :nearest => Rounder.nearest(fit.format)
    :seeded(seed) => Rounder.stochastic(fit.format, seed)
  }

  Field { fit, rounder, cells: List.filled(count, Small { bits: 0 }) }
}

pub fn Field.size(self) -> Size {
  claim never panics

  @cells.size
}

// Returns a cell's exact value.
pub fn Field.read(self, at: Int) -> F64 {
  require 0 <= at < @size()

  claim never panics

  @fit.value_of(@cells[at])
}

pub fn Field.write(edit self, at: Int, value: F64) {
  require 0 <= at < @size()

  claim never panics

  @cells[at] = @rounder.round(@fit.number_for(value))
}

// Adds a change, which can be far smaller than the gap between two values. It's added before the
// offset is, so it survives even if an F64 would lose it beside the cell's value.
pub fn Field.nudge(edit self, at: Int, change: F64) {
  require 0 <= at < @size()

  claim never panics

  @cells[at] = @rounder.round(@fit.nudged(@cells[at], change))
}

// The calls on runs give the same results as single calls on each cell from `start`, in turn, and
// are several times faster.

pub fn Field.read_run(self, start: Int, edit values: [F64]) {
  require 0 <= start <= @size() - values.size

  claim never allocates
  claim never panics

  read_cells(@fit, @cells[start..start + values.size], edit values)
}

pub fn Field.write_run(edit self, start: Int, values: [F64]) {
  require 0 <= start <= @size() - values.size

  claim never allocates
  claim never panics

  write_cells(@fit, edit @rounder, values, edit @cells[start..start + values.size])
}

pub fn Field.nudge_run(edit self, start: Int, changes: [F64]) {
  require 0 <= start <= @size() - changes.size

  claim never allocates
  claim never panics

  nudge_cells(@fit, edit @rounder, edit @cells[start..start + changes.size], changes)
}

// Calls `change(start, edit values)` for each piece of the field, on all cores, and writes back the
// values that it leaves. The cells and the draws end as if each cell had been written in turn.
pub fn Field.update(edit self, change: pure fn(Int, edit [F64])) {
  (fit, first) = (@fit, @rounder)
  @cells.parallel_chunks(piece_size, (start, edit cells) => {
    var scratch = [0.0; piece_size], rounder = first.skipped(start)
    edit values = scratch[..cells.size]
    read_cells(fit, cells, edit values)
    change(start, edit values)
    write_cells(fit, edit rounder, values, edit cells)
  })

  @rounder = first.skipped(@cells.size)
}

// Shows whether a run has gone wrong, and how much of its fit's range it's using.
pub fn Field.census(self) -> Census {
  claim never panics

  var nans: Size = 0, infinities: Size = 0, least = F64.infinity(), greatest = -F64.infinity()
  for cell in @cells {
    value = @fit.value_of(cell)
    if value.is_finite() {
      least = min(least, value)
      greatest = max(greatest, value)
    } else if value.is_nan() {
      nans += 1
    } else {
      infinities += 1
    }
  }

  if least > greatest {
    return Census { nans, infinities, least: none, greatest: none }
  }

  Census { nans, infinities, least, greatest }
}

simd fn read_cells(fit: Fit, cells: [Small], edit values: [F64]) {
  require cells.size == values.size

  simd512.enable()
  for at, cell in cells { values[at] = fit.value_of(cell) }
}

simd fn write_cells(fit: Fit, edit rounder: Rounder, values: [F64], edit cells: [Small]) {
  require cells.size == values.size

  simd512.enable()
  rounder.round_converted(values, edit cells, value => fit.number_for(value))
}

simd fn nudge_cells(fit: Fit, edit rounder: Rounder, edit cells: [Small], changes: [F64]) {
  require cells.size == changes.size

  simd512.enable()
  var sums = [0.0; batch_size]
  for start in 0..cells.size by batch_size {
    size = min(batch_size, cells.size - start)
    edit batch = cells[start..start + size]
    for at, change in changes[start..start + size] { sums[at] = fit.nudged(batch[at], change) }
    rounder.round_all(sums[..size], edit batch)
  }
}
