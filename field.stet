// Two-byte cells that are read and written in the caller's own units.

part of smallfloat

// How many cells an update holds as F64s on each core. It's fixed, so that code which looks at a
// whole piece gets the same results on any machine.
const piece_size = 1024

// A seeded field rounds stochastically, with the draws of a rounder that has its seed.
pub type Rounding = nearest | seeded(u64)

// A seeded field uses one draw for each value that's made, written or nudged, in order. A copy
// repeats the original's draws.
pub type Field { pub readonly fit: Fit, rounder: Rounder, cells: List<Small> }
  claim @rounder.format == @fit.format

// `least` and `greatest` are of the finite values, and are none if there aren't any.
pub data Census { nans: Size, infinities: Size, least: F64?, greatest: F64? }

// Makes a field with a cell for each value.
pub fn Field.of(fit: Fit, rounding: Rounding, values: [F64]) -> Field {
  claim result.has_written(Field.blank(fit, rounding, values.size), 0, values)
  claim never panics

  var field = Field.blank(fit, rounding, values.size)
  field.write_run(0, values)
  field
}

// Makes a field of `count` cells, each of which rounds the value for itself.
pub fn Field.filled(fit: Fit, rounding: Rounding, count: Size, value: F64) -> Field {
  claim result.has_written(Field.blank(fit, rounding, count), 0, List.filled(count, value))
  claim never panics

  var field = Field.blank(fit, rounding, count)
  batch = [value; batch_size]
  spec first = field
  for start in 0..count by batch_size {
    invariant field.rounder == first.rounder.after(start)
    invariant every at in 0..start {
      field.cells[at] == first.rounder.after(at).peek(fit.number_for(value))
    }

    size = min(batch_size, count - start)
    field.write_run(start, batch[..size])
    proof roundings_add_up(first.rounder, start, size)
    prove every at in start..start + size {
      field.cells[at] == first.rounder.after(at).peek(fit.number_for(value))
    } by {
      roundings_add_up(first.rounder, start, at - start)
    }
  }

  field
}

fn Field.blank(fit: Fit, rounding: Rounding, count: Size) -> Field {
  rounder = match rounding {
    :nearest => Rounder.nearest(fit.format)
    :seeded(seed) => Rounder.stochastic(fit.format, seed)
  }

  Field { fit, rounder, cells: List.filled(count, Small { bits: 0 }) }
}

pub fn Field.size(self) -> Size {
  claim never panics

  @cells.size
}

// This field was `before`, and has since had `count` cells from `start` rounded in turn. Nothing
// else has changed. This doesn't say what those cells hold.
spec fn Field.has_touched(self, before: Field, start: Int, count: Int) -> Bool {
  identical(@fit, before.fit)
    and @rounder == before.rounder.after(count)
    and @cells.size == before.cells.size
    and 0 <= start <= @cells.size - count
    and every at in 0..@cells.size {
      start <= at < start + count or @cells[at] == before.cells[at]
    }
}

// Each value was rounded with the next draw, into the next cell from `start`.
pub spec fn Field.has_written(self, before: Field, start: Int, values: [F64]) -> Bool {
  @has_touched(before, start, values.size) and every at, value in values {
    @cells[start + at] == before.rounder.after(at).peek(@fit.number_for(value))
  }
}

pub spec fn Field.has_nudged(self, before: Field, start: Int, changes: [F64]) -> Bool {
  @has_touched(before, start, changes.size) and every at, change in changes {
    @cells[start + at]
      == before.rounder.after(at).peek(@fit.nudged(before.cells[start + at], change))
  }
}

// Returns a cell's exact value.
pub fn Field.read(self, at: Int) -> F64 {
  require 0 <= at < @size()

  claim never panics

  @fit.value_of(@cells[at])
}

pub fn Field.write(edit self, at: Int, value: F64) {
  require 0 <= at < @size()

  claim @has_written(old self, at, [value])
  claim never panics

  @cells[at] = @rounder.round(@fit.number_for(value))
}

// Adds a change, which can be far smaller than the gap between two values. It's added before the
// offset is, so it survives even if an F64 would lose it beside the cell's value.
pub fn Field.nudge(edit self, at: Int, change: F64) {
  require 0 <= at < @size()

  claim @has_nudged(old self, at, [change])
  claim never panics

  @cells[at] = @rounder.round(@fit.nudged(@cells[at], change))
}

// The calls on runs give the same results as single calls on each cell from `start`, in turn, and
// are several times faster.

pub fn Field.read_run(self, start: Int, edit values: [F64]) {
  require 0 <= start <= @size() - values.size

  claim every at, value in values { identical(value, @read(start + at)) }
  claim never allocates
  claim never panics

  read_cells(@fit, @cells[start..start + values.size], edit values)
}

pub fn Field.write_run(edit self, start: Int, values: [F64]) {
  require 0 <= start <= @size() - values.size

  claim @has_written(old self, start, values)
  claim never allocates
  claim never panics

  write_cells(@fit, edit @rounder, values, edit @cells[start..start + values.size])
}

pub fn Field.nudge_run(edit self, start: Int, changes: [F64]) {
  require 0 <= start <= @size() - changes.size

  claim @has_nudged(old self, start, changes)
  claim never allocates
  claim never panics

  nudge_cells(@fit, edit @rounder, edit @cells[start..start + changes.size], changes)
}

// Calls `change(start, edit values)` for each piece of the field, on all cores, and writes back the
// values that it leaves. The cells and the draws end as if each cell had been written in turn.
// A change that's too small to alter a value as an F64 is lost here, and needs a nudge.
pub fn Field.update(edit self, change: pure fn(Size, edit [F64])) {
  claim @has_touched(old self, 0, @size())

  (fit, first) = (@fit, @rounder)
  @cells.parallel_chunks(piece_size, (start, edit cells) => {
    var scratch = [0.0; piece_size], rounder = first.skipped(start)
    edit values = scratch[..cells.size]
    read_cells(fit, cells, edit values)
    change(start, edit values)
    write_cells(fit, edit rounder, values, edit cells)
    prove every at, value in values {
      cells[at] == first.after(start + at).peek(fit.number_for(value))
    } by {
      roundings_add_up(first, start, at)
    }
  })

  @rounder = first.skipped(@cells.size)
}

spec fn Census.bounds(self, value: F64) -> Bool {
  not value.is_finite()
    or (@least is some(least) and @greatest is some(greatest) and least <= value <= greatest)
}

spec fn Field.has_finite(self, value: F64) -> Bool {
  value.is_finite() and any cell in @cells { @fit.value_of(cell) == value }
}

// Shows whether a run has gone wrong, and how much of its fit's range it's using.
pub fn Field.census(self) -> Census {
  claim result.nans == @cells.count(cell => @fit.value_of(cell).is_nan())
  claim result.infinities == @cells.count(cell => @fit.value_of(cell).abs() == F64.infinity())
  claim every cell in @cells { result.bounds(@fit.value_of(cell)) }
  claim (result.least is none) == (result.greatest is none)
  claim if result.least is some(end) { @has_finite(end) }
  claim if result.greatest is some(end) { @has_finite(end) }
  claim never panics

  var nans: Size = 0, infinities: Size = 0, least = F64.infinity(), greatest = -F64.infinity()
  for at, cell in @cells {
    invariant every done in @cells[..at] {
      not @fit.value_of(done).is_finite() or least <= @fit.value_of(done) <= greatest
    }

    invariant (least == F64.infinity() and greatest == -F64.infinity())
      or (@has_finite(least) and @has_finite(greatest) and least <= greatest)

    value = @fit.value_of(cell)
    if value.is_finite() {
      least = min(least, value)
      greatest = max(greatest, value)
    } else if value.is_nan() {
      nans += 1
    } else {
      infinities += 1
    }
  }

  if least > greatest {
    return Census { nans, infinities, least: none, greatest: none }
  }

  Census { nans, infinities, least, greatest }
}

simd fn read_cells(fit: Fit, cells: [Small], edit values: [F64]) {
  require cells.size == values.size

  claim every at, cell in cells { identical(values[at], fit.value_of(cell)) }

  simd512.enable()
  for at, cell in cells { values[at] = fit.value_of(cell) }
}

simd fn write_cells(fit: Fit, edit rounder: Rounder, values: [F64], edit cells: [Small]) {
  require cells.size == values.size

  claim every at, value in values {
    cells[at] == (old rounder).after(at).peek(fit.number_for(value))
  }

  claim rounder == (old rounder).after(values.size)

  simd512.enable()
  rounder.round_converted(values, edit cells, value => fit.number_for(value))
}

simd fn nudge_cells(fit: Fit, edit rounder: Rounder, edit cells: [Small], changes: [F64]) {
  require cells.size == changes.size

  claim every at, change in changes {
    cells[at] == (old rounder).after(at).peek(fit.nudged((old cells)[at], change))
  }

  claim rounder == (old rounder).after(changes.size)

  simd512.enable()
  rounder.round_sums(edit cells, changes, (cell, change) => fit.nudged(cell, change))
}
