import half { F16, F16Pair }
import ./plain
import ./samples { Cuts, pieces }

// The tests of this module's parts share these helpers for fields.

fn Field.values(self) -> List<F64> { List.filled_by(@size(), at => @read(at)) }

// Returns a field with just these cells, which has used none of its draws.
fn field_with_cells(fit: Fit, rounding: Rounding, take cells: List<Small>) -> Field {
  Field { ..Field.of(fit, rounding, []), cells }
}

// Returns a field with every sixteen bits as a cell, including the NaNs that only loading makes.
fn every_cell(fit: Fit, rounding: Rounding) -> Field {
  field_with_cells(fit, rounding, List.filled_by(0x10000, bits => Small { bits: u16(bits) }))
}

// Returns the values after 10,000 nudges.
fn nudged_values(take field: Field, change: F64) -> List<F64> {
  changes = List.filled(field.size(), change)
  for _ in 0..10_000 { field.nudge_run(0, changes) }
  field.values()
}

fn mean(values: [F64]) -> F64 { values.sum() / F64(values.size) }

// The rest of this file tests rounders.

fn roundings(take rounder: Rounder, values: [F64]) -> List<Small> {
  var found = List<Small>()
  for x in values { found.push(rounder.round(x)) }
  found
}

test "a rounder gives the plain version's answers" (width: ExponentBits, seed: u64) {
  format = Format.new(width)
  var nearest = Rounder.nearest(format), stochastic = Rounder.stochastic(format, seed)
  var noise = Noise.new(seed)
  for x in samples.values(width, seed, 30) {
    expect nearest.round(x).bits == plain.nearest(width, x)
    expect stochastic.round(x).bits == plain.with_noise(width, x, noise.next())
  }
}

test "a seed repeats its results, and another seed or stream doesn't" (seed: u64) {
  half = Format.new(5)
  ties = List.filled(128, 2049.0)
  rounder = Rounder.stochastic(half, seed)
  first = roundings(rounder, ties)
  expect roundings(Rounder.stochastic(half, seed), ties) == first
  expect roundings(Rounder.stochastic(half, seed +% 1), ties) != first
  expect roundings(rounder.stream(0), ties) != first
  expect roundings(rounder.stream(0), ties) != roundings(rounder.stream(1), ties)
  expect roundings(Rounder.nearest(half).stream(seed), ties).all(tie => half.widen(tie) == 2048.0)
}

test "every bit of a seed, and of a stream's index, changes the results" (seed: u64, index: u64) {
  half = Format.new(5)
  ties = List.filled(128, 2049.0)
  rounder = Rounder.stochastic(half, seed)
  (from_root, from_stream) = (roundings(rounder, ties), roundings(rounder.stream(index), ties))
  for bit in 0..64 {
    flip = u64(1) << bit
    reseeded = Rounder.stochastic(half, seed ^ flip)
    expect roundings(reseeded, ties) != from_root
    expect roundings(reseeded.stream(index), ties) != from_stream
    expect roundings(rounder.stream(index ^ flip), ties) != from_stream
  }
}

test "an ensemble that counts its seeds from the golden ratio gets different streams" {
  ties = List.filled(128, 2049.0)
  first = Rounder.stochastic(Format.new(5), 0x9e37_79b9_7f4a_7c15)
  second = Rounder.stochastic(Format.new(5), 0x9e37_79b9_7f4a_7c16)
  expect roundings(first.stream(1), ties) != roundings(second.stream(0), ties)
  expect roundings(first.stream(0), ties) != roundings(second.stream(1), ties)
}

test "each neighbour comes up as often as its closeness says" {
  width = each(1, 5, 8, 11)
  inner: u16 = each(0, 0x3c00, 0xbc00)
  progress = each(0.002, 0.3, 0.5, 0.99)
  count = 40_000

  start = plain.value(width, inner)
  x = start + (progress * plain.step(width, inner % 0x8000)).copysign(start)
  results = roundings(Rounder.stochastic(Format.new(width), u64(width)), List.filled(count, x))
  outward = results.count(small => small.bits == inner + 1)
  expect outward + results.count(small => small.bits == inner) == count

  deviation = (F64(count) * progress * (1.0 - progress)).sqrt()
  expect (F64(outward) - F64(count) * progress).abs() < 4.0 * deviation
}

test "operations round their wide results" (width: ExponentBits, seed: u64, a: Small, b: Small) {
  var rounder = Rounder.stochastic(Format.new(width), seed), noise = Noise.new(seed)
  x = plain.value(width, a.bits)
  y = plain.value(width, b.bits)
  expect rounder.add(a, b).bits == plain.with_noise(width, x + y, noise.next())
  expect rounder.subtract(a, b).bits == plain.with_noise(width, x - y, noise.next())
  expect rounder.multiply(a, b).bits == plain.with_noise(width, x * y, noise.next())
  expect rounder.divide(a, b).bits == plain.with_noise(width, x / y, noise.next())
  expect rounder.sqrt(a).bits == plain.with_noise(width, x.sqrt(), noise.next())
  expect rounder.nudge(a, y / 7.0).bits == plain.with_noise(width, x + y / 7.0, noise.next())
}

test "nearest arithmetic agrees with std's half precision" {
  var rounder = Rounder.nearest(Format.new(5))
  for a_bits in 0..0x10000 by 251 {
    for b_bits in 0..0x10000 by 257 {
      (a, b) = (Small { bits: u16(a_bits) }, Small { bits: u16(b_bits) })
      (x, y) = (F16Pair.both(F16.from_bits(a.bits)), F16Pair.both(F16.from_bits(b.bits)))
      expect is_same_half(rounder.add(a, b), x.add(y))
      expect is_same_half(rounder.subtract(a, b), x.sub(y))
      expect is_same_half(rounder.multiply(a, b), x.mul(y))
    }
  }
}

fn is_same_half(small: Small, pair: F16Pair) -> Bool {
  F32.from_half_bits(small.bits).bits() == pair.first().to_f32().bits()
}

test "an overflow or an undefined result is never an ordinary number" (seed: u64) {
  format = Format.new(each(1..=11))
  var rounder = each(Rounder.nearest(format), Rounder.stochastic(format, seed))
  largest = rounder.round(format.max_value())
  zero = rounder.round(0.0)
  infinity = rounder.add(largest, largest)
  expect format.widen(infinity) == F64.infinity()
  expect rounder.divide(largest, zero) == infinity
  expect rounder.subtract(infinity, largest) == infinity
  expect format.widen(rounder.subtract(infinity, infinity)).is_nan()
  expect format.widen(rounder.divide(zero, zero)).is_nan()
  expect format.widen(rounder.sqrt(rounder.round(-1.0))).is_nan()
}

test "small increments stall with nearest rounding, and survive with stochastic" {
  half = Format.new(5)
  var nearest = Rounder.nearest(half), stochastic = Rounder.stochastic(half, 1)
  var stalled = nearest.round(20.0), moving = stalled
  for _ in 0..100_000 {
    stalled = nearest.nudge(stalled, 0.0001)
    moving = stochastic.nudge(moving, 0.0001)
  }

  // That takes about 640 steps of 1/64, so the standard deviation is 0.4.
  expect half.widen(stalled) == 20.0
  expect (half.widen(moving) - 30.0).abs() < 1.2
}

test "a slice of over two batches is nudged with its seed's draws" {
  half = Format.new(5)
  var rounder = Rounder.stochastic(half, 42)
  var cells = List.filled(513, rounder.round(20.0))
  rounder.nudge_all(edit cells, List.filled(513, 0.004))
  expect cells.count(cell => half.widen(cell) == 20.015625) == 150
  expect cells.count(cell => half.widen(cell) == 20.0) == 363
}

// Nudges 1,000 cells of 20 by 0.0001, 10,000 times, and asks for a stream afresh at each step.
fn nudged_with_streams(index_for: fn(Int) -> u64) -> List<F64> {
  half = Format.new(5)
  var cells = List.filled(1000, half.round_nearest(20.0))
  changes = List.filled(1000, 0.0001)
  for step in 0..10_000 {
    var stream = Rounder.stochastic(half, 42).stream(index_for(step))
    stream.nudge_all(edit cells, changes)
  }

  cells.map(cell => half.widen(cell))
}

test "asking for the same stream at every step spoils a run, and one for each step doesn't" {
  set_time_limit(120s)
  spoiled = nudged_with_streams(_ => 0)
  expect spoiled.count(value => value == 20.0) == 995 and spoiled.max() == 128.0

  // A cell's standard deviation is 0.125.
  sound = nudged_with_streams(step => u64(step))
  expect sound.all(value => (value - 21.0).abs() < 0.6)
  expect (mean(sound) - 21.0).abs() < 0.02
}

test "slices get the same results however they're cut" (
  width: ExponentBits,
  seed: u64,
  cuts: Cuts,
) {
  format = Format.new(width)
  values = samples.values(width, seed, 400)
  changes = values.reversed()
  var bulk = each(Rounder.nearest(format), Rounder.stochastic(format, seed))
  var single = copy bulk

  var smalls = List.filled(values.size, Small { bits: 0 })
  for (start, end) in pieces(values.size, cuts) {
    bulk.round_all(values[start..end], edit smalls[start..end])
  }

  for at, x in values { expect smalls[at] == single.round(x) }

  before = copy smalls
  for (start, end) in pieces(values.size, cuts) {
    bulk.nudge_all(edit smalls[start..end], changes[start..end])
  }

  for at, change in changes { expect smalls[at] == single.nudge(before[at], change) }

  var widened = List.filled(smalls.size, 0.0)
  format.widen_all(smalls, edit widened)
  for at, small in smalls {
    expect widened[at].bits() == plain.value(width, small.bits).bits()
  }
}
