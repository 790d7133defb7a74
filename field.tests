import codec
import random
import ./plain
import ./plain_fit { exactly }
import ./samples { Cuts, kelvin, pieces }

fn bits_of(values: [F64]) -> List<u64> { values.map(value => value.bits()) }

fn nearest_readings(fit: Fit, values: [F64]) -> List<F64> {
  Field.of(fit, :nearest, values).values()
}

test "a nearest field reads the closest values in the caller's units" {
  expect nearest_readings(kelvin(), [288.15, 180.0, 330.0, 255.001953125, 255.005859375])
    == [288.1484375, 180.0, 330.0, 255.0, 255.0078125]
  expect nearest_readings(kelvin(), [400.0, 100.0]) == [F64.infinity(), -F64.infinity()]
  expect nearest_readings(kelvin(), [F64.nan()])[0].is_nan()
  expect nearest_readings(Fit.by_span(50_000.0, 110_000.0), [101_325.0, 101_327.0, 85_000.4])
    == [101_324.0, 101_328.0, 85_000.0]
  expect nearest_readings(Fit.by_span(0.0, 0.9), [0.0, 0.45, 0.9])
    == [0.0, 0.4499969482421875, 0.899993896484375]
  expect nearest_readings(Fit.by_magnitude(1e-9, 1e-6), [2e-8]) == [F64(2749.0).ldexp(-37)]
}

test "a nearest field rounds the difference from its offset as an F64" {
  expect nearest_readings(Fit.by_span(0.0, 8.0), [3.0 / 8192.0 - 1e-17]) == [2.0 / 4096.0]
}

test "with no offset, a zero keeps its sign" {
  fit = each(Fit.by_span(-1.0, 1.0), Fit.by_magnitude(1.0, 3.0))
  expect bits_of(nearest_readings(fit, [0.0, -0.0, 1e-30, -1e-30]))
    == bits_of([0.0, -0.0, 0.0, -0.0])
}

test "an empty cell reads 0, in a span that ends at 0" {
  (low, high) = each((0.0, 0.9), (0.0, 0.03), (0.0, 7.3), (-0.9, 0.0))
  fit = Fit.by_span(low, high)
  expect nearest_readings(fit, [0.0]) == [0.0]
  expect Field.filled(fit, :seeded(42), 1000, 0.0).values() == List.filled(1000, 0.0)
}

test "a seeded field draws once for each cell that it fills or nudges" {
  var field = Field.filled(kelvin(), :seeded(42), 5, 288.15)
  expect field.values() == List.filled(5, 288.1484375)
  for at in 0..5 { field.nudge(at, 0.002) }
  expect field.values() == [288.1484375, 288.15234375, 288.1484375, 288.1484375, 288.15234375]
}

test "single calls convert to the fit's numbers, and round with the seed's draws" (seed: u64) {
  fit = each(samples.fits())
  rounding = each(Rounding.nearest, Rounding.seeded(seed))
  width = fit.format.exponent_bits
  values = samples.values_for(fit, seed, 10)
  var noise = Noise.new(seed)
  var field = Field.of(fit, rounding, values)

  for at, value in values {
    expected = plain_rounding(width, rounding, edit noise, (value - fit.offset) / fit.scale)
    expect field.cells[at].bits == expected
  }

  for at, value in values.reversed() {
    sum = plain.value(width, field.cells[at].bits) + (value - fit.offset) / 7.0 / fit.scale
    field.nudge(at, (value - fit.offset) / 7.0)
    expect field.cells[at].bits == plain_rounding(width, rounding, edit noise, sum)

    field.write(at, value)
    expected = plain_rounding(width, rounding, edit noise, (value - fit.offset) / fit.scale)
    expect field.cells[at].bits == expected
  }
}

fn plain_rounding(width: Int, rounding: Rounding, edit noise: Noise, number: F64) -> u16 {
  match rounding {
    :nearest => plain.nearest(width, number)
    :seeded(_) => plain.with_noise(width, number, noise.next())
  }
}

// Returns a field with each of a fit's finite cells, from the lowest to the highest.
fn every_finite_cell(fit: Fit, rounding: Rounding) -> Field {
  count = plain.infinity(fit.format.exponent_bits)
  cells = List.filled_by(2 * count, at => {
    Small { bits: u16(if at < count { 0x8000 + count - 1 - at } else { at - count }) }
  })

  field_with_cells(fit, rounding, cells)
}

test "every finite cell reads exactly" {
  set_time_limit(120s)
  fit = each(samples.fits())
  width = fit.format.exponent_bits
  model = plain_fit.PlainFit {
    exponent_bits: width,
    offset: exactly(fit.offset),
    scale_power: fit.scale.frexp().1 - 1,
  }

  field = every_finite_cell(fit, :nearest)
  expect field.read(0) == fit.lowest() and field.read(field.size() - 1) == fit.highest()
  for at, cell in field.cells { expect exactly(field.read(at)) == model.value(cell.bits) }
}

test "a value that was read is written back unchanged, and one between two lands on either" {
  var field = every_finite_cell(each(samples.fits()), each(Rounding.nearest, Rounding.seeded(1)))
  values = field.values()
  for at in 1..values.size {
    (below, above) = (values[at - 1], values[at])
    field.write(0, below)
    field.write(1, above)
    expect field.read(0) == below and field.read(1) == above

    for between in [below.nextafter(above), below + (above - below) / 2.0, above.nextafter(below)] {
      field.write(0, between)
      expect field.read(0) == below or field.read(0) == above
    }
  }
}

test "nothing between the ends that were asked for overflows" (a: F64, b: F64, share: u16) {
  (low, high) = each((min(a, b), max(a, b)), (min(a.abs(), b.abs()), max(a.abs(), b.abs())))
  is_span = each(true, false)
  fit = (if is_span { Fit.by_span(low, high) } else { Fit.by_magnitude(low, high) }) catch _ {
    return
  }

  part = F64(share) / 65_536.0
  for value in [low, (low * part + high * (1.0 - part)).clamp(low, high), high] {
    // The largest noise rounds outward whenever any can.
    expect fit.value_of(fit.format.round_with_noise(fit.number_for(value), 0xffff_ffff)).is_finite()
    expect nearest_readings(fit, [value])[0].is_finite()
  }
}

// Writes 0 in each way, with the least and the greatest noise too, so that no draw could move it.
fn expect_zero_reads_back(fit: Fit, seed: u64) {
  for noise in [u32(0), 0xffff_ffff] {
    expect fit.value_of(fit.format.round_with_noise(fit.number_for(0.0), noise)) == 0.0
  }

  for rounding in [Rounding.nearest, Rounding.seeded(seed)] {
    var field = Field.of(fit, rounding, [0.0, -0.0, fit.lowest(), fit.highest()])
    field.write(2, 0.0)
    field.write_run(3, [0.0])
    expect field.values() == List.filled(4, 0.0)
    field.update((_, edit values) => values.fill(0.0))
    expect field.values() == List.filled(4, 0.0)
  }
}

test "0 reads back as 0 in any span that includes it" (a: F64, b: F64, seed: u64) {
  (low, high) = each((0.0, b.abs()), (-a.abs(), 0.0), (-a.abs(), b.abs()))
  fit = Fit.by_span(low, high) catch _ { return }
  expect_zero_reads_back(fit, seed)
}

// Generated floats would mostly be round, or so unequal that 0 is next to an end.
test "0 reads back as 0 wherever it lies in a span of any size" (seed: u64) {
  var rng = random.new(seed)
  for _ in 0..20 {
    far = (1.0 + rng.float()).ldexp([-1058, rng.between(-1058, 1021), 1021][rng.below(3)])
    near = [0.0, 5e-324, far * rng.float()][rng.below(3)]
    expect_zero_reads_back(Fit.by_span(-near, far), seed)
    expect_zero_reads_back(Fit.by_span(-far, near), seed)
  }
}

test "a copy of a field repeats its draws" (seed: u64) {
  var field = Field.filled(kelvin(), :seeded(seed), 65, 288.15)
  var twin = copy field
  for at in 0..65 { field.nudge(at, 0.002) }
  expect twin.values() != field.values()
  for at in 0..65 { twin.nudge(at, 0.002) }
  expect twin.values() == field.values()
}

test "runs get the results of single calls, however they're cut" (seed: u64, cuts: Cuts) {
  fit = samples.fit_for(seed)
  values = samples.values_for(fit, seed, 400)
  changes = values.reversed().map(value => (value - fit.offset) / 7.0)
  var bulk = Field.filled(fit, each(Rounding.nearest, Rounding.seeded(seed)), values.size, 0.0)
  var single = copy bulk

  for (start, end) in pieces(values.size, cuts) { bulk.write_run(start, values[start..end]) }
  for at, value in values { single.write(at, value) }
  expect bulk == single

  for (start, end) in pieces(values.size, cuts) { bulk.nudge_run(start, changes[start..end]) }
  for at, change in changes { single.nudge(at, change) }
  expect bulk == single

  var found = List.filled(values.size, 0.0)
  for (start, end) in pieces(values.size, cuts) { bulk.read_run(start, edit found[start..end]) }
  expect bits_of(found) == bits_of(single.values())
}

fn Field.saved_checksum(self) -> Text { codec.hex(@save().last_items(4)) }

test "a run of over two batches is nudged with its seed's draws, and an empty run uses none" {
  var field = Field.filled(kelvin(), :seeded(42), 515, 288.0)
  field.nudge_run(1, List.filled(513, 0.001))
  expect field.values().count(value => value == 288.00390625) == 136
  expect field.values().count(value => value == 288.0) == 379
  expect field.saved_checksum() == "70c43b36"

  before = field.save()
  field.nudge_run(515, [])
  field.write_run(515, [])
  expect field.save() == before
}

test "filling a field is the same as making it from that many values" (seed: u64) {
  count = each(0, 1, 255, 256, 257, 1000)
  expect Field.filled(kelvin(), :seeded(seed), count, 288.15)
    == Field.of(kelvin(), :seeded(seed), List.filled(count, 288.15))
}

test "small changes stall in a nearest field, and survive in a seeded one" {
  set_time_limit(120s)
  stalled = nudged_values(Field.filled(kelvin(), :nearest, 1000, 288.0), 0.0001)
  moved = nudged_values(Field.filled(kelvin(), :seeded(42), 1000, 288.0), 0.0001)
  expect stalled == List.filled(1000, 288.0)
  expect (mean(moved) - 289.0).abs() <= 0.01
}

test "a change survives that an F64 would lose beside the cell's value" {
  set_time_limit(120s)
  start = 1e9 + 0.5
  field = Field.filled(Fit.by_span(1e9, 1e9 + 1.0), :seeded(42), 1000, start)
  rises = nudged_values(field, 1e-8).map(value => value - start)
  expect (mean(rises) - 0.0001).abs() <= 0.00001
}

test "an update loses a change that's too small to alter the value as an F64" {
  set_time_limit(120s)
  var field = Field.filled(Fit.by_span(1e9, 1e9 + 1.0), :seeded(42), 1000, 1e9 + 0.5)
  for _ in 0..10_000 {
    field.update((_, edit values) => {
      for edit value in values { value += 1e-8 }
    })
  }

  expect field.values() == List.filled(1000, 1e9 + 0.5)
}

test "a census counts the NaNs and infinities, and finds the ends of the rest" {
  values = [288.15, 180.0, 330.0, 255.001953125, 255.005859375, 400.0, 100.0, F64.nan()]
  expect Field.of(kelvin(), :nearest, values).census()
    == Census { nans: 1, infinities: 2, least: 180.0, greatest: 330.0 }
  expect Field.of(kelvin(), :nearest, values[5..]).census()
    == Census { nans: 1, infinities: 2, least: none, greatest: none }
  expect Field.of(kelvin(), :nearest, [200.0]).census()
    == Census { nans: 0, infinities: 0, least: 200.0, greatest: 200.0 }
  expect Field.of(kelvin(), :nearest, []).census()
    == Census { nans: 0, infinities: 0, least: none, greatest: none }
}

test "a census counts -0 as less than 0" {
  census = Field.of(Fit.by_span(-1.0, 1.0), :nearest, each([0.0, -0.0], [-0.0, 0.0])).census()
  expect bits_of([census.least else 1.0, census.greatest else 1.0]) == bits_of([-0.0, 0.0])
}

test "a census agrees with reading each cell" (cells: List<Small>) {
  field = field_with_cells(each(samples.fits()), :nearest, cells)
  values = field.values()
  finite = values.filter(value => value.is_finite())
  expect field.census() == Census {
    nans: values.count(value => value.is_nan()),
    infinities: values.count(value => value.abs() == F64.infinity()),
    least: finite.min(),
    greatest: finite.max(),
  }
}

fn add_by_position(start: Size, edit values: [F64]) {
  for at, edit value in values { value += F64(start + at) * 1e-7 }
}

fn Field.add_by_position_singly(edit self) {
  for at in 0..@size() { @write(at, @read(at) + F64(at) * 1e-7) }
}

test "an update ends as writing each cell in turn does" {
  count = each(0, 1, piece_size - 1, piece_size, piece_size + 1, 100_001)
  var updated = Field.filled(kelvin(), each(Rounding.nearest, Rounding.seeded(7)), count, 288.15)
  var single = copy updated
  for _ in 0..3 {
    updated.update(add_by_position)
    single.add_by_position_singly()
    expect updated == single
  }
}

test "an update that leaves its values changes none, and still uses its draws" (seed: u64) {
  fit = samples.fit_for(seed)
  var updated = Field.of(fit, :seeded(seed), samples.values_for(fit, seed, 600))
  var rewritten = copy updated
  before = updated.values()
  updated.update((_, edit _) => {})
  rewritten.write_run(0, before)
  expect bits_of(updated.values()) == bits_of(before)
  expect updated == rewritten
}

test "an update reads its neighbours from a captured copy, even across pieces" {
  var field = Field.of(Fit.by_span(0.0, 4096.0), :seeded(42), List.filled_by(2050, at => F64(at)))
  before = copy field
  field.update((start, edit values) => {
    for at, edit value in values { value = before.read((start + at - 1).floor_mod(2050)) }
  })

  expect [0, 1, 1024, 2049].map(at => field.read(at)) == [2049.0, 0.0, 1023.0, 2048.0]
  expect field.saved_checksum() == "edb45c69"
}

test "an update's pieces cover the field, and an empty field has none" {
  var field = Field.filled(Fit.by_span(0.0, 4096.0), :nearest, 2050, 0.0)
  field.update((start, edit values) => values.fill(F64(start + values.size)))
  expect field.values() == List.filled(1024, 1024.0) + List.filled(1024, 2048.0) + [2050.0, 2050.0]

  var empty = Field.of(kelvin(), :seeded(1), [])
  empty.update((_, edit _) => panic("an empty field has no pieces"))
}
