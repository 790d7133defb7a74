import random
import ./samples { kelvin }

fn percent() -> Fit { Fit.by_span(0.0, 100.0) }

const none_moved = Clipped { raised: 0, lowered: 0 }

test "a clip moves the cells beyond its bounds, and a second one moves none" {
  var field = Field.of(percent(), :nearest, [-3.0, 0.0, 42.5, 100.0, 104.0, 110.0])
  for expected in [Clipped { raised: 1, lowered: 2 }, none_moved] {
    expect field.clip(0.0, 100.0) == expected
    expect field.values() == [0.0, 0.0, 42.5, 100.0, 100.0, 100.0]
  }

  var empty = Field.of(percent(), :nearest, [])
  expect empty.clip(0.0, 100.0) == none_moved
}

test "a raised cell ends above the floor, though a value below it is nearer" {
  var sea = Field.filled(Fit.by_span(-5.0, 40.0), :seeded(42), 1000, -2.5)
  expect sea.clip(floor: -1.8) == Clipped { raised: 1000, lowered: 0 }
  expect sea.values() == List.filled(1000, -1.798828125)
}

test "a cell that was written as a bound is moved, if it was rounded past it" {
  var field = Field.of(Fit.by_span(0.0, 1.0), :nearest, [0.0, 0.03, 0.5, 0.97, 1.0])
  expect field.values() == [0.0, 0.029998779296875, 0.5, 0.970001220703125, 1.0]
  expect field.clip(0.03, 0.97) == Clipped { raised: 2, lowered: 2 }
  expect field.values() == [0.030029296875, 0.030029296875, 0.5, 0.969970703125, 0.969970703125]
}

test "a floor of 0 empties the cells below it, and leaves empty ones alone" {
  ice = Fit.by_span(0.0, 0.9)
  var open_water = Field.filled(ice, :seeded(42), 1000, 0.0)
  expect open_water.clip(floor: 0.0) == none_moved

  var field = Field.of(ice, :nearest, [-0.01, 0.0, 0.5])
  expect field.clip(floor: 0.0) == Clipped { raised: 1, lowered: 0 }
  expect field.values() == [0.0, 0.0, 0.5]
}

test "-0 isn't below a floor of 0" {
  var field = Field.of(Fit.by_magnitude(1e-9, 1e-6), :nearest, [-2e-8, -0.0, 0.0, 2e-8])
  expect field.clip(floor: 0.0) == Clipped { raised: 1, lowered: 0 }
  expected: List<F64> = [0.0, -0.0, 0.0, F64(2749.0).ldexp(-37)]
  expect field.values().map(value => value.bits()) == expected.map(value => value.bits())
}

test "a cell that's moved to zero holds +0, from either side" {
  var field = Field.of(Fit.by_magnitude(1e-9, 1e-6), :nearest, [-2e-8, -0.0, 0.0, 2e-8])
  expect field.clip(each(-1e-30, -0.0, 0.0), each(-0.0, 0.0, 1e-30))
    == Clipped { raised: 1, lowered: 1 }
  expect field.cells.map(cell => cell.bits) == [0, 0x8000, 0, 0]
}

test "a bound holds that an F64 would lose beside the offset" {
  var field = Field.of(percent(), :nearest, [0.0])
  expect field.clip(floor: 1e-300) == Clipped { raised: 1, lowered: 0 }
  expect field.values() == [1.0 / 256.0]
  expect field.clip(ceiling: -1e-300) == Clipped { raised: 0, lowered: 1 }
  expect field.values() == [-1.0 / 256.0]
}

test "a clip that's refused says why, and changes nothing" {
  var field = Field.of(percent(), :nearest, [-3.0, 42.5, 104.0][..each(3, 0)])
  before = field.save()
  expect field.clip(60.0, 40.0) fails :floor_above_ceiling
  expect field.clip(F64.nan(), 100.0) fails :not_finite
  expect field.clip(0.0, F64.infinity()) fails :not_finite
  expect field.clip(F64.infinity(), 0.0) fails :not_finite
  expect field.clip(floor: -F64.infinity()) fails :not_finite
  expect field.clip(50.0005, 50.001) fails :no_value_within
  expect field.clip(floor: 200.0) fails :no_value_within
  expect field.clip(ceiling: -20.0) fails :no_value_within
  expect field.save() == before
}

fn refusal_text(floor: F64, ceiling: F64) -> Text? {
  var field = Field.of(percent(), :nearest, [0.5])
  _ = field.clip(floor, ceiling) catch reason { return "{reason}" }
  none
}

test "a refusal to clip says why in words" {
  expect refusal_text(0.6, 0.4) == "a clip's floor can't be above its ceiling"
}

test "bounds may be beyond the range, left out or equal" {
  var field = Field.of(percent(), :nearest, [-3.0, 42.5, 104.0])
  expect (field.fit.lowest(), field.fit.highest()) == (-13.99609375, 113.99609375)
  expect field.clip(-1000.0, 1000.0) == none_moved
  expect field.clip() == none_moved
  expect field.values() == [-3.0, 42.5, 104.0]
  expect field.clip(50.0, 50.0) == Clipped { raised: 2, lowered: 1 }
  expect field.values() == [50.0, 50.0, 50.0]
}

test "a clip uses no draws, and the field doesn't remember its bounds" {
  var original = Field.filled(kelvin(), :seeded(42), 5, 288.15)
  expect original.clip(ceiling: 288.0) == Clipped { raised: 0, lowered: 5 }
  expect original.values() == List.filled(5, 288.0)

  var field = each(Field.load(original.save()), original)
  for at in 0..5 { field.nudge(at, 0.002) }
  expect field.values() == [288.0, 288.00390625, 288.0, 288.0, 288.00390625]
}

test "a clip doesn't hide an overflow or a NaN" {
  var field = Field.of(percent(), :nearest, [-500.0, 500.0, F64.nan(), -3.0, 104.0])
  expect field.clip(0.0, 100.0) == Clipped { raised: 1, lowered: 1 }
  expect field.values()[..2] == [-F64.infinity(), F64.infinity()]
  expect field.census() == Census { nans: 1, infinities: 2, least: 0.0, greatest: 100.0 }
}

// A slow and obvious clip, which tries all of the fit's values. It returns none for a refusal.
fn plain_clip(take field: Field, floor: F64?, ceiling: F64?) -> (Field, Clipped)? {
  if [floor, ceiling].any(given => given is some(bound) and not bound.is_finite()) { return none }

  (fit, low, high) = (field.fit, floor else -F64.infinity(), ceiling else F64.infinity())
  within = every_cell(fit, :nearest).cells.filter(cell => {
    value = fit.value_of(cell)
    cell.bits != 0x8000 and value.is_finite() and low <= value <= high
  })

  least = try within.min_by(cell => fit.value_of(cell))
  greatest = try within.max_by(cell => fit.value_of(cell))
  var moved = none_moved
  for edit cell in field.cells {
    value = fit.value_of(cell)
    if value.is_finite() and value < low {
      cell = least
      moved.raised += 1
    } else if value.is_finite() and value > high {
      cell = greatest
      moved.lowered += 1
    }
  }

  (field, moved)
}

// Returns no bound, or any F64, or more often one that's on or just beside a value of the fit.
fn some_bound(fit: Fit, edit rng: random.Rng) -> F64? {
  value = match rng.below(6) {
    0 => return none
    1 => F64.from_bits(rng.next())
    2 | 3 => [fit.lowest(), fit.highest(), fit.offset, 0.0, -0.0][rng.below(5)]
    else => fit.value_of(Small { bits: u16.wrap(rng.next()) })
  }

  [value.nextafter(-F64.infinity()), value, value.nextafter(F64.infinity())][rng.below(3)]
}

test "a clip agrees with a plain version on every cell, and a second one changes nothing" {
  set_time_limit(120s)
  fits = samples.fits()
  index = each(0..fits.size)
  var rng = random.new(u64(index))
  for turn in 0..40 {
    before = every_cell(fits[index], if turn % 2 == 0 { :nearest } else { :seeded(1) })
    floor = some_bound(before.fit, edit rng)
    ceiling = if turn % 5 == 0 { floor } else { some_bound(before.fit, edit rng) }
    var field = copy before
    if plain_clip(before, floor, ceiling) is some((expected, moved)) {
      expect field.clip(floor, ceiling) == moved
      expect field == expected
      expect field.clip(floor, ceiling) == none_moved
      expect field == expected
    } else {
      expect field.clip(floor, ceiling) fails
      expect field == before
    }
  }
}

test "a bound at the far end of the range gathers every cell there, and one past it is refused" {
  fit = each(samples.fits())
  var field = Field.of(fit, :nearest, [fit.lowest(), fit.offset, fit.highest()])
  expect field.clip(floor: fit.highest().nextafter(F64.infinity())) fails :no_value_within
  expect field.clip(ceiling: fit.lowest().nextafter(-F64.infinity())) fails :no_value_within
  expect field.clip(floor: fit.highest()) == Clipped { raised: 2, lowered: 0 }
  expect field.values() == List.filled(3, fit.highest())
  expect field.clip(ceiling: fit.lowest()) == Clipped { raised: 0, lowered: 3 }
  expect field.values() == List.filled(3, fit.lowest())
}
