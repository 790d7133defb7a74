import bytes
import smallfloat { Format }

fn after_years(take ground: Ground, count: Int) -> List<List<F64>> {
  for _ in 0..count { ground.run_year() }
  List.filled_by(ground.columns, index => ground.column(index))
}

fn stochastic(columns: Columns, seed: u64) -> Ground {
  Ground.of_smalls(columns, Rounder.stochastic(Format.new(5), seed))
}

// Runs one column for two years with no batches, and passes each cell through `store` every day.
fn plain_column(index: Int, columns: Int, store: fn(F64) -> F64) -> List<F64> {
  climate = soil.site_climate(index, columns)
  var column = List.filled_by(layers, layer => store(soil.balanced_heat(climate, layer)))
  for day in 0..2 * days_per_year {
    soil.conduct(edit column, climate + soil.weather(day / days_per_year, day % days_per_year))
    column = column.map(heat => store(heat))
  }

  column
}

test "batches give the same results as one column at a time" {
  columns = each(1, 8, 11)
  half = Format.new(5)
  doubles = after_years(Ground.of_doubles(columns), 2)
  nearest = after_years(Ground.of_smalls(columns, Rounder.nearest(half)), 2)
  for index in 0..columns {
    expect doubles[index] == plain_column(index, columns, heat => heat)
    expect nearest[index]
      == plain_column(index, columns, heat => half.widen(half.round_nearest(heat)))
  }
}

test "a seed repeats its run, and another seed doesn't" {
  first = after_years(stochastic(9, 1), 1)
  expect after_years(stochastic(9, 1), 1) == first
  expect after_years(stochastic(9, 2), 1) != first
}

// Runs three batches through each of three years, and counts the different ways that a column's
// deep layers end up. Every column starts the same and far out of balance, and a year's weather
// doesn't reach that deep, so only the random bits can make them differ.
fn deep_endings(rounder: Rounder) -> Int {
  columns = 3 * batch_columns
  smalls = List.filled_by(columns * layers, cell => {
    rounder.format.round_nearest(if cell % 2 == 0 { -3.0 } else { -7.0 })
  })

  var endings = Set<List<u64>>()
  for year in 0..3 {
    for column in after_years(Ground { columns, year, cells: :smalls(smalls, rounder) }, 1) {
      endings.add(column[24..].map(heat => heat.bits()))
    }
  }

  endings.size
}

test "no two columns or years get the same random bits" {
  expect deep_endings(Rounder.nearest(Format.new(5))) == 1
  expect deep_endings(Rounder.stochastic(Format.new(5), 1)) == 9 * batch_columns
}

test "deep soil stalls with nearest rounding, and follows the reference with stochastic" {
  set_time_limit(120s)
  deep = 26
  start = Ground.of_smalls(1, Rounder.nearest(Format.new(5)))
  reference = after_years(Ground.of_doubles(1), 100)[0][deep]

  // The heat equation's solution for a steadily warming surface gives 0.54 °C at this depth.
  expect (reference - start.column(0)[deep] - 0.54).abs() < 0.02
  expect after_years(start, 100)[0][deep] == start.column(0)[deep]
  expect (after_years(stochastic(1, 1), 100)[0][deep] - reference).abs() < 0.2
}

test "a ground that has run keeps two bytes for each cell" {
  var few = stochastic(1, 1), many = stochastic(9, 1)
  few.run_year()
  many.run_year()
  size = bytes.memory_size(few) else panic("a ground can be measured")
  expect bytes.memory_size(many) == size + 2 * 8 * layers
}

test "a format that can't hold the soil's heat fails" {
  format = Format.new(each(1, 2, 3))
  var ground = Ground.of_smalls(4, each(Rounder.nearest(format), Rounder.stochastic(format, 1)))
  expect ground.run_year() fails Overflow { year: 0 }
}

test "an overflow is noticed in any one column of any batch" {
  half = Format.new(5)
  columns = batch_columns + 3
  var smalls = List.filled(columns * layers, half.round_nearest(-5.0))
  smalls[each(0..columns) * layers + layers - 1] = half.round_nearest(1e6)
  var ground = Ground { columns, year: 7, cells: :smalls(smalls, Rounder.stochastic(half, 1)) }
  expect ground.run_year() fails Overflow { year: 7 }
}

// An infinity turns into a NaN the next day, so only an overflow on a year's last day leaves one.
test "either infinity counts as an overflow, as a NaN does" {
  half = Format.new(5)
  largest = half.round_nearest(half.max_value())
  expect not has_overflowed(half, [largest])
  expect has_overflowed(half, [largest, half.round_nearest(each(1e6, -1e6, F64.nan()))])
}
