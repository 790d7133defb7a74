// Many columns of soil, whose cells are stored as doubles or as small floats. Both kinds run the
// same physics in F64, and differ only in what they keep from one day to the next.

import smallfloat { Format, Rounder, Small }
import cpu/simd512
import ./soil { days_per_year, layers }

// A few columns at a time are widened and run for a year, so the scratch space doesn't grow with
// the ground. Each batch has its own random stream, so the results don't depend on the cores.
const batch_columns = 8
const batch_cells = batch_columns * layers

// The number of cells has to fit in a Size.
pub type Columns = Int where 1 <= it <= (1 << 56) / layers

// Each column's cells are together, from the top down.
type Cells = doubles(List<F64>) | smalls(List<Small>, Rounder)

pub type Ground { pub readonly columns: Columns, pub readonly year: Int = 0, cells: Cells }

// A cell's heat went beyond the format's largest value.
pub data Overflow { year: Int }

// Returns frozen ground that's in balance with its climate.
pub fn Ground.of_doubles(columns: Columns) -> Ground {
  heats = List.filled_by(columns * layers, cell => starting_heat(cell, columns))
  Ground { columns, cells: :doubles(heats) }
}

// Returns the same ground in two bytes for each cell.
pub fn Ground.of_smalls(columns: Columns, take rounder: Rounder) -> Ground {
  smalls = List.filled_by(columns * layers, cell => rounder.round(starting_heat(cell, columns)))
  Ground { columns, cells: :smalls(smalls, rounder) }
}

fn starting_heat(cell: Int, columns: Columns) -> F64 {
  soil.balanced_heat(soil.site_climate(cell / layers, columns), cell % layers)
}

// Returns the heat of each of a column's layers.
pub fn Ground.column(self, index: Int) -> List<F64> {
  require 0 <= index < @columns

  start = index * layers
  match @cells {
    :doubles(heats) => copy heats[start..start + layers]
    :smalls(smalls, rounder) =>
      smalls[start..start + layers].map(cell => rounder.format.widen(cell))
  }
}

pub fn Ground.run_year(edit self) fails Overflow {
  (year, columns) = (@year, @columns)
  weather = List.filled_by(days_per_year, day => soil.weather(year, day))
  match edit @cells {
    :doubles(heats) => heats.parallel_chunks(batch_cells, (start, edit batch) => {
      climates = site_climates(start, columns)
      for today in weather { conduct_batch(edit batch, climates, today) }
    })
    :smalls(smalls, rounder) => smalls.parallel_chunks(batch_cells, (start, edit batch) => {
      climates = site_climates(start, columns)
      var stream = rounder.stream(u64(year)).stream(u64(start))
      var scratch = [0.0; batch_cells]
      edit heats = scratch[..batch.size]
      for today in weather {
        stream.format.widen_all(batch, edit heats)
        conduct_batch(edit heats, climates, today)
        stream.round_all(heats, edit batch)
      }

      // An overflow leaves an infinity or a NaN for good, so once a year is enough to look.
      if has_overflowed(stream.format, batch) { fail Overflow { year } }
    })
  }

  @year += 1
}

fn has_overflowed(format: Format, cells: [Small]) -> Bool {
  cells.any(cell => not format.widen(cell).is_finite())
}

// Returns the climates of the batch that starts at this cell.
fn site_climates(start: Int, columns: Columns) -> [F64; batch_columns] {
  var climates = [0.0; batch_columns]
  for at in 0..batch_columns {
    climates[at] = soil.site_climate(start / layers + at, columns)
  }

  climates
}

simd fn conduct_batch(edit heats: [F64], climates: [F64; batch_columns], weather: F64) {
  require heats.size <= batch_cells

  simd512.enable()
  for at in 0..heats.size / layers {
    soil.conduct(edit heats[at * layers..(at + 1) * layers], climates[at] + weather)
  }
}
