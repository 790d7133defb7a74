// Heat flow in one column of permafrost, a day at a time, in F64.
//
// A cell's one number is its *heat*: its energy divided by its heat capacity, in degrees. Below 0
// the cell is frozen, and that's its temperature in °C. The next `latent_heat` degrees melt its ice
// at 0 °C, and any more warm the thawed soil.

import math { tau }

pub const layers = 32
pub const days_per_year = 365
pub const years = 300

const conductivity = 2.0                            // W/(m K)
const heat_capacity = 2.0e6                         // J/(m³ K)
const geothermal_flux = 0.06                        // W/m²
const latent_heat = 0.25 * 334.0e6 / heat_capacity  // A quarter of the soil is water.
const seconds_per_day = 86_400.0

const coldest_site = -12.0
const warmest_site = -4.0
const seasonal_swing = 14.0
pub const total_warming = 8.0

// In metres. A much thinner top layer would make daily steps unstable.
const thickness: List<F64> = List.filled_by(layers, layer => 0.6 * F64(1.1).powi(layer))

// The depth of each layer's middle.
pub const depth: List<F64> =
  List.filled_by(layers, layer => thickness[..layer].sum() + thickness[layer] / 2.0)

// The flux into each layer from the one above, or from the surface, for each degree between them.
const conductance: List<F64> = List.filled_by(layers, layer => {
  conductivity / (depth[layer] - if layer == 0 { 0.0 } else { depth[layer - 1] })
})

// The heat that each layer gains in a day from a flux of 1 W/m².
const daily_gain: List<F64> = thickness.map(metres => seconds_per_day / (heat_capacity * metres))

// Returns a column's mean surface temperature before any warming. The columns are spread evenly
// from the coldest site to the warmest.
pub inline fn site_climate(column: Int, columns: Int) -> F64 {
  coldest_site + (warmest_site - coldest_site) * (F64(column) + 0.5) / F64(columns)
}

// Returns what the season and the warming add to every site's surface temperature. A year starts
// 45 days after the height of summer, when the thaw is near its deepest.
pub fn weather(year: Int, day: Int) -> F64 {
  season = seasonal_swing * (tau * F64(day + 45) / F64(days_per_year)).cos()
  season + total_warming * F64(year * days_per_year + day) / F64(years * days_per_year)
}

// Returns the heat of a frozen layer that's in balance with a steady surface temperature.
pub fn balanced_heat(surface: F64, layer: Int) -> F64 {
  surface + geothermal_flux / conductivity * depth[layer]
}

pub inline fn temperature(heat: F64) -> F64 { heat - melting_heat(heat) }

// Returns how many metres of a column have thawed.
pub fn thawed_metres(column: [F64]) -> F64 {
  require column.size == layers

  var metres = 0.0
  for layer, heat in column {
    metres += thickness[layer] * melting_heat(heat) / latent_heat
  }

  metres
}

// The part of a cell's heat that went into melting its ice.
inline fn melting_heat(heat: F64) -> F64 {
  if heat < 0.0 { 0.0 } else if heat > latent_heat { latent_heat } else { heat }
}

// Conducts heat through a column for one day, with the surface above and the Earth's heat below.
pub inline fn conduct(edit column: [F64], surface: F64) {
  require column.size == layers

  var temperatures = [surface; layers + 1]
  for layer in 0..layers { temperatures[layer + 1] = temperature(column[layer]) }

  var downward = [-geothermal_flux; layers + 1]
  for layer in 0..layers {
    downward[layer] = conductance[layer] * (temperatures[layer] - temperatures[layer + 1])
  }

  for layer in 0..layers {
    column[layer] += daily_gain[layer] * (downward[layer] - downward[layer + 1])
  }
}
