fn balanced_column(surface: F64) -> List<F64> {
  List.filled_by(layers, layer => balanced_heat(surface, layer))
}

// In J/m².
fn energy(column: [F64]) -> F64 {
  List.filled_by(layers, layer => column[layer] * thickness[layer] * heat_capacity).sum()
}

test "a balanced column stays as it is" {
  var column = balanced_column(warmest_site)
  expect column.all(heat => heat < 0.0)
  for _ in 0..days_per_year { conduct(edit column, warmest_site) }
  for layer, heat in column {
    expect heat.is_near(balanced_heat(warmest_site, layer), 1e-12)
  }
}

test "a column gains only what crosses its top and its bottom" (heats: [i8; 32], surface: i8) {
  var column = heats.map(heat => F64(heat))
  before = energy(column)
  inflow = conductivity * (F64(surface) - temperature(column[0])) / 0.3 + geothermal_flux
  conduct(edit column, F64(surface))
  expect (energy(column) - before - inflow * seconds_per_day).abs() < 1e-3
}

test "a day's step is stable, since no layer overshoots its neighbours" {
  for layer in 0..layers {
    below = if layer + 1 < layers { conductance[layer + 1] } else { 0.0 }
    expect daily_gain[layer] * (conductance[layer] + below) < 1.0
  }
}

test "a step in the surface temperature spreads as the heat equation says" {
  var column = balanced_column(-12.0)
  days = 10 * days_per_year
  for _ in 0..days { conduct(edit column, -7.0) }

  reach = 2.0 * (conductivity / heat_capacity * F64(days) * seconds_per_day).sqrt()
  for layer, heat in column {
    expected = balanced_heat(-12.0, layer) + 5.0 * (depth[layer] / reach).erfc()
    expect (heat - expected).abs() < 0.01
  }
}

test "ground at its melting point thaws as Stefan's solution says" {
  var column = List.filled(layers, 0.0)
  days = 10 * days_per_year
  for _ in 0..days { conduct(edit column, 2.0) }

  seconds = F64(days) * seconds_per_day
  from_above = (2.0 * conductivity * 2.0 * seconds / (latent_heat * heat_capacity)).sqrt()
  from_below = geothermal_flux * seconds / (latent_heat * heat_capacity)
  expect (thawed_metres(column) - from_above - from_below).abs() < 0.1
}

test "the seasons cancel over a year, and leave the warming" {
  year = each(0, 150, 299)
  mean = List.filled_by(days_per_year, day => weather(year, day)).sum() / F64(days_per_year)
  expect (mean - 8.0 * (F64(year) + 0.5) / 300.0).abs() < 1e-3
}
