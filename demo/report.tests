import smallfloat { Format, Rounder }

fn row(year: Int, reference: F64, nearest: F64, stochastic: F64) -> Row {
  Row {
    year,
    reference: Summary { deep: reference, thawed: 1.0, error: 0.0 },
    nearest: Summary { deep: nearest, thawed: 2.0, error: 0.5 },
    stochastic: Summary { deep: stochastic, thawed: 3.0, error: 0.25 },
  }
}

test "a summary has the columns' means, and their error" {
  doubles = Ground.of_doubles(4)
  exact = summarize(doubles, doubles)
  expect exact.deep.is_near(-8.0 + 0.03 * soil.depth[deep_layer], 1e-12)
  expect exact.thawed == 0.0 and exact.error == 0.0

  // No cell is below -16 °C, so four fraction bits put each within a quarter of a degree.
  coarse = summarize(Ground.of_smalls(4, Rounder.nearest(Format.new(11))), doubles)
  expect 0.05 < coarse.error <= 0.25
}

test "a summary has its own ground's mean thaw, and not the reference's" {
  var ground = Ground.of_doubles(2)
  ground.run_year()
  (cold, warm) = (soil.thawed_metres(ground.column(0)), soil.thawed_metres(ground.column(1)))
  expect 0.0 < cold < warm
  expect summarize(ground, Ground.of_doubles(2)).thawed == (cold + warm) / 2.0
}

test "the table has each number under its heading" {
  lines = table_text([row(30, -6.0, -7.0, -8.0)])
  expect lines.lines()[2]
    == "  30   -6.00   -7.00      -8.00    1.00    2.00       3.00     0.50       0.25"
}

test "the chart marks each ground's warming since the first row" {
  chart = chart_text([row(0, -6.0, -6.5, -6.0), row(30, -5.0, -6.5, -4.0)])
  expect chart.lines()[1].starts_with("year  0 °C   1 °C   2 °C")
  expect chart.lines()[2] == "   0 |*"
  expect chart.lines()[3] == "  30 |n      d      s"
}

test "a ground that has cooled isn't drawn as meeting one that stalled" {
  chart = chart_text([row(0, -6.49, -6.5, -6.5), row(30, -6.42, -6.5, -6.75)])
  expect chart.lines()[3].ends_with("s *")
}

// Reads a chart's last line as a person would, by the labels above it.
fn warming_shown(chart: Str, letter: Str) -> F64 {
  lines = chart.lines()
  axis = lines[1].replace("°", " ")  // This leaves one byte for each character.
  line = lines[lines.size - 1]
  zero = axis.find_bytes(" 0 ") else panic("the axis has no 0")
  one = axis.find_bytes(" 1 ") else panic("the axis has no 1")
  at = line.find_bytes(letter) else line.find_bytes("*") else panic("the mark is missing")
  F64(at - 1 - zero) / F64(one - zero)
}

test "every mark reads as its own warming" (d: i8, n: i8, s: i8) {
  warmings = [d, n, s].map(tenths => F64(tenths) / 10.0)
  later = row(30, -6.0 + warmings[0], -6.5 + warmings[1], -7.0 + warmings[2])
  chart = chart_text([row(0, -6.0, -6.5, -7.0), later])
  for at, letter in ["d", "n", "s"] {
    // A character is a seventh of a degree, and a mark is within half of one.
    expect (warming_shown(chart, letter) - warmings[at]).abs() < 0.072
  }
}
