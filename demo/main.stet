// Warms columns of permafrost for three centuries, once in doubles and once with each rounding.

import cli
import smallfloat { ExponentBits, Format, Rounder }
import ./ground { Columns, Ground }
import ./report { Row, summarize }
import ./soil { days_per_year, layers, years }

const years_per_row = 30

// Warms permafrost for three centuries, to compare nearest and stochastic rounding with doubles.
data Options {
  exponent_bits: ExponentBits = 5,  // how many of the 16 bits are the exponent
  seed: u64 = 1,                    // the seed for stochastic rounding
  columns: Columns = 32,            // how many columns of soil to run
}

Options is cli.Cli

fn main() -> u8 {
  options = cli.read<Options>("permafrost") catch e { return cli.report(e) }
  format = Format.new(options.exponent_bits)
  start = Clock.monotonic()
  rows = run(format, options.seed, options.columns) catch e {
    Log.line(
      "the soil's heat went beyond {format.max_value()} in year {e.year + 1}, so give the exponent more bits"
    )
    return 1
  }

  Console.print(
    "The surface of {options.columns.with_noun("column", "columns")} of permafrost warms by {soil.total_warming} °C in {years} years."
  )
  Console.print(
    "The small floats have {format.exponent_bits} exponent bits and {format.fraction_bits()} fraction bits.\n"
  )
  Console.print("{report.table_text(rows)}\n\n{report.chart_text(rows)}")

  // This goes to standard error, so that a seed's output is the same on every run.
  updates = options.columns * layers * years * days_per_year
  seconds = (Clock.monotonic() - start).float_seconds()
  Log.line(
    "3 runs of {updates / 1_000_000} million cell updates took {seconds.round_to(2)} s in all"
  )
  0
}

fn run(format: Format, seed: u64, columns: Columns) -> List<Row> {
  var reference = Ground.of_doubles(columns)
  var nearest = Ground.of_smalls(columns, Rounder.nearest(format))
  var stochastic = Ground.of_smalls(columns, Rounder.stochastic(format, seed))
  var rows = List<Row>()
  for year in 0..=years by years_per_row {
    for _ in reference.year..year {
      reference.run_year()
      nearest.run_year()
      stochastic.run_year()
    }

    rows.push(Row {
      year,
      reference: summarize(reference, reference),
      nearest: summarize(nearest, reference),
      stochastic: summarize(stochastic, reference),
    })
  }

  rows
}
