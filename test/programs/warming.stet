// Warms a field three times and writes its saved bytes to standard output, for test/field.sh.

import cli
import smallfloat { Field, Fit }

type Way = singly | updated | resumed

// Warms a field of this many cells in one of three ways, which should all end the same.
data Options { way: Way, cells: Size }

Options is cli.Cli { way as "--way" }

fn main() -> u8 {
  options = cli.read<Options>("warming") catch e { return cli.report(e) }
  var field = Field.filled(Fit.by_span(180.0, 330.0), :seeded(7), options.cells, 288.15)
  for _ in 0..3 {
    match options.way {
      :singly => for at in 0..field.size() { field.write(at, field.read(at) + F64(at) * 1e-7) }
      :updated => field.update(warm)
      :resumed => {
        field = Field.load(field.save())
        field.update(warm)
      }
    }
  }

  Stdout.write(field.save())
  0
}

fn warm(start: Size, edit values: [F64]) {
  for at, edit value in values { value += F64(start + at) * 1e-7 }
}
