// Times each way of updating a hundred million numbers, on one core.

import cli
import smallfloat { ExponentBits, Format, Rounder, Small }
import ./timing

const count = 4000
const passes = 25_000

// Times the package's operations.
data Options { exponent_bits: ExponentBits = 5 }

Options is cli.Cli

fn main() -> u8 {
  options = cli.read<Options>("bench") catch e { return cli.report(e) }
  format = Format.new(options.exponent_bits)
  var values = List.filled_by(count, at => F64(at) * 0.037 - 70.0)
  changes = List.filled(count, 1e-5)
  var smalls = List.filled(count, Small { bits: 0 })

  for (name, first) in [
    ("nearest", Rounder.nearest(format)),
    ("stochastic", Rounder.stochastic(format, 1)),
  ] {
    var rounder = copy first
    time("round_all, {name}", () => rounder.round_all(values, edit smalls))
    time("nudge_all, {name}", () => rounder.nudge_all(edit smalls, changes))
    time("nudge, {name}", () => {
      for at, change in changes { smalls[at] = rounder.nudge(smalls[at], change) }
    })
  }

  time("widen_all", () => format.widen_all(smalls, edit values))
  Console.print("The values add up to {values.sum()}.")  // This keeps the work from being dropped.
  0
}

fn time(name: Str, pass: fn()) {
  nanoseconds = timing.nanoseconds_each(count, passes, pass)
  Console.print("{name.pad_end(24)}{nanoseconds.to_fixed(2)} ns each")
}
