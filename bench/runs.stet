// Times a field's calls on runs against the calls on slices, and exits with 1 if one of them takes
// more than twice as long.

import smallfloat { Field, Fit, Rounder, Rounding, Small }
import ./timing

fn main() -> u8 {
  fit = Fit.by_span(180.0, 330.0)
  var ratios = List<F64>(), total = 0.0
  for count in [8, 32, 4000] {
    for (rounding, first) in [
      (Rounding.nearest, Rounder.nearest(fit.format)),
      (Rounding.seeded(1), Rounder.stochastic(fit.format, 1)),
    ] {
      var values = List.filled_by(count, at => 180.0 + F64(at) * 0.037)
      var numbers = values.map(value => (value - fit.offset) / fit.scale)
      changes = List.filled(count, 1e-9)
      var field = Field.of(fit, rounding, values)
      var rounder = copy first, smalls = List.filled(count, Small { bits: 0 })

      ratios.push(compare("write_run, {rounding}", count, is_run => {
        if is_run { field.write_run(0, values) } else { rounder.round_all(numbers, edit smalls) }
      }))

      ratios.push(compare("nudge_run, {rounding}", count, is_run => {
        if is_run { field.nudge_run(0, changes) } else { rounder.nudge_all(edit smalls, changes) }
      }))

      ratios.push(compare("read_run, {rounding}", count, is_run => {
        if is_run {
          field.read_run(0, edit values)
        } else {
          fit.format.widen_all(smalls, edit numbers)
        }
      }))

      total += values.sum() + numbers.sum()
    }
  }

  Console.print("The values add up to {total}.")  // This keeps the work from being dropped.
  if ratios.all(ratio => ratio <= 2.0) { 0 } else { 1 }
}

// The two take many short turns, and each keeps its best, so a busy machine doesn't skew the ratio.
fn compare(name: Str, count: Int, pass: fn(Bool)) -> F64 {
  passes = 40_000 / count
  var best = [F64.infinity(); 2]
  for turn in 0..1000 {
    nanoseconds = timing.nanoseconds_each(count, passes, () => pass(turn % 2 == 0))
    best[turn % 2] = min(best[turn % 2], nanoseconds)
  }

  ratio = best[0] / best[1]
  label = "{count} cells, {name}".pad_end(36)
  Console.print("{label}{best[0].to_fixed(2)} ns each, {ratio.to_fixed(2)} times a slice's")
  ratio
}
