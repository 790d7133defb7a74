// Clips a hundred million cells for test/field.sh, and exits with 1 if one of them ends up wrong.

import smallfloat { Field, Fit }

// The count is odd, so that some cells are left over from the last vector.
const count = 100_000_005

fn main() -> u8 {
  infinity = F64.infinity()
  before = [-2.5, 10.0, 39.0, -4.0, infinity, -infinity, F64.nan()]
  after = [-1.798828125, 10.0, 35.0, -1.798828125, infinity, -infinity, F64.nan()]
  var sea = Field.filled(Fit.by_span(-5.0, 40.0), :seeded(42), count, 0.0)
  sea.update((start, edit values) => {
    for at, edit value in values { value = before[(start + at) % before.size] }
  })

  start = Clock.monotonic()
  moved = sea.clip(-1.8, 35.0)
  Log.line("the clip took {Clock.monotonic() - start}")
  Console.print("{moved.raised} raised, {moved.lowered} lowered")
  for at in 0..count {
    if sea.read(at).bits() != after[at % after.size].bits() { return 1 }
  }

  0
}
