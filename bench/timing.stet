// The timing loop that both benchmarks use.

// Runs a pass over `count` numbers many times, and returns the time that each number took.
pub fn nanoseconds_each(count: Int, passes: Int, pass: fn()) -> F64 {
  start = Clock.monotonic()
  for _ in 0..passes { pass() }
  (Clock.monotonic() - start).float_seconds() * 1e9 / F64(count * passes)
}
