import ./plain
import ./samples

fn roundings(take rounder: Rounder, values: [F64]) -> List<Small> {
  var found = List<Small>()
  for x in values { found.push(rounder.round(x)) }
  found
}

test "a rounder gives the plain version's answers" (width: ExponentBits, seed: u64) {
  format = Format.new(width)
  var nearest = Rounder.nearest(format), stochastic = Rounder.stochastic(format, seed)
  var noise = Noise.new(seed)
  for x in samples.values(width, seed, 30) {
    expect nearest.round(x).bits == plain.nearest(width, x)
    expect stochastic.round(x).bits == plain.with_noise(width, x, noise.next())
  }
}

test "a seed repeats its results, and another seed or stream doesn't" (seed: u64) {
  half = Format.new(5)
  ties = List.filled(128, 2049.0)
  rounder = Rounder.stochastic(half, seed)
  first = roundings(rounder, ties)
  expect roundings(Rounder.stochastic(half, seed), ties) == first
  expect roundings(Rounder.stochastic(half, seed +% 1), ties) != first
  expect roundings(rounder.stream(0), ties) != first
  expect roundings(rounder.stream(0), ties) != roundings(rounder.stream(1), ties)
  expect roundings(Rounder.nearest(half).stream(seed), ties).all(tie => half.widen(tie) == 2048.0)
}

test "each neighbour comes up as often as its closeness says" {
  width = each(1, 5, 8, 11)
  inner: u16 = each(0, 0x3c00, 0xbc00)
  progress = each(0.002, 0.3, 0.5, 0.99)
  count = 40_000

  start = plain.value(width, inner)
  x = start + (progress * plain.step(width, inner % 0x8000)).copysign(start)
  results = roundings(Rounder.stochastic(Format.new(width), u64(width)), List.filled(count, x))
  outward = results.count(small => small.bits == inner + 1)
  expect outward + results.count(small => small.bits == inner) == count

  deviation = (F64(count) * progress * (1.0 - progress)).sqrt()
  expect (F64(outward) - F64(count) * progress).abs() < 4.0 * deviation
}
