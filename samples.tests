// Values to round, and fits to hold them. Generated floats would seldom fall in a narrow format's
// range, or near a tie.

import random
import ./fit { Fit }
import ./plain

// Returns the values at the edges of a format and of F64, and then `count` random ones.
pub fn values(exponent_bits: Int, seed: u64, count: Size) -> List<F64> {
  var found: List<F64> = [F64.nan(), F64.infinity(), F64.max_value(), F64.smallest_normal(), 5e-324]
  one = 2.pow(15 - exponent_bits)
  for magnitude in [0, 1, one - 1, min(one, plain.infinity(exponent_bits) - 2)] {
    found.append(around(exponent_bits, magnitude))
  }

  found.append(around(exponent_bits, plain.infinity(exponent_bits) - 1))

  var rng = random.new(seed)
  for _ in 0..count {
    magnitude = rng.below(plain.infinity(exponent_bits))
    step = plain.step(exponent_bits, magnitude)
    start = plain.value(exponent_bits, u16(magnitude))
    found.push(match rng.below(5) {
      0 => F64.from_bits(rng.next())
      1 => plain.step(exponent_bits, 0) * rng.float().ldexp(rng.between(-40, 14))
      2 => start + step * rng.float().ldexp(-rng.below(40))
      3 => start + step * (0.5 + (rng.float() - 0.5).ldexp(-rng.below(50)))
      else => start + step * rng.float()
    })
  }

  found.flat_map(x => [x, -x])
}

// Returns a number, the next one and the tie between them, and the F64s on both sides of each.
fn around(exponent_bits: Int, magnitude: Int) -> List<F64> {
  [0.0, 0.5, 1.0].flat_map(progress => {
    x = plain.value(exponent_bits, u16(magnitude)) + progress * plain.step(exponent_bits, magnitude)
    [x.nextafter(0.0), x, x.nextafter(F64.infinity())]
  })
}

pub fn kelvin() -> Fit { Fit.by_span(180.0, 330.0) }

// Fits for ordinary quantities, and at each of F64's limits.
pub fn fits() -> List<Fit> {
  [
    kelvin(),
    Fit.by_span(0.1, 0.7),
    Fit.by_span(0.0, 8.0),
    Fit.by_span(-1e9 - 1.0, -1e9),
    Fit.by_span(-1e308, 1e308),
    Fit.by_span(1e308, 1.5e308),
    Fit.by_span(0.0, 2e-319),
    Fit.by_span(9_007_199_254_704_608.0, 9_007_199_254_744_608.0),
    Fit.by_magnitude(1e-9, 1e-6),
    Fit.by_magnitude(1e-12, 0.01),
    Fit.by_magnitude(1e-315, 1e-305),
    Fit.by_magnitude(1e-320, 1.0),
    Fit.by_magnitude(1e154, 1e300),
  ]
}

// Picks one of those fits, for a test that's too slow to try them all with each seed.
pub fn fit_for(seed: u64) -> Fit {
  choices = fits()
  choices[Int(seed % u64(choices.size))]
}

// Returns `values` in a fit's own units.
pub fn values_for(fit: Fit, seed: u64, count: Size) -> List<F64> {
  values(fit.format.exponent_bits, seed, count).map(number => fit.offset + fit.scale * number)
}

pub type Cuts = List<u16> where it.size <= 8

// Splits `0..size` into pieces of any size from 0 to over two batches, and then the rest.
pub fn pieces(size: Size, cuts: Cuts) -> List<(Int, Int)> {
  var found = List<(Int, Int)>(), start = 0
  for cut in cuts {
    end = min(start + Int(cut) % 600, size)
    found.push((start, end))
    start = end
  }

  found + [(start, size)]
}
