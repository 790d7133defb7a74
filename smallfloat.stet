// Sixteen-bit floats whose caller divides the bits between exponent and fraction.
//
// A Format says how the bits are divided, and a Rounder makes numbers in that format, by nearest or
// by stochastic rounding. Stochastic rounding picks one of a value's two neighbours at random, with
// odds proportional to closeness, so changes that are too small to store survive on average.

pub module

must not panic

import cpu/simd512
import ./format as layout
import ./noise { Noise }

// How many numbers a loop takes at a time, so that its scratch space stays in the fastest cache.
const batch_size = 256

pub type ExponentBits = layout.ExponentBits
pub type Format = layout.Format
pub type Small = layout.Small

// Rounds values to one format, in one way. A stochastic one uses one draw for every value, even an
// exact one. A copy repeats the original's draws, so use `stream` to get a second one.
pub type Rounder { pub readonly format: Format, noise: Noise? }

// Rounds to the closer neighbour, and to the even one in a tie.
pub fn Rounder.nearest(format: Format) -> Rounder { Rounder { format, noise: none } }

// Rounds to either neighbour, with odds proportional to closeness. The same seed gives the same
// results.
pub fn Rounder.stochastic(format: Format, seed: u64) -> Rounder {
  Rounder { format, noise: Noise.new(seed) }
}

// Returns a rounder like this one with independent draws, for one piece of a parallel job. It
// depends only on the seed and the index, and it has streams of its own.
pub fn Rounder.stream(self, index: u64) -> Rounder {
  Rounder { format: @format, noise: @noise.map(noise => noise.stream(index)) }
}

pub fn Rounder.round(edit self, x: F64) -> Small {
  if edit @noise is some(noise) {
    @format.round_with_noise(x, noise.next())
  } else {
    @format.round_nearest(x)
  }
}

// Rounds each value into the same position of `smalls`. This gives the same results as calling
// `round` on each in turn, and is several times faster.
pub simd fn Rounder.round_all(edit self, values: [F64], edit smalls: [Small]) {
  require values.size == smalls.size

  claim never allocates

  simd512.enable()
  format = @format
  if edit @noise is some(noise) {
    var draws = [u32(0); batch_size]
    for start in 0..values.size by batch_size {
      size = min(batch_size, values.size - start)
      noise.fill(edit draws[..size])
      edit batch = smalls[start..start + size]
      for at, x in values[start..start + size] { batch[at] = format.round_with_noise(x, draws[at]) }
    }
  } else {
    for at, x in values { smalls[at] = format.round_nearest(x) }
  }
}

// Each operation widens its operands, works in F64 and rounds the result.

pub fn Rounder.add(edit self, a: Small, b: Small) -> Small {
  @round(@format.widen(a) + @format.widen(b))
}

pub fn Rounder.subtract(edit self, a: Small, b: Small) -> Small {
  @round(@format.widen(a) - @format.widen(b))
}

pub fn Rounder.multiply(edit self, a: Small, b: Small) -> Small {
  @round(@format.widen(a) * @format.widen(b))
}

pub fn Rounder.divide(edit self, a: Small, b: Small) -> Small {
  @round(@format.widen(a) / @format.widen(b))
}

pub fn Rounder.sqrt(edit self, a: Small) -> Small { @round(@format.widen(a).sqrt()) }

// Adds a change that hasn't been rounded, and so can be smaller than anything the format holds.
pub fn Rounder.nudge(edit self, a: Small, change: F64) -> Small {
  @round(@format.widen(a) + change)
}

// Nudges each number by the change in the same position. This gives the same results as calling
// `nudge` on each in turn, and is several times faster.
pub simd fn Rounder.nudge_all(edit self, edit smalls: [Small], changes: [F64]) {
  require smalls.size == changes.size

  claim never allocates

  simd512.enable()
  format = @format
  var sums = [0.0; batch_size]
  for start in 0..smalls.size by batch_size {
    size = min(batch_size, smalls.size - start)
    edit batch = smalls[start..start + size]
    for at, change in changes[start..start + size] { sums[at] = format.widen(batch[at]) + change }
    @round_all(sums[..size], edit batch)
  }
}
