// Sixteen-bit floats whose caller divides the bits between exponent and fraction.
//
// A Format says how the bits are divided, and a Rounder makes numbers in that format, by nearest or
// by stochastic rounding. Stochastic rounding picks one of a value's two neighbours at random, with
// odds proportional to closeness, so changes that are too small to store survive on average.

pub module

import ./format as layout
import ./noise { Noise }

pub type ExponentBits = layout.ExponentBits
pub type Format = layout.Format
pub type Small = layout.Small

// Rounds values to one format, in one way. A stochastic one uses one draw for every value, even an
// exact one. A copy repeats the original's draws, so use `stream` to get a second one.
pub type Rounder { pub readonly format: Format, noise: Noise? }

// Rounds to the closer neighbour, and to the even one in a tie.
pub fn Rounder.nearest(format: Format) -> Rounder { Rounder { format, noise: none } }

// Rounds to either neighbour, with odds proportional to closeness. The same seed gives the same
// results.
pub fn Rounder.stochastic(format: Format, seed: u64) -> Rounder {
  Rounder { format, noise: Noise.new(seed) }
}

// Returns a rounder like this one with independent draws, for one piece of a parallel job. It
// depends only on the seed and the index, and it has streams of its own.
pub fn Rounder.stream(self, index: u64) -> Rounder {
  Rounder { format: @format, noise: @noise.map(noise => noise.stream(index)) }
}

pub fn Rounder.round(edit self, x: F64) -> Small {
  if edit @noise is some(noise) {
    @format.round_with_noise(x, noise.next())
  } else {
    @format.round_nearest(x)
  }
}

// Each operation widens its operands, works in F64 and rounds the result.

pub fn Rounder.add(edit self, a: Small, b: Small) -> Small {
  @round(@format.widen(a) + @format.widen(b))
}

pub fn Rounder.subtract(edit self, a: Small, b: Small) -> Small {
  @round(@format.widen(a) - @format.widen(b))
}

pub fn Rounder.multiply(edit self, a: Small, b: Small) -> Small {
  @round(@format.widen(a) * @format.widen(b))
}

pub fn Rounder.divide(edit self, a: Small, b: Small) -> Small {
  @round(@format.widen(a) / @format.widen(b))
}

pub fn Rounder.sqrt(edit self, a: Small) -> Small { @round(@format.widen(a).sqrt()) }

// Adds a change that hasn't been rounded, and so can be smaller than anything the format holds.
pub fn Rounder.nudge(edit self, a: Small, change: F64) -> Small {
  @round(@format.widen(a) + change)
}
