// Sixteen-bit floats whose caller divides the bits between exponent and fraction.
//
// A Format says how the bits are divided, and a Rounder makes numbers in that format, by nearest or
// by stochastic rounding. Stochastic rounding picks one of a value's two neighbours at random, with
// odds proportional to closeness, so changes that are too small to store survive on average.
//
// A Field holds many such numbers, and a Fit lets its caller use them in real units.

pub module

part clip, field, saving

must not panic

import crc
import cpu/simd512
import ./fit as fitting
import ./format as layout { Rank }
import ./noise as generator { Noise }
import ./proofs/ranks

// How many numbers a loop takes at a time, so that its scratch space stays in the fastest cache.
const batch_size = 256

pub type ExponentBits = layout.ExponentBits
pub type Fit = fitting.Fit
pub type FitError = fitting.FitError
pub type Format = layout.Format
pub type Small = layout.Small

// Rounds values to one format, in one way. A stochastic one uses one draw for every value, even an
// exact one. A copy repeats the original's draws, so use `stream` to get a second one.
pub type Rounder { pub readonly format: Format, noise: Noise? }

// Rounds to the closer neighbour, and to the even one in a tie.
pub fn Rounder.nearest(format: Format) -> Rounder {
  claim never panics

  Rounder { format, noise: none }
}

// Rounds to either neighbour, with odds proportional to closeness. The same seed gives the same
// results.
pub fn Rounder.stochastic(format: Format, seed: u64) -> Rounder {
  claim never panics

  Rounder { format, noise: Noise.new(seed) }
}

// Returns a rounder like this one with independent draws, for one piece of a parallel job. It
// depends only on the seed and the index, and it has streams of its own. Asking for an index again
// repeats its draws, so each step of a model needs its own, as in `stream(step).stream(piece)`.
pub fn Rounder.stream(self, index: u64) -> Rounder {
  claim never panics

  Rounder { format: @format, noise: @noise.map(noise => noise.stream(index)) }
}

// What rounding x would give now.
pub spec fn Rounder.peek(self, x: F64) -> Small {
  noise = @noise else return @format.round_nearest(x)
  @format.round_with_noise(x, noise.peek())
}

// The rounder after this many more roundings.
pub spec fn Rounder.after(self, count: Int) -> Rounder {
  noise = @noise else return self
  Rounder { ..self, noise: noise.after(count) }
}

fn Rounder.skipped(self, count: Size) -> Rounder {
  claim result == @after(count)

  Rounder { format: @format, noise: @noise.map(noise => noise.skipped(count)) }
}

// Work can be cut into batches anywhere.
pub proof fn roundings_add_up(rounder: Rounder, first: Int, second: Int) {
  require first >= 0, second >= 0

  claim rounder.after(first).after(second) == rounder.after(first + second)
}

// This rounder was `before`, and has since rounded x to `small` and done nothing else.
pub spec fn Rounder.has_rounded(self, before: Rounder, x: F64, small: Small) -> Bool {
  small == before.peek(x) and self == before.after(1)
}

pub fn Rounder.round(edit self, x: F64) -> Small {
  claim @has_rounded(old self, x, result)
  claim never panics

  if edit @noise is some(noise) {
    @format.round_with_noise(x, noise.next())
  } else {
    @format.round_nearest(x)
  }
}

// Rounds each value into the same position of `smalls`. This gives the same results as calling
// `round` on each in turn, and is several times faster.
pub simd fn Rounder.round_all(edit self, values: [F64], edit smalls: [Small]) {
  require values.size == smalls.size

  claim every at, x in values { smalls[at] == (old self).after(at).peek(x) }
  claim self == (old self).after(values.size)
  claim never allocates
  claim never panics

  simd512.enable()
  @round_converted(values, edit smalls, x => x)
}

// Converts each value as it's rounded. A pass of its own would double the time of a short slice.
inline fn Rounder.round_converted(
  edit self,
  values: [F64],
  edit smalls: [Small],
  convert: pure fn(F64) -> F64,
) {
  require values.size == smalls.size

  claim every at, x in values { smalls[at] == (old self).after(at).peek(convert(x)) }
  claim self == (old self).after(values.size)

  format = @format
  if edit @noise is some(noise) {
    var draws = [u32(0); batch_size]
    spec first = noise
    for start in 0..values.size by batch_size {
      invariant noise == first.after(start)
      invariant every at in 0..start {
        smalls[at] == format.round_with_noise(convert(values[at]), first.after(at).peek())
      }

      size = min(batch_size, values.size - start)
      noise.fill(edit draws[..size])
      proof generator.draws_add_up(first, start, size)
      prove every at in 0..size { draws[at] == first.after(start + at).peek() } by {
        generator.draws_add_up(first, start, at)
      }

      edit batch = smalls[start..start + size]
      for at, x in values[start..start + size] {
        batch[at] = format.round_with_noise(convert(x), draws[at])
      }
    }
  } else {
    for at, x in values { smalls[at] = format.round_nearest(convert(x)) }
  }
}

// Each operation widens its operands, works in F64 and rounds the result.

pub fn Rounder.add(edit self, a: Small, b: Small) -> Small {
  claim @has_rounded(old self, @format.widen(a) + @format.widen(b), result)
  claim never panics

  @round(@format.widen(a) + @format.widen(b))
}

pub fn Rounder.subtract(edit self, a: Small, b: Small) -> Small {
  claim @has_rounded(old self, @format.widen(a) - @format.widen(b), result)
  claim never panics

  @round(@format.widen(a) - @format.widen(b))
}

pub fn Rounder.multiply(edit self, a: Small, b: Small) -> Small {
  claim @has_rounded(old self, @format.widen(a) * @format.widen(b), result)
  claim never panics

  @round(@format.widen(a) * @format.widen(b))
}

pub fn Rounder.divide(edit self, a: Small, b: Small) -> Small {
  claim @has_rounded(old self, @format.widen(a) / @format.widen(b), result)
  claim never panics

  @round(@format.widen(a) / @format.widen(b))
}

pub fn Rounder.sqrt(edit self, a: Small) -> Small {
  claim @has_rounded(old self, @format.widen(a).sqrt(), result)
  claim never panics

  @round(@format.widen(a).sqrt())
}

// Adds a change that hasn't been rounded, and so can be smaller than anything the format holds.
pub fn Rounder.nudge(edit self, a: Small, change: F64) -> Small {
  claim @has_rounded(old self, @format.widen(a) + change, result)
  claim never panics

  @round(@format.widen(a) + change)
}

// Nudges each number by the change in the same position. This gives the same results as calling
// `nudge` on each in turn, and is several times faster.
pub simd fn Rounder.nudge_all(edit self, edit smalls: [Small], changes: [F64]) {
  require smalls.size == changes.size

  claim every at, change in changes {
    smalls[at] == (old self).after(at).peek(@format.widen((old smalls)[at]) + change)
  }

  claim self == (old self).after(changes.size)
  claim never allocates
  claim never panics

  simd512.enable()
  format = @format
  @round_sums(edit smalls, changes, (small, change) => format.widen(small) + change)
}

// Replaces each number with the rounding of its sum with the change in the same position. The
// caller does the adding, since a field's changes are in its own units.
inline fn Rounder.round_sums(
  edit self,
  edit smalls: [Small],
  changes: [F64],
  sum: pure fn(Small, F64) -> F64,
) {
  require smalls.size == changes.size

  claim every at, change in changes {
    smalls[at] == (old self).after(at).peek(sum((old smalls)[at], change))
  }

  claim self == (old self).after(changes.size)

  var sums = [0.0; batch_size]
  for start in 0..smalls.size by batch_size {
    invariant self == (old self).after(start)

    // The batches before this one are nudged, and the rest are untouched.
    invariant every at in 0..start {
      smalls[at] == (old self).after(at).peek(sum((old smalls)[at], changes[at]))
    }

    invariant every at in start..smalls.size { smalls[at] == (old smalls)[at] }

    size = min(batch_size, smalls.size - start)
    edit batch = smalls[start..start + size]
    for at, change in changes[start..start + size] { sums[at] = sum(batch[at], change) }
    @round_all(sums[..size], edit batch)
    proof roundings_add_up(old self, start, size)
    prove every at in start..start + size {
      smalls[at] == (old self).after(at).peek(sum((old smalls)[at], changes[at]))
    } by {
      roundings_add_up(old self, start, at - start)
    }
  }
}
