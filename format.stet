// The layout of a small float, and its conversions to and from F64.
//
// The layout is IEEE 754's: a sign, a biased exponent and a fraction, with subnormals, infinities
// and NaNs. The low 15 bits are the *magnitude*. Magnitudes count up through the format's values in
// order, so the neighbour above a value has the next magnitude, and infinity follows the largest.
//
// The conversions don't branch, and they work on the 32-bit halves of an F64, so that a loop over
// them fills a vector with twice as many numbers as 64-bit arithmetic would.

part proofs/format

import cpu/simd512
import ./exact
import ./proofs/order

// An F64's high half has its sign, its 11 exponent bits and this many of its fraction bits.
const high_fraction_bits = 20
const high_infinity: u32 = 0x7ff0_0000

// This is a NaN in every format.
const nan_magnitude: u32 = 0x7fff

// Operations work in F64, which can't hold the values of an exponent that's wider than its own.
pub type ExponentBits = Int where 1 <= it <= 11

// A number in two bytes. It doesn't record its format, so read it with the one that made it.
// `==` compares bits, so widen two numbers to compare their values.
pub data Small { bits: u16 }

// A magnitude with its sign. In any format, numbers are in the order of their ranks, both zeros
// have rank 0, and the NaNs lie beyond the infinities.
internal type Rank = i16 where it >= -0x7fff

internal inline fn Small.rank(self) -> Rank {
  magnitude = i16(@bits & 0x7fff)
  if @bits < 0x8000 { magnitude } else { -magnitude }
}

// Rank 0 gives +0.
internal fn Small.of_rank(rank: Rank) -> Small {
  claim result.rank() == rank and result.bits != 0x8000

  Small { bits: if rank < 0 { 0x8000 + u16(-rank) } else { u16(rank) } }
}

// A division of the 15 bits after the sign. Five exponent bits give IEEE's half precision, and
// eight give bfloat16.
pub type Format { pub readonly exponent_bits: ExponentBits }

pub fn Format.new(exponent_bits: ExponentBits) -> Format {
  claim result.exponent_bits == exponent_bits
  claim never panics

  Format { exponent_bits }
}

pub inline fn Format.fraction_bits(self) -> Int {
  claim never panics

  15 - @exponent_bits
}

// Returns the largest finite value.
pub fn Format.max_value(self) -> F64 {
  claim never panics

  @widen(Small { bits: u16(@infinite_magnitude() - 1) })
}

// Returns the smallest value above zero, which is a subnormal.
pub fn Format.smallest_positive(self) -> F64 {
  claim never panics

  @widen(Small { bits: 1 })
}

// Returns the smallest value that has all of the format's precision. With one exponent bit there's
// none, and this is infinite.
internal fn Format.smallest_normal(self) -> F64 { @widen(Small { bits: 1 << @fraction_bits() }) }

internal inline fn Format.infinite_rank(self) -> Rank { i16(@infinite_magnitude()) }

// Returns a number's exact value.
pub inline fn Format.widen(self, small: Small) -> F64 {
  claim never panics

  bits = u32(small.bits)
  magnitude = bits & 0x7fff
  aligned = magnitude << @spare_bits()

  // With 11 exponent bits, the format's subnormals are F64's too, and stay as they are.
  normalize_below: u32 = if @exponent_bits < 11 { 1 << high_fraction_bits } else { 0 }
  high = if magnitude >= @infinite_magnitude() {
    aligned | high_infinity
  } else if aligned == 0 {
    0
  } else if aligned < normalize_below {
    @normalize(magnitude)
  } else {
    aligned +% ((@lowest_exponent() - 1) << high_fraction_bits)
  }

  sign = (bits & 0x8000) << 16
  F64.from_bits(u64(sign | high) << 32)
}

// Widens each number into the same position of `values`.
pub simd fn Format.widen_all(self, smalls: [Small], edit values: [F64]) {
  require smalls.size == values.size

  claim every at, small in smalls { identical(values[at], @widen(small)) }
  claim never allocates
  claim never panics

  simd512.enable()
  for at, small in smalls { values[at] = @widen(small) }
}

// Returns the closer of x's two neighbours, or the even one in a tie.
pub inline fn Format.round_nearest(self, x: F64) -> Small {
  claim result.bits == exact.nearest(@exponent_bits, x)
  claim never panics

  bits = x.bits()
  place = @locate(bits)

  // The low half can only break a tie, and one bit below the halfway bit does that as well.
  high = place.high | u32(place.low != 0)
  shift = Int(min(place.shift, 31))  // At 31 it already rounds to zero.
  under_half = (u32(0x7fff_ffff) >> (31 - shift)) >> 1
  is_odd = (high >> shift) & 1
  proof {
    sum_carries_past_half(place)
    if not x.is_nan() { nearest_place_is_nearest(self, x) }
    finish_signs_and_limits(self, x, (high +% under_half +% is_odd) >> shift)
  }

  @finish(bits, (high +% under_half +% is_odd) >> shift)
}

// Adds `noise` to the 32 bits of x that are just below the kept part, and then truncates. If the
// noise is uniformly random, that's stochastic rounding. Use this to bring your own generator.
pub inline fn Format.round_with_noise(self, x: F64, noise: u32) -> Small {
  claim result.bits == exact.with_noise(@exponent_bits, x, noise)
  claim never panics

  bits = x.bits()
  place = @locate(bits)
  carries = place.progress() > ~noise
  proof {
    place_finds_inner(self, x)
    progress_is_the_chances(self, x)
    finish_signs_and_limits(self, x, place.whole() +% u32(carries))
  }

  @finish(bits, place.whole() +% u32(carries))
}

// Where a value lies among a format's magnitudes, as a fixed-point number in two halves. Its whole
// part is `high >> shift`, the magnitude at or below the value. The bits after that say how far the
// value is toward the next magnitude.
type Place { high: u32, low: u32, shift: u32 }

inline fn Place.whole(self) -> u32 { @high >> Int(min(@shift, 31)) }

// Returns the first 32 bits after the point.
inline fn Place.progress(self) -> u32 {
  // From a shift of 32, the high half takes the low half's part. It's all gone by 63.
  shift = Int(min(@shift, 63) & 31)
  if @shift < 32 { ((@high <<% 1) <<% (31 - shift)) | (@low >> shift) } else { @high >> shift }
}

// Finds the place of the F64 with these bits, ignoring its sign. In the normal range that only
// changes the exponent's bias. Below it, the exponent becomes 1, which is where the implicit bit
// belongs, and the point moves left instead.
inline fn Format.locate(self, bits: u64) -> Place {
  high = high_half(bits) & 0x7fff_ffff
  exponent = min(max(high >> high_fraction_bits, 1), @lowest_exponent())
  Place {
    high: high -% ((exponent -% 1) <<% high_fraction_bits),
    low: u32.wrap(bits),
    shift: @lowest_exponent() -% exponent +% u32(@spare_bits()),
  }
}

// Gives a rounded magnitude the sign of the F64 that it came from, and deals with overflow and NaN.
inline fn Format.finish(self, bits: u64, magnitude: u32) -> Small {
  high = high_half(bits)

  // `bits()` gives every NaN the same quiet pattern, so the high half is enough to spot one.
  is_nan = high & 0x7fff_ffff > high_infinity
  limited = if is_nan { nan_magnitude } else { min(magnitude, @infinite_magnitude()) }
  Small { bits: u16.wrap(((high >> 16) & 0x8000) | limited) }
}

inline fn high_half(bits: u64) -> u32 { u32.wrap(bits >> 32) }

// Returns the high half of the F64 that equals a subnormal. Converting the magnitude to an F32
// finds its leading bit, which AVX2 has no other instruction for.
inline fn Format.normalize(self, magnitude: u32) -> u32 {
  as_f32 = F32(i32.wrap(magnitude)).bits() >> (23 - high_fraction_bits)
  rebias = u32.wrap(Int(@lowest_exponent()) - @fraction_bits() - 127)
  as_f32 +% (rebias <<% high_fraction_bits)
}

inline fn Format.infinite_magnitude(self) -> u32 { 0x8000 - (u32(1) << @fraction_bits()) }

// The exponent field of the F64 that equals the smallest normal value.
inline fn Format.lowest_exponent(self) -> u32 { 1025 - (u32(1) << (@exponent_bits - 1)) }

// How many more fraction bits an F64's high half has than this format.
inline fn Format.spare_bits(self) -> Int { high_fraction_bits - @fraction_bits() }
