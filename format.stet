// The layout of a small float, and its conversions to and from F64.
//
// The layout is IEEE 754's: a sign, a biased exponent and a fraction, with subnormals, infinities
// and NaNs. The low 15 bits are the *magnitude*. Magnitudes count up through the format's values in
// order, so the neighbour above a value has the next magnitude, and infinity follows the largest.
//
// The conversions don't branch, and they work on the 32-bit halves of an F64, so that a loop over
// them fills a vector with twice as many numbers as 64-bit arithmetic would.

// An F64's high half has its sign, its 11 exponent bits and this many of its fraction bits.
const high_fraction_bits = 20
const high_infinity: u32 = 0x7ff0_0000

// Operations work in F64, which can't hold the values of an exponent that's wider than its own.
pub type ExponentBits = Int where 1 <= it <= 11

// A number in two bytes. It doesn't record its format, so read it with the one that made it.
// `==` compares bits, so widen two numbers to compare their values.
pub data Small { bits: u16 }

// A division of the 15 bits after the sign. Five exponent bits give IEEE's half precision, and
// eight give bfloat16.
pub type Format { pub readonly exponent_bits: ExponentBits }

pub fn Format.new(exponent_bits: ExponentBits) -> Format { Format { exponent_bits } }

pub inline fn Format.fraction_bits(self) -> Int { 15 - @exponent_bits }

// Returns the largest finite value.
pub fn Format.max_value(self) -> F64 { @widen(Small { bits: u16(@infinite_magnitude() - 1) }) }

// Returns the smallest value above zero, which is a subnormal.
pub fn Format.smallest_positive(self) -> F64 { @widen(Small { bits: 1 }) }

// Returns a number's exact value.
pub inline fn Format.widen(self, small: Small) -> F64 {
  magnitude = u32(small.bits & 0x7fff)
  aligned = magnitude << @spare_bits()
  high = if magnitude >= @infinite_magnitude() {
    aligned | high_infinity
  } else if magnitude == 0 {
    0
  } else if aligned >> high_fraction_bits == 0 and @exponent_bits < 11 {
    @normalize(magnitude)
  } else {
    aligned +% ((@lowest_exponent() - 1) << high_fraction_bits)
  }

  sign = u32(small.bits & 0x8000) << 16
  F64.from_bits(u64(sign | high) << 32)
}

// Returns the high half of the F64 that equals a subnormal. Converting the magnitude to an F32
// finds its leading bit, which AVX2 has no other instruction for. With 11 exponent bits this isn't
// needed, since the format's subnormals are F64's too.
inline fn Format.normalize(self, magnitude: u32) -> u32 {
  as_f32 = F32(i32.wrap(magnitude)).bits() >> (23 - high_fraction_bits)
  rebias = u32.wrap(Int(@lowest_exponent()) - @fraction_bits() - 127)
  as_f32 +% (rebias <<% high_fraction_bits)
}

inline fn Format.infinite_magnitude(self) -> u32 { 0x8000 - (u32(1) << @fraction_bits()) }

// The exponent field of the F64 that equals the smallest normal value.
inline fn Format.lowest_exponent(self) -> u32 { 1025 - (u32(1) << (@exponent_bits - 1)) }

// How many more fraction bits an F64's high half has than this format.
inline fn Format.spare_bits(self) -> Int { high_fraction_bits - @fraction_bits() }
