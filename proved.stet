// The package's laws, from single numbers up to saved fields. Most of its other rules are claims on
// the calls themselves, and the generator's are in proofs/noise.stet.
//
// In a `proof fn`, the lines after the claims are only hints to the prover, and cite lemmas. In a
// plain `fn`, they're the calls that the law is about.

import crc
import ./exact
import ./format { Format, Small }
import ./proofs/neighbours
import ./proofs/order
import ./noise as generator { Noise }
import ./smallfloat { Field, Rounder }

// --- Numbers, and the ends of a format ---

// A number's sixteen bits are all that tells it from another. This doesn't limit its size in
// memory.
pub proof fn a_small_is_sixteen_bits(a: Small, b: Small) {
  claim 0 <= a.bits < 1 << 16
  claim identical(a, b) == (a.bits == b.bits)
}

// A number widens to its exact value, with its own sign. Infinities and NaNs stay what they are.
pub proof fn widening_is_exact(format: Format, small: Small) {
  spec width = format.exponent_bits
  spec magnitude = exact.small_magnitude(small)
  spec x = format.widen(small)
  claim x.is_finite() == (magnitude < exact.infinity(width))
  claim x.is_nan() == (magnitude > exact.infinity(width))
  claim if not x.is_nan() { exact.sign(x) == small.bits & 0x8000 }
  claim if x.is_finite() { exact.absolute(x) == exact.value(width, magnitude) }

  neighbours.widened_value(format, small)
}

// The range that the laws below speak of has every finite number in it, and ends at one.
pub proof fn max_value_is_the_largest(format: Format, small: Small) {
  claim format.max_value().is_finite()
  claim format.widen(format.round_nearest(format.max_value())) == format.max_value()
  claim format.widen(small).is_finite() == (format.widen(small).abs() <= format.max_value())

  neighbours.finite_is_in_range(format, small)
  numbers_pass_unchanged(format, Small { bits: u16(exact.infinity(format.exponent_bits) - 1) }, 0)
}

// No number lies between zero and `smallest_positive`, which is a number itself.
pub proof fn smallest_positive_is_the_smallest(format: Format, small: Small) {
  spec smallest = format.smallest_positive()
  claim smallest > 0.0 and format.widen(format.round_nearest(smallest)) == smallest
  claim if format.widen(small) > 0.0 { smallest <= format.widen(small) }

  spec first = Small { bits: 1 }
  numbers_pass_unchanged(format, first, 0)
  order.doubles_compare_by_value(smallest, 0.0)
  if format.widen(small) > 0.0 {
    neighbours.widening_keeps_order(format, small, first)
    order.doubles_compare_by_value(format.widen(small), 0.0)
  }
}

// --- Either rounding ---

// A value that the format can represent comes back unchanged, including -0 and the infinities.
pub proof fn numbers_pass_unchanged(format: Format, small: Small, noise: u32) {
  require not format.widen(small).is_nan()

  spec x = format.widen(small)
  claim format.round_with_noise(x, noise) == small
  claim format.round_nearest(x) == small

  // Each rounding gives a neighbour, and a number has no neighbour but itself.
  neighbours.roundings_are_neighbours(format, x, noise)
  neighbours.number_is_its_only_neighbour(format, small, format.round_with_noise(x, noise))
  neighbours.number_is_its_only_neighbour(format, small, format.round_nearest(x))
}

// A value lands on one of its own two neighbours, since it never gets past any other number. This
// uses F64's own comparisons, and nothing from exact.stet.
pub proof fn values_land_on_a_neighbour(
  format: Format,
  x: F64,
  noise: u32,
  small: Small,
  other: Small,
) {
  require small == format.round_with_noise(x, noise) or small == format.round_nearest(x)

  claim if format.widen(other) <= x { format.widen(other) <= format.widen(small) }
  claim if x <= format.widen(other) { format.widen(small) <= format.widen(other) }

  if not x.is_nan() {
    neighbours.neighbour_passes_no_number(format, x, small, other)
  }
}

// A NaN stays a NaN, and nothing else becomes one or changes its sign. A value that's a whole step
// beyond the largest number is never finite afterward.
pub proof fn overflow_and_nan_stay_visible(format: Format, x: F64, noise: u32, small: Small) {
  require small == format.round_with_noise(x, noise) or small == format.round_nearest(x)

  spec width = format.exponent_bits
  claim format.widen(small).is_nan() == x.is_nan()
  claim if not x.is_nan() { exact.sign(format.widen(small)) == exact.sign(x) }
  claim if exact.absolute(x) >= exact.value(width, exact.infinity(width)) {
    not format.widen(small).is_finite()
  }

  neighbours.inner_brackets(format, x)
  neighbours.widened_value(format, small)
}

// --- Stochastic rounding ---

// Of the 2^32 values of the noise, the share that rounds x outward is how far x is from the inner
// neighbour to the outer one, rounded down. The others give the inner one.
pub proof fn odds_follow_closeness(format: Format, x: F64, inner: Small, outer: Small, noise: u32) {
  spec (low, high) = (exact.absolute(format.widen(inner)), exact.absolute(format.widen(outer)))

  require outer.bits == inner.bits + 1, format.widen(outer).is_finite()
  require inner.bits & 0x8000 == exact.sign(x), low <= exact.absolute(x) < high

  spec chances = (exact.absolute(x) - low) * (1 << 32) / (high - low)
  claim format.round_with_noise(x, noise)
    == if noise >= (1 << 32) - chances { outer } else { inner }

  neighbours.bracket_is_inner(format, x, inner, outer)
}

// Noise can only choose between the truncated number and the one after it, and more noise never
// gives a smaller magnitude. The odds above are only for a value between two finite numbers, but
// this covers NaNs and overflows too.
pub proof fn noise_moves_one_step_at_most(format: Format, x: F64, less: u32, more: u32) {
  require less <= more

  spec truncated = format.round_with_noise(x, 0).bits
  claim truncated <= format.round_with_noise(x, less).bits
  claim format.round_with_noise(x, less).bits <= format.round_with_noise(x, more).bits
  claim format.round_with_noise(x, more).bits <= truncated + 1
}

// Small increments survive: over all the noise, the mean of the results is x, to within 2^-32 of
// the gap between its neighbours.
pub proof fn rounding_is_unbiased(format: Format, x: F64) {
  require x.abs() <= format.max_value()

  spec width = format.exponent_bits
  spec total = range_list(0, 1 << 32)
    .sum(noise => exact.absolute(format.widen(format.round_with_noise(x, u32(noise)))))
  claim 0 <= exact.absolute(x) * (1 << 32) - total < exact.step(width, exact.inner(width, x))

  neighbours.range_ends(format, x)
  neighbours.inner_brackets(format, x)
  neighbours.results_add_up(format, x, 1 << 32)
}

// --- Nearest rounding ---

// No number is closer to x than its nearest rounding, and if another is as close, the rounding
// is even.
pub proof fn nearest_is_closest(format: Format, x: F64, other: Small) {
  require x.abs() <= format.max_value(), format.widen(other).is_finite()

  spec small = format.round_nearest(x)
  spec error = exact.distance(format.widen(small), x)
  claim error <= exact.distance(format.widen(other), x)
  claim if error == exact.distance(format.widen(other), x) {
    format.widen(other) == format.widen(small) or small.bits % 2 == 0
  }

  neighbours.range_ends(format, x)
  neighbours.inner_brackets(format, x)
  neighbours.widened_value(format, small)
  neighbours.others_are_further(format, x, other)
  order.doubles_compare_by_value(format.widen(other), format.widen(small))
  order.doubles_compare_by_value(format.widen(small), format.widen(other))
}

// Nearest rounding picks bits that stochastic rounding could have picked. The law above is only for
// a value in range, but this covers NaNs and overflows too.
pub proof fn nearest_is_a_neighbour(format: Format, x: F64) {
  claim format.round_nearest(x) == format.round_with_noise(x, 0)
    or format.round_nearest(x) == format.round_with_noise(x, 0xffff_ffff)
}

// --- Rounders ---

// A nearest rounder always rounds to nearest in its format, and so do its streams.
pub proof fn nearest_rounders_round_to_nearest(format: Format, count: Int, index: u64, x: F64) {
  spec rounder = Rounder.nearest(format).after(count)
  claim rounder.format == format and rounder.peek(x) == format.round_nearest(x)
  claim rounder.stream(index) == rounder
}

// A stochastic rounder uses its seed's draws in turn. A stream uses those of its seed and index,
// whatever its parent has drawn.
pub proof fn stochastic_rounders_use_their_draws(
  format: Format,
  seed: u64,
  count: Int,
  index: u64,
  later: Int,
  x: F64,
) {
  spec rounder = Rounder.stochastic(format, seed).after(count)
  spec stream = rounder.stream(index).after(later)
  claim rounder.format == format and stream.format == format
  claim rounder.peek(x) == format.round_with_noise(x, Noise.new(seed).after(count).peek())
  claim stream.peek(x)
    == format.round_with_noise(x, Noise.new(seed).stream(index).after(later).peek())

  generator.streams_ignore_draws(Noise.new(seed), count, index)
}

// --- Updating a field ---

// Whatever values an update's code leaves, the field ends as if each had been written in turn.
pub fn updates_write_in_turn(edit field: Field, values: [F64]) {
  require values.size == field.size()

  claim field.has_written(old field, 0, values)

  field.update((start, edit piece) => piece.copy_from(values[start..start + piece.size]))
}

// --- Clipping a field ---

// After a clip, no finite cell reads beyond a bound, and no overflow or NaN has been hidden or
// made. This uses only what a caller can read, and none of clip.stet's terms.
pub fn clips_hold_and_hide_nothing(edit field: Field, floor: F64?, ceiling: F64?, at: Int) {
  require 0 <= at < field.size()

  claim field.read(at).is_finite() == (old field).read(at).is_finite()
  claim field.read(at).is_finite() or identical(field.read(at), (old field).read(at))
  claim if succeeds and field.read(at).is_finite() {
    (floor else -F64.infinity()) <= field.read(at) <= (ceiling else F64.infinity())
  }

  _ = field.clip(floor, ceiling)
}

// If a clip is accepted, so is the same one again, and that one changes nothing.
pub fn clipping_again_changes_nothing(
  take field: Field,
  floor: F64?,
  ceiling: F64?,
) -> ProofOnly<Bool> {
  claim succeeds and result

  _ = field.clip(floor, ceiling) catch _ { return proof_only(true) }
  spec once = field
  moved = field.clip(floor, ceiling)
  proof_only(moved.raised == 0 and moved.lowered == 0 and identical(field, once))
}

// --- Saving and loading a field ---

// A saved field loads as the very same field, so whatever is done next gives the same bits.
pub fn saved_fields_load_unchanged(field: Field) -> Field {
  proved require field.fit.is_found_from_parts()

  claim succeeds and identical(result, field)

  Field.load(field.save())
}

fn is_refused(bytes: [u8]) -> Bool {
  _ = Field.load(bytes) catch _ { return true }
  false
}

// Saved bytes are refused if any one of them is changed. A proof's lists can be of any size, so
// this law and the next ask for one that a program can hold.
pub proof fn changed_bytes_are_refused(field: Field, bytes: [u8], at: Int, byte: u8) {
  require bytes.size <= Size.max_items()
  require field.is_saved_as(bytes), 0 <= at < bytes.size, byte != bytes[at]

  spec changed = bytes.with_item_at(at, byte)
  claim is_refused(changed)

  spec end = bytes.size - 4
  if at < end { crc.crc32_shows_change(0, bytes[..end], at, byte) }
}

// They're also refused if they're cut short anywhere, or if anything follows them.
pub proof fn other_lengths_are_refused(field: Field, bytes: [u8], size: Size) {
  require size < bytes.size <= Size.max_items()

  claim if field.is_saved_as(bytes) { is_refused(bytes[..size]) }
  claim if field.is_saved_as(bytes[..size]) { is_refused(bytes) }
}
