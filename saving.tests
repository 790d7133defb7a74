import codec
import random
import ./plain_fit { PlainFit, exactly }
import ./samples { kelvin }

fn five_cells() -> Field { Field.filled(kelvin(), :seeded(42), 5, 288.15) }

// A change here would strand every run that someone has saved.
test "the bytes are the ones that Python wrote from the layout" {
  seeded = "[REDACTED]"
    + "227672d427ea59a74c6e07d39addc8e326212621262126212621dc8e7388"
  nearest = "53464c440103000002[REDACTED][REDACTED]001040"
    + "[REDACTED]000000000000001000b01dabc54b"
  for (field, hex) in [
    (five_cells(), seeded),
    (Field.of(Fit.by_magnitude(1.0, 4.0), :nearest, [1.0, -4.0]), nearest),
  ] {
    expect codec.hex(field.save()) == hex
    expect Field.load(codec.from_hex(hex) else panic("it's hex")) == field
  }
}

test "a loaded field carries on as the original does" {
  original = five_cells()
  expect original.save().size <= 138
  var field = each(original, Field.load(original.save()))
  for at in 0..5 { field.nudge(at, 0.002) }
  expect field.values() == [288.1484375, 288.15234375, 288.1484375, 288.1484375, 288.15234375]
}

// An earlier version saved this from the span 0 to 0.9, with seed 42.
fn saved_with_no_cell_for_zero() -> List<u8> {
  hex = "53464c440102010103[REDACTED]00c0ccdc3f000000000000c03f"
    + "227672d427ea59a737f2bc53e163914599d9000099595004417d"
  codec.from_hex(hex) else panic("it's hex")
}

test "a field that was saved with no cell for 0 keeps its fit, and carries on with the same bits" {
  bytes = saved_with_no_cell_for_zero()
  var field = Field.load(bytes)
  expect (field.fit.offset, field.fit.scale) == (0.4499969482421875, 0.125)
  expect field.save() == bytes
  expect field.values() == [0.0000152587890625, 0.4499969482421875, 0.8999786376953125]

  for at in 0..3 { field.nudge(at, 0.00001) }
  expect field.values() == [0.0000457763671875, 0.4499969482421875, 0.8999786376953125]
}

test "a field with no cell for 0 is clipped past 0, and its copy in a new fit has one" {
  var saved = Field.load(saved_with_no_cell_for_zero())
  var refitted = Field.filled(Fit.by_span(0.0, 0.9), :nearest, saved.size(), 0.0)
  refitted.update((start, edit values) => saved.read_run(start, edit values))
  expect refitted.values() == [0.0, 0.4499969482421875, 0.89996337890625]

  expect saved.clip(ceiling: 0.0) == Clipped { raised: 0, lowered: 3 }
  expect saved.values() == List.filled(3, -0.0000152587890625)
}

test "any field loads as it was saved" (noise: Noise?, cells: List<Small>) {
  fit = each(samples.fits())
  field = Field { fit, rounder: Rounder { format: fit.format, noise }, cells }
  expect field.save().size == 2 * cells.size + 52
  expect Field.load(field.save()) == field
}

type Step =
  | write(u8, i16)
  | nudge(u8, i16)
  | write_run(u8, i16)
  | nudge_run(u8, i16)
  | update(i16)
  | census

fn Field.take_step(edit self, step: Step) {
  unit = @fit.scale / 10_007.0
  match step {
    :write(at, amount) => @write(at, @fit.offset + F64(amount) * unit)
    :nudge(at, amount) => @nudge(at, F64(amount) * unit)
    :write_run(at, amount) =>
      @write_run(at, List.filled(Int(at) % 9, @fit.offset + F64(amount) * unit))
    :nudge_run(at, amount) => @nudge_run(at, List.filled(Int(at) % 9, F64(amount) * unit))
    :update(amount) => @update((_, edit values) => {
      for edit value in values { value += F64(amount) * unit }
    })
    :census => _ = @census()
  }
}

test "a run that's saved and loaded after every step ends with the same bits" (
  seed: u64,
  steps: List<Step>,
) {
  fit = samples.fit_for(seed)
  var steady = Field.filled(fit, each(Rounding.nearest, Rounding.seeded(seed)), 265, fit.offset)
  var resumed = Field.load(steady.save())
  for step in steps {
    steady.take_step(step)
    resumed.take_step(step)
    resumed = Field.load(resumed.save())
  }

  expect resumed == steady
}

// This is how README.md makes a member of an ensemble.
fn member_from(saved: Field, seed: u64) -> Field {
  var member = Field.filled(saved.fit, :seeded(seed), saved.size(), saved.fit.offset)
  member.update((start, edit values) => saved.read_run(start, edit values))
  member
}

test "a member of an ensemble starts with exactly the saved values, whatever they are" {
  saved = every_cell(each(samples.fits()), :seeded(42))
  member = member_from(saved, 43)
  for at in 0..saved.size() { expect member.read(at).bits() == saved.read(at).bits() }
}

fn covariance(xs: [F64], ys: [F64]) -> F64 {
  (x_mean, y_mean) = (mean(xs), mean(ys))
  mean(List.filled_by(xs.size, at => (xs[at] - x_mean) * (ys[at] - y_mean)))
}

fn correlation(xs: [F64], ys: [F64]) -> F64 {
  covariance(xs, ys) / (covariance(xs, xs) * covariance(ys, ys)).sqrt()
}

test "members with their own seeds are unrelated, and ones that are only loaded aren't" {
  set_time_limit(120s)
  bytes = Field.filled(kelvin(), :seeded(42), 1000, 288.0).save()
  first = nudged_values(member_from(Field.load(bytes), 43), 0.0001)
  second = nudged_values(member_from(Field.load(bytes), 44), 0.00011)
  expect (mean(first) - 289.0).abs() <= 0.01 and (mean(second) - 289.1).abs() <= 0.01
  expect correlation(first, second).abs() < 0.15

  loaded = [0.0001, 0.00011].map(change => nudged_values(Field.load(bytes), change))
  expect correlation(loaded[0], loaded[1]).to_fixed(2) == "0.96"
}

test "bytes that are cut short or run on are refused" {
  bytes = five_cells().save()
  for size in 0..bytes.size { expect Field.load(bytes[..size]) fails :cut_short }
  for extra in 0..256 { expect Field.load(bytes + [u8(extra)]) fails :runs_on }
  expect Field.load(bytes + bytes) fails :runs_on
}

test "bytes with any one changed are refused" {
  saved = five_cells().save()
  for at in 0..saved.size {
    for flips in 1..256 {
      var bytes = copy saved
      bytes[at] ^= u8(flips)
      reason: LoadError = match at {
        0..=3 => :not_a_field
        4 => :unknown_version
        8..=15 => if bytes[at] > saved[at] { :cut_short } else { :runs_on }
        else => :damaged
      }

      expect refusal(bytes) == reason
    }
  }
}

fn refusal(bytes: [u8]) -> LoadError? {
  _ = Field.load(bytes) catch reason { return reason }
  none
}

fn refusal_text(bytes: [u8]) -> Text? { refusal(bytes).map(reason => "{reason}") }

test "a refusal to load says why in words" {
  expect refusal_text([]) == "the saved field is shorter than it should be"
  expect refusal_text(List.filled(52, u8(0))) == "these bytes aren't a saved field"
}

// Returns saved bytes with something else at one place, and a checksum to match.
fn forged(saved: [u8], at: Int, replacement: [u8]) -> List<u8> {
  var bytes = copy saved[..saved.size - 4]
  bytes[at..at + replacement.size].copy_from(replacement)
  bytes.put_le32(crc.crc32(0, bytes))
  bytes
}

fn with_fit(exponent_bits: u8, offset: F64, scale: F64) -> List<u8> {
  numbers = concat([offset.bits().le_bytes(), scale.bits().le_bytes()])
  forged(forged(five_cells().save(), 5, [exponent_bits]), 16, numbers)
}

test "a fit that neither way could give is refused, though its checksum is right" {
  expect refusal(with_fit(2, 255.0 + 1.0 / 256.0, 32.0)) is none
  expect refusal(with_fit(5, 0.0, 32.0)) is none
  (exponent_bits, offset, scale) = each(
    (0, 0.0, 1.0),
    (1, 0.0, 1.0),
    (12, 0.0, 1.0),
    (5, 255.0, 32.0),                // Only a span has an offset.
    (2, 255.0 + 1.0 / 512.0, 32.0),  // This isn't a multiple of scale/8192.
    (2, 5e-324, 32.0),
    (2, -0.0, 1.0),
    (2, F64.nan(), 1.0),
    (2, F64.infinity(), 1.0),
    (2, 0.0, 24.0),
    (5, 0.0, 24.0),
    (2, 0.0, -1.0),
    (2, 0.0, 0.0),
    (2, 0.0, F64.nan()),
    (5, 0.0, F64.infinity()),
    (2, 1e15, 1.0),  // The rest have cells that aren't doubles.
    (2, 0.0, F64(1.0).ldexp(1023)),
    (2, 0.0, F64(1.0).ldexp(-1062)),
    (11, 0.0, 2.0),
    (11, 0.0, F64(1.0).ldexp(-49)),
  )

  expect Field.load(with_fit(u8(exponent_bits), offset, scale)) fails :impossible_fit
}

test "a saved offset may be any multiple of scale/8192 whose cells are doubles" (seed: u64) {
  var rng = random.new(seed)
  for _ in 0..20 {
    power = [-1074, rng.between(-1074, 1010), rng.between(1008, 1010)][rng.below(3)]
    counts = [rng.below(40_000), rng.below(1 << rng.below(54)), (1 << 53) - rng.below(40_000)]
    offset = F64(counts[rng.below(3)] * [1, -1][rng.below(2)]).ldexp(power)
    if not offset.is_finite() { continue }

    bytes = with_fit(2, offset, F64(8192.0).ldexp(power))
    model = PlainFit { exponent_bits: 2, offset: exactly(offset), scale_power: power + 13 }
    if model.is_exact() {
      expect Field.load(bytes).save() == bytes
    } else {
      expect Field.load(bytes) fails :impossible_fit
    }
  }
}

test "a forged rounding or count is refused" {
  saved = five_cells().save()
  expect Field.load(
    forged(saved, 6, each([2, 0], [1, 2], [0, 1], [0, 0]))
  ) fails :impossible_rounding

  // Twice the first of these wraps round to the right size in 64 bits.
  count: u64 = each((1 << 63) + 5, 0xffff_ffff_ffff_ffff)
  expect Field.load(forged(saved, 8, count.le_bytes())) fails :cut_short
}

test "whatever loads saves to the same bytes" (at: u8, byte: u8) {
  bytes = forged(five_cells().save(), Int(at) % 58, [byte])
  if refusal(bytes) is none { expect Field.load(bytes).save() == bytes }
}
