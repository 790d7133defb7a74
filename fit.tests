import random
import ./format { Small }
import ./plain_fit { PlainFit, exactly }

fn parts(fit: Fit) -> (Int, F64, F64) { (fit.format.exponent_bits, fit.offset, fit.scale) }
fn range(fit: Fit) -> (F64, F64) { (fit.lowest(), fit.highest()) }
fn two_to(power: Int) -> F64 { F64(1.0).ldexp(power) }

test "a span is centred on its midpoint, with the smallest scale that holds it" {
  expect parts(Fit.by_span(180.0, 330.0)) == (2, 255.0, 32.0)
  expect range(Fit.by_span(180.0, 330.0)) == (127.0078125, 382.9921875)
  expect parts(Fit.by_span(50_000.0, 110_000.0)) == (2, 80_000.0, 8192.0)
  expect parts(Fit.by_span(0.0, 7.99951171875)) == (2, 3.999755859375, 1.0)
  expect range(Fit.by_span(0.0, 7.99951171875)) == (0.0, 7.99951171875)
  expect parts(Fit.by_span(0.0, 8.0)) == (2, 4.0, 2.0)
  expect parts(Fit.by_span(0.1, 0.7)) == (2, 0.399993896484375, 0.125)
  expect parts(Fit.by_span(-1e308, 1e308)) == (2, 0.0, two_to(1022))
  expect Fit.by_span(1e308, 1.5e308).offset.is_near(1.25e308, 1e303)
}

test "a span that includes 0 moves its offset, if that would leave no cell for 0" {
  expect parts(Fit.by_span(each(0.0, -0.0), 0.9)) == (2, 0.45001220703125, 0.125)
  expect range(Fit.by_span(0.0, 0.9)) == (-0.049957275390625, 0.949981689453125)
  expect parts(Fit.by_span(0.0, 0.03)) == (2, 0.01500034332275390625, two_to(-8))
  expect parts(Fit.by_span(0.0, 7.3)) == (2, 3.64990234375, 1.0)
  expect parts(Fit.by_span(-0.9, each(0.0, -0.0))) == (2, -0.45001220703125, 0.125)
}

test "an offset that moves goes to the even multiple in a tie, and may need a larger scale" {
  expect parts(Fit.by_span(0.0, 6.000244140625)) == (2, 3.0, 1.0)
  expect parts(Fit.by_span(0.0, 6.000732421875)) == (2, 3.00048828125, 1.0)
  expect parts(Fit.by_span(-1.5582275390625, 6.4412841796875)) == (2, 2.44140625, 2.0)
}

test "an offset stays if there's a cell for 0 already, or the span doesn't include 0" {
  expect parts(Fit.by_span(0.0, 0.1)) == (2, 0.049999237060546875, two_to(-6))
  expect parts(Fit.by_span(-1.0, 1.000244140625)) == (2, two_to(-13), 0.5)
  expect parts(Fit.by_span(-1.0, 1.0001220703125)) == (2, two_to(-14), 0.5)
  expect parts(Fit.by_span(0.1, 0.8)) == (2, 0.4499969482421875, 0.125)
}

test "an end that's lost in an F64 sum still breaks a tie, and still has to be in range" {
  grain = two_to(-13)
  expect Fit.by_span(0.0, 6.0 + grain).offset == 3.0
  expect Fit.by_span(5e-324, 6.0 + grain).offset == 3.0 + grain
  expect Fit.by_span(0.0, 6.0 + 3.0 * grain).offset == 3.0 + 2.0 * grain
  expect Fit.by_span(-5e-324, 6.0 + 3.0 * grain).offset == 3.0 + 2.0 * grain
  expect Fit.by_span(-5e-324, 6.0 + 6.0 * grain).offset == 3.0 + 2.0 * grain
  expect Fit.by_span(-5e-324, 7.99951171875).scale == 2.0
}

test "a span is refused with its reason" {
  expect Fit.by_span(5.0, 5.0) fails :not_increasing
  expect Fit.by_span(-0.0, 0.0) fails :not_increasing
  expect Fit.by_span(330.0, 180.0) fails :not_increasing
  expect Fit.by_span(0.0, F64.infinity()) fails :not_finite
  expect Fit.by_span(F64.nan(), 1.0) fails :not_finite
  expect Fit.by_span(1e15, 1e15 + 1.0) fails :inexact
  expect Fit.by_span(0.0, 5e-324) fails :inexact
  expect Fit.by_span(0.0, F64.max_value()) fails :inexact
  expect Fit.by_span(F64.min_value(), F64.max_value()) fails :inexact
}

fn expect_same(fit: Fit, expected: PlainFit) {
  expect fit.format.exponent_bits == expected.exponent_bits
  expect exactly(fit.offset) == expected.offset and fit.offset.bits() != F64(-0.0).bits()
  expect exactly(fit.scale) == plain_fit.power_of_two(expected.scale_power)
  expect exactly(fit.lowest()) == expected.lowest() and exactly(fit.highest()) == expected.highest()

  // Or else a field with this fit couldn't be loaded.
  expect Fit.from_parts(fit.format.exponent_bits, fit.offset, fit.scale) == fit
}

fn expect_plain_span(low: F64, high: F64) {
  if not low.is_finite() or not high.is_finite() {
    expect Fit.by_span(low, high) fails :not_finite
  } else if low >= high {
    expect Fit.by_span(low, high) fails :not_increasing
  } else if plain_fit.by_span(low, high).is_exact() {
    expect_same(Fit.by_span(low, high), plain_fit.by_span(low, high))
  } else {
    expect Fit.by_span(low, high) fails :inexact
  }
}

test "any span gets the plain version's fit" (low: F64, high: F64) {
  expect_plain_span(low, high)
  expect_plain_span(high, low)
}

// Generated floats would seldom be near a tie, a change of scale or the limits of an F64.
test "a span at an edge gets the plain version's fit" (seed: u64) {
  var rng = random.new(seed)
  for _ in 0..20 {
    powers = [rng.between(-1078, -1070), rng.between(-1074, 1010), rng.between(968, 1011)]
    reaches = [rng.between(32_762, 32_770), rng.between(16_380, 32_766)]
    (power, reach) = (powers[rng.below(3)], reaches[rng.below(2)])
    middles = [reach, rng.below(1 << rng.below(56)), (1 << 53) - 16_384 * rng.below(4)]
    middle = middles[rng.below(3)]
    ends = [middle - reach, middle + reach].map(grains => {
      end = (F64(grains + rng.between(-2, 2)) + F64(rng.below(2)) / 2.0).ldexp(power)
      [end, end.nextafter(0.0), end + two_to(power - rng.below(150))][rng.below(3)]
    })

    expect_plain_span(ends[0], ends[1])
    expect_plain_span(-ends[1], -ends[0])
  }
}

// From 16,384 grains the cells are two grains apart, and the last is at 32,766.
test "a span gets the plain version's fit where 0 nears the coarser cells, or the last one" {
  power = each(-1074, -13, 1008, 1009)
  centre = each(16_384.0, 32_766.0)
  for quarters in -10..=10 {
    middle = centre + F64(quarters) / 4.0
    for reach in [middle, 20_000.0, 32_765.0, 32_765.5, 32_766.0] {
      (low, high) = ((middle - reach).ldexp(power), (middle + reach).ldexp(power))
      expect_plain_span(low, high)
      expect_plain_span(-high, -low)
    }
  }
}

test "a span is accepted right up to where a cell needs a 54th bit" {
  below = each(16_384, 32_766) + each(-3..=3)
  middle = (1 << 53) - below
  reach = 20_000 + middle % 2  // This keeps both ends even, so that they're doubles.
  (low, high) = (F64(middle - reach), F64(middle + reach))
  is_exact = List.filled_by(0x6000, at => u16(at)).all(bits => {
    grains = middle + Int(Format.new(2).widen(Small { bits }) * 8192.0)
    Int(F64(grains)) == grains
  })

  if is_exact {
    expect parts(Fit.by_span(low, high)) == (2, F64(middle), 8192.0)
  } else {
    expect Fit.by_span(low, high) fails :inexact
  }
}

test "magnitudes get the fewest exponent bits, and then the largest scale" {
  expect parts(Fit.by_magnitude(1e-9, 1e-6)) == (4, 0.0, two_to(-24))
  expect parts(Fit.by_magnitude(1e-12, 0.01)) == (6, 0.0, two_to(-10))
  expect parts(Fit.by_magnitude(1.0, 3.0)) == (2, 0.0, 1.0)
  expect parts(Fit.by_magnitude(1.0, 4.0)) == (3, 0.0, 4.0)
  expect parts(Fit.by_magnitude(F64.smallest_normal(), 1e308)) == (11, 0.0, 1.0)
  expect parts(Fit.by_magnitude(two_to(-1061), two_to(-1060))) == (2, 0.0, two_to(-1061))
}

test "magnitudes are refused with their reason" {
  expect Fit.by_magnitude(0.0, 1.0) fails :not_positive
  expect Fit.by_magnitude(-2.0, -1.0) fails :not_positive
  expect Fit.by_magnitude(2.0, 1.0) fails :not_increasing
  expect Fit.by_magnitude(1.0, F64.infinity()) fails :not_finite
  expect Fit.by_magnitude(F64.nan(), 1.0) fails :not_finite
  expect Fit.by_magnitude(1e-200, 1e200) fails :inexact
  expect Fit.by_magnitude(two_to(-1062), two_to(-1061)) fails :inexact
  expect Fit.by_magnitude(5e-324, F64.max_value()) fails :inexact
}

fn refusal_text(least: F64, greatest: F64) -> Text? {
  _ = Fit.by_magnitude(least, greatest) catch reason { return "{reason}" }
  none
}

test "a refusal of magnitudes gives its first reason in words" {
  expect refusal_text(-1.0, F64.infinity()) == "a fit's ends must be finite"
  expect refusal_text(-1.0, -2.0) == "a fit's first end must be below its second"
  expect refusal_text(0.0, 1.0) == "a fit's magnitudes must be above zero"
  expect refusal_text(1e-200, 1e200) == "some of the fit's cells wouldn't be exactly doubles"
}

fn expect_plain_magnitudes(least: F64, greatest: F64) {
  if not least.is_finite() or not greatest.is_finite() {
    expect Fit.by_magnitude(least, greatest) fails :not_finite
  } else if least >= greatest {
    expect Fit.by_magnitude(least, greatest) fails :not_increasing
  } else if least <= 0.0 {
    expect Fit.by_magnitude(least, greatest) fails :not_positive
  } else if plain_fit.by_magnitude(least, greatest) is some(expected) and expected.is_exact() {
    expect_same(Fit.by_magnitude(least, greatest), expected)
  } else {
    expect Fit.by_magnitude(least, greatest) fails :inexact
  }
}

test "any magnitudes get the plain version's fit" (least: F64, greatest: F64) {
  expect_plain_magnitudes(least, greatest)
  expect_plain_magnitudes(min(least.abs(), greatest.abs()), max(least.abs(), greatest.abs()))
}

test "magnitudes at the edge of a width get the plain version's fit" (seed: u64) {
  var rng = random.new(seed)
  format = Format.new(rng.between(2, 11))
  binades = 2.pow(format.exponent_bits) - 2
  powers = [
    rng.between(-1074, -1058),
    rng.between(-1074, 1023),
    1024 - binades + rng.between(-1, 1),
  ]
  power = powers[rng.below(3)]
  edge = (2.0 - two_to(-format.fraction_bits())).ldexp(power + binades - 1)
  for least in [two_to(power), two_to(power).nextafter(0.0), (1.0 + rng.float()).ldexp(power)] {
    expect_plain_magnitudes(least, edge)
    expect_plain_magnitudes(least, edge.nextafter(F64.infinity()))
  }
}
