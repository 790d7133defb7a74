# smallfloat
This Stet package stores a model's state in two bytes a number, without losing slow change.

With ordinary rounding, a sixteen-bit number stops changing when each increment rounds to nothing. Stochastic rounding picks one of a value's two neighbours at random, with odds proportional to closeness, so the increments survive on average. The same seed gives the same results on any number of cores.

Most models want a *field*, which is a row of two-byte cells that you read and write in your own units. You can also round [single numbers](#numbers-without-a-field). The last section says [what's proved and what's only tested](#whats-proved-and-whats-only-tested).

## Getting started
Make a project, and add the package to it:

    stet new model tool empty
    cd model
    stet add PATH/TO/smallfloat local/smallfloat

Put this in src/main.stet, and run it with `stet run`. It warms 1,000 cells by 1 K, in increments that are far smaller than a cell can show.

```stet file=warming.stet
import local/smallfloat { Field, Fit, Rounding }

fn main() {
  kelvin = Fit.by_span(180.0, 330.0)  // Near 288 K, this has steps of 1/256 K.
  for rounding in [Rounding.nearest, Rounding.seeded(42)] {
    var air = Field.filled(kelvin, rounding, 1000, 288.0)
    for _ in 0..10_000 {
      air.update((_start, edit temperatures) => {
        for edit temperature in temperatures { temperature += 0.0001 }
      })
    }

    var values = List.filled(air.size(), 0.0)
    air.read_run(0, edit values)
    Console.print((values.sum() / 1000.0).to_fixed(1))  // 288.0, and then 289.0
  }
}
```

The field that rounds to nearest never warms. The seeded one rounds stochastically, and warms by the whole degree.

## Choosing a fit
A `Fit` says which values a field can hold. Each cell stands for offset + scale × a sixteen-bit float.

- **Fit by span** if a quantity's differences matter equally everywhere, as with temperature, pressure or wind. The steps are scale/8192 in the middle half of the range, and twice that outside it. If the span includes 0, even as an end, 0 reads back exactly.
- **Fit by magnitude** if a quantity ranges over powers of ten, as a concentration does. Every size between the ends has about the same relative precision. Smaller values, zero and negative values can be stored too.

| Quantity | Fit | Exponent bits | Offset | Scale |
|-|-|-|-|-|
| Temperature, K | `Fit.by_span(180.0, 330.0)` | 2 | 255 | 32 |
| Pressure, Pa | `Fit.by_span(50_000.0, 110_000.0)` | 2 | 80,000 | 8192 |
| Mixing ratio | `Fit.by_magnitude(1e-9, 1e-6)` | 4 | 0 | 2^-24 |

**Ask for all the room that a run may need,** since a value beyond the range overflows to an infinity. The span 0 to 1,000 only reaches from about −12 to 1,012, and some spans have no room beyond their ends. A fit's `lowest()` and `highest()` give its range, and its `format`, `offset` and `scale` say what was chosen:

- A span has two exponent bits, and its scale is the smallest power of two that holds both ends. Its offset is the midpoint to the nearest scale/8192, or to the nearest scale/4096 if the span includes 0 and would otherwise have no cell for it. A tie goes to the even multiple.
- Magnitudes have an offset of 0, the fewest exponent bits that make both ends normal, and the largest scale that does.

A fit fails with a `FitError` if an end isn't finite, the first isn't below the second, a magnitude isn't positive, or some finite cell wouldn't be exactly a double, as with the span 1e15 to 1e15 + 1.

## Using a field
| Call | What it does |
|-|-|
| `Field.of(fit, rounding, values)`, `Field.filled(fit, rounding, count, value)` | Make a field. The rounding is `:nearest` or `:seeded(seed)`. **Give each field its own seed.** |
| `field.fit`, `size()` | Describe a field. |
| `field.read(at)`, `write(at, value)`, `nudge(at, change)` | Use one cell. Writing rounds (value − offset)/scale, and nudging rounds the cell's float + change/scale, both worked in doubles. |
| `field.read_run(start, edit values)`, `write_run(start, values)`, `nudge_run(start, changes)` | Give the same results for a run of cells, with vector code and no allocation. |
| `field.update((start, edit values) => …)` | Hands your code the field in pieces of up to 1,024 values, on all cores, and writes back what it leaves. Your code can't fail, or change what it captures. To read neighbouring cells, capture a copy of the field. **It can lose a tiny change,** as below. |
| `field.census()` | Returns the counts `nans` and `infinities`, and the `least` and `greatest` finite values, or none. |

A position or a run that's outside the field panics.

A *draw* is the 32 random bits that one rounding uses. A seeded field uses the draws of `Rounder.stochastic` with its seed, one for each value that's made, written or nudged, in order. An update counts as writing every cell. Another field with the same seed repeats those draws.

Two mistakes spoil a run with no warning:
- **Don't start each step from a fresh copy of one field.** A copy repeats its draws, so the same cells round up at every step. Most never move, and a few run away. Keep one field for the whole run, and only read its copies.
- **Add a tiny change with `nudge` or `nudge_run`.** In an update, or between a read and a write, your code adds in doubles. A change that's too small to alter the value is lost there, and a slightly larger one is distorted. With the span 1e9 to 1e9 + 1 and seed 42, adding 1e-8 in each of 10,000 updates leaves the mean where it was, while nudges raise it by 0.0000986.

## Clipping
To keep a quantity within its physical bounds, clip the field after each step. Setting values to the bound in an update doesn't hold, since the bound is then rounded, and may land outside.

```stet file=clipping.stet
import local/smallfloat { Field, Fit }

fn main() {
  var sea = Field.of(Fit.by_span(-5.0, 40.0), :seeded(42), [-2.5, 10.0])
  moved = sea.clip(floor: -1.8)
  Console.print("{moved.raised} raised to {sea.read(0)}")  // 1 raised to -1.798828125
}
```

- A cell below the floor becomes the fit's least value at or above it, and a cell above the ceiling becomes its greatest value at or below it. Other cells keep their bits.
- **Infinities and NaNs stay as they are,** and aren't counted, so a clip never hides an overflow from a census. So ask for a fit whose ends include your overshoots.
- −0 and 0 compare as equal, and a cell that's moved never holds −0.
- A clip does the same with either rounding, uses no draws and allocates nothing. The field doesn't remember the bounds.
- It fails with a `ClipError`, and changes nothing, if a bound isn't finite, the floor is above the ceiling, or the fit has no finite value within the bounds. Otherwise they may be equal, or beyond the fit's range.

## Saving and resuming
`field.save()` returns a field as bytes. `Field.load(bytes)` returns a field that carries on exactly as the saved one would, or fails with a `LoadError` that says what's wrong.

This example writes a file, so first add the line `may edit air.field` to the `limits` block in your package.stet.

```stet file=resuming.stet
import io
import local/smallfloat { Field, Fit }

fn main() {
  var air = Field.filled(Fit.by_span(180.0, 330.0), :seeded(42), 1000, 288.0)
  warm(edit air)
  io.save("air.field", air.save())

  var resumed = Field.load(io.read("air.field"))
  warm(edit resumed)
  warm(edit air)
  Console.print("{resumed.save() == air.save()}")  // true
}

fn warm(edit air: Field) {
  changes = List.filled(air.size(), 0.0001)
  for _ in 0..5000 { air.nudge_run(0, changes) }
}
```

A loaded field has the fit that was saved, so one from an earlier version may have no cell for 0. To give it one, copy its values as below, but into a field with a new fit, which rounds them again.

### Ensembles
**Fields that are loaded from the same bytes share their draws,** with no warning. Two that should have been unrelated had rounding errors with a correlation of 0.96. No call changes a field's seed, so make each member of an ensemble as a new field, and copy the values in.

```stet file=ensemble.stet
import local/smallfloat { Field, Fit }

// Returns a field with the same fit and values, and its own seed.
fn member_from(saved: Field, seed: u64) -> Field {
  var member = Field.filled(saved.fit, :seeded(seed), saved.size(), saved.fit.offset)
  member.update((start, edit values) => saved.read_run(start, edit values))
  member
}

fn main() {
  bytes = Field.filled(Fit.by_span(180.0, 330.0), :seeded(42), 1000, 288.0).save()
  saved = Field.load(bytes)
  for (seed, change) in [(43, 0.0001), (44, 0.00011)] {
    var member = member_from(saved, u64(seed))
    for _ in 0..10_000 {
      for at in 0..member.size() { member.nudge(at, change) }
    }

    var total = 0.0
    for at in 0..member.size() { total += member.read(at) }
    Console.print((total / 1000.0).to_fixed(1))  // 289.0, and then 289.1
  }
}
```

Each member starts with exactly the saved values, and the whole field is never held as doubles. Give each member a seed that no other has, and that the saved run didn't use.

### The saved bytes
A field of n cells takes 2n + 52 bytes. Numbers are little-endian.

| At | Bytes | What |
|-|-|-|
| 0 | 4 | `SFLD` in ASCII |
| 4 | 1 | The layout's version, which is 1 |
| 5 | 1 | The exponent's bits |
| 6 | 1 | The rounding: 0 for nearest, 1 for seeded |
| 7 | 1 | 0 if the next draw is the low half of the generator's next word, 1 if it's the high half |
| 8 | 8 | n |
| 16 | 8 | The offset, as an IEEE double. Zero is +0. |
| 24 | 8 | The scale, as an IEEE double |
| 32 | 8 | The generator's key, which is the seed after SplitMix64's mixing function |
| 40 | 8 | SplitMix64's state: the key, plus 0x9e3779b97f4a7c15 for each word that's used up, modulo 2^64 |
| 48 | 2n | The cells in order, each with its sign, exponent and fraction from the top bit down |
| 48 + 2n | 4 | The CRC-32 of all the bytes before it, as in gzip |

In a nearest field, the entries at 7, 32 and 40 are zero. The checksum catches accidents, and not deliberate changes.

## Numbers without a field
A `Format` divides sixteen bits between exponent and fraction, and a `Rounder` rounds to it. The layout is IEEE 754's, with signed zeros, subnormals, infinities and NaNs.

```stet file=rounders.stet
import local/smallfloat { Format, Rounder }

fn main() {
  half = Format.new(5)  // 5 exponent bits leave 10 for the fraction.
  changes = List.filled(1000, 0.0001)
  var rounders = [Rounder.nearest(half), Rounder.stochastic(half, seed: 42)]
  for edit rounder in rounders {
    var cells = List.filled(1000, rounder.round(20.0))  // Each takes two bytes.
    for _ in 0..10_000 { rounder.nudge_all(edit cells, changes) }
    mean = cells.map(cell => half.widen(cell)).sum() / 1000.0
    Console.print(mean.to_fixed(1))  // 20.0 with nearest rounding, and then 21.0
  }
}
```

A number is a `Small`, whose one field is `bits: u16`. **It doesn't record its format,** so read it with the one that made it. `==` compares bits, so widen numbers to compare their values.

| Call | What it does |
|-|-|
| `Format.new(exponent_bits)` | Makes a format with 1 to 11 exponent bits. 5 is IEEE half precision, and 8 is bfloat16. |
| `format.fraction_bits()`, `max_value()`, `smallest_positive()` | Describe the format. |
| `format.widen(small)` | Returns a number's exact value as an F64. |
| `format.round_nearest(x)`, `round_with_noise(x, noise)` | Round with no rounder, the second with 32 random bits of your own. |
| `Rounder.nearest(format)`, `Rounder.stochastic(format, seed)` | Make a rounder. |
| `rounder.round(x)` | Rounds an F64. |
| `rounder.add(a, b)`, `subtract`, `multiply`, `divide`, `sqrt(a)` | Work in F64, and round the result. |
| `rounder.nudge(a, change)` | Adds an F64, which may be far too small for the format. |
| `format.widen_all(smalls, edit values)`, `rounder.round_all(values, edit smalls)`, `rounder.nudge_all(edit smalls, changes)` | Give the same results for whole slices, with vector code. The two slices must be the same size. |
| `rounder.stream(index)` | Returns an independent rounder for one piece of a parallel job. Don't copy a rounder for that, since a copy repeats its random bits. **So does asking for the same index again,** as below. |

An exponent width that's out of range panics, and so do slices of different sizes.

- **Each step needs its own stream.** A stream depends only on the seed and the index, so asking for the same one rounds the same cells up at every step, with no warning. If each of the example's steps asks for `rounder.stream(0)`, 995 cells stay at 20 and one reaches 128. Ask for `rounder.stream(step).stream(piece)`, or make each piece's stream once and keep it for the whole run.
- **Stochastic rounding** adds 32 random bits from SplitMix64 below the kept part, and truncates. So a change of less than 2^-32 of the gap between two numbers can still be lost, here or in a field.
- **Overflow** gives an infinity, which counts as the neighbour one step above the largest value.

## The demo
The demo is a model of permafrost. Build and run it from this package's folder:

    stet build demo/main.stet -o tmp/permafrost
    tmp/permafrost
    tmp/permafrost --exponent-bits 8 --seed 7 --columns 64

It warms the surface of 32 columns of permafrost by 8 °C over 300 years, in daily steps, with seasons, geothermal heat and melting ice. Each column has 32 layers and is 120 m deep. It does that in doubles and with each rounding, and prints a table and a chart. These are some of the rows:

          °C at 50 m                 metres thawed              RMS error, °C
    year  double nearest stochastic  double nearest stochastic  nearest stochastic
       0   -6.49   -6.49      -6.49    0.00    0.00       0.00     0.00       0.00
      90   -5.76   -6.49      -5.76    1.31    1.30       1.31     0.82       0.02
     210   -3.73   -6.49      -3.73    2.33    1.95       2.33     2.43       0.01
     300   -2.15   -6.49      -2.15    6.57    4.02       6.56     3.56       0.02

With nearest rounding the deep soil never warms at all. With stochastic rounding, in the same two bytes a cell, it follows the doubles to about 0.02 °C.

## Speed
On one core of a Xeon server, bench/main.stet gave these nanoseconds for each number:

| | `widen_all` | `round_all` | `nudge_all` | `nudge` |
|-|-|-|-|-|
| Stochastic, AVX-512 | 0.4 | 0.7 | 1.2 | 9 |
| Stochastic, AVX2 | 0.8 | 1.7 | 2.4 | 9 |
| Nearest, AVX-512 | 0.4 | 0.4 | 0.9 | 7 |
| Nearest, AVX2 | 0.8 | 0.9 | 1.8 | 7 |

A field's calls on runs take 0.9 to 1.3 times as long as those on slices, by bench/runs.stet. Values below about 2e-308, before or after scaling, took 12 times as long, since the processor multiplies those slowly.

A hundred million cells take about 0.06 s to update on four cores, 0.05 to 0.1 s to clip on one, 0.1 s to save or load, and 0.2 s for a census. The demo's three runs, of 112 million cell updates each, take 0.5 s in all on one core, and 0.15 s on four.

## What's proved, and what's only tested
The rounding is proved. **That a field holds the right values in your units is only tested.**

### Proved
These hold for every format, fit, value and draw. The laws are in proved.stet, and other claims are on the calls.

- **Exact values.** A number widens to its exact value. Unless it's a NaN, either rounding gives it back unchanged. `max_value` and `smallest_positive` are what they say.
- **Neighbours.** Any other value keeps its sign, and lands on one of its two neighbours. In range, nearest rounding gives the closer one, and the even one in a tie.
- **Odds.** In range, the share of all possible draws that picks each neighbour is its closeness, to 1 in 2^32. So their mean result is the value, to within 2^-32 of the gap.
- **Overflow.** A NaN stays a NaN, and rounding makes no others. A value that's a whole step beyond the largest number becomes infinite.
- **Batches.** A rounder or a field rounds each F64 result once, with its next draw, and leaves other cells alone. Slices, runs and an update's writes end as single calls would.
- **Seeds.** Different seeds differ within two draws, and so do one rounder's streams. None of a seed's first 2^64 pairs of draws repeats.
- **Censuses.** The counts and the ends are right for the values that the cells read as.
- **Clips.** A finite cell beyond a bound moves to the closest value within the bounds, and is counted. Nothing else changes. A clip is refused just when a bound isn't finite or no finite value is within them.
- **Saves.** A saved field loads as the very same field, provided that loading rebuilds its fit. Bytes that are cut short, run on or have any one byte changed are refused.
- **Panics.** No call panics, unless you give it a bad width, size or position, or an update's own code does.

An operation's rules are about its result as an F64, which has already been rounded once. The proofs assume that memory doesn't run out. `stet prove deps` repeats them in your project, though `stet add` doesn't. A program that trusts a published copy assumes its claims, and slow/publish.sh checks that it can.

### Only tested
- **Fits.** The right fit or refusal is chosen, nothing between the ends overflows, and 0 reads back as 0 in a span that includes it. The tests use generated ends, and a plain version in big integers.
- **Units.** Values and changes are converted rightly. So a cell reads exactly, writing back what you read changes no value, and any other value in range lands on a neighbour. The tests try every finite cell of 13 fits.
- **Fields.** A new field uses the rounding and the seed that you asked for. An update is handed the cells' current values. An ensemble's members start with the saved values, and have unrelated errors.
- **Saves.** Loading rebuilds the saved fit, even an earlier version's, and refuses an impossible one. The bytes match the layout above.
- **Refusals.** A clip or a load that fails gives the right reason.
- **Randomness.** The generator is SplitMix64, and a real run's draws pick each neighbour as often as they should. Nearby seeds and their streams share no run of draws, though any two can coincide, with odds of about 1 in 2^64.
- **Built programs.** A cell takes two bytes, a hundred million update in seconds, and results don't depend on the cores or the width of the vectors. Calls on runs take at most twice as long as those on slices.
- **The demo and the examples.** The demo's physics matches exact solutions for conduction and thaw. It and the examples print what this page shows.

The compiler checks that clips, and calls on slices and runs, never allocate in this project. To have that checked in your program, write `claim never allocates` on your own function. It's never checked in JavaScript.
