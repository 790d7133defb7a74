# smallfloat
Sixteen-bit floats for Stet, with an exponent as wide as you choose, and stochastic rounding.

If you store a model's state in sixteen bits, slow change stops, because each increment rounds to nothing. Stochastic rounding picks one of a value's two neighbours at random, with odds proportional to closeness, so the increments survive on average.

## Using it
Add the package to your project with `stet add PATH/TO/smallfloat local/smallfloat`.

```stet file=rounders.stet
import local/smallfloat { Format, Rounder }

fn main() {
  half = Format.new(5)  // 5 exponent bits leave 10 for the fraction.
  changes = List.filled(1000, 0.0001)
  var rounders = [Rounder.nearest(half), Rounder.stochastic(half, seed: 42)]
  for edit rounder in rounders {
    var cells = List.filled(1000, rounder.round(20.0))  // Each takes two bytes.
    for _ in 0..10_000 { rounder.nudge_all(edit cells, changes) }
    mean = cells.map(cell => half.widen(cell)).sum() / 1000.0
    Console.print(mean.to_fixed(1))  // 20.0 with nearest rounding, and then 21.0
  }
}
```

A number is a `Small`, whose one field is `bits: u16`. It doesn't record its format, so read it with the one that made it. `==` compares bits, so widen numbers to compare their values.

| Call | What it does |
|-|-|
| `Format.new(exponent_bits)` | Makes a format with 1 to 11 exponent bits. 5 is IEEE half precision, and 8 is bfloat16. |
| `format.fraction_bits()`, `max_value()`, `smallest_positive()` | Describe the format. |
| `format.widen(small)` | Returns a number's exact value as an F64. |
| `format.round_nearest(x)`, `round_with_noise(x, noise)` | Round with no rounder, the second with 32 random bits of your own. |
| `Rounder.nearest(format)`, `Rounder.stochastic(format, seed)` | Make a rounder. |
| `rounder.round(x)` | Rounds an F64. |
| `rounder.add(a, b)`, `subtract`, `multiply`, `divide`, `sqrt(a)` | Work in F64, and round the result. |
| `rounder.nudge(a, change)` | Adds an F64, which may be far too small for the format. |
| `format.widen_all(smalls, edit values)`, `rounder.round_all(values, edit smalls)`, `rounder.nudge_all(edit smalls, changes)` | Give the same results for whole slices, with vector code. The two slices must be the same size. |
| `rounder.stream(index)` | Returns an independent rounder for one piece of a parallel job. Don't copy a rounder for that, since a copy repeats its random bits. **So does asking for the same index again,** as below. |

- **Each step needs its own stream.** `stream` starts from the same draws whenever it's given the same index, so the same cells round up at every step, with no warning. Nudge the example's cells with `rounder.stream(0)`, asked for afresh each time, and instead of ending near 21, 995 of them stay at 20 and one reaches 128. Ask for `rounder.stream(step).stream(piece)`, or make each piece's stream once and keep it for the whole run.
- **The layout** is IEEE 754's, with signed zeros, subnormals, infinities and NaNs.
- **Stochastic rounding** adds 32 random bits from SplitMix64 below the kept part, and truncates. So the odds are right to 1 in 2^32, and a change of less than 2^-32 of the gap between two numbers can still be lost.
- **Overflow** gives an infinity, which counts as the neighbour one step above the largest value.

## Fields
A `Field` holds two-byte cells that you use in your own units, and that you can save and resume. Its `Fit` does the shifting and scaling: a cell stands for offset + scale × its number.

```stet file=resuming.stet
import io
import local/smallfloat { Field, Fit }

fn main() {
  kelvin = Fit.by_span(180.0, 330.0)  // Near 288 K, this has steps of 1/256 K.
  var air = Field.filled(kelvin, :seeded(42), 1000, 288.0)
  warm(edit air)
  io.save("air.field", air.save())

  var resumed = Field.load(io.read("air.field"))
  warm(edit resumed)
  warm(edit air)
  Console.print("{resumed.save() == air.save()}")  // true

  var values = List.filled(resumed.size(), 0.0)
  resumed.read_run(0, edit values)
  Console.print((values.sum() / 1000.0).to_fixed(1))  // 289.0
}

fn warm(edit air: Field) {
  for _ in 0..5000 {
    air.update((_start, edit temperatures) => {
      for edit temperature in temperatures { temperature += 0.0001 }
    })
  }
}
```

### Which fit
- **By span,** for a quantity whose differences matter equally everywhere, such as temperature, sea-level pressure or a wind component. The steps are scale/8192 in the middle half of the range, and twice that outside it. The exponent has two bits, the offset is the midpoint to the nearest scale/8192, and the scale is the smallest power of two that holds both ends.
  - If 0 is one of the ends or lies between them, it reads back as exactly 0. Where that offset would leave no cell for 0, it's the midpoint to the nearest scale/4096 instead. Either way, a tie goes to the even multiple.
  - A loaded field has the fit that was saved, so one from an earlier version may have no cell for 0. To give it one, copy its values as under [Ensembles](#ensembles), but into a field with a new fit, which rounds them again.
- **By magnitude,** for a quantity that ranges over powers of ten, such as a mixing ratio or a concentration. Every size between the ends has about the same relative precision. Smaller values, zero and negative values can be stored too. The offset is 0, the exponent has the fewest bits that make both ends normal, and the scale is the largest that does.

| Quantity | Fit | Exponent bits | Offset | Scale |
|-|-|-|-|-|
| Temperature, K | `Fit.by_span(180.0, 330.0)` | 2 | 255 | 32 |
| Pressure, Pa | `Fit.by_span(50_000.0, 110_000.0)` | 2 | 80,000 | 8192 |
| Mixing ratio | `Fit.by_magnitude(1e-9, 1e-6)` | 4 | 0 | 2^-24 |

Ask for all the room that a run may need, since a value beyond the range overflows to an infinity. A fit fails with a `FitError` if an end isn't finite, the first isn't below the second, a magnitude isn't positive, or some finite cell wouldn't be exactly a double, as with the span 1e15 to 1e15 + 1.

### Calls
| Call | What it does |
|-|-|
| `fit.format`, `offset`, `scale`, `lowest()`, `highest()` | Describe a fit and its range. |
| `Field.of(fit, rounding, values)`, `Field.filled(fit, rounding, count, value)` | Make a field. The rounding is `:nearest` or `:seeded(seed)`. |
| `field.fit`, `size()` | Describe a field. |
| `field.read(at)`, `write(at, value)`, `nudge(at, change)` | Use one cell. Writing rounds (value − offset)/scale, and nudging rounds number + change/scale, both worked in doubles. So a nudge keeps a change that adding to the value would lose. |
| `field.read_run(start, edit values)`, `write_run(start, values)`, `nudge_run(start, changes)` | Give the same results for a run of cells, with vector code and no allocation. |
| `field.update((start, edit values) => …)` | Hands your code the field in pieces of up to 1,024 values, on all cores, and writes back what it leaves. Your code can read what it captures, but can't change it or fail. To read neighbouring cells, capture a copy of the field, and update the original. **It loses a change that's too small to alter the value as a double,** as below. |
| `field.clip(floor, ceiling)` | Pulls every finite cell within the bounds, and returns the counts `raised` and `lowered`. Either bound may be left out, or both. |
| `field.census()` | Returns the counts `nans` and `infinities`, and the `least` and `greatest` finite values, or none. |
| `field.save()`, `Field.load(bytes)` | Turn a field into bytes and back. Loading fails with a `LoadError` that says what's wrong. **Fields that are loaded from the same bytes share their draws,** so see [Ensembles](#ensembles) to start several from one save. |

A seeded field uses the draws of `Rounder.stochastic` with its seed, one for each value that's made, written or nudged, in order. An update counts as writing every cell. Another field with the same seed repeats those draws, so give each field its own.

Two mistakes spoil a run with no warning:
- **Starting each step from a fresh copy of one field.** A copy repeats its draws, so the same cells round up at every step, as with a repeated stream. Most never move, and a few run away. Keep one field for the whole run, make every change to that one, and only read its copies.
- **Adding a tiny change in an update.** Your code adds in doubles, so a change that's too small to alter the value is gone before it's rounded, and one that's only a little larger is distorted. With the span 1e9 to 1e9 + 1 and seed 42, adding 1e-8 in each of 10,000 updates leaves the mean where it was, while nudges raise it by 0.0000986. Use `nudge` or `nudge_run` for such a change. Reading a cell and writing the sum loses it too.

### Clipping
To keep a quantity within its physical bounds, clip the field after each step. Setting values to the bound in an update doesn't hold, since the bound is then rounded, and may land outside.

```stet file=clipping.stet
import local/smallfloat { Field, Fit }

fn main() {
  var sea = Field.of(Fit.by_span(-5.0, 40.0), :seeded(42), [-2.5, 10.0])
  moved = sea.clip(floor: -1.8)
  Console.print("{moved.raised} raised to {sea.read(0)}")  // 1 raised to -1.798828125
}
```

- A cell below the floor becomes the fit's least value at or above it, and a cell above the ceiling becomes its greatest value at or below it. Other cells keep their bits.
- **Infinities and NaNs stay as they are,** and aren't counted, so a clip never hides an overflow from a census. A fit may have almost no room beyond its ends: the span 0 to 1,000 only reaches from about −12 to 1,012, and some spans have none. So ask for ends that include your overshoots.
- −0 and 0 compare as equal, and a cell that's moved never holds −0.
- A clip does the same with either rounding, uses no draws and allocates nothing. The field doesn't remember the bounds.
- It fails with a `ClipError`, and changes nothing, if a bound isn't finite, the floor is above the ceiling, or the fit has no finite value within the bounds. Otherwise they may be equal, or beyond the fit's range.

### Ensembles
A loaded field carries on with the draws that were saved. So members of an ensemble that are loaded from the same bytes round alike, with no warning: two that should have been unrelated had rounding errors with a correlation of 0.96. No call changes a field's seed, so make each member as a new field, and copy the values in.

```stet file=ensemble.stet
import local/smallfloat { Field, Fit }

// Returns a field with the same fit and values, and its own seed.
fn member_from(saved: Field, seed: u64) -> Field {
  var member = Field.filled(saved.fit, :seeded(seed), saved.size(), saved.fit.offset)
  member.update((start, edit values) => saved.read_run(start, edit values))
  member
}

fn main() {
  bytes = Field.filled(Fit.by_span(180.0, 330.0), :seeded(42), 1000, 288.0).save()
  saved = Field.load(bytes)
  for (seed, change) in [(43, 0.0001), (44, 0.00011)] {
    var member = member_from(saved, u64(seed))
    for _ in 0..10_000 {
      for at in 0..member.size() { member.nudge(at, change) }
    }

    var total = 0.0
    for at in 0..member.size() { total += member.read(at) }
    Console.print((total / 1000.0).to_fixed(1))  // 289.0, and then 289.1
  }
}
```

Each member starts with exactly the saved values, since it has the saved fit. The update copies them a piece at a time, so the whole field is never held as doubles. Give each member a seed that no other has, and that the saved run didn't use.

### The saved bytes
A field of n cells takes 2n + 52 bytes. Numbers are little-endian.

| At | Bytes | What |
|-|-|-|
| 0 | 4 | `SFLD` in ASCII |
| 4 | 1 | The layout's version, which is 1 |
| 5 | 1 | The exponent's bits |
| 6 | 1 | The rounding: 0 for nearest, 1 for seeded |
| 7 | 1 | 0 if the next draw is the low half of the generator's next word, 1 if it's the high half |
| 8 | 8 | n |
| 16 | 8 | The offset, as an IEEE double. Zero is +0. |
| 24 | 8 | The scale, as an IEEE double |
| 32 | 8 | The generator's key, which is the seed after SplitMix64's mixing function |
| 40 | 8 | SplitMix64's state: the key, plus 0x9e3779b97f4a7c15 for each word that's used up, modulo 2^64 |
| 48 | 2n | The cells in order, each with its sign, exponent and fraction from the top bit down |
| 48 + 2n | 4 | The CRC-32 of all the bytes before it, as in gzip |

In a nearest field, the entries at 7, 32 and 40 are zero. The checksum catches accidents, and not deliberate changes.

## The demo
    stet build demo/main.stet -o tmp/permafrost
    tmp/permafrost
    tmp/permafrost --exponent-bits 8 --seed 7 --columns 64

It warms the surface of 32 columns of permafrost by 8 °C over 300 years, in daily steps, with seasons, geothermal heat and melting ice. Each column has 32 layers and is 120 m deep. It does that in doubles and with each rounding, and prints a table and a chart. These are some of the rows:

          °C at 50 m                 metres thawed              RMS error, °C
    year  double nearest stochastic  double nearest stochastic  nearest stochastic
       0   -6.49   -6.49      -6.49    0.00    0.00       0.00     0.00       0.00
      90   -5.76   -6.49      -5.76    1.31    1.30       1.31     0.82       0.02
     210   -3.73   -6.49      -3.73    2.33    1.95       2.33     2.43       0.01
     300   -2.15   -6.49      -2.15    6.57    4.02       6.56     3.56       0.02

With nearest rounding the deep soil never warms at all. With stochastic rounding, in the same two bytes a cell, it follows the doubles to about 0.02 °C.

## Speed
The demo's three runs, of 112 million cell updates each, take 0.5 s in all on one core of a Xeon server, and 0.15 s on four. bench/main.stet times the package alone, and gave these nanoseconds for each number on one core:

| | `widen_all` | `round_all` | `nudge_all` | `nudge` |
|-|-|-|-|-|
| Stochastic, AVX-512 | 0.4 | 0.7 | 1.2 | 9 |
| Stochastic, AVX2 | 0.8 | 1.7 | 2.4 | 9 |
| Nearest, AVX-512 | 0.4 | 0.4 | 0.9 | 7 |
| Nearest, AVX2 | 0.8 | 0.9 | 1.8 | 7 |

A field's calls on runs take 0.9 to 1.3 times as long as those on slices, by bench/runs.stet. The exception is values so tiny that they're subnormal as doubles, below about 2e-308 before or after scaling. The processor multiplies those slowly, and they took 12 times as long. A hundred million cells take about 0.06 s to update on four cores, 0.05 to 0.1 s to clip on one, 0.1 s to save or load, and 0.2 s for a census.

## What's proved, and what's tested
**Proved,** for every format, every F64 and any noise, which is the 32 random bits that one rounding draws. Most of these are laws in proved.stet.
- A number widens to its exact value. Unless it's a NaN, either rounding gives it back unchanged.
- Any other value lands on one of its own two neighbours, and keeps its sign.
- For a value in range, the share of the noise that picks each neighbour is its closeness, to 1 in 2^32. So the mean result is the value itself, to within 2^-32 of the gap.
- For a value in range, nearest rounding gives the closest number, and the even one in a tie.
- A NaN stays a NaN, and rounding makes no others. A value that's a whole step beyond the largest one becomes infinite.
- `max_value` is the largest finite number, and `smallest_positive` is the smallest above zero.
- Both tuned roundings return exactly the bits that exact.stet does. That's a plain version in integers of any size, and it's what "exact value" means here.
- A rounder makes those roundings, with its seed's draws in turn, and an operation rounds its F64 result once. The calls on slices give the same results as single calls and leave the rounder the same, however the work is cut up.
- Different seeds differ within their first two draws, and so do the streams of one rounder. A stream doesn't depend on what its parent has drawn.
- A seed's draws come in pairs, and none of its first 2^64 pairs repeats. It follows that every value of the noise is equally common over that period.
- Two `Small`s with the same sixteen bits are identical. Their size in memory is only tested.
- No call panics, given an exponent width in range and slices of matching size.

**Proved of fields,** for every fit and size:
- Making, writing and nudging round each value once, with the field's next draw, and leave the other cells alone. Runs give the same cells and draws as single calls, and read the same values.
- An update that sets the cells to any list of values ends with the same cells and draws as writing each in turn. That your code is handed the cells' current values is only tested.
- A census has the right counts, and the least and greatest of the finite values that the cells read as.
- A clip moves each finite cell that reads beyond a bound to one that reads within the bounds, as close to that bound as any cell can, and never to the bits of −0. It counts them rightly. Every other cell keeps its bits, including infinities and NaNs, and the fit and the draws are unchanged. Clipping again changes nothing.
- A clip is refused just when a bound isn't finite or the fit has no finite value within the bounds, as when the floor is above the ceiling. The field is then unchanged. Which reason it gives is only tested.
- A saved field loads as the very same field, at the same place in its draws, provided that loading rebuilds the same fit. That it does, and so never refuses a good save, is only tested.
- Saved bytes are refused if they're cut short, have anything after them or have any one byte changed. That covers any bytes that a program can hold.
- Making a fit and loading never panic, on any input. Nor does any other call, given positions in the field, unless an update's own code does.

**Those rules don't prove that a field holds the right values in your units.** These parts are only tested:
- A new field uses the rounding and the seed that you asked for.
- The right fit is chosen, nothing between its ends overflows, and 0 reads back as 0 in a span that includes it.
- Values and changes are converted rightly to and from your units. So a cell reads exactly, writing back what you read changes no value, and any other value in range lands on one of its two neighbours.

**Where the proofs stop.** The odds count values of the noise, so they're probabilities only as far as the draws of a real run look random, which is only tested. An operation's rules are about its F64 result, which has already been rounded to F64. The proofs assume that memory doesn't run out. They're about the package's source, and `stet add` doesn't prove them again in your project, though `stet prove deps` does. A program that trusts a published copy assumes its claims, and needn't prove them again. slow/publish.sh checks that with a trial release, which takes minutes and isn't in the gate. Nothing is proved about the demo.

**Checked at run time,** where the caller doesn't prove them: the exponent's width, that two slices are the same size, and that a position or a run is inside its field. A wrong one panics.

**Checked by the compiler:** the calls on slices and on runs, and a clip, never allocate, in this project and in the one importing program that test/importer.sh makes. That isn't checked in your program unless you write `claim never allocates` on your own function, and never in JavaScript.

**Only tested:**
- The generator is SplitMix64, its draws pick each neighbour as often as they should, and nearby seeds and their streams share no run of draws.
- Streams differ from their parent and from other seeds' streams, for seeds and indexes that count out from a common base. A generator has a 64-bit key, so any two can still coincide, with odds of about 1 in 2^64.
- The conversions agree with a second plain version, in floats, in plain.tests. That's on every number and every tie of every format, and on samples of other values. They also agree with std's half precision and bfloat16.
- Each way of making a fit gives the fit, or the refusal, that a plain version in big integers does, in plain_fit.tests. That's on generated ends, many of them at ties and at the limits of a double.
- Every finite cell reads exactly, is written back unchanged, and a value between two lands on one of them. That's on every cell of 13 fits, from ordinary ones to the most extreme. Writing and nudging follow their formulas with the seed's draws, and nothing between generated ends overflows.
- A clip agrees with a plain version that tries every value, on all 65,536 cells of those 13 fits, with 40 pairs of bounds each. A built program clips a hundred million cells rightly with either width of vector.
- 0 reads back as 0, with either rounding, in generated spans of every size that include it.
- Saved bytes match the layout above, and loading refuses a fit that neither way could ever give. A field that an earlier version saved with no cell for 0 keeps its fit, and carries on with the same bits.
- An ensemble's member starts with exactly the saved values, on all 65,536 cells of those 13 fits, and two members with their own seeds have unrelated errors.
- A built program's updates save to the same bytes as single writes, on one core and four and with either width of vector. Calls on runs take at most twice as long as those on slices.
- The demo's physics matches exact solutions for conduction and thaw. Its batches and years each get their own random bits, and it notices an overflow in any column.
- The built demo runs at full size in seconds, and its output doesn't depend on the cores or the width of the vectors.
- Each cell of a list, and of the demo's ground, takes two bytes by std's `bytes.memory_size`.
- The examples above run in a fresh project, and the demo prints the rows above.

**Measured by hand:** a list of a hundred million cells takes two bytes for each, and so does a field of that size while it's updated. An update runs over three times as fast on four cores as on one.
