# smallfloat
Sixteen-bit floats for Stet, with an exponent as wide as you choose, and stochastic rounding.

If you store a model's state in sixteen bits, slow change stops, because each increment rounds to nothing. Stochastic rounding picks one of a value's two neighbours at random, with odds proportional to closeness, so the increments survive on average.

## Using it
Add the package to your project with `stet add PATH/TO/smallfloat local/smallfloat`.

```stet
import local/smallfloat { Format, Rounder }

fn main() {
  half = Format.new(5)  // 5 exponent bits leave 10 for the fraction.
  changes = List.filled(1000, 0.0001)
  var rounders = [Rounder.nearest(half), Rounder.stochastic(half, seed: 42)]
  for edit rounder in rounders {
    var cells = List.filled(1000, rounder.round(20.0))  // Each takes two bytes.
    for _ in 0..10_000 { rounder.nudge_all(edit cells, changes) }
    mean = cells.map(cell => half.widen(cell)).sum() / 1000.0
    Console.print(mean.to_fixed(1))  // 20.0 with nearest rounding, and then 21.0
  }
}
```

A number is a `Small`, whose one field is `bits: u16`. It doesn't record its format, so read it with the one that made it. `==` compares bits, so widen numbers to compare their values.

| Call | What it does |
|-|-|
| `Format.new(exponent_bits)` | Makes a format with 1 to 11 exponent bits. 5 is IEEE half precision, and 8 is bfloat16. |
| `format.fraction_bits()`, `max_value()`, `smallest_positive()` | Describe the format. |
| `format.widen(small)` | Returns a number's exact value as an F64. |
| `format.round_nearest(x)`, `round_with_noise(x, noise)` | Round with no rounder, the second with 32 random bits of your own. |
| `Rounder.nearest(format)`, `Rounder.stochastic(format, seed)` | Make a rounder. |
| `rounder.round(x)` | Rounds an F64. |
| `rounder.add(a, b)`, `subtract`, `multiply`, `divide`, `sqrt(a)` | Work in F64, and round the result. |
| `rounder.nudge(a, change)` | Adds an F64, which may be far too small for the format. |
| `format.widen_all(smalls, edit values)`, `rounder.round_all(values, edit smalls)`, `rounder.nudge_all(edit smalls, changes)` | Give the same results for whole slices, with vector code. The two slices must be the same size. |
| `rounder.stream(index)` | Returns an independent rounder for one piece of a parallel job. Don't copy a rounder for that, since a copy repeats its random bits. |

- **The layout** is IEEE 754's, with signed zeros, subnormals, infinities and NaNs.
- **Stochastic rounding** adds 32 random bits from SplitMix64 below the kept part, and truncates. So the odds are right to 1 in 2^32, and a change of less than 2^-32 of the gap between two numbers can still be lost.
- **Overflow** gives an infinity, which counts as the neighbour one step above the largest value.

## The demo
    stet build demo/main.stet -o tmp/permafrost
    tmp/permafrost
    tmp/permafrost --exponent-bits 8 --seed 7 --columns 64

It warms the surface of 32 columns of permafrost by 8 °C over 300 years, in daily steps, with seasons, geothermal heat and melting ice. Each column has 32 layers and is 120 m deep. It does that in doubles and with each rounding, and prints a table and a chart. These are some of the rows:

          °C at 50 m                 metres thawed              RMS error, °C
    year  double nearest stochastic  double nearest stochastic  nearest stochastic
       0   -6.49   -6.49      -6.49    0.00    0.00       0.00     0.00       0.00
      90   -5.76   -6.49      -5.76    1.31    1.30       1.31     0.82       0.02
     210   -3.73   -6.49      -3.73    2.33    1.95       2.33     2.43       0.01
     300   -2.15   -6.49      -2.15    6.57    4.02       6.56     3.56       0.02

With nearest rounding the deep soil never warms at all. With stochastic rounding, in the same two bytes a cell, it follows the doubles to about 0.02 °C.

## Speed
The demo's three runs, of 112 million cell updates each, take 0.5 s in all on one core of a Xeon server, and 0.15 s on four. bench/main.stet times the package alone, and gave these nanoseconds for each number on one core:

| | `widen_all` | `round_all` | `nudge_all` | `nudge` |
|-|-|-|-|-|
| Stochastic, AVX-512 | 0.4 | 0.7 | 1.2 | 9 |
| Stochastic, AVX2 | 0.8 | 1.7 | 2.4 | 9 |
| Nearest, AVX-512 | 0.4 | 0.4 | 0.9 | 7 |
| Nearest, AVX2 | 0.8 | 0.9 | 1.8 | 7 |

## What's proved, and what's tested
**Proved,** for every format, every F64 and any 32 bits of noise. Most of these are laws in proved.stet.
- A number widens to its exact value. Unless it's a NaN, either rounding gives it back unchanged.
- Any other value lands on one of its own two neighbours, and keeps its sign.
- For a value in range, the share of the noise that picks each neighbour is its closeness, to 1 in 2^32. So the mean result is the value itself, to within 2^-32 of the gap.
- For a value in range, nearest rounding gives the closest number, and the even one in a tie.
- A NaN stays a NaN, and rounding makes no others. A value that's a whole step beyond the largest one becomes infinite.
- `max_value` is the largest finite number, and `smallest_positive` is the smallest above zero.
- Both tuned roundings return exactly the bits that exact.stet does. That's a plain version in integers of any size, and it's what "exact value" means here.
- A rounder makes those roundings, with its seed's draws in turn, and an operation rounds its F64 result once. The calls on slices give the same results as single calls and leave the rounder the same, however the work is cut up.
- Different seeds differ within their first two draws, and so do the streams of one rounder. A stream doesn't depend on what its parent has drawn.
- A seed's draws come in pairs, and none of its first 2^64 pairs repeats. It follows that every value of the noise is equally common over that period.
- Two `Small`s with the same sixteen bits are identical. Their size in memory is only tested.
- No call panics, given an exponent width in range and slices of matching size.

**Where the proofs stop.** The odds count values of the noise, so they're probabilities only as far as the draws of a real run look random, which is only tested. An operation's rules are about its F64 result, which has already been rounded to F64. The proofs are about the package's source, and `stet add` doesn't prove them again in your project, though `stet prove deps` does. Nothing is proved about the demo.

**Checked at run time,** where the caller doesn't prove them: the exponent's width, and that two slices are the same size. A wrong one panics.

**Checked by the compiler:** the calls on slices never allocate, in this project and in the one importing program that test/importer.sh makes. That isn't checked in your program unless you write `claim never allocates` on your own function, and never in JavaScript.

**Only tested:**
- The generator is SplitMix64, its draws pick each neighbour as often as they should, and nearby seeds and their streams share no run of draws.
- Streams differ from their parent and from other seeds' streams, for seeds and indexes that count out from a common base. A generator has a 64-bit key, so any two can still coincide, with odds of about 1 in 2^64.
- The conversions agree with a second plain version, in floats, in plain.tests. That's on every number and every tie of every format, and on samples of other values. They also agree with std's half precision and bfloat16.
- The demo's physics matches exact solutions for conduction and thaw. Its batches and years each get their own random bits, and it notices an overflow in any column.
- The built demo runs at full size in seconds, and its output doesn't depend on the cores or the width of the vectors.
- Each cell of a list, and of the demo's ground, takes two bytes by std's `bytes.memory_size`.
- The example above runs in a fresh project, and the demo prints the rows above.

**Measured by hand:** a list of a hundred million cells takes two bytes for each.
