# smallfloat
Sixteen-bit floats for Stet, with an exponent as wide as you choose, and stochastic rounding.

If you store a model's state in sixteen bits, slow change stops, because each increment rounds to nothing. Stochastic rounding picks one of a value's two neighbours at random, with odds proportional to closeness, so the increments survive on average.

## Using it
Add the package to your project with `stet add PATH/TO/smallfloat local/smallfloat`.

```stet
import local/smallfloat { Format, Rounder }

fn main() {
  half = Format.new(5)  // 5 exponent bits leave 10 for the fraction.
  changes = List.filled(1000, 0.0001)
  var rounders = [Rounder.nearest(half), Rounder.stochastic(half, seed: 42)]
  for edit rounder in rounders {
    var cells = List.filled(1000, rounder.round(20.0))  // Each takes two bytes.
    for _ in 0..10_000 { rounder.nudge_all(edit cells, changes) }
    mean = cells.map(cell => half.widen(cell)).sum() / 1000.0
    Console.print(mean.to_fixed(1))  // 20.0 with nearest rounding, and then 21.0
  }
}
```

A number is a `Small`, whose one field is `bits: u16`. It doesn't record its format, so read it with the one that made it. `==` compares bits, so widen numbers to compare their values.

| Call | What it does |
|-|-|
| `Format.new(exponent_bits)` | Makes a format with 1 to 11 exponent bits. 5 is IEEE half precision, and 8 is bfloat16. |
| `format.fraction_bits()`, `max_value()`, `smallest_positive()` | Describe the format. |
| `format.widen(small)` | Returns a number's exact value as an F64. |
| `format.round_nearest(x)`, `round_with_noise(x, noise)` | Round with no rounder, the second with 32 random bits of your own. |
| `Rounder.nearest(format)`, `Rounder.stochastic(format, seed)` | Make a rounder. |
| `rounder.round(x)` | Rounds an F64. |
| `rounder.add(a, b)`, `subtract`, `multiply`, `divide`, `sqrt(a)` | Work in F64, and round the result. |
| `rounder.nudge(a, change)` | Adds an F64, which may be far too small for the format. |
| `format.widen_all(smalls, edit values)`, `rounder.round_all(values, edit smalls)`, `rounder.nudge_all(edit smalls, changes)` | Give the same results for whole slices, with vector code. The two slices must be the same size. |
| `rounder.stream(index)` | Returns an independent rounder for one piece of a parallel job. Don't copy a rounder for that, since a copy repeats its random bits. |

- **The layout** is IEEE 754's, with signed zeros, subnormals, infinities and NaNs.
- **Stochastic rounding** adds 32 random bits from SplitMix64 below the kept part, and truncates. So the odds are right to 1 in 2^32, and a change of less than 2^-32 of the gap between two numbers can still be lost.
- **Overflow** gives an infinity, which counts as the neighbour one step above the largest value.

## The demo
    stet build demo/main.stet -o tmp/permafrost
    tmp/permafrost
    tmp/permafrost --exponent-bits 8 --seed 7 --columns 64

It warms the surface of 32 columns of permafrost by 8 °C over 300 years, in daily steps, with seasons, geothermal heat and melting ice. Each column has 32 layers and is 120 m deep. It does that in doubles and with each rounding, and prints a table and a chart. These are some of the rows:

          °C at 50 m                 metres thawed              RMS error, °C
    year  double nearest stochastic  double nearest stochastic  nearest stochastic
       0   -6.49   -6.49      -6.49    0.00    0.00       0.00     0.00       0.00
      90   -5.76   -6.49      -5.76    1.31    1.30       1.31     0.82       0.01
     210   -3.73   -6.49      -3.73    2.33    1.95       2.33     2.43       0.02
     300   -2.15   -6.49      -2.15    6.57    4.02       6.57     3.56       0.02

With nearest rounding the deep soil never warms at all. With stochastic rounding, in the same two bytes a cell, it follows the doubles to about 0.02 °C.

## Speed
The demo's three runs, of 112 million cell updates each, take 0.5 s in all on one core of a Xeon server, and 0.15 s on four. bench/main.stet times the package alone, and gave these nanoseconds for each number on one core:

| | `widen_all` | `round_all` | `nudge_all` | `nudge` |
|-|-|-|-|-|
| Stochastic, AVX-512 | 0.4 | 0.7 | 1.2 | 9 |
| Stochastic, AVX2 | 0.8 | 1.7 | 2.4 | 9 |
| Nearest, AVX-512 | 0.4 | 0.4 | 0.9 | 7 |
| Nearest, AVX2 | 0.8 | 0.9 | 1.8 | 7 |

## What's proved, and what's tested
**Proved,** for every format and every F64:
- `round_with_noise` returns either the bits that it does with no noise, or the next bit pattern up, and more noise never gives the lower of the two. `round_nearest` returns one of those as well. That they're the value's own neighbours, and that a rounder calls these correctly, is only tested.
- No call of the package panics, given an exponent width in range and slices of matching size. Those two are checked at run time where the caller doesn't prove them.
- The calls on slices never allocate.

**Tested on every number of every format:** it widens to the right value, and comes back unchanged by nearest rounding and with the least and the most noise. Every tie goes to the even neighbour.

**Tested on samples,** against a plain version in plain.tests: other values land on a neighbour, with odds that are exact to the last bit of noise; overflows and NaNs stay visible; and the operations and the calls on slices agree with single roundings. Nearest rounding is also compared with std's half precision and bfloat16.

**Also only tested:** a seed repeats its results, and the demo's output doesn't depend on the cores or the width of the vectors. The demo's physics is compared with exact solutions for conduction and thaw.
