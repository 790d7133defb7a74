# Notes

## Open questions
- How wide may the exponent be? SPEC.md gives no range. It's 1 to 11 bits here, because operations work in F64, which can't hold the values of a wider one.
- Should a nearest `nudge` round the exact sum? It rounds the F64 sum, as SPEC.md's "wider precision" allows. So in half precision, 2048 nudged by 1 + 2^-52 counts as a tie and gives 2048, though 2050 is closer by a hair. Keeping the sum's error too would mend that, for more work in each nudge.
- Should copying a rounder be an error? A copy repeats its random bits. So a loop that passes one to a helper by `take`, instead of by `edit`, gets the same draw each time and can stall, and the compiler only warns. A `unique type` would refuse that, but callers could no longer copy a rounder to go back to an earlier state.

## Rules that must always hold
1. A value that my format can represent comes back unchanged, with either rounding and any random bits.
2. Any other value in range lands on one of its two neighbours, and never further away.
3. The odds of each neighbour are proportional to how close it is, as finely as the random bits allow, so my small increments survive on average.
4. Nearest rounding gives me the closer neighbour, and the even one in a tie.
5. The same seed gives me the same results, however I batch the work and however many cores run it.
6. An overflow or a NaN never comes back looking like an ordinary number.
7. A cell takes two bytes, and a hundred million cell updates take seconds at most.

## Other rules
- Every NaN rounds to the bits 0x7fff, so a NaN's sign and payload are lost. A value that rounds to zero keeps its sign.
- A stochastic rounder uses one draw for each value, even an exact one. A stream depends on its parent's seed and its index, and not on what the parent has drawn. So asking for the same index again repeats its draws, and each step of a model needs its own, as in `rounder.stream(step).stream(piece)`.
- An operation's result is rounded to F64 before it's rounded to the format. So with nearest rounding, a `nudge` that ends within F64's precision of a tie counts as that tie.
- With one exponent bit every finite number is a subnormal, so the format is fixed point between -2 and 2.
- The demo's cell holds its heat in degrees, which is its temperature while it's frozen, and includes the heat that melted its ice after that.
- If the format can't hold the soil's heat, as with three exponent bits or fewer, the demo prints no results and exits with 1. Bad options exit with 2.
- The demo's chart runs from 0 to 8 °C, and grows by whole degrees to fit a mark outside that, as when a coarse format's noise cools the soil.
- The demo's timing goes to standard error, so its standard output depends only on its options.
