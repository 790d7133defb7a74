# Notes

## Open questions
None.

## Rules that must always hold
1. A value that my format can represent comes back unchanged, with either rounding and any random bits.
2. Any other value in range lands on one of its two neighbours, and never further away.
3. The odds of each neighbour are proportional to how close it is, as finely as the random bits allow, so my small increments survive on average.
4. Nearest rounding gives me the closer neighbour, and the even one in a tie.
5. The same seed gives me the same results, however I batch the work and however many cores run it.
6. An overflow or a NaN never comes back looking like an ordinary number.
7. A cell takes two bytes, and a hundred million cell updates take seconds at most.
8. In my units, every finite cell of a field reads exactly, writing back what I read changes no value, and any other value in range lands on one of its two neighbours.
9. Nothing between the ends that I asked a fit for overflows when written.
10. A run that's saved and loaded, at any point, ends with the same bits as one that never stopped.
11. A cell that a clip moves ends within my bounds, as close to the one that it crossed as the fit allows.
12. A cell that's already within my bounds keeps its bits, so clipping again changes nothing.
13. If 0 is one of my span's ends or lies between them, writing 0 reads back as exactly 0, with either rounding.
14. A field that I saved with an earlier version loads with the same fit, and carries on with the same bits.

## Other rules
- Every NaN rounds to the bits 0x7fff, so a NaN's sign and payload are lost. A value that rounds to zero keeps its sign.
- A stochastic rounder uses one draw for each value, even an exact one. A stream depends on its parent's seed and its index, and not on what the parent has drawn.
- An operation's result is rounded to F64 before it's rounded to the format. So with nearest rounding, a `nudge`, or a field's write, that ends within F64's precision of a tie counts as that tie.
- A rounder or a field may be copied, and the copy repeats its draws.
- A fit is refused if the scale or the width that its rule picks has a cell that isn't a double, even where a coarser one would do. Magnitudes that are too far apart for 11 exponent bits are refused for the same reason.
- An offset of zero is +0, and with it a field keeps the sign of a zero. Its census counts -0 as less than 0.
- An update's pieces depend only on the field's size, and an empty field has none. The caller's code can't fail, so an update is never left half done.
- A clip leaves a NaN's bits as they are. If it has several reasons to refuse, it gives the first of these: a bound isn't finite, the floor is above the ceiling, the fit has no value within the bounds.
- With two exponent bits, loading takes any offset that's a multiple of scale/8192 and whose cells are all doubles, whether or not one of them is 0.
- Loading takes any sixteen bits as a cell, including NaNs that rounding never makes.
- With one exponent bit every finite number is a subnormal, so the format is fixed point between -2 and 2.
- The demo's cell holds its heat in degrees, which is its temperature while it's frozen, and includes the heat that melted its ice after that.
- If the format can't hold the soil's heat, as with three exponent bits or fewer, the demo prints no results and exits with 1. Bad options exit with 2.
- The demo's chart runs from 0 to 8 °C, and grows by whole degrees to fit a mark outside that, as when a coarse format's noise cools the soil.
- The demo's timing goes to standard error, so its standard output depends only on its options.
