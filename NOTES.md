# Notes

## Open questions
None.

## Rules that must always hold
1. A value that my format can represent comes back unchanged, with either rounding and any random bits. In my units, every finite cell of a field reads exactly, and writing back what I read changes no value.
2. Any other value in range lands on one of its two neighbours and never further away, in a format or in a field's units.
3. The odds of each neighbour are proportional to how close it is, as finely as the random bits allow, so my small increments survive on average.
4. Nearest rounding gives me the closer neighbour, and the even one in a tie.
5. The same seed gives me the same results, however I batch the work and however many cores run it.
6. An overflow or a NaN never comes back looking like an ordinary number.
7. A cell takes two bytes, and a hundred million cell updates take seconds at most.
8. Nothing between the ends that I asked a fit for overflows when written.
9. If 0 is one of my span's ends or lies between them, writing 0 reads back as exactly 0, with either rounding.
10. A field that I save at any point, with this version or an earlier one, loads with the same fit, and its run ends with the same bits as one that never stopped.
11. A clip moves only the cells that are beyond my bounds, so clipping again changes nothing. Each of them ends within the bounds, as close to the one that it crossed as the fit allows.

## Other rules
- Every NaN rounds to the bits 0x7fff, so a NaN's sign and payload are lost.
- With one exponent bit every finite number is a subnormal, so the format is fixed point between -2 and 2.
- A stochastic rounder uses one draw for each value, even an exact one.
- With nearest rounding, a `nudge` or a field's write that ends within F64's precision of a tie counts as that tie.
- A fit is refused if the scale or the width that its rule picks has a cell that isn't a double, even where a coarser one would do. Magnitudes that are too far apart for 11 exponent bits are refused for the same reason.
- If a fit or a clip has several reasons to refuse, it gives the first in README.md's list of them.
- With an offset of zero, a field keeps the sign of a zero. A census counts -0 as less than 0.
- An update's pieces depend only on the field's size, and an empty field has none.
- With two exponent bits, loading takes any offset that's a multiple of scale/8192 and whose cells are all doubles, whether or not one of them is 0.
- Loading takes any sixteen bits as a cell, including NaNs that rounding never makes.
- The demo's cell holds its heat in degrees, which is its temperature while it's frozen, and includes the heat that melted its ice after that.
- If the format can't hold the soil's heat, as with three exponent bits or fewer, the demo prints no results and exits with 1. Bad options exit with 2.
- The demo's chart runs from 0 to 8 °C, and grows by whole degrees to fit a mark outside that, as when a coarse format's noise cools the soil.
- The demo's timing goes to standard error, so its standard output depends only on its options.
