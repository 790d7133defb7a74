# Notes

## Open questions
- How wide may the exponent be? SPEC.md gives no range. It's 1 to 11 bits here, because operations work in F64, which can't hold the values of a wider one.

## Rules that must always hold
1. A value that my format can represent comes back unchanged, with either rounding and any random bits.
2. Any other value in range lands on one of its two neighbours, and never further away.
3. The odds of each neighbour are proportional to how close it is, as finely as the random bits allow, so my small increments survive on average.
4. Nearest rounding gives me the closer neighbour, and the even one in a tie.
5. The same seed gives me the same results, however I batch the work and however many cores run it.
6. An overflow or a NaN never comes back looking like an ordinary number.
7. A cell takes two bytes, and a hundred million cell updates take seconds at most.
