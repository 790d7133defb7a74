# Reviews

## 2027-01-06, at 7990c2e
**No bug found.**

### What I tried
- **An independent model.** An importing program agreed bit for bit with a model in Python's exact arithmetic, written from the tickets and README.md, on one core and four and with both widths of vector.
  - That covered 60,000 requests for a fit, with ties and the limits of a double. Each of the 34,000 accepted fits made a field, which took random writes, nudges, runs, updates, clips and censuses, and was saved and loaded. Some updates read their neighbours from a captured copy.
  - Saved bytes that were cut short, doubled or changed were all refused.
  - Every operation agreed in all 11 formats, with ties, subnormals, both zeros, infinities, and negative and signalling NaNs.
- **Size.** A field of 2,200,000,001 cells, which saves to over 4 GiB, was updated, clipped, saved and loaded in 19 s, with the right counts and census. A hundred million cells update in about 0.06 s, even if they're NaNs or the format's subnormals, and in 0.8 s if they're subnormal doubles.
- **The demo,** with every exponent width, 1, 9, 32 and 1,000 columns, the largest seed and bad options. The largest allowed `--columns` stops with "The program ran out of memory".

### For the owner to decide
Each of these follows the tickets or NOTES.md, but could hurt a user with no warning.

1. **Repeated draws spoil a run.** A thousand half-precision cells of 20 were nudged by 0.0001, 10,000 times, asking for `rounder.stream(0)` at each step. They should end near 21, but 995 stayed at 20 and the highest reached 128. Writing each step into a fresh copy of one field does the same: 977 cells stayed at 288 K, and the highest reached 335 K. README.md warns about copies, but only NOTES.md says that each step needs its own stream. Should README.md say so too?
2. **A clip leaves the largest overshoots outside its bounds.** With the span 0 to 100, a nearest field of 113, 115 and −15, clipped to 0 and 100, reads 100, +infinity and −infinity. Only a census shows that. The room for an overshoot depends on the ends: 50% of the span for 0 to 1, but 1.2% for 0 to 1,000. This is the open question in NOTES.md. If infinities are to stay, should a clip say how many it left?
3. **A span that starts at 0 may have no cell for 0.** With the span 0 to 0.9, a nearest field reads 0 back as −0.0000152587890625. With seed 42, 516 of 1,000 zeros read below 0, and after a clip to floor 0 all 1,000 read above it, so an empty cell is never empty. The spans 0 to 0.03 and 0 to 7.3 have no 0 either. Should README.md warn of that where it says which fit to use?
4. **An update can stall where a nudge doesn't.** With the span 1e9 to 1e9 + 1 and seed 42, adding 1e-8 in each of 10,000 updates left the mean of 1,000 cells unchanged, while nudges raised it by 0.0000986. README.md says that a nudge keeps such a change, but doesn't warn of it under `update`. A change below 2^-32 of a gap can be lost even by a nudge, as README.md says.

### What's called proved
In a scratch copy, I made seeded fields round to nearest, and made a field's nudge subtract its change. All 191 claims were still proved, though eight tests failed. README.md had said that a field rounds "with the next draw", without saying that its use of the rounding and seed that you ask for is only tested. It now says that, beside the other gaps that the rules for fields share. It also says that the proofs assume memory doesn't run out.

## 2027-01-06, at 0fedbad
**No bug found.** The code hasn't changed since the review above, so this one looked elsewhere.

### What I tried
- **Other builds.** An importing program gave the same bits as JavaScript, as Wasm, and in plain, development, smallest and release builds. It ran every operation in all 11 formats, and asked for 4,000 fits. Each of the 1,921 accepted fits made a field that was nudged, saved, loaded, updated and clipped. I didn't try ARM, macOS or Windows, whose runtimes weren't installed.
- **Updates among other work.** Twenty updates of 5,000,001 cells saved to the same checksum as single writes, on one, three and four cores. That held in six tasks at once, inside another parallel loop, under a 1 ms deadline, and after another update had panicked or run out of processor time. The compiler refuses an update whose code reads the field itself.
- **Restarts.** A run of 20 million cells, which updated, clipped and saved to a file at each step, was killed ten times and resumed on varying cores. It ended with the same bytes as one that never stopped. A file that was cut short was refused, with the right reason.
- **Forged saves with good checksums.** Of 127,300 headers, loading accepted just the 33,575 that an exact model in Python allows, and each saved back to the same bytes. They covered every width with every power of two as the scale, offsets at the limits of a double, and impossible roundings.
- **Draws that are a power of two apart,** as one cell's are from step to step. In fields of 2^10, 2^20, 2^24 and 2^27 cells, with three seeds, the cells' mean, spread and correlation with the next cell were as chance would have them.
- **The demo's numbers.** Its columns for doubles and nearest rounding matched a separate version in C, in every row, at 4, 5, 8 and 11 exponent bits. Over 50 seeds, stochastic rounding's final error was 0.02 or 0.03 °C.
- **Small fields, and shipping.** An update of 32 cells takes 0.2 µs. `stet release` passes, and so does `stet prove deps` in an importer's project.

### For the owner to decide
The four points above still stand. README.md names the gaps behind 1 and 2, but not how much they cost.

1. **Fields that share draws look related when they aren't.** With seed 42 for both, 1,000 temperatures of 288 K (span 180 to 330) were nudged by 0.0001, and 1,000 pressures of 85,000 Pa (span 50,000 to 110,000) by 0.02, 10,000 times each. Their rounding errors had a correlation of 0.88, against −0.04 with seeds 42 and 43. An ensemble that starts from one save can't simply follow README.md's advice to give each field its own seed, since no call changes a seed. Two members loaded from one save, and nudged by 0.0001 and 0.00011, had errors with a correlation of 0.96. The way round is to read the values and make a new field. Should a loaded field be able to take a new seed?
2. **A number that's used with the wrong format gives an ordinary-looking answer.** Half precision's 20, nudged by 0 with a bfloat16 rounder, reads 134,217,728. A field can't make this mistake, since it keeps its fit. Is README.md's warning enough?
3. **A published copy's claims can't be assumed by its importers.** `stet publish` passes, but warns `not-assumed` for `changed_bytes_are_refused` and `other_lengths_are_refused`, and says that importers will have to prove any claim that they rely on. The gate doesn't run that check, and the claims are still proved by `stet prove deps`, in 35 s. It also says that the package has no LICENSE. Should those be settled before it's published?
