#!/bin/sh
# Runs fields in an optimized build, since `stet test` has no threads and no vector instructions.
set -e

work=$(mktemp -d)
trap 'rm -r "$work"' EXIT
for program in warming clipping; do
  stet build "test/programs/$program.stet" -o "$work/$program-wide"
  stet build "test/programs/$program.stet" --no-avx512 -o "$work/$program-narrow"
done

# An update saves to the same bytes as single writes do, on any cores and with either width of vector.
"$work/warming-wide" --way singly --cells 100001 > "$work/expected"
[ "$(wc -c < "$work/expected")" -eq 200054 ]
for width in wide narrow; do
  for cores in 1 4; do
    for way in updated resumed; do
      STET_CORES=$cores "$work/warming-$width" --way $way --cells 100001 | cmp - "$work/expected"
    done
  done
done

# A hundred million cells are updated, saved and resumed in seconds.
timeout 60 "$work/warming-wide" --way updated --cells 100000000 | cksum > "$work/steady"
timeout 60 "$work/warming-wide" --way resumed --cells 100000000 | cksum | cmp - "$work/steady"
grep -q ' 200000052$' "$work/steady"

# A hundred million cells are clipped in seconds, with either width of vector.
for width in wide narrow; do
  timeout 60 "$work/clipping-$width" > "$work/moved"
  echo '28571430 raised, 14285715 lowered' | cmp - "$work/moved"
done
