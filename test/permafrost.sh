#!/bin/sh
# Runs the built demo at its full size, which is 112 million cell updates for each kind of storage.
set -e

work=$(mktemp -d)
trap 'rm -r "$work"' EXIT
stet build demo/main.stet -o "$work/permafrost"
stet build demo/main.stet --no-avx512 -o "$work/narrow"

# All three runs take seconds at most, even on one core.
STET_CORES=1 timeout 20 "$work/permafrost" > "$work/first"
cat "$work/first"

# The columns are the year, three deep temperatures, three depths of thaw and two errors.
awk '
  function apart(a, b) { return a > b ? a - b : b - a }
  function check(holds, problem) { if (!holds) { print problem ": " $0; failed = 1 } }
  NF == 9 && $1 ~ /^[0-9]+$/ {
    if (rows++ == 0) start = $2
    check($3 == start, "nearest rounding did not stall")
    check(apart($4, $2) < 0.03 && apart($7, $5) < 0.03 && $9 < 0.05, "stochastic rounding strayed")
    if ($1 == 300) check($2 - start > 4 && $8 > 3, "the reference did not pull away")
  }
  END { exit failed || rows != 11 }
' "$work/first"

# The README's rows are the ones that the demo prints.
rows='^ +(0|90|210|300) +-'
grep -E "$rows" README.md | sed 's/^    //' > "$work/promised"
grep -E "$rows" "$work/first" | cmp - "$work/promised"

# A seed gives the same output on any number of cores, and with either width of vector.
STET_CORES=4 "$work/permafrost" | cmp - "$work/first"
"$work/narrow" | cmp - "$work/first"

# The seed is used, up to its top bit. The coarsest format shows that in two decimal places.
"$work/permafrost" --exponent-bits 11 --columns 2 --seed 1 > "$work/one"
for seed in 2 4294967297 9223372036854775809; do
  "$work/permafrost" --exponent-bits 11 --columns 2 --seed "$seed" > "$work/other"
  if cmp -s "$work/one" "$work/other"; then exit 1; fi
done

# The number of columns changes the results, and not just the first line, which names it.
"$work/permafrost" --exponent-bits 11 --columns 3 --seed 1 > "$work/other"
[ "$(sed 1d "$work/one")" != "$(sed 1d "$work/other")" ]

refuses() {
  expected=$1 message=$2
  shift 2
  status=0
  "$work/permafrost" "$@" > "$work/out" 2> "$work/error" || status=$?
  [ "$status" = "$expected" ]
  [ ! -s "$work/out" ]
  grep -q -e "$message" "$work/error"
}

refuses 1 "give the exponent more bits" --exponent-bits 3
refuses 2 "--exponent-bits" --exponent-bits 12
refuses 2 "--columns" --columns 0
