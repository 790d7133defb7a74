#!/bin/sh
# A field's calls on runs take at most twice as long as the calls on slices, at either vector width.
set -e

work=$(mktemp -d)
trap 'rm -r "$work"' EXIT
stet build bench/runs.stet -o "$work/wide"
stet build bench/runs.stet --no-avx512 -o "$work/narrow"
"$work/wide"
"$work/narrow"
