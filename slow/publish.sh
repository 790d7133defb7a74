#!/bin/sh
# Makes a trial release to a local folder, to check that importers can assume the package's claims.
# It takes minutes, so the gate doesn't run it. Run it from the project's top after changing a claim.
set -e

work=$(mktemp -d)
trap 'rm -r "$work"' EXIT

# Publishing writes package.proved beside the source, so the trial uses a copy.
mkdir "$work/smallfloat"
cp -R ./*.stet ./*.tests proofs "$work/smallfloat"
cd "$work/smallfloat"
stet publish "$work/release" smallfloat 0.0.1 2>&1 | tee "$work/report"
grep -q '^publish: passed' "$work/report"

# A release passes even with this warning.
if grep -q 'not-assumed' "$work/report" || ! grep -q 'will assume its claims' "$work/report"; then
  echo "importers can't assume the package's claims" >&2
  exit 1
fi
