#!/bin/sh
# Adds the package to a fresh project, to check what only an importer's program shows.
set -e

package=$(pwd)
work=$(mktemp -d)
trap 'rm -r "$work"' EXIT
stet new "$work/model" tool empty
cd "$work/model"
stet add "$package" local/smallfloat

# Each of the README's examples has a name on its opening line, as in ```stet file=clipping.stet.
mkdir unchecked
awk '
  /^```stet/ { file = sub(/^```stet file=/, "") ? $0 : "unnamed-at-line-" NR; next }
  /^```/ { file = "" }
  file { print > ("unchecked/" file) }
' "$package/README.md"

# Runs an example, which has to print these lines, as its comments say.
example_prints() {
  mv "unchecked/$1" src/main.stet
  shift
  stet run > printed
  printf '%s\n' "$@" | cmp - printed
}

example_prints warming.stet 288.0 289.0
example_prints clipping.stet '1 raised to -1.798828125'
example_prints ensemble.stet 289.0 289.1
example_prints rounders.stet 20.0 21.0

# Only this one needs a limit, which is the one that the README gives.
limit=$(grep -o 'may edit [a-z.]*' "$package/README.md")
awk -v limit="$limit" '{ print } /^limits / { print "  " limit }' package.stet > limited
mv limited package.stet
example_prints resuming.stet true

for example in $(ls unchecked); do
  echo "nothing checks the README's example $example" >&2
  exit 1
done

# The package's own `never allocates` isn't checked for an importer, so this program claims it too.
cat > update.stet <<'END'
import local/smallfloat { Field, Fit, Format, Rounder, Small }

fn update(edit rounder: Rounder, edit cells: [Small], edit values: [F64]) {
  require cells.size == values.size

  claim never allocates
  claim never panics

  rounder.format.widen_all(cells, edit values)
  rounder.round_all(values, edit cells)
  rounder.nudge_all(edit cells, values)
}

fn update_field(edit field: Field, edit values: [F64]) {
  require values.size <= field.size()

  claim never allocates
  claim never panics

  field.read_run(0, edit values)
  field.write_run(0, values)
  field.nudge_run(0, values)
  _ = field.clip(values.first(), values.last())
}

fn main() {
  var rounder = Rounder.stochastic(Format.new(5), 1)
  var cells = List.filled(1000, rounder.round(1.0)), values = List.filled(1000, 0.0)
  update(edit rounder, edit cells, edit values)
  var field = Field.of(Fit.by_span(0.0, 2.0), :seeded(1), values)
  update_field(edit field, edit values)
}
END
stet prove update.stet
