#!/bin/sh
# Runs the built program, $PROGRAM, on README.md's examples, and checks its exit codes.
set -eu
project=$(dirname "$0")/..
cp "$project"/example/*.csv .

run() {
  "$PROGRAM" --sites sites.csv --curves curves.csv --policies policies.csv \
    --layers layers.csv --storms storms.csv "$@"
}

# Saves what a run prints in the files out and err, and checks its exit code.
expect_exit() {
  expected_code=$1
  shift
  code=0
  run "$@" > out 2> err || code=$?
  if [ "$code" != "$expected_code" ]; then
    echo "$*: expected exit code $expected_code, but got $code: $(cat err)"
    exit 1
  fi
}

expect_exit 0 --years 100 --rarity 20 --rarity 100 --top 3
mv out report
expect_exit 0 --years 100 --rarity 20 --top 3 --per-year
mv out per_year
cp shared_layers.csv layers.csv
expect_exit 0 --years 100 --pricing
cat report per_year out > examples
sed -n '/^Catalog: /,/^```/p' "$project/README.md" | sed '/^```/d' | diff - examples

expect_exit 1 --years 50
grep -q "storms.csv: line .* is past the catalog's last" err

rm layers.csv
expect_exit 2 --years 100
grep -q 'layers.csv: no such file or folder' err
