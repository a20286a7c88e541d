#!/bin/sh
# Runs the built program, $PROGRAM, on README.md's examples, and checks its exit codes.
set -eu
project=$(dirname "$0")/..
cp "$project"/example/*.csv .

run() {
  "$PROGRAM" --sites sites.csv --curves curves.csv --policies policies.csv \
    --layers layers.csv --storms storms.csv "$@"
}

# Saves what a run prints in the files out and err, and checks its exit code.
expect_exit() {
  expected_code=$1
  shift
  code=0
  run "$@" > out 2> err || code=$?
  if [ "$code" != "$expected_code" ]; then
    echo "$*: expected exit code $expected_code, but got $code: $(cat err)"
    exit 1
  fi
}

# README.md's own commands print what it shows.
sed -n '/^\.\.\/tmp\/main /,/^```/p' "$project/README.md" |
  sed -e '/^```/d' -e 's|^\.\./tmp/main|"$PROGRAM"|' > commands
[ "$(grep -c PROGRAM commands)" = 3 ]
sh -e commands > examples
sed -n '/^Catalog: /,/^```/p' "$project/README.md" | sed '/^```/d' | diff - examples

expect_exit 1 --years 50
grep -q "storms.csv: line .* is past the catalog's last" err

rm layers.csv
expect_exit 2 --years 100
grep -q 'layers.csv: no such file or folder' err
