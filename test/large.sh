#!/bin/sh
# Runs 100,000 sites past 10,000 storms, and checks the money rules on what's printed.
set -eu
python3 "$(dirname "$0")/make_inputs.py" 100000 5000 2000 5 40

run() {
  "$PROGRAM" --sites sites.csv --curves curves.csv --policies policies.csv \
    --layers layers.csv --storms storms.csv --years 2000 "$@"
}

run --ledger > ledger.csv
python3 - <<'PYTHON'
import collections, csv

layers = list(csv.DictReader(open("layers.csv")))
storms = list(csv.DictReader(open("ledger.csv")))
dates = [(int(storm["year"]), int(storm["day"])) for storm in storms]
assert len(storms) == 10000 and dates == sorted(dates)

paid = collections.Counter()
stopped_by_cap = 0
for storm in storms:
    damage, owner, insurer, reinsurer = (
        int(storm[name]) for name in ["damage", "owner", "insurer", "reinsurer"])
    assert owner + insurer + reinsurer == damage and min(owner, insurer, reinsurer) >= 0, storm
    assert reinsurer == sum(int(storm["layer " + layer["layer"]]) for layer in layers), storm
    for layer in layers:
        key = storm["year"], layer["layer"]
        due = min(max(insurer + reinsurer - int(layer["attachment"]), 0), int(layer["event_limit"]))
        payment = int(storm["layer " + layer["layer"]])
        assert payment == min(due, int(layer["yearly_cap"]) - paid[key]), storm
        paid[key] += payment
        stopped_by_cap += payment < due

assert stopped_by_cap > 0
PYTHON

# Neither the number of cores nor the order of the rows changes the report.
(export STET_CORES=1; run --top 5000 > one_core; run --top 5000 --per-year > per_year)
for file in sites curves policies layers storms; do
  { head -n 1 $file.csv; tail -n +2 $file.csv | sort -r; } > reordered
  mv reordered $file.csv
done

(export STET_CORES=3; run --top 5000 > three_cores)
cmp one_core three_cores
run --top 5000 --per-year | cmp per_year -

# Files in pipes go to the plain readers, which find the same.
mkdir piped
cp curves.csv layers.csv piped
for file in sites policies storms; do
  mkfifo piped/$file.csv
  timeout 60 sh -c "cat $file.csv > piped/$file.csv" &
done

(cd piped; run --top 5000 > report)
wait
cmp one_core piped/report

# A space after the name in a file's last row is refused, whether or not it comes through a pipe.
expect_refusal() {
  code=0
  run > out 2> err || code=$?
  [ $code = 1 ]
  [ ! -s out ]
  grep -q "$1.csv: line $(wc -l < spaced): [a-z]* can't begin or end with a space" err
}

for file in sites policies storms; do
  mv $file.csv valid
  sed '$s/,/ ,/' valid > spaced
  cp spaced $file.csv
  expect_refusal $file

  rm $file.csv
  mkfifo $file.csv
  timeout 60 sh -c "cat spaced > $file.csv" &
  expect_refusal $file
  wait
  mv valid $file.csv
done
