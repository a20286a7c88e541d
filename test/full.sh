#!/bin/sh
# Runs a million sites past 100,000 storms. The report rules out most years and accounts, so it's
# checked against the ledger, which runs every year, and against a report that lists every account.
set -eu
python3 "$(dirname "$0")/make_inputs.py" 1000000 100000 10000 10 40

run() {
  "$PROGRAM" --sites sites.csv --curves curves.csv --policies policies.csv \
    --layers layers.csv --storms storms.csv --years 10000 "$@"
}

run > report
run --ledger > ledger.csv
run --rarity 100 --top 100000 > every_account
python3 - <<'PYTHON'
import collections, csv

parts = ["damage", "owner", "insurer", "reinsurer"]
years = collections.defaultdict(lambda: [0] * 4)
for storm in csv.DictReader(open("ledger.csv")):
    year = int(storm["year"])
    years[year] = [total + int(storm[part]) for total, part in zip(years[year], parts)]

worst = sorted(years, key=lambda year: (-years[year][3], -years[year][0], year))


def tables(name):
    sections = open(name).read().replace(",", "").split("\n\n")[1:]
    return [[line.split() for line in section.splitlines()[2:]] for section in sections]


def numbers(words):
    return [int(word) for word in words]


rarities, *drivers = tables("report")
assert len(rarities) == len(drivers) == 4
for row, table, rank in zip(rarities, drivers, [1000, 100, 40, 10]):
    year = worst[rank - 1]
    assert numbers(row[3:9]) == [rank, year] + years[year], row
    tail = [sum(years[year][part] for year in worst[:rank]) for part in range(4)]
    assert len(table) == 12 and numbers(table[-1][1:5]) == tail, table

_, accounts = tables("every_account")
assert accounts[:10] == drivers[1][:10]

# The accounts that are listed are all of those that the layers paid for.
assert sum(int(row[4]) for row in accounts if row[0].startswith("A")) == int(accounts[-1][4])
PYTHON
