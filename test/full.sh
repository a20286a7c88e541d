#!/bin/sh
# Runs a million sites past 100,000 storms. The report rules out most years and accounts, so it's
# checked against the ledger, which runs every year, and against a report that lists every account.
set -eu
python3 "$(dirname "$0")/make_inputs.py" 1000000 100000 10000 10 40

run() {
  "$PROGRAM" --sites sites.csv --curves curves.csv --policies policies.csv \
    --layers layers.csv --storms storms.csv --years 10000 "$@"
}

check_report() {
  run > report
  run --ledger > ledger.csv
  run --rarity 100 --top 100000 > every_account
  run --rarity 100 --top 100000 --per-year > per_year
  python3 - <<'PYTHON'
import collections, csv

parts = ["damage", "owner", "insurer", "reinsurer"]
years = collections.defaultdict(lambda: [0] * 4)
for storm in csv.DictReader(open("ledger.csv")):
    year = int(storm["year"])
    years[year] = [total + int(storm[part]) for total, part in zip(years[year], parts)]

worst = sorted(years, key=lambda year: (-years[year][3], -years[year][0], year))


def tables(name):
    sections = open(name).read().replace(",", "").split("\n\n")[1:]
    return [[line.split() for line in section.splitlines()[2:]] for section in sections]


def numbers(words):
    return [int(word) for word in words]


rarities, *drivers = tables("report")
assert len(rarities) == len(drivers) == 4
for row, table, rank in zip(rarities, drivers, [1000, 100, 40, 10]):
    year = worst[rank - 1]
    assert numbers(row[3:9]) == [rank, year] + years[year], row
    tail = [sum(years[year][part] for year in worst[:rank]) for part in range(4)]
    assert len(table) == 12 and numbers(table[-1][1:5]) == tail, table

_, accounts = tables("every_account")
assert accounts[:10] == drivers[1][:10]

# The accounts that are listed are all of those that the layers paid for.
assert sum(int(row[4]) for row in accounts if row[0].startswith("A")) == int(accounts[-1][4])

# Their averages are within a unit, add up both ways, and come to the Tail average.
[rarity], rows = tables("per_year")
assert [(row[0], row[5]) for row in rows] == [(row[0], row[5]) for row in accounts]
averages = [numbers(row[1:5]) for row in rows]
for average, row in zip(averages, accounts):
    assert all(abs(100 * a - b) < 100 for a, b in zip(average, numbers(row[1:5]))), row
    assert average[0] == sum(average[1:]), row

assert [sum(column) for column in zip(*averages[:-1])] == averages[-1]
assert rarity == rarities[1] and averages[-1][3] == int(rarity[-1])
PYTHON
}

check_report

# The reinsurer now takes 40% of the first layer and 5% of the second, which changes its worst years.
mv ledger.csv whole_ledger.csv
printf '%s\n' share_percent,reinstatement_percent 40,100 5,62.5 | paste -d , layers.csv - > shared
mv shared layers.csv
check_report

# Its payments and its prices follow from the full losses, which the first ledger has.
run --pricing > prices
python3 - <<'PYTHON'
import csv, math
from fractions import Fraction

YEARS = 10000


def nearest(number):
    return math.floor(number + Fraction(1, 2))


def mean(numbers):
    return Fraction(sum(numbers), YEARS)


def deviation(losses):
    average = mean(losses)
    variance = mean([(loss - average) ** 2 for loss in losses])
    return (math.isqrt(math.floor(4 * variance)) + 1) // 2


storms = list(zip(*(csv.DictReader(open(name)) for name in ["whole_ledger.csv", "ledger.csv"])))
rows, all_paid, all_hit, all_used_up = [], [0] * YEARS, set(), set()
for layer in csv.DictReader(open("layers.csv")):
    column, limit, cap = "layer " + layer["layer"], int(layer["event_limit"]), int(layer["yearly_cap"])
    full, paid = [0] * YEARS, [0] * YEARS
    for whole, shared in storms:
        year = int(whole["year"]) - 1
        full[year] += int(whole[column])
        paid[year] += int(shared[column])
        all_paid[year] += int(shared[column])
        assert paid[year] == full[year] * int(layer["share_percent"]) // 100, shared

    hit = {year for year in range(YEARS) if full[year] > 0}
    used_up = {year for year in hit if full[year] == cap}
    all_hit |= hit
    all_used_up |= used_up
    on_line = nearest(10000 * mean(full) / limit)
    reinstated = mean([max(min(loss, cap - limit), 0) for loss in full])
    premium = mean(paid) / (1 + Fraction(layer["reinstatement_percent"]) / 100 * reinstated / limit)
    rows.append([layer["layer"], layer["share_percent"] + "%", len(hit), len(used_up),
                 nearest(mean(paid)), deviation(paid), f"{on_line // 100}.{on_line % 100:02}%",
                 nearest(premium)])

rows.append(["(all)", "-", len(all_hit), len(all_used_up), sum(row[4] for row in rows),
             deviation(all_paid), "-", sum(row[7] for row in rows)])
printed = [line.split() for line in open("prices").read().replace(",", "").splitlines()[4:]]
assert all_used_up and printed == [[str(cell) for cell in row] for row in rows], printed
PYTHON
