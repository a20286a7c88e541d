# stormloss

stormloss is a command that tells a reinsurer how bad a year of storms could get, and whose losses would make it so. A reinsurer is a company that insures other insurers. An analyst gives the command the insured properties, the contracts that cover them, and many years of made-up storms. It works out what every storm would cost and who would pay, and then reports the worst years. It can also list every storm's loss, or price the reinsurance.

Most of its rules about money are proved for every input, while a storm's damage as a whole and the reading of files are only tested. [The last section](#whats-proved-and-whats-only-tested) says just where the line falls.

## The words that it uses
- A **site** is an insured property, with a place and a value. Its damage **curve** says what percentage of that value each wind speed destroys.
- An **account** is one of the insurer's customers, and is the **owner** of some sites. All of the accounts and their sites make up the **portfolio**.
- Each account has one **policy**. For each storm, the insurer pays the account's damage above the policy's **deductible**, up to its **limit**.
- A **layer** is a reinsurance contract that covers the whole portfolio. It pays back the part of a storm's cost to the insurer that's above an amount called its **attachment**. It pays no more than its **event limit** for one storm, or its **yearly cap** in one year. The reinsurer takes either all of a layer or a **share** of it.
- The **catalog** is the list of made-up storms, grouped into years. Each storm has a **track**, which is a series of points that each have a place, a wind speed and a radius.
- A **rarity** says how seldom a year is so bad. The 1-in-100 loss is the one that's reached in one year of every hundred.

## Finding the worst years
The folder example/ has five small input files. From the top of this project, build the command and run it on them:

```sh
stet build
cd example
../tmp/main --sites sites.csv --curves curves.csv --policies policies.csv \
  --layers layers.csv --storms storms.csv --years 100 --rarity 20 --rarity 100 --top 3
```
```text
Catalog: 70 storms in 100 years, 49 of them without a storm
Portfolio: 12 sites in 5 accounts, worth 1,535,000,000

Years ranked by the reinsurer's loss
Rarity    Rank  Year       Damage      Owner     Insurer   Reinsurer  Tail average
1 in 20      5    24   59,555,500  2,500,000  10,000,000  47,055,500    61,896,890
1 in 100     1    77  115,490,220  2,500,000  22,990,220  90,000,000    90,000,000

1 in 20: accounts' losses in the 5 worst years
Account              Damage       Owner     Insurer    Reinsurer    Share
Seaview Hotels  225,911,720   8,152,000  40,417,761  177,341,959   57.30%
Magnolia Homes   99,886,450   3,500,000  19,734,457   76,651,993   24.77%
Gulf Freight     67,648,000   3,980,000  10,284,971   53,383,029   17.25%
(others)          2,688,000     250,000     330,531    2,107,469    0.68%
(all)           396,134,170  15,882,000  70,767,720  309,484,450  100.00%

1 in 100: accounts' losses in the worst year
Account              Damage      Owner     Insurer   Reinsurer    Share
Seaview Hotels  114,385,220  2,000,000  22,867,120  89,518,100   99.46%
Magnolia Homes    1,105,000    500,000     123,100     481,900    0.54%
(all)           115,490,220  2,500,000  22,990,220  90,000,000  100.00%
```

The first table has a row for each rarity. In a catalog of N years, ranked from the worst, the 1-in-R year is the one whose rank is N / R, rounded up. Its row shows how that year's damage divides among the owners, the insurer and the reinsurer. Here, the reinsurer loses at least 47,055,500 in one year of every twenty.

That year and all the worse ones are the rarity's **tail**, and "Tail average" is their mean loss to the party that years are ranked by. Each of the other tables adds up the accounts' losses over a whole tail, since a single year would mostly show where one storm happened to land. An account's Share there is its part of the ranked loss. The row "(others)" covers the accounts that aren't listed, which include any that add nothing to that loss.

The Portfolio line counts the accounts that have a site, even one worth 0. If the policies file has others, the line ends with their number, as in ", and 3 accounts without a site". That can be a sign of a sites file that was cut short.

### Options
The five options that name [the files](#the-files) are required, and so is `--years`.

| Option | Meaning |
|-|-|
| `--years N` | How many years the catalog covers, counting those without storms. |
| `--rarity R` | Report the 1-in-R year. It can be repeated. The default is 10, 100, 250 and 1000, where they fit. |
| `--rank-by NAME` | Rank years and accounts by `reinsurer` (the default), `insurer`, `owner` or `damage`. |
| `--top N` | List this many accounts for each rarity. The default is 10. |
| `--per-year` | Show the accounts' tables as yearly averages, in place of sums. `--ledger` and `--pricing` ignore it. |
| `--ledger` | Print a CSV row for each storm, with what the reinsurer paid under each layer, in place of the report. |
| `--pricing` | Print each layer's price in place of the report. It can't go with `--ledger`. |

Any option but `--rarity` and `-h`, which prints the help, is refused if it's given twice. So a catalog has to be in one file.

The command exits with 1 for a mistake in a file, 2 for a wrong option or a file that can't be read, 3 if the output can't be written, and 101 if one of its own checks fails. A closed pipe, as with `| head`, ends it quietly with 141.

## Showing losses per year
With `--per-year`, the tables of accounts have yearly averages in place of sums. Run this in example/ too:

```sh
../tmp/main --sites sites.csv --curves curves.csv --policies policies.csv \
  --layers layers.csv --storms storms.csv --years 100 --rarity 20 --top 3 --per-year
```
```text
Catalog: 70 storms in 100 years, 49 of them without a storm
Portfolio: 12 sites in 5 accounts, worth 1,535,000,000

Years ranked by the reinsurer's loss
Rarity   Rank  Year      Damage      Owner     Insurer   Reinsurer  Tail average
1 in 20     5    24  59,555,500  2,500,000  10,000,000  47,055,500    61,896,890

1 in 20: accounts' average yearly losses in the 5 worst years
Account             Damage      Owner     Insurer   Reinsurer    Share
Seaview Hotels  45,182,344  1,630,400   8,083,552  35,468,392   57.30%
Magnolia Homes  19,977,290    700,000   3,946,892  15,330,398   24.77%
Gulf Freight    13,529,600    796,000   2,056,994  10,676,606   17.25%
(others)           537,600     50,000      66,106     421,494    0.68%
(all)           79,226,834  3,176,400  14,153,544  61,896,890  100.00%
```

Each amount is the sum over the tail, divided by its number of years, counting any without storms. The rows, their order and their Shares are those of the sums.

The averages are in whole units, and still add up along each row and down each column. So one may be rounded away from its nearest, but it's always less than a unit from the exact average. In "(all)", the figure that years are ranked by is the Tail average.

## Pricing the layers
With `--pricing`, the command prints what each layer costs the reinsurer, and what it would have to charge. This example uses layers of which the reinsurer takes only a share:

```sh
../tmp/main --sites sites.csv --curves curves.csv --policies policies.csv \
  --layers shared_layers.csv --storms storms.csv --years 100 --pricing
```
```text
Catalog: 70 storms in 100 years, 49 of them without a storm
Portfolio: 12 sites in 5 accounts, worth 1,535,000,000

Layer   Share  Years hit  Years used up    Average  Deviation  Loss on line    Premium
first     40%         11              0    736,940  2,235,723         9.21%    702,032
second  12.5%          8              1    315,439  1,246,189         3.61%    315,439
(all)       -         11              1  1,052,379  3,336,698             -  1,017,471
```

A layer's *full loss* is what the whole layer pays, before the reinsurer takes its share. Means are over all of `--years`. Each figure is worked out exactly and rounded once, with halves going up.

| Column | Meaning |
|-|-|
| Years hit | How many years have a full loss above 0. |
| Years used up | In how many of those it reaches the cap. |
| Average | The mean of the reinsurer's yearly payments. |
| Deviation | Their standard deviation, dividing by the number of years. |
| Loss on line | The mean yearly full loss, as a percentage of the event limit. It's `-` if that limit is 0. |
| Premium | The premium up front at which the reinsurer breaks even. It's 0 if the event limit is 0. |

After a loss, the insurer pays to reinstate its cover. A year's reinstated amount is its full loss, up to the yearly cap less the event limit, and never below 0. So the premium is the unrounded Average / (1 + `reinstatement_percent` / 100 × mean reinstated amount / event limit). Premiums change no other figure.

The row "(all)" counts the years in which any layer is hit, or any is used up. Its Deviation is that of the reinsurer's whole yearly loss, and its Average and Premium are the sums of those above it. `--pricing` refuses a layer with that name.

## The files
Each file is CSV in UTF-8, with a header. Columns and rows can be in any order, and other columns are ignored. Money is in whole units, and the sites can be worth up to 10^18 in all.

| File | A row is | Columns |
|-|-|-|
| sites | an insured site | `site`, `account`, `latitude`, `longitude`, `value`, `curve` |
| curves | a point of a damage curve | `curve`, `wind_kmh` (whole, up to 1000), `damage_percent` (up to four places) |
| policies | an account's terms | `account`, `deductible`, `limit` |
| layers | a reinsurance layer | `layer`, `attachment`, `event_limit`, `yearly_cap`, and optionally `share_percent` and `reinstatement_percent` |
| storms | a point of a track | `storm`, `year` (from 1), `day` (1 to 366), `latitude`, `longitude`, `wind_kmh`, `radius_km` |

`share_percent` is from 0 to 100, and is 100 without the column. `reinstatement_percent` is from 0 to 1000, and is 0 without it. Both have up to four places, and an empty cell is refused.

In the layers file, a heading that's nearly one of those two is refused, even beside the exact one. That's one that matches when case and everything but the letters A to Z and the digits are ignored, such as `Share Percent`. Any other heading, such as `share` or `share_percent_2026`, is ignored without a warning, so it doesn't set a share.

If a file is replaced by a rename during a run, the run keeps to the version that it opened. If that file is given for two options, and they'd get different versions, the run stops with 2. Don't write over a file in place during a run, since half of one can be valid.

A name can't begin or end with a space, even in quotes. Tabs, line breaks, no-break spaces and zero-width spaces all count as spaces. An account can't be named "(all)" or "(others)", since the report's tables use those.

A storm's name is unique in the whole catalog, and all of its rows carry the same year and day.

### Mistakes that get no warning
- **Names that look alike** are different names, since they're compared byte for byte. "T60" and "t60" are two storms, and each damages the sites. An invisible mark in a name, such as U+200E, does the same.
- **A track with gaps** gives too little wind to the sites between its points.
- **A file that's cut short** can still be valid, since its last line needs no line break. A cap of 70000000 that loses three digits is read as 70000.
- **Calendar years** aren't recognized, so number the years from 1. With storms from 1921 to 2020, `--years 2020` adds 1,920 years without a storm, which makes every loss look rarer.

## How a loss is worked out
1. A track point gives its full wind within its radius, and `wind * sqrt(radius / distance)` beyond it. A site's peak is the strongest of these, to the nearest km/h. Nothing is filled in between points, so space them about a radius apart.
2. The site's curve turns its peak into damage. A curve is 0 below its first point, straight between points and level after the last.
3. Each account's policy pays the storm's damage to all of its sites together, above the deductible and up to the limit. The owner bears the rest.
4. Each layer's full loss is the part of the storm's insured total above its attachment, up to its event limit and what's left of its yearly cap. That uses up the cap, whatever the reinsurer's share.
5. After each storm, the reinsurer's payments under a layer so far that year come to its share of the full loss so far, rounded down. The insurer bears the rest, including what other reinsurers would take. Below, what a layer pays means these payments.
6. The layers' payments are put down to the accounts in proportion to what their policies paid. Rounding can favor the same account in every storm, by under a unit each time, which can distort the Shares when payments are tiny.

### How precise a wind is
Distances are in single precision. If the formula in step 1 gives a wind of w km/h, the whole number that's used is within **0.5 + w × (0.00037 / d + 0.0000004)** of it, where d is the distance in km, or the radius if that's greater. The half is from rounding. This holds for every wind, radius and place that's allowed, and a site's peak is within the largest of its points' limits.

| A point's wind | Its radius | No site's wind is off by more than |
|-|-|-|
| 250 km/h | 30 km | 0.504 km/h |
| 250 km/h | 5 km | 0.519 km/h |
| 250 km/h | 0.1 km | 1.43 km/h |
| 1000 km/h | 0.1 km | 4.21 km/h |

## Speed
The answer is always that of trying every track point against every site, but work that can't change it is ruled out first:
- Vector tests rule out the track points that can't give any site in a tile of 64 a damaging peak. The rest go past each site with vector instructions, and damage is added up for eight similar storms at once.
- Every storm gets a ceiling on its damage, from the strongest wind that it could bring to each cell of a grid. The report then needs exact losses only for the years that could be among the worst, and for the accounts that could lead their tables. `--ledger` and `--pricing` run every storm exactly.
- Files are read in pieces on all cores. One that has a mistake or an unusual form, such as line breaks inside its cells, is read again by a slower reader, which also reads pipes.

A large load has a million sites in 100,000 accounts, and 100,000 storms of 40 points in 10,000 years. `python3 test/make_inputs.py 1000000 100000 10000 10 40` writes its files into the current folder. These figures for it were all measured on one occasion, on four cores with AVX-512. A processor with only AVX2 is slower.

| Run | Time | Memory |
|-|-|-|
| The report | 0.4 s | 75 MB |
| `--ledger` or `--pricing` | 0.8 s | 70 MB |
| `--rank-by owner` | 1 s | 90 MB |
| `--top 100000`, with or without `--per-year` | 1.9 s | 200 MB |
| Layers with a share of 0.0001% | 1.7 s | 240 MB |
| No layers, with `--rank-by damage --rarity 1` | 1.5 s | 85 MB |
| 3,000 curves in place of 3 | 2.5 s | 110 MB |
| 30,000 curves | 7.5 s | 270 MB |
| A curve for each site | 31 s | 7.8 GB |
| A million accounts and a layer that attaches at 0, with `--rank-by owner` | 2 s | 1.1 GB |

### What makes unusual input cost more
- Less can be ruled out with `--rank-by owner` or a large `--top`. The same goes for a tiny share, where rounding decides which accounts lead.
- To check the accounts' figures, the report runs each tail's storms that no layer paid for past the whole portfolio a second time. That costs time and not memory, and costs most in a long tail with few payments. With no layers and `--rarity 1`, every storm is run twice.
- Many different curves slow every run, and each takes about 8 KB, even if no site uses it.
- The report keeps 16 bytes for every 512 accounts, for each storm that it runs and that reaches a layer. That adds up when there are very many accounts and a low attachment.

## What's proved, and what's only tested
A rule that's proved holds for every input, and `stet prove` checks its proof. One that's only tested has been tried by `stet test --scripts`, on chosen and random cases, mostly against a slow, plain model.

### Only tested
- A storm's damage as a whole is only tested. Parts of working it out are proved, but not that it comes to the figure that "How a loss is worked out" gives. Nor is it proved to be the same whichever storms it's run with. The proved rules about money and years start from the damage that the program finds.
- Reading the files and the options is only tested, and so is writing the tables' text and the ledger's CSV. That includes refusing a mistyped heading or a repeated option, keeping to one version of a file that's replaced, and counting the accounts without a site.
- In most cases, passing results on from one proved step to the next is only tested.
- Only tests show that the order of rows and the number of cores change nothing.
- Only tests show that a run finishes, and passes the checks under "Checked on every run".

Two details that aren't proved are tested exhaustively. test/every_calm.stet tries rounding a wind and looking it up on a curve, at every single-precision value that matters. test/every_value.stet tries the margin that makes a site's damage round correctly, at every value that needs one.

### Proved
Each of these rules is about one step of the work. The gaps above apply to them all, and a sentence in italics says where a rule's own proof stops.

**Names**
- The check on a name accepts it exactly when it isn't empty and has no space at either end. *That every name in a file gets this check is only tested.*

**Contracts**
- Every loss divides exactly among the owner, the insurer and the reinsurer.
- A policy pays the damage above its deductible, up to its limit.
- Sorting the layers loses none of them. None pays beyond its event limit or its remaining yearly cap, and together they never pay more than the insurer did.
- Each year starts with full caps. Each storm in turn adds all that it should to a layer's full loss, until the cap runs out.
- After each storm, the reinsurer has paid exactly its share of each layer's full loss so far that year, rounded down. It never pays more than its share of the cap.
- Each storm comes once, in its own year and with its own points, in order of day and then of name. *Telling from their names which rows are one storm is only tested.*
- The ledger has a row for each storm in that order, with that storm's figures.

**Prices**
- Each layer's figures, and those of "(all)", are the ones defined under "Pricing the layers", exact at any size and rounded once. *The square root in a Deviation isn't proved, but is checked on every call.*
- A layer's Average is its ledger column's total divided by all the years, and then rounded.
- A layer's figures depend only on its own terms, the number of years and the storms' insured losses. *That other layers don't change a storm's insured loss is only tested.*

**Damage**
- A site at the center of a track point gets that point's wind from it, to the nearest km/h, whatever the radius. *Winds below 0.25 km/h, positions, and the wind at other places are only tested. So is the limit under "How precise a wind is", against the exact formula, on cases that are drawn to strain it.*
- Arranging the sites for speed loses and repeats none, and each keeps its account and curve. A very valuable site is split into parts, whose values and damage add up to its own.
- Each time that a storm is run past a site, the site's damage is added at most once. The site is skipped only if the storm gives it no damaging wind, and a damaging wind is the peak of the whole track. *Before that, a first pass drops the points and storms that can't damage any site, and that pass is only tested.*
- Before it's rounded, a site's damage is within 0.50001 of the right whole number for its curve's percentage, and less than half a unit over the site's value. *Drawing the curve, looking up the wind on it, and the rounding itself are only tested.*
- Each account's damage is counted once, under its own policy, and none is left over for the next storm. The sums can't overflow. *Counting the accounts worth over 4 × 10^15, and passing the sums to the right storm, are only tested.*

**The worst years**
- A rarity's rank, year and tail are those described above. Ties are settled as in NOTES.md, and years without storms count.
- The report finds the worst years of the whole catalog, though it doesn't run them all. At least 1 in R of all the years reach the 1-in-R loss, and fewer exceed it. *This assumes that no storm does more damage than its ceiling (see Speed), which is only tested for the storms that aren't run.*

**Accounts**
- For each storm, an account's part of the layers' payments is less than a unit from its true proportion, and the parts add up to what the layers paid. Over a tail, an account can be off by up to a unit for each storm. *The parts come from a running total, and taking the accounts through it in order is only tested.*
- A table lists the `--top` accounts that lost most, in order and under their own names. It leaves out those that add nothing to the ranked loss. *This assumes that the ceilings and estimates by which accounts are ruled out are right, which is only tested. So is picking out an account's sites, and putting each loss down to the right account.*
- The accounts' figures are worked out from all of the tail's storms, and the rows add up to "(all)", which is the tail's loss. *"(others)" is just the remainder, so adding up doesn't show that the listed figures are right. The first two checks below look at those.*

**Averages per year**
- With `--per-year`, each amount is less than a unit from its sum divided by the tail's years. Each row's parts add up to its damage, and the rows add up to "(all)" in every column. *That such a rounding is always found is only tested, and so is which one is picked. If none were found, the run would stop with 101.*
- The figure in "(all)" that years are ranked by is the Tail average. That's the exact average to the nearest unit, with halves going up.
- Turning a table's sums into averages doesn't change its rows, their order or their Shares.

### Checked on every run
If one of these checks fails, the command stops with exit code 101 and prints no report. The first three don't apply to `--ledger` or `--pricing`, and a table that lists no account skips the first two.
1. Accounts are taken in groups of 512. For each storm in a tail, each listed account's group is run again, and its damage and insured loss have to match the first run's. For a storm that no layer paid for, the whole portfolio is run again.
2. Over the whole tail, the listed accounts' figures and all the others' have to add up to the portfolio's, in every column. The others' are added up storm by storm, so this catches a storm that's left out or counted twice. Groups that weren't run again keep the first run's figures.
3. No storm that's run is over its ceiling. Nor is any account whose loss is estimated, allowing for the estimate's rounding. Storms and accounts that were ruled out aren't checked.
4. No part of a loss is negative, and the listed accounts don't lose more than the portfolio does.
5. No sum of a storm's damage is over 10^18. The proof that the sums can't overflow rests on this.
