# Notes

## Open questions
None.

## Rules that must always hold
1. Every loss divides exactly, in whole currency units, among the owner, the insurer and the reinsurer, and nobody's part is negative. That goes for each row of averages with `--per-year` too.
2. No layer pays more for a storm than its event limit, or than what's left of its yearly cap. Both describe the whole layer, and it's the layer's full loss that uses up the cap, whatever the reinsurer's share.
3. A year's storms draw on the caps in date order, and each year starts with full caps.
4. A storm damages a site once, by its peak wind there, and never by more than the site is worth.
5. Years without storms count in the rankings.
6. The accounts' losses add up to the portfolio's, whether or not a layer paid, and so do their averages with `--per-year`, in every column. Before a table is printed, its accounts' figures are reconciled with the portfolio's over the whole tail. A storm that's left out, counted twice or worked out differently stops the run with 101 and no report. The owner would rather pay for this in time than in memory.
7. The answer doesn't depend on the order of the rows in a file, or on the number of cores.
8. No run succeeds with a name that has a space at either end, however large its file is, and whether or not it comes through a pipe.
9. After each storm, the reinsurer has paid exactly its share of each layer's full loss so far that year, rounded down. So it never pays more than its share of the cap.
10. A layer's Average in `--pricing` is its ledger column's total divided by all the years, with or without storms, and then rounded.
11. A layer's row in `--pricing` doesn't depend on the other layers.
12. With `--per-year`, each amount in an accounts' table is less than one unit from the exact average over all of the tail's years, with or without storms.
13. With `--per-year`, the figure in "(all)" that years are ranked by equals that rarity's Tail average.
14. No run succeeds with a heading in the layers file that isn't exactly `share_percent` or `reinstatement_percent`, but matches one when case and everything but the letters A to Z and the digits are ignored.
15. No run succeeds with an option other than `--rarity` given twice, even a flag, or one with the same value.
16. A run that succeeds gives the answer for one whole, valid version of each file, even if it's replaced by a rename meanwhile.
17. The whole wind that a track point gives a site is within 0.5 + w × (0.00037 / d + 0.0000004) km/h of the exact wind w, for every wind, radius and place that's allowed. Here d is the distance in km, or the radius if that's greater. So it's never more than 4.21 km/h off.

## Other rules
- Names are compared byte for byte, so "Cleo" and "cleo" are two storms.
- Storms on the same day go in the byte order of their names.
- Years that tie are ranked by their total damage, and then the earlier one is worse. Years without storms come last, and show "-" for the year.
- Accounts that tie are listed by name. One that adds nothing to the ranked loss is only part of "(others)".
- When a layer's cap runs out, the layers above it don't drop down.
- Distance is the straight line between two places on a sphere of radius 6,371 km, in single precision.
- A wind is rounded to the nearest km/h, a curve's share to the nearest millionth, and a site's damage to the nearest unit, with halves going up.
- The reinsurer's payments are shared among accounts by rounding down a running total, in the order of their names.
- With `--per-year`, each average is rounded to the nearest unit, with halves going up, if the table then adds up (rules 1 and 6). If it doesn't, some are rounded the other way, preferring those that are closest to a half, and then the lower rows. So equal losses can show a unit apart, an account can show a unit more than the one above it, and its figures can change by a unit with `--top`.
- With `--per-year`, "(all)" is rounded first. It changes with `--top` only where no rounding of the rows above could add up to it.
- A rarity above `--years` is refused, even with `--ledger` or `--pricing`, which otherwise ignore the report's options. A catalog of under 10 years reports its worst year by default.
- These are refused: a blank name; a site, account or layer that's listed twice; a site with no policy or curve; a storm after the last year; and a curve that falls, repeats a wind or does damage at 0 km/h.
- Latitudes run from -90 to 90, longitudes from -180 to 360, a track's winds from 0 to 1000 km/h, and its radii from 0.1 to 10,000 km.
- A file may have only its header, but not less.
- In `--pricing`, counts of years have commas like the report's ranks. Loss on line has none, like an account's Share, and can be over 100%.
- In the ledger, a storm's name that a spreadsheet could run as a formula gets a ' before it.

### Decided by the owner
SPEC.md leaves these open.

- **What is a contract?** There are two kinds. An account has one policy, whose deductible and limit apply to each storm's damage across all of its sites. The insurer has reinsurance layers over the whole portfolio, each with an attachment, an event limit and a yearly cap. Layers may not overlap. The reinsurer takes a share of each, and the insurer bears the rest, including what other reinsurers would take. Reinstatement premiums lower the premium that `--pricing` quotes, and change no other figure.
- **Whose worst years?** The reinsurer's, unless the analyst asks for another party's.
- **What does an account contribute to a 1-in-R loss?** Its losses in all the years that rank at or above that one, since a single year's list would mostly show where one storm happened to land.
- **Which wind model?** The simple one in README.md. It has no calm eye, since the eyewall crosses whatever the eye does, and it ignores the storm's forward motion and the terrain.
- **Must every track point be tried against every site?** The answer has to be as if it were. Every storm's points go past every site with SIMD, but a group of sites at a time, by a bound on the group's wind. Pairs are worked out one by one only where they could change what's printed, so the report doesn't do that for the years that can't be among the worst. `--ledger` and `--pricing` do it for every storm.
- **Does damage carry over?** No. Each storm meets every site at its full value, even on the same day as another.
- **Is single precision enough for distances?** Yes. It places a site to within 0.37 m, which keeps winds within the limit in rule 17. Double precision would halve the vectors' lanes.
- **Should other likely mistakes get a warning?** No. README.md warns of names that look alike, tracks with gaps, rounding that favors an account, a missing last line break and calendar years, and the program accepts them.
- **Are the costs and limits in README.md acceptable?** Yes: the time and memory that very many curves take, the memory that very many accounts take, files in UTF-8 alone, and exiting with 141 for a closed pipe.
