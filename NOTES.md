# Notes

## Open questions
None.

## Rules that must always hold
1. Every loss divides exactly, in whole currency units, among the owner, the insurer and the reinsurer, and nobody's part is negative.
2. No layer pays more for a storm than its event limit, or than what's left of its yearly cap. Both describe the whole layer, and it's the layer's full loss that uses up the cap, whatever the reinsurer's share. After each storm, the reinsurer has paid exactly its share of each layer's full loss so far that year, rounded down, so it never pays more than its share of the cap.
3. A year's storms draw on the caps in date order, and each year starts with full caps.
4. A storm damages a site once, by its peak wind there, and never by more than the site is worth.
5. Years without storms count in the rankings.
6. The accounts' losses add up to the portfolio's in every column, whether or not a layer paid. Before a table is printed, its accounts' figures are reconciled with the portfolio's over the whole tail. A storm that's left out, counted twice or worked out differently stops the run with 101 and no report. The owner would rather pay for this in time than in memory.
7. With `--per-year`, each amount in an accounts' table is a whole number that isn't negative, and is less than one unit from the exact average over all of the tail's years, with or without storms. Each row's parts add up to its damage, and the rows add up to "(all)" in every column. The figure in "(all)" that years are ranked by equals that rarity's Tail average.
8. A layer's row in `--pricing` doesn't depend on the other layers. Its Average is its ledger column's total divided by all the years, with or without storms, and then rounded.
9. The whole wind that a track point gives a site is within 0.5 + w × (0.00037 / d + 0.0000004) km/h of the exact wind w, for every wind, radius and place that's allowed. Here d is the distance in km, or the radius if that's greater. So it's never more than 4.21 km/h off.
10. The answer doesn't depend on the order of the rows in a file, or on the number of cores.
11. A run that succeeds gives the answer for one whole, valid version of each file, even if it's replaced by a rename meanwhile. A file that's written over in place needs only README.md's warning.
12. No run succeeds with a name that has a space at either end, however large its file is, and whether or not it comes through a pipe.
13. No run succeeds with a heading in the layers file that isn't exactly `share_percent` or `reinstatement_percent`, but matches one when case and everything but the letters A to Z and the digits are ignored.
14. No run succeeds with an option given twice, even a flag, or one with the same value. Only `--rarity` and `-h` may be repeated.

## Other rules

### Input
- Latitudes run from -90 to 90, longitudes from -180 to 360, a track's winds from 0 to 1000 km/h, and its radii from 0.1 to 10,000 km.
- These are refused: a blank name; a site, account or layer that's listed twice; a site with no policy or curve; layers that overlap; a storm after the last year; and a curve that falls, repeats a wind or does damage at 0 km/h.
- A file may have only its header, but not less.
- A rarity above `--years` is refused, even with `--ledger` or `--pricing`, which otherwise ignore the report's options.

### Losses
- Distance is the straight line between two places on a sphere of radius 6,371 km.
- A storm has no calm eye, since the eyewall crosses whatever the eye does. Its forward motion and the terrain are ignored.
- Damage doesn't carry over. Each storm meets every site at its full value, even on the same day as another.
- A wind is rounded to the nearest km/h, a curve's share to the nearest millionth, and a site's damage to the nearest unit, with halves going up.
- Storms on the same day go in the byte order of their names.
- When a layer's cap runs out, the layers above it don't drop down.
- The reinsurer's payments are shared among accounts by rounding down a running total, in the order of their names.

### Output
- A catalog of under 10 years reports its worst year by default.
- Years that tie are ranked by their total damage, and then the earlier one is worse. Years without storms come last, and show "-" for the year.
- Accounts that tie are listed by name.
- With `--per-year`, each average is rounded to the nearest unit, with halves going up, if the table then adds up (rule 7). If it doesn't, some are rounded the other way, preferring those that are closest to a half, and then the lower rows. So equal losses can show a unit apart, an account can show a unit more than the one above it, and its figures can change by a unit with `--top`. "(all)" is rounded first, and changes with `--top` only where no rounding of the rows above could add up to it.
- In `--pricing`, counts of years have commas like the report's ranks. Loss on line has none, like an account's Share, and can be over 100%.
- In the ledger, a storm's name that a spreadsheet could run as a formula gets a ' before it.
