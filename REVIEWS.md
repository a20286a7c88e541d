# Reviews

## 2027-01-09, at 0122690
One small bug, in how precise NOTES.md says a wind is. No panic, and no money that didn't add up.

### Bug: a wind can round the wrong way further from a half than NOTES.md allows
Input: example/curves.csv, a layers file with only its header, `--years 1 --ledger`, and these rows under the usual headers.

| File | Row |
|-|-|
| sites | `S,A,42.9205,-77.6849,100000000,timber` |
| policies | `A,0,100000000` |
| storms | `X,1,1,42.9677,-77.6747,250,5` |

- **Right answer:** damage of 63,071,400. README.md's formula gives 242.509 km/h, which rounds to 243. NOTES.md allows the farther whole number only "within about 0.004 km/h of a half, for radii of 5 km or more", and this is 0.009 from it.
- **The program** prints 62,285,700, which is the damage at 242 km/h.
- **How far it goes:** in 160,000 tries for each wind and radius, the worst at 5 km was 0.007 km/h from a half for a track's wind of 200, 0.009 for 250 and 0.035 for 1000. The tries at 10 km (250 km/h) and 20 km (300 km/h) stayed within 0.004. It's rare and costs a site 1 km/h, but the owner accepted single precision on that figure.

### For the owner to decide
Each of these exits with 0 and no warning. All but the second follow from a rule in NOTES.md or README.md.

1. **Should a header that's nearly `share_percent` be refused?** With a space before it in example/shared_layers.csv, the reinsurer takes 100% of each layer, and the 1-in-20 Tail average goes from 13,237,111 to 61,896,890. The report doesn't show the layers' shares, so nothing gives it away. `--pricing` does show 100%, for that header and for `Share_Percent`.
2. **Should a file's option be refused when it's given twice?** With the example's catalog in two halves, `--storms a.csv --storms b.csv` reads only b.csv, and the 1-in-10 loss goes from 5,018,000 to 0. The only sign is "35 storms" in the first line. `--rarity` can be repeated, so an analyst might try this.
3. **Should names that look alike be refused?** With three of T60's five rows in the example named `t60`, its sites are damaged twice, and year 77 goes from 115,490,220 to 230,281,440. The same happens with an invisible left-to-right mark (U+200E) after the name, though a zero-width space there is refused. With that mark, an account can also show as "(all)".
4. **Should a track with points far apart get a warning?** A storm of 250 km/h and radius 30 km that passes over the example's Miami Beach hotel does 22,644,865 with points 300 km apart, and 93,480,805 with one more between them.
5. **Is it acceptable that rounding can always favor the same account?** A has 99% of the insured loss in each of 100 storms, and B has 1%. If a layer pays 1 unit for each storm, B is listed alone with a Share of 100.00%. It's under a unit a storm, so it only matters for tiny payments.
6. **Should a file that doesn't end in a line break get a warning?** With its last four bytes cut off, example/layers.csv has a cap of 70,000, and the 1-in-100 loss goes from 90,000,000 to 20,070,000. Valid CSV can end that way too.

### What was tried
- **A separate model,** which tries every point against every site in single precision and does the money exactly. It agreed on about 22,000 random portfolios: the ledger, pricing, and the report under each `--rank-by`, with and without `--per-year`. They had ties, empty files, the poles and the date line, values up to 10^18, up to 2^63 - 1 years, up to 40,000 accounts, and shuffled rows and columns. About 120 were run without AVX-512.
- **Reading:** 56,000 corrupted files each gave the same answer or error from a file as from a pipe. Also a byte-order mark, CR endings, repeated columns, a row inside a quoted note, the catalog twice, and names with control or wide characters.
- **Files and output:** a link, a folder, a catalog replaced or rewritten during a run, the ledger piped back in, and a full disk.
- **Size:** README.md's large load on one core and on four, shuffled, all in one year, as one storm, with all sites in one place, with 500 layers and with every account listed. The slowest was 20 s, for a ledger whose curves do damage from 1 km/h. A catalog of 2.6 GB took 6 s, or 20 s and 4 GB through a pipe.

## 2027-01-09, at 7aeaab7
A second look at the same code, where the review above didn't look. Two bugs, both unlikely to be met. No panic. "The large load" is the one in README.md, from `python3 test/make_inputs.py 1000000 100000 10000 10 40`.

### Bug 1: if the sites file is replaced while it's read, sites that are listed twice are counted twice
Input: the large load, with `--years 10000 --rarity 100`. Let `--sites` name a copy of sites.csv that has all of its rows twice. Start the run, and as soon as it has that file open, rename the good sites.csv over it, as an export that corrects the file would.

- **Right answer:** either file's own. The old one is refused with 1 and "line 1000002: site S0 is listed twice". The new one has 1,000,000 sites, and a 1-in-100 loss of 32,099,461,906 in year 5255.
- **The program** exits with 0 and no warning, and reports 2,000,000 sites, and a 1-in-100 loss of 40,108,733,280 in year 1611. That's the old file's rows, so each storm damages each site twice, against rule 4 in NOTES.md.
- **Rule 8 fails the same way.** In the old file, swap the first two sites, and put a copy of S5's row, named ` S5`, before that row. Alone, it's refused for the space. Replaced as above, the run succeeds with 1,000,001 sites.
- **How far it goes:** each happened in 20 of 20 tries that watched the process's open files, and the first in 17 of 20 that just waited 0.05 s. The chance lasts only while the sites are being read, which took under 0.1 s here.

### Bug 2: at the smallest radius, a wind can be further off than NOTES.md allows
This is much like the bug above at 0122690, but about the other figure in that note. Input: a layers file with only its header, `--years 1 --ledger`, and these rows under the usual headers.

| File | Rows |
|-|-|
| sites | `S,A,47.32386,-3.71147,1000,c` |
| curves | `c,0,0` and `c,1000,100` |
| policies | `A,0,1000` |
| storms | `X,1,1,47.32476,-3.71162,1000,0.1` |

- **Right answer:** damage of 996, since README.md's formula gives 996.46 km/h. NOTES.md allows "up to 2 km/h off" at this radius, so at most 998.
- **The program** prints 1000, which is 3.5 km/h off.
- **How far it goes:** that's the worst of 400,000 tries, and no real storm has such a wind. At 250 km/h the worst was 1.2 km/h, which is within the note.

### For the owner to decide
Each of these exits with 0 and no warning.

1. **Should a policy with no sites get a warning?** With example/sites.csv cut off after its sixth site, three accounts have none, and the 1-in-20 Tail average goes from 61,896,890 to 47,852,500. The report says "6 sites in 5 accounts", though they're in 2, so the count of accounts hides the loss. With only the header, it says "0 sites in 5 accounts".
2. **Should a catalog that's numbered by calendar year be caught?** With 1920 added to each of the example's years, `--years 100` is refused with "year 1923 is past the catalog's last, which is 100". That invites `--years 2020`, which takes the 1-in-100 loss from 90,000,000 to 0. The only sign is "1,969 of them without a storm".
3. **Is the cost of a curve for every site acceptable?** NOTES.md accepts the time that many curves take, but README.md stops at 30,000 and doesn't mention their memory, which is about 8 KB each even if no site uses them. On the large load, 100,000 curves took 26 s and 0.8 GB, and a million took 62 s and 7.8 GB. There the report is slower than `--ledger`, which runs every storm and took 10 s and 14 s.

### What was tried
- **The work that's ruled out.** A new brute-force model, in single precision, agreed on about 6,800 portfolios that were made to strain the ceilings: the ledger, and the years and listed accounts under each `--rank-by`. They had curves that jump from nothing to everything, up to 200 curves, tracks of 31 to 33 and of 700 points, repeated tracks, layers that attach at a storm's exact loss, and values around 2 × 10^9 and up to 10^18 in all. About 870 had 17,000 to 150,000 sites, in up to 33,000 accounts. `STET_CORES` was 1, 2, 3, 7 or 64.
- **Numbers and names:** 45 ways to write a number, such as `1,000`, `1.000`, `1E+06`, `50%` and `NaN`, in eight columns. None was misread. Also every Unicode space at the end of a name, and names that look like formulas in the ledger.
- **Options:** lists, commas, abbreviations, values given to flags, and a `--top` of up to 2^63 - 1. Each was refused or read as meant, except that a second `--years` replaces the first, as a second file does in question 2 at 0122690.
- **Streams:** five named pipes at once, slow and non-blocking pipes, a socket, closed input and output, a limit on the output's size, signals, and a path that isn't UTF-8.
- **Size:** the large load with 1,000 rarities, with one account and with a million all listed, spread over the globe, with sites at (0, 0), and with very low limits or high deductibles. Apart from the curves above, the slowest took 8 s. Its catalog 25 times over (4.5 GB, 250,000 years) gave the same losses and prices, in 11 s and 25 s. A mistake in that file's last line was found in 30 s and 6.8 GB.
