# Reviews

## 2027-01-09, at 0122690
One small bug, in how precise NOTES.md says a wind is. No panic, and no money that didn't add up.

### Bug: a wind can round the wrong way further from a half than NOTES.md allows
Input: example/curves.csv, a layers file with only its header, `--years 1 --ledger`, and these rows under the usual headers.

| File | Row |
|-|-|
| sites | `S,A,42.9205,-77.6849,100000000,timber` |
| policies | `A,0,100000000` |
| storms | `X,1,1,42.9677,-77.6747,250,5` |

- **Right answer:** damage of 63,071,400. README.md's formula gives 242.509 km/h, which rounds to 243. NOTES.md allows the farther whole number only "within about 0.004 km/h of a half, for radii of 5 km or more", and this is 0.009 from it.
- **The program** prints 62,285,700, which is the damage at 242 km/h.
- **How far it goes:** in 160,000 tries for each wind and radius, the worst at 5 km was 0.007 km/h from a half for a track's wind of 200, 0.009 for 250 and 0.035 for 1000. The tries at 10 km (250 km/h) and 20 km (300 km/h) stayed within 0.004. It's rare and costs a site 1 km/h, but the owner accepted single precision on that figure.

### For the owner to decide
Each of these exits with 0 and no warning. All but the second follow from a rule in NOTES.md or README.md.

1. **Should a header that's nearly `share_percent` be refused?** With a space before it in example/shared_layers.csv, the reinsurer takes 100% of each layer, and the 1-in-20 Tail average goes from 13,237,111 to 61,896,890. The report doesn't show the layers' shares, so nothing gives it away. `--pricing` does show 100%, for that header and for `Share_Percent`.
2. **Should a file's option be refused when it's given twice?** With the example's catalog in two halves, `--storms a.csv --storms b.csv` reads only b.csv, and the 1-in-10 loss goes from 5,018,000 to 0. The only sign is "35 storms" in the first line. `--rarity` can be repeated, so an analyst might try this.
3. **Should names that look alike be refused?** With three of T60's five rows in the example named `t60`, its sites are damaged twice, and year 77 goes from 115,490,220 to 230,281,440. The same happens with an invisible left-to-right mark (U+200E) after the name, though a zero-width space there is refused. With that mark, an account can also show as "(all)".
4. **Should a track with points far apart get a warning?** A storm of 250 km/h and radius 30 km that passes over the example's Miami Beach hotel does 22,644,865 with points 300 km apart, and 93,480,805 with one more between them.
5. **Is it acceptable that rounding can always favor the same account?** A has 99% of the insured loss in each of 100 storms, and B has 1%. If a layer pays 1 unit for each storm, B is listed alone with a Share of 100.00%. It's under a unit a storm, so it only matters for tiny payments.
6. **Should a file that doesn't end in a line break get a warning?** With its last four bytes cut off, example/layers.csv has a cap of 70,000, and the 1-in-100 loss goes from 90,000,000 to 20,070,000. Valid CSV can end that way too.

### What was tried
- **A separate model,** which tries every point against every site in single precision and does the money exactly. It agreed on about 22,000 random portfolios: the ledger, pricing, and the report under each `--rank-by`, with and without `--per-year`. They had ties, empty files, the poles and the date line, values up to 10^18, up to 2^63 - 1 years, up to 40,000 accounts, and shuffled rows and columns. About 120 were run without AVX-512.
- **Reading:** 56,000 corrupted files each gave the same answer or error from a file as from a pipe. Also a byte-order mark, CR endings, repeated columns, a row inside a quoted note, the catalog twice, and names with control or wide characters.
- **Files and output:** a link, a folder, a catalog replaced or rewritten during a run, the ledger piped back in, and a full disk.
- **Size:** README.md's large load on one core and on four, shuffled, all in one year, as one storm, with all sites in one place, with 500 layers and with every account listed. The slowest was 20 s, for a ledger whose curves do damage from 1 km/h. A catalog of 2.6 GB took 6 s, or 20 s and 4 GB through a pipe.
