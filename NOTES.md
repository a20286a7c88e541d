# Notes

## Open questions
SPEC.md leaves these open. Each has the answer that the program takes for now.

- **What is a contract?** There are two kinds. An account has one policy, whose deductible and limit apply to each storm's damage across all of its sites. The insurer has reinsurance layers over the whole portfolio, each with an attachment, an event limit and a yearly cap. Layers may not overlap, and there are no partial shares or reinstatement premiums.
- **Whose worst years?** The reinsurer's, unless the analyst asks for another party's.
- **What does an account contribute to a 1-in-R loss?** Its losses in all the years that rank at or above that one, since a single year's list would mostly show where one storm happened to land.
- **Does damage carry over?** No. Each storm meets every site at its full value, even on the same day as another.

## Rules that must always hold
1. Every loss divides exactly, in whole currency units, among the owner, the insurer and the reinsurer, and nobody's part is negative.
2. No layer pays more for a storm than its event limit, or than what's left of its yearly cap.
3. A year's storms draw on the caps in date order, and each year starts with full caps.
4. A storm damages a site once, by its peak wind there, and never by more than the site is worth.
5. Years without storms count in the rankings.
6. The accounts' losses add up to the portfolio's.
7. The answer doesn't depend on the order of the rows in a file, or on the number of cores.
