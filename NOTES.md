# Notes

## Open questions about the spec
- **Is "no more stock" counted in total, or for each dye?** For each dye, which is the stricter
  reading: sharing never saves water at the price of an extra drop of a costly dye.
- **Is a tolerance absolute or relative?** Absolute, in percentage points, for each dye of the
  blend. So `red 1%` with `within 2%` may be met with no red at all.
- **Do the "quantities" limit the stock too?** No. They count drops of each blend. The stock is pure
  and never runs out, and the plan says how much of it is needed.

## Rules that must always hold
1. Every blend that I ordered is delivered, in the quantity that I asked for.
2. Each dye of a delivered blend is within my tolerance, and no dye that I left out gets in.
3. Each dye is conserved exactly: what leaves the stock is either delivered or listed as waste.
4. No drop is used twice, or before it exists.
5. A shared plan never takes more of any dye than making the blends separately would.
6. A blend's fractions are the shortest that its tolerance allows, and it's refused only if there
   are none.
