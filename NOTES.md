# Notes

## Open questions about the spec
- **Should one blend that shares badly stop all the others from sharing?** Today it does, since the
  whole order is shared or the whole order is separate. A gradient of 96 blends takes 110 drops, and
  two blends of other dyes take 14, but in one order they can take 743. The alternative is to choose
  for each group of blends that have dyes in common, or for each blend, and print a mixed plan.
- **Is "no more stock" counted in total, or for each dye?** For each dye, which is the stricter
  reading: sharing never saves water at the price of an extra drop of a costly dye. Counting in
  total would save about 2% to 8% on random orders that are now made separately.
- **Is a tolerance absolute or relative?** Absolute, in percentage points, for each dye of the
  blend. So `red 1%` with `within 2%` may be met with no red at all.
- **Do the "quantities" limit the stock too?** No. They count drops of each blend. The stock is pure
  and never runs out, and the plan says how much of it is needed.
- **Are two names that look alike the same name?** No, they're compared byte for byte. So `café`
  with its accent encoded in two ways, or `red` with and without a zero-width space, can be two dyes
  that the plan shows alike. The alternative is to refuse the second.

## Rules that must always hold
1. Every blend that I ordered is delivered, in the quantity that I asked for.
2. Each dye of a delivered blend is within my tolerance, and no dye that I left out gets in.
3. Each dye is conserved exactly: what leaves the stock is either delivered or listed as waste.
4. No drop is used twice, or before it exists.
5. A shared plan never takes more of any dye than making the blends separately would.
6. A blend's fractions are the shortest that its tolerance allows, and it's refused only if there
   are none.

## Other rules
- Blends are made in the order that they're listed, and each may use the spares of those before it.
- Making a blend "separately" gives the plan that an order for just that blend would, so it still
  reuses its own spare drops.
- The whole order is shared or the whole order is separate. If both take the same, it's shared.
- If two dyes have an equal claim to be rounded up, the one that's first in the stock gets it.
- A spare drop of just the right composition is used whenever it was made. One that has to be mixed
  with something else is only looked for among 256 spares, mostly the latest, and only for a mix
  that's done once.
- Spare drops are waste, even if they're of a blend that was ordered.
- One mistake, or one blend that can't be made, refuses the whole order, and no plan is printed.
- Lines end with LF or CR LF. Any other line break inside a line, such as a bare CR, is a mistake,
  even in a comment.
- Names are case-sensitive words with no control characters. No two dyes or two blends may have the
  same name, and a blend may not list a dye twice or ask for none of it.
- An order with no blends gives an empty plan.
