# Notes

## Open questions about the spec
None.

## Rules that must always hold
1. Every blend that I ordered is delivered, in the quantity that I asked for.
2. Each dye of a delivered blend is within the tolerance that applies to it, so one that's held to
   less than 100%rel is never left out. No dye that I left out gets in.
3. Each dye is conserved exactly: what leaves the stock is either delivered or listed as waste.
4. No drop is used twice, or before it exists.
5. No plan takes more of any dye than making the blends separately would, whether all, some or none
   of its blends share.
6. A blend's fractions are the shortest that keep every dye within its tolerance, and it's refused
   only if none with denominators up to 2^60 do.
7. A blend is made separately only where sharing it would have taken the blends so far over the
   limit of rule 5, and the report names exactly those blends.
8. The warnings name exactly the dyes that a blend lists and doesn't get, even its rest.
9. `--reuse-wells` changes only the wells' numbers, the order of the waste, and the last line. The
   steps, their order and the stock are the same.
10. A blend that shares never starts a new well for a composition while a spare drop of it is
    waiting.
11. Apart from what rules 8 and 10 call for, an order gets the report that it always has, byte for
    byte.
12. Memory follows the order and the printed plan, and not the plan for making every blend
    separately. 100,000 one-drop blends of the same 12 dyes take under 400 MB within 0.001%.

## Other rules
- Blends are made in the order that they're listed, and each may use the spares of those before it.
- "No more stock" is counted for each dye. An earlier saving of red can pay for an extra drop of
  red, but a saving of water can't.
- If sharing throughout takes no more of any dye than making the blends separately, every blend
  shares, even if some of the first ones take more on the way.
- Otherwise each blend in turn shares if the blends so far, itself included, then take no more of
  any dye than they would separately. If not, it's made separately, and the attempt to share leaves
  nothing in the plan, not even a gap in the wells' numbers.
- Making a blend "separately" gives the steps that an order for just that blend would, in new wells.
  So it uses no earlier blend's spares, but still reuses its own.
- Later blends can use both the spares that such a blend passed over and those that it leaves.
- Every spare can be used as an exact match, and of several with one composition, the newest is used
  first. A step takes one spare, and tops up its well if it needs more.
- A new spare takes the place of an older one of its composition in the search of 256 spares below.
  The older one never goes back into that search, even once the newer has been used.
- Every report has a "Sharing saves" line, even for 0 drops. It's the total of "if separate" less
  the stock used, at any size. If any blends were made separately, one more line names them, in the
  order listed.
- The warnings follow those lines, one for each blend in the order listed, with its dyes in the
  stock's order.
- With `--reuse-wells`, a mix that would start a new well takes the lowest-numbered one whose last
  drop an earlier step took, and that isn't waiting to be topped up, or else the next new one. That
  goes for a blend that's made separately too, whose "new wells" may be emptied ones.
- A well that holds waste is never reused, even for the same composition. No step empties a well.
- The waste is then listed by the new numbers, and "Needs 2 wells." comes last, even after the
  warnings. It counts the different wells that the report names.
- Wells have no capacity.
- Ordering fewer drops can take more stock.
- A tolerance is in percentage points, or with `%rel` a percentage of the dye's own wanted strength.
  Both ends are included. The blend's applies to each dye but its rest and those after `except`.
- The rest is wanted at 100% less the others, and may get any strength, even none.
- Without a rest, a blend gets the nearest of the shortest fractions that fit: the smallest worst
  error in points, then the smallest next worst, and so on. A tie gives more to the dye that's first
  in the stock.
- With a rest, each other dye takes the shortest fraction that its own tolerance allows. If both 0
  and 1 fit, that's the nearer, or 1 at a tie. If those add up to more than 1, the blend gets the
  nearest fractions instead, and the rest's error counts like any other.
- These are mistakes: two rests, a rest with parts, nothing left for the rest, `except` with no
  pair, and after `except` a dye that's named twice, isn't in the blend or is its rest.
- An amount that ends in `%rel` is told that it's only for a tolerance, whatever comes before the
  `%rel`, unless a mistake earlier in the line is reported first.
- A dye may be called `rest`, `within` or `except`. The `except` that starts the exceptions is the
  last one that comes after `within` and a word, and has only pairs of words after it.
- The report shows a tolerance beside each dye that's named after `except`, even if it's the same as
  the blend's.
- A blend that can't be made is told that it needs a tolerance above 0% only if every dye but its
  rest is held to 0. Any other is told that no denominators up to 2^60 fit.
- Quantities count drops of each blend, and don't limit the stock, which is pure and never runs out.
- A spare drop of just the right composition is used whenever it was made. One that has to be mixed
  with something else is only looked for among 256 spares, mostly the latest, and only for a mix
  that's done once.
- Spare drops are waste, even if they're of a blend that was ordered.
- One mistake, or one blend that can't be made, refuses the whole order, and no plan is printed.
- Lines end with LF or CR LF, and the last needs no line ending. Any other line break inside a line,
  such as a bare CR, is a mistake, even in a comment.
- Names are words with no control characters, and are compared byte for byte, even if they look
  alike. No two dyes or two blends may have the same name, and a blend may not list a dye twice or
  ask for none of it.
- An order with no blends gives an empty plan.
