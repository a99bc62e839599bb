# Notes

## Open questions about the spec
None.

## Rules that must always hold
1. Every blend that I ordered is delivered, in the quantity that I asked for.
2. Each dye of a delivered blend is within the tolerance that applies to it, so one that's held to
   less than 100%rel is never left out. No dye that I left out gets in.
3. Each dye is conserved exactly: what leaves the stock is either delivered or listed as waste.
4. No drop is used twice, or before it exists.
5. No plan takes more of any dye than making the blends separately would, and a blend is made
   separately only to keep within that limit. If sharing throughout keeps within it, every blend
   shares, even if the first ones go over on the way. Otherwise each blend in turn shares if the
   blends so far, itself included, then keep within their limit. The report names exactly the
   others.
6. A blend's fractions are the shortest that keep every dye within its tolerance, and it's refused
   only if none with denominators up to 2^60 do.
7. The warnings name exactly the dyes that a blend lists and doesn't get, even its rest.
8. `--reuse-wells` changes only the wells' numbers, the order of the waste, and the last line. The
   steps, their order and the stock are the same.
9. A blend that shares never starts a new well for a composition while a spare drop of it is
   waiting, however old that is. A step takes one such spare, the newest, and tops up its well if it
   needs more.
10. Memory follows the order and the printed plan, and not the plan for making every blend
    separately. 100,000 one-drop blends of the same 12 dyes take under 400 MB within 0.001%.

## Other rules
These are the ones that SPEC.md and README.md don't give.

### Reading an order
- Lines end with LF or CR LF. Any other line break inside a line, such as a bare CR, is a mistake,
  even in a comment.
- Names are words with no control characters. No two dyes or two blends may have the same name, and
  a blend may not list a dye twice or ask for none of it.
- A dye may be called `rest`, `within` or `except`. The `except` that starts the exceptions is the
  last one that comes after `within` and a word, and has only pairs of words after it.
- These are mistakes: two rests, a rest with parts, nothing left for the rest, `except` with no
  pair, and after `except` a dye that's named twice, isn't in the blend or is its rest.
- An amount that ends in `%rel` is told that it's only for a tolerance, whatever comes before the
  `%rel`, unless a mistake earlier in the line is reported first.
- One mistake refuses the whole order, and no plan is printed. Only the first that's found is
  reported. A blend's pairs are checked from the left, and then its rest, its total, any repeated
  dye, its tolerance and its exceptions.
- An order with no blends gives an empty plan.

### Choosing fractions
- The nearest fractions are those with the smallest worst error in points, then the smallest next
  worst, and so on. A rest's error counts like any other. A tie gives more to the dye that's first
  in the stock.
- If a dye takes its own shortest fraction, and both 0 and 1 fit, it takes the nearer, or 1 at a
  tie.
- A blend that can't be made is told that it needs a tolerance above 0% only if every dye but its
  rest is held to 0. Any other is told that no denominators up to 2^60 fit.

### Planning
- A blend that's made separately starts new wells, and still reuses its own spares. The attempt to
  share leaves nothing in the plan, not even a gap in the wells' numbers.
- A spare that has to be mixed with something else is only looked for among 256 spares, mostly the
  latest, and only for a mix that's done once. A new spare takes the place of an older one of its
  composition among those, and the older one never goes back, even once the newer has been used.
- Spare drops that are never used are waste, even if they're of a blend that was ordered.
- With `--reuse-wells`, the plan has finished with a well once an earlier step has taken its last
  drop, unless it's waiting to be topped up. A blend that's made separately reuses such wells too.

### The report
- It shows a tolerance beside each dye that's named after `except`, even if it's the same as the
  blend's.
- It shows a blend of exactly 10^18 parts in percentages.
- It always has a "Sharing saves" line, even for 0 drops, and that's exact at any size. Then come
  the "Made separately" line, the warnings and the "Needs 2 wells." line, if it has them. Blends are
  named in the order listed, and dyes in the stock's order.
- "Needs 2 wells." counts the different wells that the report names.
