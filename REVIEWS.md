# Reviews

## 2027-01-09, at 52f87f1
**No bug was found.**

### What was tried
- 8,000 random orders of up to 40 blends, each with and without `--reuse-wells`, against a separate
  model in exact fractions. It followed the printed steps, and checked the choice of fractions, the
  waste, the stock table, the wells' numbers and the refusals. The orders had every kind of
  tolerance, rests, up to 10^16 drops a blend, and dyes with names such as `rest`, `except` and `7`.
  In 118, some blends were made separately, and their stock was compared with orders for each alone.
- 42,000 more orders, looking for a mix that ignores an exact spare. Only an order that was built
  for it did (2 below).
- Odd numbers (signs, exponents, commas, 17 places, past 2^64), a byte order mark, other encodings,
  a broken `except`, a line cut short, an empty order, and a stock line given twice.
- A link, a folder, a missing file, closed input and output, a full disk, the report piped back in,
  and the option repeated, misspelled or given a value.
- Large orders: 100,000 blends, 100,000 dyes in one blend, and 20,000 blends at the finest
  tolerance. None took 4 s or 450 MB, and `--reuse-wells` added at most 0.3 s. README.md's "about
  1 s and 220 MB" holds at 0.1%. Single drops at 0.001% take 3.7 s and 360 MB.

### For the owner to decide
These follow README.md and NOTES.md, but could hurt a user. The worst is first.

1. **Should the plan have a step that empties a well?** `--reuse-wells` never reuses a well that's
   left with waste, which is the open question in NOTES.md. That keeps the blends clean, but can
   make the tray four times as large as the ticket's words would. These 96 blends name 478 wells
   without the option and 122 with it, of which 119 end up holding waste. If a well were emptied
   after the last step that takes from it, 29 would do. At 0.1% that's 790, 284 and 65.

       awk 'BEGIN { print "stock a b c d"; for (i = 1; i <= 96; i++)
         print "blend x" i, i%6+1, "drops a", i, "b", i*7%97, "c", i*31%97, "d", i*i%97, "within 1%" }'

2. **Should every exact spare be usable?** Of three or more with the same composition, later blends
   reach only the two newest. Here h2 is mixed afresh, in step 21, while a drop of just that blend
   sits in #1 and ends as waste. NOTES.md allows it ("it's enough that one can be used"), but also
   says that an exact spare is used whenever it was made. It takes two blends that are made
   separately, and cost no stock here.

       stock a b c
       blend p 2 drops a 3 b 5 c 8 within 0%
       blend q 1 drop a 3 b 7 c 6 within 0%
       blend r 2 drops a 5 b 15 c 12 within 0%
       blend h0 1 drop a 1 b 1 within 0%
       blend h1 1 drop a 1 b 1 within 0%
       blend h2 1 drop a 1 b 1 within 0%

3. **Should a dye that's left out get a warning?** `red 1% water 99% within 1%` gives pure water,
   and `red 45% blue 45% water rest within 5%` has no water. The only sign is a `0 = 0%` line under
   "Delivered".
4. **Should names that look alike be refused?** `red`, and `red` with a zero-width space after it,
   are accepted as two dyes. A person who follows the steps can't tell which is meant.
5. **Does a well have a capacity?** None is assumed, so a million drops of half red and half water
   go in #1, and the report says `Needs 1 well.`
