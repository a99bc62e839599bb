# Reviews

## 2027-01-09, at 52f87f1
**No bug was found.**

### What was tried
- 8,000 random orders of up to 40 blends, each with and without `--reuse-wells`, against a separate
  model in exact fractions. It followed the printed steps, and checked the choice of fractions, the
  waste, the stock table, the wells' numbers and the refusals. The orders had every kind of
  tolerance, rests, up to 10^16 drops a blend, and dyes with names such as `rest`, `except` and `7`.
  In 118, some blends were made separately, and their stock was compared with orders for each alone.
- 42,000 more orders, looking for a mix that ignores an exact spare. Only an order that was built
  for it did (2 below).
- Odd numbers (signs, exponents, commas, 17 places, past 2^64), a byte order mark, other encodings,
  a broken `except`, a line cut short, an empty order, and a stock line given twice.
- A link, a folder, a missing file, closed input and output, a full disk, the report piped back in,
  and the option repeated, misspelled or given a value.
- Large orders: 100,000 blends, 100,000 dyes in one blend, and 20,000 blends at the finest
  tolerance. None took 4 s or 450 MB, and `--reuse-wells` added at most 0.3 s. README.md's "about
  1 s and 220 MB" holds at 0.1%. Single drops at 0.001% take 3.7 s and 360 MB.

### For the owner to decide
These follow README.md and NOTES.md, but could hurt a user. The worst is first.

1. **Should the plan have a step that empties a well?** `--reuse-wells` never reuses a well that's
   left with waste, which is the open question in NOTES.md. That keeps the blends clean, but can
   make the tray four times as large as the ticket's words would. These 96 blends name 478 wells
   without the option and 122 with it, of which 119 end up holding waste. If a well were emptied
   after the last step that takes from it, 29 would do. At 0.1% that's 790, 284 and 65.

       awk 'BEGIN { print "stock a b c d"; for (i = 1; i <= 96; i++)
         print "blend x" i, i%6+1, "drops a", i, "b", i*7%97, "c", i*31%97, "d", i*i%97, "within 1%" }'

2. **Should every exact spare be usable?** Of three or more with the same composition, later blends
   reach only the two newest. Here h2 is mixed afresh, in step 21, while a drop of just that blend
   sits in #1 and ends as waste. NOTES.md allows it ("it's enough that one can be used"), but also
   says that an exact spare is used whenever it was made. It takes two blends that are made
   separately, and cost no stock here.

       stock a b c
       blend p 2 drops a 3 b 5 c 8 within 0%
       blend q 1 drop a 3 b 7 c 6 within 0%
       blend r 2 drops a 5 b 15 c 12 within 0%
       blend h0 1 drop a 1 b 1 within 0%
       blend h1 1 drop a 1 b 1 within 0%
       blend h2 1 drop a 1 b 1 within 0%

3. **Should a dye that's left out get a warning?** `red 1% water 99% within 1%` gives pure water,
   and `red 45% blue 45% water rest within 5%` has no water. The only sign is a `0 = 0%` line under
   "Delivered".
4. **Should names that look alike be refused?** `red`, and `red` with a zero-width space after it,
   are accepted as two dyes. A person who follows the steps can't tell which is meant.
5. **Does a well have a capacity?** None is assumed, so a million drops of half red and half water
   go in #1, and the report says `Needs 1 well.`

## 2027-01-09, at c8a0d32
**No bug was found.** This review used the release build, and looked where the one above didn't.
That review's five questions still stand.

### What was tried
- 3,000 orders that were built to share badly, with and without `--reuse-wells`. In 754 some blends
  were made separately, 8,578 in all, and 149 of those orders left over 256 spares. Each such blend
  had the steps of an order for it alone, and the stock was within the limit after every blend. The
  wells' numbers were right, and the plain reports matched those of `stet build`'s program.
- 3,000 blends of 6 to 300 dyes, full of ties and with mixed tolerances, against a model that rounds
  a unit at a time. Every tie went to the dye that's first in the stock.
- 20,000 spellings of a percentage, with long runs of zeros and exponents. Each was read exactly or
  rightly refused. Also no-break spaces, `#` in a name, names in other scripts, and an order cut
  short at every byte.
- A terminal, one that hangs up, non-blocking pipes, signals while printing, a limit on file size, a
  128 KB stack, odd file names, and an order that's replaced during the run or has the report
  appended to it.
- Large orders meant to slow the search for spares: near-identical blends of 12 to 5,000 dyes,
  gradients, grids, serial dilutions, and 100,000 small blends after a very wide one. The worst was
  1,000 identical blends of 500 dyes at 1e-10%, with 6 s and 1.6 GB (7 below).

### For the owner to decide
6. **Is it all right that ordering less can take more stock?** This order takes 8 drops of stock.
   With 2 drops of each blend it takes 6, and less of both dyes. The 96 blends of 1 above, at 0.1%,
   take 454 drops for one of each, and 441 for two. README.md says that plans aren't always the
   cheapest, but a user who cuts an order to save dye wouldn't expect this.

       stock a b
       blend p 1 drop a 5 b 3 within 0%
       blend q 1 drop a 21 b 11 within 0%

7. **Does memory matter for large orders that share well?** README.md says that time and memory grow
   in proportion to the plan. They follow the plan for making every blend separately, which can be
   far longer than the one that's printed. With `n=4` this order has 313,099 steps and takes 221 MB.
   With `n=12` it has 314,860 and takes 785 MB, or 1.2 GB at 0.001%.

       awk -v n=12 'BEGIN { for (d = 1; d <= n; d++) { print "stock d" d; r = r " d" d " " d }
         for (i = 1; i <= 100000; i++) print "blend x" i, "1 drop" r, "within 0.1%" }'

8. **Should a last line with no line ending get a warning?** A file that's cut short can still be a
   valid order. If this line loses `rel`, or everything from `except` on, sky has no red in it, and
   the exit code is 0. The warning of 3 above would catch this case too.

       blend sky 2 drops blue 30% red 0.5% water rest within 2% except red 5%rel
