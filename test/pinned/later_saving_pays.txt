Steps
  1. mix 1 x (water + gold) -> 2 in #1: water 1/2, gold 1/2
  2. deliver 1 from #1 as straw
  3. mix 1 x (blue + water) -> 2 in #2: blue 1/2, water 1/2
  4. mix 1 x (red + #2) -> 2 in #3: red 1/2, blue 1/4, water 1/4
  5. deliver 2 from #3 as plum
  6. mix 1 x (red + blue) -> 2 in #4: red 1/2, blue 1/2
  7. mix 1 x (red + #4) -> 2 in #5: red 3/4, blue 1/4
  8. mix 1 x (#2 + #5) -> 2 in #6: red 3/8, blue 3/8, water 1/4
  9. deliver 1 from #6 as mauve
  10. deliver 1 from #1 as sand
  11. deliver 1 from #6 as lilac

Delivered
  straw: 1 drop, within 0%
    water 1/2 = 50% (wanted 1 in 2)
    gold 1/2 = 50% (wanted 1 in 2)
  plum: 2 drops, within 0%
    red 1/2 = 50% (wanted 2 in 4)
    blue 1/4 = 25% (wanted 1 in 4)
    water 1/4 = 25% (wanted 1 in 4)
  mauve: 1 drop, within 0%
    red 3/8 = 37.5% (wanted 3 in 8)
    blue 3/8 = 37.5% (wanted 3 in 8)
    water 1/4 = 25% (wanted 2 in 8)
  sand: 1 drop, within 0%
    water 1/2 = 50% (wanted 1 in 2)
    gold 1/2 = 50% (wanted 1 in 2)
  lilac: 1 drop, within 0%
    red 3/8 = 37.5% (wanted 3 in 8)
    blue 3/8 = 37.5% (wanted 3 in 8)
    water 1/4 = 25% (wanted 2 in 8)

Waste
  1 in #4: red 1/2, blue 1/2
  1 in #5: red 3/4, blue 1/4

Stock, in drops
  dye    used  delivered  wasted  if separate
  red       3      1 3/4   1 1/4            3
  blue      2      1 1/4     3/4            3
  water     2          2       0            5
  gold      1          1       0            2

Used 8 drops of stock: 6 delivered and 2 wasted.
Sharing saves 5 drops.
