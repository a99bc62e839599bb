Steps
  1. mix 1 x (red + blue) -> 2 in #1: red 1/2, blue 1/2
  2. mix 1 x (water + #1) -> 2 in #2: red 1/4, blue 1/4, water 1/2
  3. deliver 1 from #2 as pink
  4. mix 1 x (#1 + water) -> 2 in #2: red 1/4, blue 1/4, water 1/2
  5. mix 3 x (blue + #2) -> 6 in #1: red 1/8, blue 5/8, water 1/4
  6. deliver 6 from #1 as slate

Delivered
  pink: 1 drop, within 0%
    red 1/4 = 25% (wanted 1 in 4)
    blue 1/4 = 25% (wanted 1 in 4)
    water 1/2 = 50% (wanted 2 in 4)
  slate: 6 drops, within 0%
    red 1/8 = 12.5% (wanted 1 in 8)
    blue 5/8 = 62.5% (wanted 5 in 8)
    water 1/4 = 25% (wanted 2 in 8)

Waste
  none

Stock, in drops
  dye    used  delivered  wasted  if separate
  red       1          1       0            2
  blue      4          4       0            5
  water     2          2       0            3

Used 7 drops of stock: 7 delivered and 0 wasted.
Sharing saves 3 drops.
Needs 2 wells.
