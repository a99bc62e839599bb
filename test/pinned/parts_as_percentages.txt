Steps
  1. mix 1 x (red + water) -> 2 in #1: red 1/2, water 1/2
  2. mix 1 x (water + #1) -> 2 in #2: red 1/4, water 3/4
  3. deliver 2 from #2 as pink
  4. mix 1 x (#1 + water) -> 2 in #3: red 1/4, water 3/4
  5. deliver 2 from #3 as rose

Delivered
  pink: 2 drops, within 0%
    red 1/4 = 25% (wanted 25%)
    water 3/4 = 75% (wanted 75%)
  rose: 2 drops, within 0%
    red 1/4 = 25% (wanted 25 in 100)
    water 3/4 = 75% (wanted 75 in 100)

Waste
  none

Stock, in drops
  dye    used  delivered  wasted  if separate
  red       1          1       0            2
  water     3          3       0            4

Used 4 drops of stock: 4 delivered and 0 wasted.
Sharing saves 2 drops.
