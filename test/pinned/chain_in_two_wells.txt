Steps
  1. mix 1 x (red + water) -> 2 in #1: red 1/2, water 1/2
  2. mix 2 x (water + #1) -> 4 in #2: red 1/4, water 3/4
  3. mix 4 x (water + #2) -> 8 in #1: red 1/8, water 7/8
  4. deliver 8 from #1 as pink

Delivered
  pink: 8 drops, within 0%
    red 1/8 = 12.5% (wanted 1 in 8)
    water 7/8 = 87.5% (wanted 7 in 8)

Waste
  none

Stock, in drops
  dye    used  delivered  wasted  if separate
  red       1          1       0            1
  water     7          7       0            7

Used 8 drops of stock: 8 delivered and 0 wasted.
Sharing saves 0 drops.
Needs 2 wells.
