Steps
  1. mix 1 x (red + water) -> 2 in #1: red 1/2, water 1/2
  2. mix 1 x (water + #1) -> 2 in #2: red 1/4, water 3/4
  3. mix 1 x (red + #2) -> 2 in #3: red 5/8, water 3/8
  4. mix 1 x (water + #3) -> 2 in #4: red 5/16, water 11/16
  5. deliver 2 from #4 as pink
  6. mix 1 x (#3 + #2) -> 2 in #5: red 7/16, water 9/16
  7. deliver 2 from #5 as rose

Delivered
  pink: 2 drops, within 2%
    red 5/16 = 31.25% (wanted 30%)
    water 11/16 = 68.75% (wanted 70%)
  rose: 2 drops, within 1%
    red 7/16 = 43.75% (wanted 4 in 9)
    water 9/16 = 56.25% (wanted 5 in 9)

Waste
  1 in #1: red 1/2, water 1/2

Stock, in drops
  dye    used  delivered  wasted  if separate
  red       2      1 1/2     1/2            5
  water     3      2 1/2     1/2            5

Used 5 drops of stock: 4 delivered and 1 wasted.
Sharing saves 5 drops.
