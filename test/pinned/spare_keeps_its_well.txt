Steps
  1. mix 1 x (red + water) -> 2 in #1: red 1/2, water 1/2
  2. deliver 1 from #1 as pink
  3. mix 2 x (red + blue) -> 4 in #2: red 1/2, blue 1/2
  4. mix 1 x (#1 + water) -> 2 in #3: red 1/4, water 3/4
  5. mix 2 x (water + #3) -> 4 in #1: red 1/8, water 7/8
  6. mix 4 x (#2 + #1) -> 8 in #3: red 5/16, blue 1/4, water 7/16
  7. deliver 8 from #3 as plum
  8. mix 1 x (blue + water) -> 2 in #1: blue 1/2, water 1/2
  9. deliver 2 from #1 as sky

Delivered
  pink: 1 drop, within 0%
    red 1/2 = 50% (wanted 1 in 2)
    water 1/2 = 50% (wanted 1 in 2)
  plum: 8 drops, within 2%rel
    red 5/16 = 31.25% (wanted 31%)
    blue 1/4 = 25% (wanted 25%)
    water 7/16 = 43.75% (wanted 44%, the rest)
  sky: 2 drops, within 0%
    blue 1/2 = 50% (wanted 1 in 2)
    water 1/2 = 50% (wanted 1 in 2)

Waste
  none

Stock, in drops
  dye    used  delivered  wasted  if separate
  red       3          3       0            4
  blue      3          3       0            3
  water     5          5       0            6

Used 11 drops of stock: 11 delivered and 0 wasted.
Sharing saves 2 drops.
Needs 3 wells.
